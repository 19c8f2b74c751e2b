// The switchboard: one bus, the sources that can feed it, and the loads that it feeds.
must not panic

import ./battery { Battery }
import ./generator { Generator }
import ./loads { Loads }
import ./refusal { Refusal }
import ./site { Site }
import ./units { Millihertz, Watts }

// The utility feed and its breaker. A blackout trips the breaker, so that the feed can't come back
// onto a bus that has drifted away from it.
pub type Mains = off | open | closed

pub type Board {
  pub readonly mains: Mains,
  pub readonly generators: List<Generator>,
  pub readonly battery: Battery,
  pub readonly loads: Loads,
  pub readonly charging_watts: Watts,
}
  // **Battery.** It has what the next tick will take from it, and room for what that will add.
  claim @loads.battery_watts() <= min(@battery.energy, @battery.rating.inverter_watts())
  claim @charging_watts <= @battery.wanted_watts()

// A site begins on the mains.
pub fn Board.new(plan: Site) -> Board {
  var loads = Loads(plan.loads)
  battery = Battery(plan.battery)
  charging_watts = dispatch(:closed, battery, edit loads)
  generators = plan.generators.map(rating => Generator(rating))
  Board { mains: :closed, generators, battery, loads, charging_watts }
}

pub fn Board.bus_watts(self) -> Int { @loads.bus_watts() + @charging_watts }

pub fn Board.is_live(self) -> Bool { @mains is :closed }

pub fn Board.cut_mains(edit self) {
  @mains = :off
  @charging_watts = dispatch(@mains, @battery, edit @loads)
}

pub fn Board.restore_mains(edit self) {
  if @mains is :off { @mains = :open }
}

pub fn Board.close_mains(edit self) {
  if @mains is :off { fail Refusal.not_live }
  @mains = :closed
  @charging_watts = dispatch(@mains, @battery, edit @loads)
}

pub fn Board.open_mains(edit self) {
  if @mains is :closed { @mains = :open }
  @charging_watts = dispatch(@mains, @battery, edit @loads)
}

// ## Engines

pub fn Board.generator_named(self, name: Str) -> Size {
  claim if succeeds { result < @generators.size }

  @generators.find_where(set => set.rating.name == name) else fail Refusal.no_such_generator
}

pub fn Board.start(edit self, index: Size) {
  require index < @generators.size

  @generators[index].start()
}

pub fn Board.stop(edit self, index: Size) {
  require index < @generators.size

  @generators[index].stop()
}

pub fn Board.trim(edit self, index: Size, speed: Millihertz) {
  require index < @generators.size

  @generators[index].set_trim(speed)
}

pub fn Board.refuel(edit self, index: Size) {
  require index < @generators.size

  @generators[index].refuel()
}

// ## Time

pub fn Board.tick(edit self) {
  for edit set in @generators { set.tick() }
  @battery.tick(@loads.battery_watts(), @charging_watts)
  @charging_watts = dispatch(@mains, @battery, edit @loads)
}

// Decides what feeds each load, and returns what the charger may draw.
fn dispatch(mains: Mains, battery: Battery, edit loads: Loads) -> Watts {
  claim loads.battery_watts() <= min(battery.energy, battery.rating.inverter_watts())
  claim result <= battery.wanted_watts()

  loads.assign(if mains is :closed { loads.total_watts() } else { 0 }, battery)
  if mains is :closed { battery.wanted_watts() } else { 0 }
}
