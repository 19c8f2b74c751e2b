// The switchboard: one bus, the sources that can feed it, and the loads that it feeds.
// The terms that its claims use are defined in board_rules.stet and dispatch.stet.
must not panic

part board_rules

import ./battery { Battery }
import ./dispatch {
  charges_last, dispatch, earlier_limits, is_balanced, is_bus_full, shares_by_rating, shares_evenly,
  uses_all_it_had,
}
import ./generator { Generator, online_kw }
import ./loads { Loads }
import ./refusal { Refusal }
import ./site { Kilowatts, Site }
import ./units { Millihertz }
import ./wave { Wave }

// The utility feed and its breaker. A blackout trips the breaker, so that the feed can't come back
// onto a bus that has drifted away from it.
pub type Mains = off | open | closed

pub type Source = mains | generator(index: Size)

pub type Board {
  pub readonly mains: Mains,
  pub readonly generators: List<Generator>,
  pub readonly battery: Battery,
  pub readonly loads: Loads,
  bus_wave: Wave = wave.grid,  // This means nothing while the bus is dead.
} where generators.size <= site.max_generators
  // **Synchronizing.** A breaker never joins two live sources that are out of step.
  claim every method { joins_only_in_step(old self, self) }
  claim if @mains is :closed { @bus_wave == wave.grid }
  // **No jumps.** A speed or a phase changes only with time, or as sources that are in step join.
  claim every method except [tick] { keeps_waves(old self, self) }
  // **Blocks.** Nothing overloads a set or gives it more than its step at once, and it can accept
  // more only as time passes.
  claim every method { loads_gently(old @generators, @generators) }
  claim every method except [tick] { recovers_within(old @generators, @generators, ticks: 0) }
  // **Balance.** The generators give exactly what the bus draws, or else all that they can, and the
  // mains makes up the rest.
  claim is_balanced(@mains, @generators, @bus_watts())
  // **Sharing.** Each set gives at least its share by rating, or else all that it can accept.
  claim shares_by_rating(@generators)
  // No set works harder, for its rating, than one that could accept more.
  claim shares_evenly(@generators)
  // **Priority.** The loads stay in the order that `new` took from the site file, which is the
  // order that `loads.shedding_follows_priority` is about.
  claim every method { @loads.follows_order(old @loads.list) }
  // **Demand.** Only `set_demand` changes a load's figure.
  claim every method except [set_demand] { @loads.list == old @loads.list }
  // **No needless shedding.** The bus carries every load that it can, and a load is dropped only
  // if the battery can't carry it either.
  claim is_bus_full(@mains, @generators, @loads)
  claim every method { @loads.is_beyond_battery(old @loads.powered_count, @battery) }
  // A set's limit falls with its load, so a needless drop could leave the bus looking full. This
  // goes by the limits from before the change.
  claim every method { uses_all_it_had(old @generators, @generators, @loads) }
  // **Battery.** It has what the next tick will take from it, and room for what that will add.
  claim @loads.battery_watts() <= min(@battery.energy, @battery.rating.inverter_kw * 1_000)
  claim @battery.charging_watts <= @battery.wanted_watts()
  // It never spends a load's reserve on a more trivial one, or takes back a load that was shed.
  claim @loads.keeps_reserve(@battery)
  claim every method {
    @loads.powered_count <= max(old @loads.powered_count, @loads.on_bus_count)
  }
  // **Charger.** It gets what the loads on the bus leave spare, unless the battery is carrying a
  // load. It keeps none off the bus, since `is_bus_full` counts what it draws as free for them.
  claim charges_last(@mains, @generators, @loads, @battery)
  // **Stores.** Only time changes the battery's energy, and only time or `refuel` a tank's fuel.
  claim every method { @battery.rating == old @battery.rating }
  claim every method except [tick] { @battery.energy == old @battery.energy }
  claim every method except [tick, refuel] {
    every i, set in @generators { set.fuel == (old @generators)[i].fuel }
  }
  // **Controls.** Only `trim` changes a trim, and only `close` closes a breaker.
  claim every method except [trim] {
    every i, set in @generators { set.trim == (old @generators)[i].trim }
  }
  claim every method except [close] {
    every source: Source {
      if @is_closed(source) { (old self).is_closed(source) }
    }
  }

// A site begins on the mains.
pub fn Board.new(plan: Site) -> Board {
  claim result.is_built_to(plan) and result.loads.list == plan.loads and result.mains is :closed

  var generators = plan.generators.map(rating => Generator(rating))
  var battery = Battery(plan.battery), loads = Loads(plan.loads)
  dispatch(:closed, edit generators, edit battery, edit loads)
  Board { mains: :closed, generators, battery, loads }
}

// The board has just the site file's equipment, in the file's order.
pub spec fn Board.is_built_to(self, plan: Site) -> Bool {
  @loads.follows_order(plan.loads)
    and @battery.rating == plan.battery
    and @generators.size == plan.generators.size
    and every i, set in @generators { set.rating == plan.generators[i] }
}

pub fn Board.bus_watts(self) -> Int { @loads.bus_watts() + @battery.charging_watts }

pub fn Board.mains_watts(self) -> Int { @bus_watts() - @generators.sum(set => set.output) }

// The largest block that the generators on the bus could accept now.
pub fn Board.acceptable_watts(self) -> Int { @generators.sum(set => set.limit() - set.output) }

spec fn Board.is_live(self) -> Bool {
  @mains is :closed or @generators.any(set => set.engine is :online)
}

// Returns none if the bus is dead.
pub fn Board.bus(self) -> Wave? {
  claim if @is_live() { result == @bus_wave } else { result is none }

  if @mains is :closed or @generators.any(set => set.is_online()) { @bus_wave } else { none }
}

// Returns none if the source isn't live.
pub fn Board.wave_of(self, source: Source) -> Wave? {
  // The sync claim and `close` both call this, so a slip here would fool them alike.
  claim if @is_closed(source) { result == @bus_wave }
  claim if source is :mains and @mains is :open { result == Wave { millihertz: 50_000, phase: 0 } }
  claim if source is :generator(i) and @generators.get(i)?.engine is some(:running(own)) {
    result == own
  }

  match source {
    :mains => if @mains is :off { none } else { wave.grid }
    :generator(index) => match (try @generators.get(index)).engine {
      :stopped | :starting(_) => none
      :running(own) => own
      :online => @bus_wave
    }
  }
}

pub fn Board.is_closed(self, source: Source) -> Bool {
  // The sync claim would say nothing of a source that this left out.
  claim if source is :mains { result == (@mains is :closed) }
  claim if source is :generator(i) { result == (@generators.get(i)?.engine is some(:online)) }

  match source {
    :mains => @mains is :closed
    :generator(index) => index < @generators.size and @generators[index].is_online()
  }
}

// Whether the source is live, or is an engine that will be once it has started.
pub fn Board.is_available(self, source: Source) -> Bool {
  // The claims about `sync` and the code that cancels one both call this.
  claim result
    == (@wave_of(source) is not none
      or (source is :generator(i) and @generators.get(i)?.engine is some(:starting(_))))

  match source {
    :mains => @mains is not :off
    :generator(index) => index < @generators.size and @generators[index].engine is not :stopped
  }
}

spec fn Board.is_named(self, source: Source, name: Str) -> Bool {
  match source {
    :mains => name == "mains"
    :generator(i) => i < @generators.size and @generators[i].rating.name == name
  }
}

pub fn Board.source_named(self, name: Str) -> Source {
  claim succeeds == (name == "mains" or @generators.any(set => set.rating.name == name))
  claim if succeeds { @is_named(result, name) }

  if name == "mains" { return :mains }
  :generator(@generator_named(name) catch _ { fail Refusal.no_such_source })
}

// ## The mains

pub fn Board.cut_mains(edit self) {
  claim @mains is :off and switches_only(old self, self, :mains)
  claim if old @mains is :off { identical(self, old self) }
  claim sheds_the_uncovered(old self, self) by { dead_bus_sheds_the_uncovered(old self, self) }

  if @mains is :off { return }
  @mains = :off
  dispatch(@mains, edit @generators, edit @battery, edit @loads)
}

pub fn Board.restore_mains(edit self) {
  claim if old @mains is :off { @mains is :open } else { identical(self, old self) }
  claim switches_only(old self, self, :mains)

  if @mains is :off { @mains = :open }
}

// ## Breakers

// A live source can always join a dead bus, or one that it's in step with.
pub spec fn Board.can_close(self, source: Source) -> Bool {
  @wave_of(source) is some(own) and (if @bus() is some(bus) { wave.are_in_step(own, bus) })
}

pub fn Board.close(edit self, source: Source) {
  claim succeeds == old @can_close(source)
  claim switches_only(old self, self, source)
  claim if succeeds { @is_closed(source) } else { identical(self, old self) }
  claim if old @is_closed(source) { succeeds and identical(self, old self) }
  claim @loads.on_bus_count >= old @loads.on_bus_count by {
    loads_stay_while_sources_do(old self, self)
  }

  incoming = @wave_of(source) else fail Refusal.not_live
  if @is_closed(source) { return }
  if @bus() is some(bus) { incoming.check_in_step(bus) } else { @bus_wave = incoming }

  match source {
    :mains => {
      @mains = :closed
      @bus_wave = wave.grid  // The grid pulls the generators along with it.
    }
    :generator(index) => @generators[index].close_breaker()
  }

  dispatch(@mains, edit @generators, edit @battery, edit @loads)
}

pub fn Board.open(edit self, source: Source) {
  claim not @is_closed(source) and switches_only(old self, self, source)
  claim @wave_of(source) == old @wave_of(source)
  claim if not old @is_closed(source) { identical(self, old self) }
  claim sheds_the_uncovered(old self, self) by { dead_bus_sheds_the_uncovered(old self, self) }

  if not @is_closed(source) { return }
  match source {
    :mains => @mains = :open
    :generator(index) => @generators[index].open_breaker(@bus_wave)
  }

  dispatch(@mains, edit @generators, edit @battery, edit @loads)
}

// ## Engines

pub fn Board.generator_named(self, name: Str) -> Size {
  claim succeeds == @generators.any(set => set.rating.name == name)
  claim if succeeds {
    result < @generators.size and @generators[result].rating.name == name
  }

  @generators.find_where(set => set.rating.name == name) else fail Refusal.no_such_generator
}

pub fn Board.start(edit self, index: Size) {
  require index < @generators.size
  claim if old @is_available(:generator(index)) { succeeds and identical(self, old self) }
  claim succeeds == (@generators[index].fuel > 0) and succeeds == @is_available(:generator(index))
  claim switches_only(old self, self, :generator(index))

  @generators[index].start()
}

pub fn Board.stop(edit self, index: Size) {
  require index < @generators.size
  claim @generators[index].engine is :stopped and switches_only(old self, self, :generator(index))
  claim if old @generators[index].engine is :stopped { identical(self, old self) }
  claim sheds_the_uncovered(old self, self) by { dead_bus_sheds_the_uncovered(old self, self) }

  if @generators[index].engine is :stopped { return }
  @generators[index].stop()
  dispatch(@mains, edit @generators, edit @battery, edit @loads)
}

pub fn Board.trim(edit self, index: Size, speed: Millihertz) {
  require index < @generators.size
  claim every i, set in @generators {
    set.trim == (if i == index { speed } else { (old @generators)[i].trim })
      and set.engine == (old @generators)[i].engine
  }

  @generators[index].set_trim(speed)
}

pub fn Board.refuel(edit self, index: Size) {
  require index < @generators.size
  claim every i, set in @generators {
    set.fuel
      == if i == index { set.rating.tank_litres * 36_000_000 } else { (old @generators)[i].fuel }
  }

  @generators[index].refuel()
}

// ## Loads

pub fn Board.load_named(self, name: Str) -> Size {
  claim succeeds == @loads.list.any(load => load.name == name)
  claim if succeeds {
    result < @loads.list.size and @loads.list[result].name == name
  }

  @loads.list.find_where(load => load.name == name) else fail Refusal.no_such_load
}

// Returns false if the load already had this figure.
pub fn Board.set_demand(edit self, rank: Size, kw: Kilowatts) -> Bool {
  require rank < @loads.list.size
  claim every i, load in @loads.list {
    load.kw == if i == rank { kw } else { (old @loads.list)[i].kw }
  }

  claim result == (old @loads.list[rank].kw != kw)
  claim if old @loads.list[rank].kw == kw { identical(self, old self) }

  // **No harm.** It costs no more important load its supply, and a fall costs no load anything.
  claim @loads.is_no_worse(old @loads, count: rank)
  claim if kw <= old @loads.list[rank].kw {
    @loads.is_no_worse(old @loads, count: @loads.list.size)
  }

  if @loads.list[rank].kw == kw { return false }
  @loads.set_demand(rank, kw)
  dispatch(@mains, edit @generators, edit @battery, edit @loads)

  prove (old @generators).sum(set => set.output) <= earlier_limits(old @generators, @generators)
  spec lighter = if kw <= old @loads.list[rank].kw { @loads.list.size } else { rank }
  proof loads.lighter_loads_stay(old @loads, @loads, lighter, @battery)
  true
}

// ## Time

pub fn Board.tick(edit self) {
  claim recovers_within(old @generators, @generators, ticks: 1)
  claim @battery.energy
    == old @battery.energy - old @loads.battery_watts() + old @battery.charging_watts
  claim every i, set in @generators { generator.burns_for_a_tick((old @generators)[i], set) }
  claim sheds_the_uncovered(old self, self) by { dead_bus_sheds_the_uncovered(old self, self) }

  // **Drift.** An open set follows its own trim, and a bus that's off the mains follows its sets'.
  claim every i, set in @generators { generator.turns_for_a_tick((old @generators)[i], set) }
  claim @mains == old @mains
  claim if @mains is not :closed and old @bus() is some(was) {
    wave.drifts(was, @bus_wave, average_trim(old @generators))
  }

  if @mains is not :closed and common_trim(@generators) is some(trim) {
    @bus_wave = @bus_wave.after_tick(trim)
  }

  tick_each(edit @generators)
  @battery.tick(@loads.battery_watts())
  spec recovered = @generators
  dispatch(@mains, edit @generators, edit @battery, edit @loads)
  prove earlier_limits(old @generators, @generators) <= earlier_limits(recovered, @generators)
}

fn tick_each(edit generators: List<Generator>) {
  claim recovers_within(old generators, generators, ticks: 1)
  claim every i, set in generators {
    set.rating == (old generators)[i].rating
      and set.trim == (old generators)[i].trim
      and set.output <= (old generators)[i].output
      and (if set.is_online() { set.ceiling >= (old generators)[i].ceiling })
      and generator.burns_for_a_tick((old generators)[i], set)
      and generator.turns_for_a_tick((old generators)[i], set)
  }

  for edit set in generators { set.tick() }
}

spec fn average_trim(generators: [Generator]) -> Int {
  generators.sum(set => online_kw(set) * set.trim) / max(generators.sum(set => online_kw(set)), 1)
}

// The speed that the sets on the bus settle at, where a larger set pulls harder.
fn common_trim(generators: [Generator]) -> Millihertz? {
  require generators.size <= site.max_generators
  claim (result is not none) == generators.any(set => set.is_online())
  claim if result is some(trim) { trim == average_trim(generators) }

  var weight = 0, total = 0
  for at, set in generators {
    invariant weight == generators[..at].sum(done => online_kw(done))
    invariant total == generators[..at].sum(done => online_kw(done) * done.trim)
    invariant 48_000 * weight <= total <= 52_000 * weight

    if not set.is_online() { continue }
    weight += set.rating.kw
    total += set.rating.kw * set.trim
  }

  if weight == 0 { none } else { total / weight }
}
