// The batteries and their inverter, which carry the loads that the bus can't.
import ./site
import ./units { Watts }

pub type Battery {
  pub readonly rating: site.Battery,
  pub readonly energy: Int,  // In watt-ticks.
} where 0 <= energy <= rating.capacity()

// A battery begins full.
pub fn Battery.new(rating: site.Battery) -> Battery {
  Battery { rating, energy: rating.capacity() }
}

// Whether it can give `watts` for the next tick, and still hold the reserve for loads that draw
// `protected_watts`.
pub fn Battery.can_carry(self, watts: units.TotalWatts, protected_watts: units.TotalWatts) -> Bool {
  claim if result { watts <= @rating.inverter_kw * 1_000 and watts <= @energy }

  watts <= @rating.inverter_watts() and watts <= @energy - @reserve_for(protected_watts)
}

// The energy that it keeps back for loads that draw `watts`.
pub fn Battery.reserve_for(self, watts: units.TotalWatts) -> Int {
  watts * @rating.reserve_seconds * units.ticks_per_second
}

// What the charger would draw over the next tick.
pub fn Battery.wanted_watts(self) -> Watts {
  claim result == min(@rating.charger_kw * 1_000, @rating.kwh * 36_000_000 - @energy)

  min(@rating.charger_watts(), @rating.capacity() - @energy)
}

pub fn Battery.tick(edit self, drawn_watts: Int, charging_watts: Watts) {
  require 0 <= drawn_watts <= @energy and charging_watts <= @wanted_watts()
  claim @energy == old @energy - drawn_watts + charging_watts

  @energy += charging_watts - drawn_watts
}
