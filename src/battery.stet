// The batteries, with the inverter that carries the loads that the bus can't, and the charger.
import ./site
import ./units { Watts }

pub type Battery {
  pub readonly rating: site.BatteryRating,
  pub readonly energy: Int,                // In watt-ticks.
  pub readonly charging_watts: Watts = 0,  // What the charger draws from the bus.
} where 0 <= energy <= rating.capacity()

// A battery begins full.
pub fn Battery.new(rating: site.BatteryRating) -> Battery {
  Battery { rating, energy: rating.capacity() }
}

// Whether it can give `watts` for the next tick, and still hold the reserve for loads that draw
// `protected_watts`.
pub fn Battery.can_carry(self, watts: units.TotalWatts, protected_watts: units.TotalWatts) -> Bool {
  claim if result { watts <= @rating.inverter_kw * 1_000 and watts <= @energy }

  watts <= @rating.inverter_watts() and watts <= @energy - @reserve_for(protected_watts)
}

// The energy that it keeps back for loads that draw `watts`.
pub fn Battery.reserve_for(self, watts: units.TotalWatts) -> Int {
  watts * @rating.reserve_seconds * units.ticks_per_second
}

// What the charger would draw over the next tick.
pub fn Battery.wanted_watts(self) -> Watts {
  claim result == min(@rating.charger_kw * 1_000, @rating.kwh * 36_000_000 - @energy)

  min(@rating.charger_watts(), @rating.capacity() - @energy)
}

// The charger takes as much of `spare_watts` as it can use.
pub fn Battery.charge_from(edit self, spare_watts: Int) {
  require spare_watts >= 0

  @charging_watts = min(@wanted_watts(), spare_watts)
}

pub fn Battery.tick(edit self, drawn_watts: Int) {
  require 0 <= drawn_watts <= @energy and @charging_watts <= @wanted_watts()
  claim @energy == old @energy - drawn_watts + old @charging_watts

  @energy += @charging_watts - drawn_watts
}
