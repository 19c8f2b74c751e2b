// Matches the sources to the loads. The board does this after each change that can move power.
must not panic

import ./battery { Battery }
import ./board { Mains }
import ./generator { Generator, online_kw }
import ./loads { Loads }
import ./sharing { Offer }
import ./site

// Decides what feeds each load, what each set gives and what the charger draws. The generators
// carry all that they can, so that the mains can be opened without a bump.
//
// It takes the board's parts, and isn't a method, because a board can't be passed to any function
// until this has made its claims true again.
pub fn dispatch(
  mains: Mains,
  edit generators: List<Generator>,
  edit battery: Battery,
  edit loads: Loads,
) {
  require generators.size <= site.max_generators
  claim generators.size == old generators.size
  claim every i, set in generators { is_only_reloaded((old generators)[i], set) }
  claim battery.rating == old battery.rating and battery.energy == old battery.energy
  claim loads.list == old loads.list
  claim is_bus_full(mains, generators, loads)
  claim uses_all_it_had(old generators, generators, loads)
  claim loads.is_beyond_battery(old loads.powered_count, battery)
  claim loads.keeps_reserve(battery)
    and loads.powered_count <= max(old loads.powered_count, loads.on_bus_count)
  claim is_balanced(mains, generators, loads.bus_watts() + battery.charging_watts)
  claim loads.battery_watts() <= min(battery.energy, battery.rating.inverter_watts())
  claim shares_by_rating(generators)
  claim shares_evenly(generators)
  claim battery.charging_watts <= battery.wanted_watts()
  claim charges_last(mains, generators, loads, battery)

  offered = generators.sum(set => set.limit())
  capacity = if mains is :closed { loads.total_watts() + battery.wanted_watts() } else { offered }
  loads.assign(capacity, battery)

  // The charger comes after every load. What it draws is part of the sets' limits, so a shed load
  // that fits in its place has already come on.
  load_watts = loads.bus_watts()
  battery.charge_from(if loads.has_any_on_battery() { 0 } else { capacity - load_watts })

  share_out(min(load_watts + battery.charging_watts, offered), edit generators)
}

fn share_out(watts: Int, edit generators: List<Generator>) {
  require generators.size <= site.max_generators
  require 0 <= watts <= generators.sum(set => set.limit())
  claim generators.size == old generators.size
  claim every i, set in generators { is_only_reloaded((old generators)[i], set) }
  claim generators.sum(set => set.output) == watts
  claim watts <= generators.sum(set => set.limit()) <= (old generators).sum(set => set.limit())
  claim shares_by_rating(generators)
  claim shares_evenly(generators)

  offers = generators.map(set => offer_of(set))
  shares = sharing.divide(watts, offers)
  for i in 0..generators.size { generators[i].carry(shares[i]) }
  prove generators.sum(set => set.output) == watts
  prove generators.sum(set => online_kw(set) * 1_000) == offers.sum(offer => offer.rating)
}

fn offer_of(set: Generator) -> Offer {
  Offer { rating: if set.is_online() { set.rating.watts() } else { 0 }, limit: set.limit() }
}

// ## Rules

pub spec fn is_balanced(mains: Mains, generators: [Generator], drawn: Int) -> Bool {
  generated = generators.sum(set => set.output)
  if mains is :closed {
    generated == min(drawn, generators.sum(set => set.limit()))
  } else {
    generated == drawn
  }
}

pub spec fn shares_by_rating(generators: [Generator]) -> Bool {
  generated = generators.sum(set => set.output)
  combined = generators.sum(set => online_kw(set) * 1_000)
  every set in generators {
    set.output == set.limit()
      or sharing.is_full_share(set.output, generated, online_kw(set) * 1_000, combined)
  }
}

pub spec fn shares_evenly(generators: [Generator]) -> Bool {
  every set in generators {
    set.output == set.limit() or every other in generators {
      sharing.is_no_heavier(
        other.output,
        other.rating.kw * 1_000,
        set.output,
        set.rating.kw * 1_000,
      )
    }
  }
}

pub spec fn is_bus_full(mains: Mains, generators: [Generator], loads: Loads) -> Bool {
  if loads.on_bus_count == loads.list.size { return true }
  mains is not :closed
    and loads.watts_between(0, loads.on_bus_count + 1) > generators.sum(set => set.limit())
}

pub spec fn uses_all_it_had(before: [Generator], after: [Generator], loads: Loads) -> Bool {
  if loads.on_bus_count == loads.list.size { return true }
  loads.watts_between(0, loads.on_bus_count + 1) > earlier_limits(before, after)
}

// What the sets that are now on the bus could have given before the change.
pub spec fn earlier_limits(before: [Generator], after: [Generator]) -> Int {
  if after.size != before.size { return 0 }
  range_list(0, after.size).sum(i => if after[i].engine is :online { before[i].ceiling } else { 0 })
}

pub spec fn charges_last(
  mains: Mains,
  generators: [Generator],
  loads: Loads,
  battery: Battery,
) -> Bool {
  watts = battery.charging_watts
  if loads.battery_watts() > 0 { return watts == 0 }
  watts == battery.wanted_watts()
    or (mains is not :closed and loads.bus_watts() + watts >= generators.sum(set => set.limit()))
}

spec fn is_only_reloaded(before: Generator, after: Generator) -> Bool {
  after.rating == before.rating
    and after.engine == before.engine
    and after.trim == before.trim
    and after.fuel == before.fuel
    and after.ceiling <= before.ceiling
}
