// Decides what feeds each load. In priority order, the first so many are on the bus, the next are
// on the battery, and the rest are shed.
import ./battery { Battery }
import ./site { Kilowatts, Load }
import ./units { TotalWatts }

pub type Supply = bus | battery | shed

// What feeds each load, without the loads themselves.
pub data Placement { on_bus_count: Size, powered_count: Size }

pub fn Placement.supply(self, rank: Size) -> Supply {
  if rank < @on_bus_count { :bus } else if rank < @powered_count { :battery } else { :shed }
}

pub type Loads {
  pub readonly list: List<Load>,         // Each has its present figure.
  pub readonly on_bus_count: Size = 0,   // How many the bus carries.
  pub readonly powered_count: Size = 0,  // How many the bus and the battery carry between them.
} where on_bus_count <= powered_count <= list.size <= site.max_loads

pub fn Loads.new(list: [Load]) -> Loads {
  require list.size <= site.max_loads

  Loads { list }
}

pub fn Loads.placement(self) -> Placement {
  Placement { on_bus_count: @on_bus_count, powered_count: @powered_count }
}

pub fn Loads.supply(self, rank: Size) -> Supply {
  claim (result is :bus) == (rank < @on_bus_count) and (result is :shed) == (rank >= @powered_count)

  @placement().supply(rank)
}

pub fn Loads.has_any_on_battery(self) -> Bool {
  claim result == (@battery_watts() > 0)

  @powered_count > @on_bus_count
}

// The loads that have no power, in priority order.
pub fn Loads.shed(self) -> [Load] { @list[@powered_count..] }

// The loads keep their supplies until the next `assign`.
pub fn Loads.set_demand(edit self, rank: Size, kw: Kilowatts) {
  require rank < @list.size

  @list[rank].kw = kw
}

// ## Power

// What the loads of these ranks draw together.
pub fn Loads.watts_between(self, from: Size, to: Size) -> TotalWatts {
  require from <= to <= @list.size
  claim result == @list[from..to].sum(load => load.kw * 1_000)

  @list[from..to].sum(load => load.watts())
}

pub fn Loads.total_watts(self) -> TotalWatts { @watts_between(0, @list.size) }

pub fn Loads.bus_watts(self) -> TotalWatts {
  claim result == @watts_from(:bus)

  @watts_between(0, @on_bus_count)
}

pub fn Loads.battery_watts(self) -> TotalWatts {
  claim result == @watts_from(:battery)

  @watts_between(@on_bus_count, @powered_count)
}

// ## Placing the loads

// Puts as many loads on the bus as `capacity` watts can carry. The battery keeps as many of the
// others as it can, but a load that has been shed waits for the bus.
pub fn Loads.assign(edit self, capacity: Int, battery: Battery) {
  require capacity >= 0
  claim @list == old @list
  claim @bus_watts() <= capacity
  claim @battery_watts() <= min(battery.energy, battery.rating.inverter_watts())
  claim @keeps_reserve(battery) and @powered_count <= max(old @powered_count, @on_bus_count)

  // **No needless shedding.** The bus stops only at a load that doesn't fit, and a load is dropped
  // only if the battery can't carry it either.
  claim @on_bus_count == @list.size or @watts_between(0, @on_bus_count + 1) > capacity
  claim @is_beyond_battery(old @powered_count, battery)

  on_bus_count = @count_within(capacity)
  var powered_count = max(@powered_count, on_bus_count)
  while powered_count > on_bus_count and not @can_bridge(on_bus_count, powered_count - 1, battery) {
    powered_count -= 1
  }

  @on_bus_count = on_bus_count
  @powered_count = powered_count
}

// Stops at the first load that doesn't fit, even if a later one would.
fn Loads.count_within(self, capacity: Int) -> Size {
  require capacity >= 0
  claim result <= @list.size and @watts_between(0, result) <= capacity
  claim result == @list.size or @watts_between(0, result + 1) > capacity

  var watts = 0
  for rank, load in @list {
    watts += load.watts()
    if watts > capacity { return rank }
  }

  @list.size
}

// Whether the battery can carry the ranks `first..=last`. Its reserve is for every load above the
// last, since those on the bus may need it next.
fn Loads.can_bridge(self, first: Size, last: Size, battery: Battery) -> Bool {
  require first <= last < @list.size

  battery.can_carry(@watts_between(first, last + 1), protected_watts: @watts_between(0, last))
}

// ## Forecasts

// The loads that have power now, but would be shed at once if the bus died.
pub fn Loads.uncovered(self, battery: Battery) -> [Load] {
  claim result.size <= @powered_count
    and result == @list[@powered_count - result.size..@powered_count]

  @list[@without_bus(battery).powered_count..@powered_count]
}

// How long the battery would last at its present draw. If it isn't carrying anything, this is for
// the loads that it would take if the bus died now.
pub fn Loads.ticks_of_battery(self, battery: Battery) -> Int {
  watts = if @has_any_on_battery() {
    @battery_watts()
  } else {
    @without_bus(battery).battery_watts()
  }

  if watts == 0 { 0 } else { battery.energy / watts }
}

// How long until the battery drops a load, if the bus takes on no more.
pub fn Loads.ticks_until_shed(self, battery: Battery) -> Int? {
  if not @has_any_on_battery() { return none }
  reserve = battery.reserve_for(@watts_between(0, @powered_count - 1))
  (battery.energy - reserve) / @battery_watts()
}

// What would feed each load if the bus died now.
fn Loads.without_bus(self, battery: Battery) -> Loads {
  var outlook = copy self
  outlook.assign(0, battery)
  outlook
}

// ## Rules

// The same loads in the same order, whatever they draw.
pub spec fn Loads.follows_order(self, others: [Load]) -> Bool {
  @list.size == others.size and every rank, load in @list { load.name == others[rank].name }
}

// None of the first `count` loads has left the bus or been shed.
pub spec fn Loads.is_no_worse(self, before: Loads, count: Int) -> Bool {
  @on_bus_count >= min(before.on_bus_count, count)
    and @powered_count >= min(before.powered_count, count)
}

// Adds up the loads that callers see with this supply.
spec fn Loads.watts_from(self, supply: Supply) -> Int {
  range_list(0, @list.size)
    .sum(rank => if @supply(rank) == supply { @list[rank].kw * 1_000 } else { 0 })
}

// Each shed load among the first `count` would overload the inverter, or need more energy than the
// battery has beyond its reserve.
pub spec fn Loads.is_beyond_battery(self, count: Int, battery: Battery) -> Bool {
  count <= @list.size and every rank in @powered_count..count {
    needed = @watts_between(@on_bus_count, rank + 1)
    reserve = @watts_between(0, rank) * battery.rating.reserve_seconds * 10
    needed > battery.rating.inverter_kw * 1_000 or needed + reserve > battery.energy
  }
}

// After the next tick, the battery still holds the reserve for all that's above each of its loads.
pub spec fn Loads.keeps_reserve(self, battery: Battery) -> Bool {
  if @powered_count == @on_bus_count { return true }
  reserve = @watts_between(0, @powered_count - 1) * battery.rating.reserve_seconds * 10
  battery.energy - @battery_watts() >= reserve
}

// ## Proofs

// **Priority.** A load is never dark while a more trivial one has power.
pub proof fn shedding_follows_priority(loads: Loads, higher: Size, lower: Size) {
  require higher < lower
  claim if loads.supply(higher) is :shed { loads.supply(lower) is :shed }
  claim if loads.supply(lower) is :bus { loads.supply(higher) is :bus }
}

// Loads that draw no more than they did still fit where they were, on the bus or on the battery.
pub proof fn lighter_loads_stay(before: Loads, after: Loads, count: Size, battery: Battery) {
  require count <= after.list.size and after.list.size == before.list.size
  require every rank in 0..count { after.list[rank].kw <= before.list[rank].kw }
  require after.on_bus_count == after.list.size
    or after.watts_between(0, after.on_bus_count + 1) > before.bus_watts()
  require before.battery_watts() <= battery.rating.inverter_kw * 1_000
  require before.keeps_reserve(battery) and after.is_beyond_battery(before.powered_count, battery)
  claim after.is_no_worse(before, count)

  if after.on_bus_count < min(before.on_bus_count, count) {
    part_draws_less(after, 0, after.on_bus_count + 1, before, 0, before.on_bus_count)
  } else if after.powered_count < min(before.powered_count, count) {
    part_draws_less(
      after,
      after.on_bus_count,
      after.powered_count + 1,
      before,
      before.on_bus_count,
      before.powered_count,
    )
    part_draws_less(after, 0, after.powered_count, before, 0, before.powered_count - 1)
  }
}

proof fn part_draws_less(part: Loads, from: Size, to: Size, whole: Loads, start: Size, end: Size) {
  require start <= from <= to <= end <= whole.list.size and to <= part.list.size
  require every rank in from..to { part.list[rank].kw <= whole.list[rank].kw }
  claim part.watts_between(from, to) <= whole.watts_between(start, end)
}

// With nothing on the bus, there's just one way to keep the battery's limits and shed no load
// needlessly.
pub proof fn only_the_uncovered_are_shed(before: Loads, after: Loads, battery: Battery) {
  require after.list == before.list
    and after.on_bus_count == 0
    and after.powered_count <= before.powered_count
  require after.battery_watts() <= battery.rating.inverter_kw * 1_000
  require after.keeps_reserve(battery) and after.is_beyond_battery(before.powered_count, battery)
  claim after.powered_count == before.powered_count - before.uncovered(battery).size

  outlook = before.without_bus(battery)
  prove outlook.on_bus_count == 0
  carries_no_more(outlook, after, before.powered_count, battery)
  carries_no_more(after, outlook, before.powered_count, battery)
}

proof fn carries_no_more(safe: Loads, full: Loads, count: Size, battery: Battery) {
  require safe.list == full.list
    and safe.on_bus_count == full.on_bus_count
    and safe.powered_count <= count
  require safe.battery_watts() <= battery.rating.inverter_kw * 1_000
  require safe.keeps_reserve(battery) and full.is_beyond_battery(count, battery)
  claim safe.powered_count <= full.powered_count

  if safe.powered_count > full.powered_count {
    last = safe.powered_count - 1
    prove full.watts_between(full.on_bus_count, last + 1) == safe.battery_watts()
  }
}
