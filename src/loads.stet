// Decides which loads have power. Those that do are always the first so many in priority order.
import ./site { Load }
import ./units

pub type Supply = bus | shed

pub type Loads {
  pub readonly list: List<Load>,
  pub readonly on_bus: Size = 0,  // How many the bus carries.
} where on_bus <= list.size <= site.max_loads

pub fn Loads.new(list: [Load]) -> Loads {
  require list.size <= site.max_loads

  Loads { list }
}

pub fn Loads.supply(self, rank: Size) -> Supply {
  if rank < @on_bus { :bus } else { :shed }
}

// **Priority.** A load is never dark while a more trivial one has power.
pub proof fn shedding_follows_priority(loads: Loads, higher: Size, lower: Size) {
  require higher < lower
  claim if loads.supply(higher) is :shed { loads.supply(lower) is :shed }
}

// What the `count` most important loads draw together.
pub fn Loads.watts_of_first(self, count: Size) -> Int {
  require count <= @list.size
  claim 0 <= result <= count * units.max_watts

  @list[..count].sum(load => load.watts())
}

pub fn Loads.total_watts(self) -> Int { @watts_of_first(@list.size) }

pub fn Loads.bus_watts(self) -> Int { @watts_of_first(@on_bus) }

// Puts as many loads on the bus as `capacity` watts can carry, and sheds the rest.
pub fn Loads.assign(edit self, capacity: Int) {
  require capacity >= 0
  claim @list == old @list
  claim @bus_watts() <= capacity
  claim @on_bus == @list.size or @watts_of_first(@on_bus + 1) > capacity

  @on_bus = @count_within(capacity)
}

// Stops at the first load that doesn't fit, even if a later one would.
fn Loads.count_within(self, capacity: Int) -> Size {
  require capacity >= 0
  claim result <= @list.size and @watts_of_first(result) <= capacity
  claim result == @list.size or @watts_of_first(result + 1) > capacity

  var watts = 0
  for rank, load in @list {
    watts += load.watts()
    if watts > capacity { return rank }
  }

  @list.size
}
