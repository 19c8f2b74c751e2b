// All of them begin on the bus.
fn loads_of(kilowatts: [site.Kilowatts]) -> Loads {
  var loads = Loads(kilowatts.map(kw => Load { name: "load", kw }))
  loads.assign(loads.total_watts(), battery_of(kwh: 0))
  loads
}

fn battery_of(kwh: site.KilowattHours, reserve_seconds: site.ReserveSeconds = 0) -> Battery {
  Battery(site.BatteryRating { kwh, inverter_kw: 250, charger_kw: 10, reserve_seconds })
}

fn Loads.supplies(self) -> List<Supply> { List.filled_by(@list.size, rank => @supply(rank)) }

test "a load that fits exactly is carried" {
  var loads = loads_of([100, 200, 50])
  loads.assign(300_000, battery_of(kwh: 0))
  expect loads.supplies() == [:bus, :bus, :shed]
}

test "a small load doesn't jump a large one" {
  var loads = loads_of([100, 200, 50])
  loads.assign(299_999, battery_of(kwh: 0))
  expect loads.supplies() == [:bus, :shed, :shed]
}

test "the battery takes what the bus can't, up to its inverter's rating" {
  var loads = loads_of([100, 200, 50, 1])
  loads.assign(100_000, battery_of(kwh: 10))
  expect loads.supplies() == [:bus, :battery, :battery, :shed]
}

test "a shed load comes back on the bus, and never on the battery" {
  var loads = loads_of([100, 200, 50])
  battery = battery_of(kwh: 10)
  loads.assign(0, battery)
  expect loads.supplies() == [:battery, :shed, :shed]
  loads.assign(100_000, battery)
  expect loads.supplies() == [:bus, :shed, :shed]
  loads.assign(300_000, battery)
  expect loads.supplies() == [:bus, :bus, :shed]
}

test "the reserve is kept for loads that are on the bus too" {
  var loads = loads_of([100, 10])
  loads.assign(100_000, battery_of(kwh: 1, reserve_seconds: 35))
  expect loads.supplies() == [:bus, :battery]
  loads.assign(100_000, battery_of(kwh: 1, reserve_seconds: 36))
  expect loads.supplies() == [:bus, :shed]
}

test "the forecasts go by what the battery carries, and by the reserve for loads on the bus" {
  var loads = loads_of([100, 10])
  battery = battery_of(kwh: 1, reserve_seconds: 35)
  loads.assign(100_000, battery)
  expect loads.ticks_of_battery(battery) == 3_600
  expect loads.ticks_until_shed(battery) == 100
}

test "a site may have no loads" {
  loads = loads_of([])
  expect loads.ticks_of_battery(battery_of(kwh: 1)) == 0
  expect loads.ticks_until_shed(battery_of(kwh: 1)) is none
}
