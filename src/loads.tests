fn loads_of(kilowatts: [site.Kilowatts]) -> Loads {
  Loads(kilowatts.map(kw => Load { name: "load", kw }))
}

fn Loads.supplies(self) -> List<Supply> { List.filled_by(@list.size, rank => @supply(rank)) }

test "a load that fits exactly is carried" {
  var loads = loads_of([100, 200, 50])
  loads.assign(300_000)
  expect loads.supplies() == [:bus, :bus, :shed]
}

test "a small load doesn't jump a large one" {
  var loads = loads_of([100, 200, 50])
  loads.assign(299_999)
  expect loads.supplies() == [:bus, :shed, :shed]
}
