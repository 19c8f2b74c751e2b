fn offer(rating: Watts, limit: Watts) -> Offer { Offer { rating, limit } }

expect divide(0, []) == []
expect divide(0, [offer(0, 0)]) == [0]

test "sets share by rating, and one that's off the bus gets nothing" {
  expect divide(450, [offer(400, 400), offer(0, 0), offer(200, 200)]) == [300, 0, 150]
}

test "the others make up for a set that can't take its share yet" {
  expect divide(180, [offer(100, 100), offer(100, 100), offer(100, 40)]) == [70, 70, 40]
}

test "with room to spare, each share is within a watt of exact" (
  ratings: [Watts; 4],
  wanted: Size,
) {
  whole = ratings.sum()
  if whole == 0 { return }
  watts = wanted % (whole + 1)
  for i, share in divide(watts, ratings.map(rating => offer(rating, rating))) {
    expect (share * whole - watts * ratings[i]).abs() < whole
  }
}

test "the largest site's full load is shared" {
  offers = List.filled(site.max_generators, offer(units.max_watts, units.max_watts))
  expect divide(site.max_generators * units.max_watts, offers)
    .all(share => share == units.max_watts)
}
