fn offer(rating: Watts, limit: Watts) -> Offer { Offer { rating, limit } }

expect divide(0, []) == []
expect divide(0, [offer(0, 0)]) == [0]

test "sets share by rating, and one that's off the bus gets nothing" {
  expect divide(450, [offer(400, 400), offer(0, 0), offer(200, 200)]) == [300, 0, 150]
}

test "the others make up for a set that can't take its share yet" {
  expect divide(180, [offer(100, 100), offer(100, 100), offer(100, 40)]) == [70, 70, 40]
}

test "they make it up by their ratings, as far as their own limits allow" {
  expect divide(320, [offer(400, 210), offer(200, 200), offer(400, 20)]) == [200, 100, 20]
  expect divide(320, [offer(400, 190), offer(200, 200), offer(400, 20)]) == [190, 110, 20]
}

test "with room to spare, each share is within a watt of exact" (
  ratings: [Watts; 4],
  wanted: Size,
) {
  whole = ratings.sum()
  if whole == 0 { return }
  watts = wanted % (whole + 1)
  for i, share in divide(watts, ratings.map(rating => offer(rating, rating))) {
    expect (share * whole - watts * ratings[i]).abs() < whole
  }
}

test "a set's share doesn't depend on how much room it has to spare" (
  offers: [Offer; 4],
  wanted: Size,
) {
  watts = wanted % (offers.sum(offered => offered.limit) + 1)
  shares = divide(watts, offers)
  tighter = List.filled_by(4, i => offer(offers[i].rating, min(offers[i].limit, shares[i] + 1)))
  expect divide(watts, tighter) == shares
}

test "the largest site's full load is shared" {
  offers = List.filled(site.max_generators, offer(units.max_watts, units.max_watts))
  expect divide(site.max_generators * units.max_watts, offers)
    .all(share => share == units.max_watts)
}
