// Divides a load among the generators.
import ./site
import ./units { Watts }

// What one set brings to the bus. Both are 0 for a set that isn't on it.
pub data Offer { rating: Watts, limit: Watts } where limit <= rating

// Each set takes a share in proportion to its rating. If that's more than its limit, as for a set
// that has just joined, it gives its limit and the others share the rest in the same way.
pub fn divide(watts: Int, offers: [Offer]) -> List<Watts> {
  require offers.size <= site.max_generators
  require 0 <= watts <= offers.sum(offer => offer.limit)
  claim result.size == offers.size and result.sum() == watts
  claim every i in 0..offers.size { result[i] <= offers[i].limit }
  claim every i in 0..offers.size {
    result[i] == offers[i].limit
      or is_full_share(result[i], watts, offers[i].rating, offers.sum(offer => offer.rating))
  }

  claim every i in 0..offers.size {
    result[i] == offers[i].limit or every j in 0..offers.size {
      is_no_heavier(result[j], offers[j].rating, result[i], offers[i].rating)
    }
  }

  // A set that's held at its limit leaves the pool, which raises the shares of those still in it.
  var pool = copy offers, rest = watts, whole = offers.sum(offer => offer.rating)
  spec combined = whole
  while pool.find_where(offer => offer.limit * whole < rest * offer.rating) is some(held) {
    invariant pool.size == offers.size and whole == pool.sum(offer => offer.rating)
    invariant rest >= 0 and watts * whole <= rest * combined
    invariant watts - rest == offers.sum(offer => offer.limit) - pool.sum(offer => offer.limit)
    invariant every i, offer in offers {
      pool[i] == offer or (pool[i].rating == 0 and offer.limit * whole <= rest * offer.rating)
    }

    Offer { rating, limit } = pool[held]
    prove 0 < rating <= whole
    proof holding_raises_shares(limit, rating, rest, whole, watts, combined)
    prove every offer in offers {
      if offer.limit * whole <= rest * offer.rating {
        offer.limit * (whole - rating) <= (rest - limit) * offer.rating
      }
    } by {
      holding_raises_shares(limit, rating, rest, whole, offer.limit, offer.rating)
    }

    rest -= limit
    whole -= rating
    pool[held] = Offer { rating: 0, limit: 0 }
  }

  shares = split(rest, pool.map(offer => offer.rating))
  outputs: List<Watts> =
    List.filled_by(offers.size, i => if pool[i].rating == 0 { offers[i].limit } else { shares[i] })
  prove every offer in pool {
    offer.rating <= whole and rest * offer.rating <= offer.limit * whole
  }

  prove every i, offer in offers { is_within_share(outputs[i], rest, offer.rating, whole) }
  prove every i, offer in offers {
    outputs[i] == offer.limit
      or (whole > 0 and is_full_share(outputs[i], rest, offer.rating, whole))
  }

  outputs
}

// When a set gives less than its share, no other set's share falls.
proof fn holding_raises_shares(
  limit: Int,
  rating: Int,
  rest: Int,
  whole: Int,
  share: Int,
  size: Int,
) {
  require 0 <= limit and 0 < rating <= whole and size >= 0 and limit * whole < rest * rating
  claim limit <= rest
  claim if share * whole <= rest * size { share * (whole - rating) <= (rest - limit) * size }
}

// `share` is at least `size / whole` of `watts`, rounded down.
pub spec fn is_full_share(share: Int, watts: Int, size: Int, whole: Int) -> Bool {
  whole == 0 or (share + 1) * whole > watts * size
}

// `share` is at most `size / whole` of `watts`, rounded up.
spec fn is_within_share(share: Int, watts: Int, size: Int, whole: Int) -> Bool {
  whole == 0 or (share - 1) * whole < watts * size
}

// `share` is no larger a part of `size` than `other_share` is of `other_size`, give or take a watt
// of each.
pub spec fn is_no_heavier(share: Int, size: Int, other_share: Int, other_size: Int) -> Bool {
  (share - 1) * other_size <= (other_share + 1) * size
}

// Splits `watts` in proportion to `sizes`, to the nearest watt that keeps the total exact.
fn split(watts: Int, sizes: [Watts]) -> List<Watts> {
  proved require sizes.size <= site.max_generators and 0 <= watts <= sizes.sum()
  claim result.size == sizes.size and result.sum() == watts
  claim every i in 0..sizes.size { result[i] <= sizes[i] }
  claim every i in 0..sizes.size { is_full_share(result[i], watts, sizes[i], sizes.sum()) }
  claim every i in 0..sizes.size { is_within_share(result[i], watts, sizes[i], sizes.sum()) }

  whole = sizes.sum()
  if whole == 0 { return sizes }

  var shares = List<Watts>(), carry = 0
  for at, size in sizes {
    invariant shares.size == at and every i in 0..at { shares[i] <= sizes[i] }
    invariant every i in 0..at { is_full_share(shares[i], watts, sizes[i], whole) }
    invariant every i in 0..at { is_within_share(shares[i], watts, sizes[i], whole) }
    invariant 0 <= carry < whole and shares.sum() * whole + carry == watts * sizes[..at].sum()

    due = watts * size + carry
    shares.push(due / whole)
    carry = due % whole
  }

  shares
}
