// Divides a load among the generators.
import ./site
import ./units { Watts }

// What one set brings to the bus. Both are 0 for a set that isn't on it.
pub data Offer { rating: Watts, limit: Watts } where limit <= rating

// Each set takes a share in proportion to its rating. If that's more than its limit, as for a set
// that has just joined, the others make up the rest in proportion to the room that they have left.
pub fn divide(watts: Int, offers: [Offer]) -> List<Watts> {
  require offers.size <= site.max_generators
  require 0 <= watts <= offers.sum(offer => offer.limit)
  claim result.size == offers.size and result.sum() == watts
  claim every i in 0..offers.size { result[i] <= offers[i].limit }
  claim every i in 0..offers.size {
    result[i] == offers[i].limit
      or is_full_share(result[i], watts, offers[i].rating, offers.sum(offer => offer.rating))
  }

  claim every i in 0..offers.size {
    result[i] == offers[i].limit or every j in 0..offers.size {
      is_no_heavier(result[j], offers[j].rating, result[i], offers[i].rating)
    }
  }

  fair = split(watts, offers.map(offer => offer.rating))
  taken: List<Watts> = List.filled_by(offers.size, i => min(fair[i], offers[i].limit))
  room: List<Watts> = List.filled_by(offers.size, i => offers[i].limit - taken[i])
  extra = split(watts - taken.sum(), room)
  List.filled_by(offers.size, i => taken[i] + extra[i])
}

// `share` is at least `size / whole` of `watts`, rounded down.
pub spec fn is_full_share(share: Int, watts: Int, size: Int, whole: Int) -> Bool {
  whole == 0 or (share + 1) * whole > watts * size
}

// `share` is no larger a part of `size` than `other_share` is of `other_size`, give or take a watt
// of each.
pub spec fn is_no_heavier(share: Int, size: Int, other_share: Int, other_size: Int) -> Bool {
  (share - 1) * other_size <= (other_share + 1) * size
}

// Splits `watts` in proportion to `sizes`, to the nearest watt that keeps the total exact.
fn split(watts: Int, sizes: [Watts]) -> List<Watts> {
  require sizes.size <= site.max_generators and 0 <= watts <= sizes.sum()
  claim result.size == sizes.size and result.sum() == watts
  claim every i in 0..sizes.size { result[i] <= sizes[i] }
  claim every i in 0..sizes.size { is_full_share(result[i], watts, sizes[i], sizes.sum()) }

  whole = sizes.sum()
  if whole == 0 { return sizes }

  var shares = List<Watts>(), carry = 0
  for at, size in sizes {
    invariant shares.size == at and every i in 0..at { shares[i] <= sizes[i] }
    invariant every i in 0..at { is_full_share(shares[i], watts, sizes[i], whole) }
    invariant 0 <= carry < whole and shares.sum() * whole + carry == watts * sizes[..at].sum()

    due = watts * size + carry
    shares.push(due / whole)
    carry = due % whole
  }

  shares
}
