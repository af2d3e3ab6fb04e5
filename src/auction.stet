// Chooses the bids that the roc accepts.
part proofs/auction

import ./families { Family }
import ./keepers { Keeper }

pub type Price = Int where it >= 1

// An offer to pay the price if the whole group flies.
pub data Bid { keeper: Keeper, group: List<Family>, price: Price }

pub spec fn weight(bid: Bid) -> Int {
  claim result >= 0

  bid.group.sum(family => family.elephants.sum(elephant => elephant.tonnes))
}

pub spec fn money(load: [Bid]) -> Int { load.sum(bid => bid.price) }

pub spec fn share_a_family(a: Bid, b: Bid) -> Bool {
  any family in a.group { b.group.has(family) }
}

pub spec fn can_both_win(a: Bid, b: Bid) -> Bool {
  a.keeper != b.keeper and not share_a_family(a, b)
}

// The load is made of whole bids, has no keeper or family twice, and isn't too heavy.
pub spec fn can_fly(load: [Bid], bids: [Bid], limit: Int) -> Bool {
  (every bid in load { bids.has(bid) })
    and (every i, a in load {
      every j, b in load { i == j or can_both_win(a, b) }
    })
    and load.sum(bid => weight(bid)) <= limit
}

pub spec fn is_best(load: [Bid], bids: [Bid], limit: Int) -> Bool {
  can_fly(load, bids, limit) and every other: List<Bid> {
    if can_fly(other, bids, limit) { money(other) <= money(load) }
  }
}

pub fn Bid.tonnes(self) -> Int {
  claim result == weight(self)

  families.tonnes(@group)
}

pub fn takings(load: [Bid]) -> Int {
  claim result == money(load)

  load.sum(bid => bid.price)
}

fn head_count(load: [Bid]) -> Int { load.sum(bid => families.head_count(bid.group)) }

// The bids that could win together with this one, if weight were no object.
fn companions(bid: Bid, bids: [Bid]) -> List<Bid> {
  claim every other in result { bids.has(other) and can_both_win(bid, other) }
  claim every other in bids {
    if can_both_win(bid, other) { result.has(other) }
  }

  claim result.size <= bids.size

  bids.filter(other => {
    other.keeper != bid.keeper and not bid.group.any(family => other.group.has(family))
  })
}

// Returns the winning bids. Of loads that pay the same, the one with more elephants wins, and then
// the one with the earliest bid that the other lacks.
pub fn best_load(bids: [Bid], limit: Size) -> List<Bid> {
  claim is_best(result, bids, limit)

  first = bids.first() else return []
  rest = bids[1..]
  without_first = best_load(rest, limit)
  room = limit - first.tonnes()
  if room < 0 {
    proof too_heavy_to_matter(bids, limit, without_first)
    return without_first
  }

  others = companions(first, rest)
  beside_first = best_load(others, room)
  proof one_of_two_is_best(bids, limit, others, without_first, beside_first)
  with_first = [first] + beside_first
  is_worse = (takings(with_first), head_count(with_first))
    < (takings(without_first), head_count(without_first))
  if is_worse { without_first } else { with_first }
}
