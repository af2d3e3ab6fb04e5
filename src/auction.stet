// Chooses the bids that the roc accepts, and works out what each bid needed to win.
part proofs/auction

import ./families { Family }
import ./keepers { Keeper }

pub type Price = Int where it >= 1

// The least that the roc takes for each tonne, in coins. A game may have no fare.
pub type Fare = Int where 1 <= it <= 20

// An offer to pay the price if the whole group flies.
pub data Bid { keeper: Keeper, group: List<Family>, price: Price }

pub spec fn weight(bid: Bid) -> Int {
  claim result >= 0

  families.weight(bid.group)
}

// The price is at least a coin, and at least the fare for every tonne of the group.
pub spec fn is_allowed(coins: Int, group: [Family], fare: Fare?) -> Bool {
  coins >= 1 and if fare is some(rate) { coins >= rate * families.weight(group) }
}

pub spec fn money(load: [Bid]) -> Int { load.sum(bid => bid.price) }

pub spec fn share_a_family(a: Bid, b: Bid) -> Bool {
  any family in a.group { b.group.has(family) }
}

pub spec fn are_apart(bids: [Bid]) -> Bool {
  every i, a in bids {
    every j, b in bids { i == j or not share_a_family(a, b) }
  }
}

pub spec fn can_both_win(a: Bid, b: Bid) -> Bool {
  a.keeper != b.keeper and not share_a_family(a, b)
}

// The load is made of whole bids, has no keeper or family twice, and isn't too heavy.
pub spec fn can_fly(load: [Bid], bids: [Bid], limit: Int) -> Bool {
  (every bid in load { bids.has(bid) })
    and (every i, a in load {
      every j, b in load { i == j or can_both_win(a, b) }
    })
    and load.sum(bid => weight(bid)) <= limit
}

// Any list of bids at all, however long.
pub spec data Load { bids: List<Bid> }

pub spec fn is_best(load: [Bid], bids: [Bid], limit: Int) -> Bool {
  can_fly(load, bids, limit) and every other: Load {
    if can_fly(other.bids, bids, limit) { money(other.bids) <= money(load) }
  }
}

pub spec fn heads(load: [Bid]) -> Int {
  load.sum(bid => bid.group.sum(family => family.elephants.size))
}

// The earliest bid that's in just one of the two loads is in `load`, or else there's no such bid.
pub spec fn is_ahead(load: [Bid], other: [Bid], bids: [Bid]) -> Bool {
  first = bids.first() else return true
  if load.has(first) == other.has(first) {
    is_ahead(load, other, bids[1..])
  } else {
    load.has(first)
  }
}

pub spec fn wins_the_tie(load: [Bid], other: [Bid], bids: [Bid]) -> Bool {
  heads(load) > heads(other) or (heads(load) == heads(other) and is_ahead(load, other, bids))
}

// The roc's whole rule: no load pays more, and this one wins the tie with any that pays as much.
pub spec fn is_chosen(load: [Bid], bids: [Bid], limit: Int) -> Bool {
  is_best(load, bids, limit) and every other: Load {
    if can_fly(other.bids, bids, limit) and money(other.bids) == money(load) {
      wins_the_tie(load, other.bids, bids)
    }
  }
}

pub fn Bid.tonnes(self) -> Int {
  claim result == weight(self)

  families.tonnes(@group)
}

pub fn Bid.overlaps(self, other: Bid) -> Bool {
  claim result == share_a_family(self, other)

  @group.any(family => other.group.has(family))
}

// The least that anyone may bid for the group.
pub fn least_bid(group: [Family], fare: Fare?) -> Price {
  claim every coins: Int { is_allowed(coins, group, fare) == (coins >= result) }

  rate = fare else return 1
  max(rate * families.tonnes(group), 1)
}

pub fn takings(load: [Bid]) -> Int {
  claim result == money(load)

  load.sum(bid => bid.price)
}

fn head_count(load: [Bid]) -> Int {
  claim result == heads(load)

  load.sum(bid => families.head_count(bid.group))
}

// The bids that could win together with this one, if weight were no object.
fn companions(bid: Bid, bids: [Bid]) -> List<Bid> {
  claim result == bids.filter(other => can_both_win(bid, other))

  bids.filter(other => other.keeper != bid.keeper and not bid.overlaps(other))
}

// Returns the winning bids. Of loads that pay the same, the one with more elephants wins, and then
// the one with the earliest bid that the other lacks.
pub fn best_load(bids: [Bid], limit: Size) -> List<Bid> {
  claim is_chosen(result, bids, limit)

  first = bids.first() else return []
  rest = bids[1..]
  without_first = best_load(rest, limit)
  room = limit - first.tonnes()
  if room < 0 { return without_first }

  others = companions(first, rest)
  beside_first = best_load(others, room)
  proof one_of_two_is_chosen(bids, limit, others, without_first, beside_first)
  with_first = [first] + beside_first
  is_worse = (takings(with_first), head_count(with_first))
    < (takings(without_first), head_count(without_first))
  if is_worse { without_first } else { with_first }
}

// The rules for ties leave nothing to chance: they never allow two different sets of winners.
pub proof fn only_one_load_is_chosen(a: Load, b: Load, bids: [Bid], limit: Int) {
  require is_chosen(a.bids, bids, limit), is_chosen(b.bids, bids, limit)
  claim every bid: Bid { a.bids.has(bid) == b.bids.has(bid) }

  both_ahead(a.bids, b.bids, bids)
}

pub fn Bid.is_same_request(self, other: Bid) -> Bool {
  @keeper == other.keeper and @group == other.group
}

// The same bids in the same order, but with this offer in place of its keeper's bid for its group.
pub spec fn with_offer(bids: [Bid], offer: Bid) -> [Bid] {
  bids.map(bid => if bid.keeper == offer.keeper and bid.group == offer.group { offer } else { bid })
}

// With the other bids unchanged, this bid is allowed and wins at `needed` or more. At any less,
// it's below the fare or the roc's rule leaves it.
pub spec fn is_needed_price(needed: Int, bid: Bid, bids: [Bid], limit: Int, fare: Fare?) -> Bool {
  every price: Price {
    every winners: Load {
      offer = Bid { ..bid, price }
      if is_chosen(winners.bids, with_offer(bids, offer), limit) {
        (is_allowed(price, bid.group, fare) and winners.bids.has(offer)) == (price >= needed)
      }
    }
  }
}

fn repriced(bids: [Bid], offer: Bid) -> List<Bid> {
  claim result == with_offer(bids, offer)

  bids.map(bid => if bid.is_same_request(offer) { offer } else { bid })
}

// Runs the auction again, with this one bid at another price.
pub fn would_win(bid: Bid, price: Price, bids: [Bid], limit: Size) -> Bool {
  spec changed = with_offer(bids, Bid { ..bid, price })
  claim any winners: Load { is_chosen(winners.bids, changed, limit) }
  claim every winners: Load {
    if is_chosen(winners.bids, changed, limit) { result == winners.bids.has(Bid { ..bid, price }) }
  }

  offer = Bid { ..bid, price }
  load = best_load(repriced(bids, offer), limit)
  spec chosen = Load { bids: load }
  prove every winners: Load {
    if is_chosen(winners.bids, changed, limit) { load.has(offer) == winners.bids.has(offer) }
  } by {
    only_one_load_is_chosen(chosen, winners, changed, limit)
  }

  load.has(offer)
}

// The least that this bid could have offered and won, had every other bid stayed as it was.
// That's never below the fare, as such a bid would have been refused.
pub fn least_winning_price(bid: Bid, bids: [Bid], limit: Size, fare: Fare?) -> Price {
  require bids.has(bid), bid.tonnes() <= limit
  claim is_needed_price(result, bid, bids, limit, fare)

  // The same promise, in terms of the code that runs the auction and not of its rule.
  claim every price: Price {
    if would_win(bid, price, bids, limit) returns wins {
      (is_allowed(price, bid.group, fare) and wins) == (price >= result)
    }
  }

  competing = bids.filter(other => not other.is_same_request(bid))
  others = companions(bid, bids)
  without_bid = best_load(competing, limit)
  beside_bid = best_load(others, limit - bid.tonnes())
  tying_price = takings(without_bid) - takings(beside_bid)
  prove every price: Price {
    every winners: Load {
      offer = Bid { ..bid, price }
      if is_chosen(winners.bids, with_offer(bids, offer), limit) and price != tying_price {
        winners.bids.has(offer) == (price > tying_price)
      }
    }
  } by {
    any_price_but_the_tie(bid, price, bids, limit, competing, others, without_bid, beside_bid)
  }

  least = least_bid(bid.group, fare)
  if tying_price < least { return least }
  if would_win(bid, tying_price, bids, limit) { tying_price } else { tying_price + 1 }
}
