// The computer's keepers: what they bid, and how they adjust to each flight's results.
part proofs/rivals

import ./auction { Bid, Fare }
import ./families { Family }
import ./keepers { Keeper }
import ./outcomes { Verdict }

const least_boldness = 30
const most_boldness = 90

// A rival's price for a group, as a percentage of what the group is worth to them.
pub type Boldness = Int where least_boldness <= it <= most_boldness

// The heaviest group that a rival bids on, as a percentage of the roc's limit.
pub type Appetite = Int where 0 <= it <= 100

pub data Rival { keeper: Keeper, appetite: Appetite, boldness: Boldness }

pub const lineup: List<Rival> = [
  Rival { keeper: :zubaida, appetite: 100, boldness: 65 },
  Rival { keeper: :hasan, appetite: 55, boldness: 50 },
  Rival { keeper: :sinbad, appetite: 70, boldness: 60 },
]

const alternatives = 3

// All that a rival knows when it bids. The purse and the camp are its own. A rival is never given
// the game itself, which has the other keepers' sealed bids.
pub data Situation { shore: List<Family>, limit: Int, purse: Int, camp: List<Family>, fare: Fare? }

fn Rival.price(self, group: [Family], situation: Situation) -> Int {
  min(families.worth(group, situation.camp, @keeper) * @boldness / 100, situation.purse)
}

spec fn added_worth(bid: Bid, camp: [Family]) -> Int {
  families.as_one_group(camp + bid.group, bid.keeper) - families.as_one_group(camp, bid.keeper)
}

// The other bid is for a lower price, or for the same price and no more worth for each tonne.
spec fn is_no_better(other: Bid, bid: Bid, camp: [Family]) -> Bool {
  other.price < bid.price
    or (other.price == bid.price
      and added_worth(other, camp) * auction.weight(bid)
        <= added_worth(bid, camp) * auction.weight(other))
}

// None of the group's families is in one of these bids.
spec fn is_free(group: [Family], bids: [Bid]) -> Bool {
  every bid in bids {
    every family in bid.group { not group.has(family) }
  }
}

// A bid that a rival could make, with its group's weight and worth to them.
data Choice { bid: Bid, tonnes: Int, worth: Int }

// The higher price comes first, then the higher worth for each tonne, and then the lighter group.
fn comes_before(a: Choice, b: Choice) -> Bool {
  if a.bid.price != b.bid.price { return a.bid.price > b.bid.price }

  // Multiplying each worth by the other's tonnes compares them without rounding.
  (a_scaled, b_scaled) = (i128(a.worth) * b.tonnes, i128(b.worth) * a.tonnes)
  if a_scaled != b_scaled { a_scaled > b_scaled } else { a.tonnes < b.tonnes }
}

// Returns none if the rival's price for the group is below its fare.
fn Rival.choice(self, group: [Family], situation: Situation) -> Choice? {
  price = @price(group, situation)
  if price < auction.least_bid(group, situation.fare) { return none }
  bid = Bid { keeper: @keeper, group, price }
  Choice { bid, tonnes: bid.tonnes(), worth: families.worth(group, situation.camp, @keeper) }
}

// The bids that the rival could make on these groups, from its first choice to its last.
fn Rival.ranked(self, groups: [List<Family>], situation: Situation) -> List<Bid> {
  claim every bid in result {
    bid.keeper == @keeper
      and groups.has(bid.group)
      and bid.price == @price(bid.group, situation)
      and auction.is_allowed(bid.price, bid.group, situation.fare)
  }

  claim every group in groups {
    price = @price(group, situation)
    if auction.is_allowed(price, group, situation.fare) {
      result.has(Bid { keeper: @keeper, group, price })
    }
  }

  claim every j in 0..result.size {
    every i in 0..j { is_no_better(result[j], result[i], situation.camp) }
  }

  var choices = groups.filter_map(group => @choice(group, situation))

  // A group that has a price is worth something.
  prove every choice in choices {
    choice.worth >= 1
      and choice.worth == added_worth(choice.bid, situation.camp)
      and choice.tonnes == auction.weight(choice.bid)
  }

  // So multiplying across gives an order that can be sorted by.
  prove is_strict_weak_order(choices, comes_before)
  choices.sort_with(comes_before)
  choices.map(choice => choice.bid)
}

// Bids on the groups that the rival would pay most for, and of those, the ones that are worth most
// to it for each tonne. They don't overlap, so that one may fit beside whatever else wins. A group
// whose price would be below its fare is passed over.
pub fn Rival.bids(self, situation: Situation) -> List<Bid> {
  claim result.size <= 3
  claim every bid in result {
    bid.keeper == @keeper and bid.group.size > 0 and bid.price <= situation.purse
  }

  // No price is below the fare, or was raised to meet it.
  claim every bid in result {
    auction.is_allowed(bid.price, bid.group, situation.fare)
      and bid.price == @price(bid.group, situation)
  }

  claim if situation.limit >= 0 {
    every bid in result { auction.weight(bid) <= situation.limit }
  }

  claim if families.are_distinct(situation.shore) {
    every bid in result { families.is_picked_from(bid.group, situation.shore) }
  }

  claim auction.are_apart(result)

  // No group that it could have bid on instead has a higher price, or is a better buy at that one.
  claim every at, bid in result {
    every group in families.liftable_groups(situation.shore, situation.limit * @appetite / 100) {
      price = @price(group, situation)
      if auction.is_allowed(price, group, situation.fare) and is_free(group, result[..at]) {
        is_no_better(Bid { keeper: @keeper, group, price }, bid, situation.camp)
      }
    }
  }

  groups = families.liftable_groups(situation.shore, situation.limit * @appetite / 100)
  ranked = @ranked(groups, situation)
  var bids = List<Bid>()
  for at, candidate in ranked {
    // The two tests below keep the bids few and apart.
    invariant bids.size <= 3 and auction.are_apart(bids)

    // Each candidate so far overlaps a bid, so any that's still free is further down the ranking.
    invariant every i in 0..at { not is_free(ranked[i].group, bids) }
    invariant every k, bid in bids {
      every other in ranked {
        if is_free(other.group, bids[..k]) { is_no_better(other, bid, situation.camp) }
      }
    }

    if bids.size == alternatives { break }
    if bids.any(bid => bid.overlaps(candidate)) { continue }
    proof is_taken_once_bid_on(candidate, bids)
    bids.push(candidate)
  }

  bids
}

fn needed_percent(verdict: Verdict) -> Int { (100 * verdict.needed).ceil_div(verdict.worth()) }

// A winner who overpaid moves halfway down to what would have been enough. A loser moves halfway up
// to what their nearest miss needed.
pub fn Rival.learn(edit self, verdicts: [Verdict]) {
  // Only overpaying makes a rival thriftier, and winning never makes one bolder.
  claim if @boldness < old @boldness {
    any verdict in verdicts {
      verdict.bid.keeper == @keeper and verdict.has_won and verdict.bid.price > verdict.needed
    }
  }

  claim if @boldness > old @boldness {
    every verdict in verdicts { verdict.bid.keeper != @keeper or not verdict.has_won }
  }

  own = verdicts.filter(verdict => verdict.bid.keeper == @keeper)
  if own.first_where(verdict => verdict.has_won) is some(win) {
    if win.bid.price <= win.needed { return }
    enough = needed_percent(win).clamp(least_boldness, @boldness)
    @boldness = (@boldness + enough) / 2
  } else if own.map(needed_percent).min() is some(nearest) {
    enough = nearest.clamp(@boldness, most_boldness)
    @boldness = (@boldness + enough).ceil_div(2)
  }
}

// Each rival learns from a flight's results.
pub fn adjust(edit opponents: [Rival], verdicts: [Verdict]) {
  claim opponents.map(rival => rival.keeper) == (old opponents).map(rival => rival.keeper)

  for edit rival in opponents { rival.learn(verdicts) }
}
