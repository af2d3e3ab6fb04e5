// The state of a game, what follows from it, and the only ways to change it: placing a bid,
// dropping one, and flying.
part proofs/game

import ./auction { Bid, Fare, Price }
import ./families { Family }
import ./island { Island, Stay }
import ./keepers { Keeper }
import ./outcomes { Outcome, Verdict }

pub const starting_purse = 150

pub type Game {
  pub readonly island: Island,
  pub readonly fare: Fare?,
  pub readonly flights_flown: Size = 0,
  pub readonly bids: List<Bid> = [],  // For the coming flight, in the order that they were placed.
  pub readonly won: List<Bid> = [],   // The winning bids of all flights so far.
}
  // No purse goes below zero.
  claim every keeper: Keeper { spent(@won, keeper) <= starting_purse }
  // No family flies twice, whether in two groups or in one.
  claim auction.are_apart(@won)
  claim every bid in @won { has_no_repeats(bid.group) }
  // No family is split or made up: each one that's bid on or flown is the island's, and is whole.
  claim every bid in @won { @island.has_families(bid.group) }
  claim every bid in @bids { @island.has_families(bid.group) }
  // No group flies for less than its fare.
  claim every bid in @won { auction.is_allowed(bid.price, bid.group, @fare) }
  // So any bid that's been placed has to be one that could win without breaking those rules.
  claim every bid in @bids { is_safe_to_accept(bid, @won) }
  claim every bid in @bids { auction.is_allowed(bid.price, bid.group, @fare) }
  // Bids are only for a flight that's still to come, and each could fly on it alone.
  claim @flights_flown <= @island.lifts.size
  claim every bid in @bids {
    @island.lifts.get(@flights_flown) is some(limit) and auction.weight(bid) <= limit
  }
  // A keeper has one price for a group.
  claim every i, a in @bids {
    every j, b in @bids { i == j or a.keeper != b.keeper or a.group != b.group }
  }
  // Nothing changes the island, the fare or a flight that has flown.
  claim every method {
    @island == old @island
      and @fare == old @fare
      and (old @won).is_prefix_of(@won)
      and @flights_flown >= old @flights_flown
  }

pub spec fn spent(won: [Bid], keeper: Keeper) -> Int {
  won.sum(bid => if bid.keeper == keeper { bid.price } else { 0 })
}

pub spec fn rescued(won: [Bid], keeper: Keeper) -> [Family] {
  won.filter(bid => bid.keeper == keeper).flat_map(bid => bid.group)
}

pub spec fn earned(won: [Bid], keeper: Keeper) -> Int {
  families.as_one_group(rescued(won, keeper), keeper)
}

pub spec fn has_no_repeats(group: [Family]) -> Bool {
  every family in group { group.count_of(family) == 1 }
}

pub spec fn is_safe_to_accept(bid: Bid, won: [Bid]) -> Bool {
  spent(won, bid.keeper) + bid.price <= starting_purse
    and has_no_repeats(bid.group)
    and every earlier in won { not auction.share_a_family(bid, earlier) }
}

// No elephant flies twice, in any game, whether on one flight or on two.
pub proof fn no_elephant_flies_twice(state: Game, name: Text) {
  claim state.won.sum(bid => bid.group.sum(family => families.namesakes(family.elephants, name)))
    <= 1

  is_in_one_family(state.island, name)
  prove every bid in state.won {
    bid.group.sum(family => families.namesakes(family.elephants, name)) <= 1
  } by {
    is_in_a_group_once(bid.group, state.island, name)
  }

  at_most_one(state.won, bid => bid.group.sum(family => families.namesakes(family.elephants, name)))
}

pub type Refusal =
  | too_heavy(tonnes: Int, limit: Int)
  | below_fare(tonnes: Int, fare: Price)
  | price_too_low
  | cannot_afford(purse: Int)
  | no_such_bid

pub spec fn Game.is_same_but_for_bids(self, other: Game) -> Bool {
  identical(self, Game { ..other, bids: @bids })
}

pub fn Game.new(take island: Island, fare: Fare? = none) -> Game { Game { island, fare } }

pub fn Game.is_over(self) -> Bool { @flights_flown >= @island.lifts.size }

// The number of the coming flight, counted from 1.
pub fn Game.flight(self) -> Int { @flights_flown + 1 }

pub fn Game.limit(self) -> Size {
  require not @is_over()

  @island.lifts[@flights_flown]
}

pub fn Game.purse(self, keeper: Keeper) -> Int {
  claim result == starting_purse - spent(@won, keeper)
  claim result >= 0

  starting_purse - @won.sum(bid => if bid.keeper == keeper { bid.price } else { 0 })
}

// The families that the keeper has won, in the order that they came.
pub fn Game.camp(self, keeper: Keeper) -> List<Family> {
  claim result == rescued(@won, keeper)

  @won.filter(bid => bid.keeper == keeper).flat_map(bid => bid.group)
}

// What the keeper's camp is worth. It's paid when the game ends, so it can't be bid.
pub fn Game.reward(self, keeper: Keeper) -> Int {
  claim result == earned(@won, keeper)

  families.reward(@camp(keeper), keeper)
}

// The same families bring the same reward, however they were split among flights, in any order.
pub proof fn only_the_camp_counts(a: Game, b: Game, keeper: Keeper) {
  require is_permutation(a.camp(keeper), b.camp(keeper))
  claim a.reward(keeper) == b.reward(keeper)

  families.order_is_ignored(a.camp(keeper), b.camp(keeper), keeper)
}

pub fn Game.score(self, keeper: Keeper) -> Int { @purse(keeper) + @reward(keeper) }

// The family has arrived, its ground hasn't flooded, and it hasn't flown.
pub spec fn Game.is_waiting(self, stay: Stay) -> Bool {
  stay.first_flight <= @flights_flown + 1 <= stay.last_flight
    and every bid in @won { not bid.group.has(stay.family) }
}

pub spec fn Game.waiting(self) -> [Family] {
  @island.stays.filter(stay => @is_waiting(stay)).map(stay => stay.family)
}

// There's at least one family, each is waiting, and they're in the shore's order.
pub spec fn Game.is_a_group(self, group: [Family]) -> Bool {
  group.size > 0 and families.is_picked_from(group, @waiting())
}

// The families that can be bid on for the coming flight.
pub fn Game.shore(self) -> List<Family> {
  claim result == @waiting()

  // These follow from the island's rule about letters, but take this loop to prove.
  claim families.are_distinct(result) and has_no_repeats(result)

  var shore = List<Family>()
  for at, stay in @island.stays {
    invariant every family in shore {
      any earlier in @island.stays[..at] { earlier.family == family }
    }

    // Each family comes from a different stay, and no two stays share a letter.
    invariant has_no_repeats(shore) and families.are_distinct(shore)

    is_due = stay.first_flight <= @flight() <= stay.last_flight
    if is_due and not @won.any(bid => bid.group.has(stay.family)) { shore.push(stay.family) }
  }

  shore
}

pub fn Game.is_last_chance(self, family: Family) -> Bool {
  @island.stays.any(stay => stay.family == family and stay.last_flight == @flight())
}

// The game as it would be on the next flight if nobody flew on this one, or none if it's the last.
pub fn Game.ahead(self) -> Game? {
  claim (result is none) == (@flights_flown + 1 >= @island.lifts.size)

  if @flight() >= @island.lifts.size { return none }
  Game { island: @island, fare: @fare, flights_flown: @flights_flown + 1, won: @won }
}

// What was seen ahead comes true, whatever is bid afterward and whoever wins the flight.
pub proof fn ahead_comes_true(before: Game, seen: Game, after: Game) {
  require before.ahead() == seen
  require after.island == before.island,
    after.flights_flown == before.flights_flown + 1,
    before.won.is_prefix_of(after.won)

  spec winners = after.won[before.won.size..]
  claim after.flight() == seen.flight() and after.limit() == seen.limit()
  claim after.shore()
    == seen.shore().filter(family => every bid in winners { not bid.group.has(family) })
  claim every family: Family { after.is_last_chance(family) == seen.is_last_chance(family) }

  flown_are_gone(after.island.stays, seen, after, winners)
}

// All of the bids, in order, but any that this keeper has made for this group.
pub spec fn other_bids(bids: [Bid], keeper: Keeper, group: [Family]) -> [Bid] {
  bids.filter(bid => not (bid.keeper == keeper and bid.group == group))
}

// Adds an alternative to the keeper's bids. It replaces any bid of theirs on the same group.
pub fn Game.place(edit self, keeper: Keeper, group: [Family], coins: Int) -> Bid {
  require not @is_over()
  proved require @is_a_group(group)

  // Every legal bid is taken, and no other.
  claim succeeds
    == (families.weight(group) <= (old @island).lifts[old @flights_flown]
      and auction.is_allowed(coins, group, old @fare)
      and coins <= starting_purse - spent(old @won, keeper))

  // It's the bid that was asked for, it comes last, and the others stay as they were.
  claim if succeeds {
    result.keeper == keeper and result.group == group and result.price == coins
  }

  claim if succeeds { @bids == other_bids(old @bids, keeper, group) + [result] }
  claim @is_same_but_for_bids(old self)
  claim if fails { identical(self, old self) }

  tonnes = families.tonnes(group)
  if tonnes > @limit() { fail Refusal.too_heavy(tonnes, @limit()) }
  least = auction.least_bid(group, @fare)
  if @fare is not none and coins < least { fail Refusal.below_fare(tonnes, least) }
  price = Price.of(coins) else fail Refusal.price_too_low
  if price > @purse(keeper) { fail Refusal.cannot_afford(@purse(keeper)) }

  proof has_each_family_once(self, group)
  bid = Bid { keeper, group, price }
  @bids = @bids.filter(other => not other.is_same_request(bid)) + [bid]
  bid
}

pub fn Game.withdraw(edit self, keeper: Keeper, group: [Family]) -> Bid {
  claim succeeds == any bid in old @bids { bid.keeper == keeper and bid.group == group }

  // The bid that was named goes, and the others stay as they were.
  claim if succeeds {
    (old @bids).has(result) and result.keeper == keeper and result.group == group
  }

  claim if succeeds { @bids == other_bids(old @bids, keeper, group) }
  claim @is_same_but_for_bids(old self)
  claim if fails { identical(self, old self) }

  at = @bids.find_where(bid => bid.keeper == keeper and bid.group == group)
    else fail Refusal.no_such_bid
  @bids.remove(at)
}

// Holds the auction, and moves on to the next flight.
pub fn Game.fly(edit self) -> Outcome {
  require not @is_over()
  spec earlier = (old @won).size

  // What's added to the past flights is the load that the roc's rule chooses.
  claim auction.is_chosen(@won[earlier..], old @bids, (old @island).lifts[old @flights_flown])

  // Every bid gets a verdict, which says whether it flew, what it needed and what its keeper had.
  claim result.verdicts.size == (old @bids).size
  claim every at, verdict in result.verdicts {
    verdict.bid == (old @bids)[at]
      and verdict.has_won == @won[earlier..].has(verdict.bid)
      and auction.is_needed_price(verdict.needed, verdict.bid, old @bids, result.limit, old @fare)
      and verdict.purse == starting_purse - spent(old @won, verdict.bid.keeper)
      and verdict.camp == rescued(old @won, verdict.bid.keeper)
  }

  // A winner's reward rises by just what the group was worth to them, and nobody else's changes.
  claim every verdict in result.verdicts {
    keeper = verdict.bid.keeper
    if verdict.has_won {
      earned(@won, keeper) == earned(old @won, keeper) + verdict.worth()
    }
  }

  claim every keeper: Keeper {
    if @won[earlier..].all(bid => bid.keeper != keeper) {
      rescued(@won, keeper) == rescued(old @won, keeper)
    }
  }

  claim result.limit == (old @island).lifts[old @flights_flown]

  // The next two follow from `is_needed_price`, and are here to catch a slip in it.
  // No loser is told that they bid enough, and no winner that they bid too little.
  claim every verdict in result.verdicts {
    verdict.has_won == (verdict.bid.price >= verdict.needed)
  }

  // Nobody is told of a price that would have been refused as too low.
  claim every verdict in result.verdicts {
    auction.is_allowed(verdict.needed, verdict.bid.group, old @fare)
  }

  // Those who swim are just the families whose last flight this was, and who weren't on it.
  claim every family: Family {
    result.swimmers.has(family) == any stay in @island.stays {
      stay.family == family
        and (old self).is_waiting(stay)
        and stay.last_flight == @flights_flown
        and every bid in @won { not bid.group.has(family) }
    }
  }

  // The next flight begins with no bids.
  claim @flights_flown == old @flights_flown + 1 and @bids.is_empty()

  limit = @limit()
  winners = auction.best_load(@bids, limit)
  verdicts = @bids.map(bid => {
    needed = auction.least_winning_price(bid, @bids, limit, @fare)
    Verdict {
      bid,
      has_won: winners.has(bid),
      needed,
      purse: @purse(bid.keeper),
      camp: @camp(bid.keeper),
    }
  })

  swimmers = @shore().filter(family => {
    @is_last_chance(family) and not winners.any(bid => bid.group.has(family))
  })

  prove every keeper: Keeper { spent(@won + winners, keeper) <= starting_purse } by {
    pays_at_most_once(winners, keeper, starting_purse - spent(@won, keeper))
  }

  prove every win in winners {
    rescued(@won + winners, win.keeper) == rescued(@won, win.keeper) + win.group
  } by {
    camp_gains_the_group(@won, winners, win)
  }

  @won.append(winners)
  @bids.clear()
  @flights_flown += 1
  Outcome { verdicts, limit, swimmers }
}
