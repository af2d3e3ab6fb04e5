part of auction

// `others` has every one of the bids that could win beside `bid`.
spec fn has_companions(others: [Bid], bid: Bid, bids: [Bid]) -> Bool {
  every other in bids {
    if can_both_win(bid, other) { others.has(other) }
  }
}

// What's left of a load, when one bid is taken out, can fly in the room that this bid leaves.
proof fn take_out(load: [Bid], at: Int, bids: [Bid], limit: Int, others: [Bid]) {
  require 0 <= at < load.size, can_fly(load, bids, limit), has_companions(others, load[at], bids)
  claim can_fly(load.without(at), others, limit - weight(load[at]))
  claim money(load) == load[at].price + money(load.without(at))
  claim heads(load) == heads([load[at]]) + heads(load.without(at))
  claim weight(load[at]) <= limit
}

// A bid can join a load of its companions that leaves room for it.
proof fn put_in(bid: Bid, load: [Bid], others: [Bid], bids: [Bid], limit: Int) {
  require bids.has(bid), can_fly(load, others, limit - weight(bid))
  require every other in others { bids.has(other) and can_both_win(bid, other) }
  claim can_fly([bid] + load, bids, limit)
  claim money([bid] + load) == bid.price + money(load)
}

// Any load either lacks the first bid, or is that bid and a load of its companions.
proof fn one_of_two_is_best(
  bids: [Bid],
  limit: Int,
  others: [Bid],
  without_first: [Bid],
  beside_first: [Bid],
) {
  require bids.size > 0, has_companions(others, bids[0], bids[1..])
  require every other in others { bids[1..].has(other) and can_both_win(bids[0], other) }
  require is_best(without_first, bids[1..], limit)
  require is_best(beside_first, others, limit - weight(bids[0]))

  spec with_first = [bids[0]] + beside_first
  claim if money(with_first) <= money(without_first) { is_best(without_first, bids, limit) }
  claim if money(with_first) >= money(without_first) { is_best(with_first, bids, limit) }

  put_in(bids[0], beside_first, others, bids, limit)
  prove every load: Load {
    if can_fly(load.bids, bids, limit) {
      money(load.bids) <= max(money(with_first), money(without_first))
    }
  } by {
    if load.bids.find(bids[0]) is some(at) { take_out(load.bids, at, bids, limit, others) }
  }
}

// Two loads that share a bid are in the same order as what's beside it in each.
proof fn ahead_beside(
  bid: Bid,
  load: [Bid],
  other: [Bid],
  beside_load: [Bid],
  beside_other: [Bid],
  bids: [Bid],
) {
  require every later in bids {
    if can_both_win(bid, later) {
      load.has(later) == beside_load.has(later) and other.has(later) == beside_other.has(later)
    } else {
      load.has(later) == other.has(later)
    }
  }

  claim is_ahead(load, other, bids)
    == is_ahead(beside_load, beside_other, bids.filter(later => can_both_win(bid, later)))

  if bids.size > 0 {
    ahead_beside(bid, load, other, beside_load, beside_other, bids[1..])
  }
}

proof fn both_ahead(a: [Bid], b: [Bid], bids: [Bid]) {
  require is_ahead(a, b, bids), is_ahead(b, a, bids)
  claim every bid in bids { a.has(bid) == b.has(bid) }
}

// Of the loads that have the first bid, none beats the one with its chosen companions.
proof fn chosen_beside_first(
  bids: [Bid],
  limit: Int,
  others: [Bid],
  beside_first: [Bid],
  load: [Bid],
  at: Int,
) {
  require bids.size > 0, others == bids[1..].filter(other => can_both_win(bids[0], other))
  require is_chosen(beside_first, others, limit - weight(bids[0]))
  require can_fly(load, bids, limit), 0 <= at < load.size, load[at] == bids[0]

  spec with_first = [bids[0]] + beside_first
  claim money(load) <= money(with_first)
  claim if money(load) == money(with_first) { wins_the_tie(with_first, load, bids) }

  take_out(load, at, bids, limit, others)
  spec rest = Load { bids: load.without(at) }
  ahead_beside(bids[0], with_first, load, beside_first, rest.bids, bids[1..])
}

// The same split settles ties. A load that lacks the first bid has already lost to `without_first`.
proof fn one_of_two_is_chosen(
  bids: [Bid],
  limit: Int,
  others: [Bid],
  without_first: [Bid],
  beside_first: [Bid],
) {
  require bids.size > 0, others == bids[1..].filter(other => can_both_win(bids[0], other))
  require is_chosen(without_first, bids[1..], limit)
  require is_chosen(beside_first, others, limit - weight(bids[0]))

  spec with_first = [bids[0]] + beside_first
  spec is_worse = money(with_first) < money(without_first)
    or (money(with_first) == money(without_first) and heads(with_first) < heads(without_first))
  spec winners = if is_worse { without_first } else { with_first }
  claim is_chosen(winners, bids, limit)

  one_of_two_is_best(bids, limit, others, without_first, beside_first)
  prove every load: Load {
    if can_fly(load.bids, bids, limit) and money(load.bids) == money(winners) {
      wins_the_tie(winners, load.bids, bids)
    }
  } by {
    if load.bids.find(bids[0]) is some(at) {
      chosen_beside_first(bids, limit, others, beside_first, load.bids, at)
    }
  }
}

// A bid wins if it pays more than the others lose by making room for it, and loses if it pays less.
proof fn wins_above_the_tie(
  offer: Bid,
  bids: [Bid],
  limit: Int,
  competing: [Bid],
  others: [Bid],
  without_offer: [Bid],
  beside_offer: [Bid],
  winners: [Bid],
) {
  require bids.has(offer), has_companions(others, offer, bids)
  require every other in bids { other == offer or competing.has(other) }
  require every other in competing { bids.has(other) }
  require every other in others { bids.has(other) and can_both_win(offer, other) }
  require is_best(without_offer, competing, limit)
  require is_best(beside_offer, others, limit - weight(offer))
  require is_best(winners, bids, limit)
  claim if offer.price > money(without_offer) - money(beside_offer) { winners.has(offer) }
  claim if offer.price < money(without_offer) - money(beside_offer) { not winners.has(offer) }

  if winners.find(offer) is some(at) {
    take_out(winners, at, bids, limit, others)
  } else {
    put_in(offer, beside_offer, others, bids, limit)
  }
}

proof fn any_price_but_the_tie(
  bid: Bid,
  price: Price,
  bids: [Bid],
  limit: Int,
  competing: [Bid],
  others: [Bid],
  without_bid: [Bid],
  beside_bid: [Bid],
) {
  require bids.has(bid), has_companions(others, bid, bids)
  require competing == bids.filter(other => not other.is_same_request(bid))
  require every other in others { bids.has(other) and can_both_win(bid, other) }
  require is_best(without_bid, competing, limit)
  require is_best(beside_bid, others, limit - weight(bid))

  spec offer = Bid { ..bid, price }
  spec changed = with_offer(bids, offer)
  spec tying_price = money(without_bid) - money(beside_bid)
  claim every winners: Load {
    if is_best(winners.bids, changed, limit) and price != tying_price {
      winners.bids.has(offer) == (price > tying_price)
    }
  } by {
    wins_above_the_tie(
      offer, changed, limit, competing, others, without_bid, beside_bid, winners.bids,
    )
  }
}
