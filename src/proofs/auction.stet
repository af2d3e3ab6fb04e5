part of auction

// `others` has every one of the bids that could win beside `bid`.
spec fn has_companions(others: [Bid], bid: Bid, bids: [Bid]) -> Bool {
  every other in bids {
    if can_both_win(bid, other) { others.has(other) }
  }
}

// What's left of a load, when one bid is taken out, can fly in the room that this bid leaves.
proof fn take_out(load: [Bid], at: Int, bids: [Bid], limit: Int, others: [Bid]) {
  require 0 <= at < load.size, can_fly(load, bids, limit), has_companions(others, load[at], bids)
  claim can_fly(load.without(at), others, limit - weight(load[at]))
  claim money(load) == load[at].price + money(load.without(at))
  claim weight(load[at]) <= limit
}

// A bid can join a load of its companions that leaves room for it.
proof fn put_in(bid: Bid, load: [Bid], others: [Bid], bids: [Bid], limit: Int) {
  require bids.has(bid), can_fly(load, others, limit - weight(bid))
  require every other in others { bids.has(other) and can_both_win(bid, other) }
  claim can_fly([bid] + load, bids, limit)
  claim money([bid] + load) == bid.price + money(load)
}

// Any load either lacks the first bid, or is that bid and a load of its companions.
proof fn one_of_two_is_best(
  bids: [Bid],
  limit: Int,
  others: [Bid],
  without_first: [Bid],
  beside_first: [Bid],
) {
  require bids.size > 0, has_companions(others, bids[0], bids[1..])
  require every other in others { bids[1..].has(other) and can_both_win(bids[0], other) }
  require is_best(without_first, bids[1..], limit)
  require is_best(beside_first, others, limit - weight(bids[0]))

  spec with_first = [bids[0]] + beside_first
  claim if money(with_first) <= money(without_first) { is_best(without_first, bids, limit) }
  claim if money(with_first) >= money(without_first) { is_best(with_first, bids, limit) }

  put_in(bids[0], beside_first, others, bids, limit)
  prove every load: Load {
    if can_fly(load.bids, bids, limit) {
      money(load.bids) <= max(money(with_first), money(without_first))
    }
  } by {
    if load.bids.find(bids[0]) is some(at) { take_out(load.bids, at, bids, limit, others) }
  }
}

// A bid wins if it pays more than the others lose by making room for it, and loses if it pays less.
proof fn wins_above_the_tie(
  offer: Bid,
  bids: [Bid],
  limit: Int,
  competing: [Bid],
  others: [Bid],
  without_offer: [Bid],
  beside_offer: [Bid],
  winners: [Bid],
) {
  require bids.has(offer), has_companions(others, offer, bids)
  require every other in bids { other == offer or competing.has(other) }
  require every other in competing { bids.has(other) }
  require every other in others { bids.has(other) and can_both_win(offer, other) }
  require is_best(without_offer, competing, limit)
  require is_best(beside_offer, others, limit - weight(offer))
  require is_best(winners, bids, limit)
  claim if offer.price > money(without_offer) - money(beside_offer) { winners.has(offer) }
  claim if offer.price < money(without_offer) - money(beside_offer) { not winners.has(offer) }

  if winners.find(offer) is some(at) {
    take_out(winners, at, bids, limit, others)
  } else {
    put_in(offer, beside_offer, others, bids, limit)
  }
}

proof fn any_price_but_the_tie(
  bid: Bid,
  price: Price,
  bids: [Bid],
  limit: Int,
  competing: [Bid],
  others: [Bid],
  without_bid: [Bid],
  beside_bid: [Bid],
) {
  require bids.has(bid), has_companions(others, bid, bids)
  require competing == bids.filter(other => not other.is_same_request(bid))
  require every other in others { bids.has(other) and can_both_win(bid, other) }
  require is_best(without_bid, competing, limit)
  require is_best(beside_bid, others, limit - weight(bid))

  spec offer = Bid { ..bid, price }
  spec changed = with_offer(bids, offer)
  spec tying_price = money(without_bid) - money(beside_bid)
  claim every winners: List<Bid> {
    if is_best(winners, changed, limit) and price != tying_price {
      winners.has(offer) == (price > tying_price)
    }
  } by {
    wins_above_the_tie(offer, changed, limit, competing, others, without_bid, beside_bid, winners)
  }
}
