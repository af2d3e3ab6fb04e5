part of auction

// `others` has every one of the bids that could win beside `bid`.
spec fn has_companions(others: [Bid], bid: Bid, bids: [Bid]) -> Bool {
  every other in bids {
    if can_both_win(bid, other) { others.has(other) }
  }
}

// What's left of a load, when one bid is taken out, can fly in the room that this bid leaves.
proof fn take_out(load: [Bid], at: Int, bids: [Bid], limit: Int, others: [Bid]) {
  require 0 <= at < load.size, can_fly(load, bids, limit), has_companions(others, load[at], bids)
  claim can_fly(load.without(at), others, limit - weight(load[at]))
  claim money(load) == load[at].price + money(load.without(at))
  claim weight(load[at]) <= limit

  sum_without(load, at, bid => weight(bid))
  sum_without(load, at, bid => bid.price)
}

// A bid can join a load of its companions that leaves room for it.
proof fn put_in(bid: Bid, load: [Bid], others: [Bid], bids: [Bid], limit: Int) {
  require bids.has(bid), can_fly(load, others, limit - weight(bid))
  require every other in others { bids.has(other) and can_both_win(bid, other) }
  claim can_fly([bid] + load, bids, limit)
  claim money([bid] + load) == bid.price + money(load)
}

proof fn skips_first(load: [Bid], bids: [Bid], limit: Int) {
  require bids.size > 0, can_fly(load, bids, limit), not load.has(bids[0])
  claim can_fly(load, bids[1..], limit)
}

proof fn too_heavy_to_matter(bids: [Bid], limit: Int, without_first: [Bid]) {
  require bids.size > 0, weight(bids[0]) > limit, is_best(without_first, bids[1..], limit)
  claim is_best(without_first, bids, limit)

  prove every load: List<Bid> {
    if can_fly(load, bids, limit) { money(load) <= money(without_first) }
  } by {
    if load.find(bids[0]) is some(at) {
      take_out(load, at, bids, limit, bids)
    } else {
      skips_first(load, bids, limit)
    }
  }
}

// Any load either lacks the first bid, or is that bid and a load of its companions.
proof fn one_of_two_is_best(
  bids: [Bid],
  limit: Int,
  others: [Bid],
  without_first: [Bid],
  beside_first: [Bid],
) {
  require bids.size > 0, has_companions(others, bids[0], bids[1..])
  require every other in others { bids[1..].has(other) and can_both_win(bids[0], other) }
  require is_best(without_first, bids[1..], limit)
  require is_best(beside_first, others, limit - weight(bids[0]))

  spec with_first = [bids[0]] + beside_first
  claim if money(with_first) <= money(without_first) { is_best(without_first, bids, limit) }
  claim if money(with_first) >= money(without_first) { is_best(with_first, bids, limit) }

  put_in(bids[0], beside_first, others, bids, limit)
  prove can_fly(without_first, bids, limit)
  prove has_companions(others, bids[0], bids)
  prove every load: List<Bid> {
    if can_fly(load, bids, limit) { money(load) <= max(money(with_first), money(without_first)) }
  } by {
    if load.find(bids[0]) is some(at) {
      take_out(load, at, bids, limit, others)
    } else {
      skips_first(load, bids, limit)
    }
  }
}
