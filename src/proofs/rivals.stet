part of rivals

// A group that's been bid on is no longer free, since it has at least one family to be taken.
proof fn is_taken_once_bid_on(bid: Bid, earlier: [Bid]) {
  require bid.group.size > 0
  claim not is_free(bid.group, earlier + [bid])
}
