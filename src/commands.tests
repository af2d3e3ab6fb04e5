test "a bid can be typed in several ways" {
  expect parse(each("bid AB 30", "ab 30")) == :bid(["ab"], 30)
  expect parse(" BID  a b\t30 ") == :bid(["a", "b"], 30)
}

test "a bid needs letters and a whole number" {
  expect parse(
    each("bid", "bid AB", "bid 30", "bid AB 2.5", "bid AB 99999999999999999999")
  ) fails :bad_bid
}

test "a line that only begins like a command doesn't end the bidding" {
  expect parse(each("fly AB", "quit that", "dance", "bd AB 30")) fails :unknown
}

expect parse("drop a C") == :drop(["a", "c"])
expect parse("worth ac") == :worth(["ac"])
expect parse("ideas") == :ideas
expect parse("Look") == :look
expect parse("ahead") == :ahead
expect parse("camps") == :camps
expect parse("fly") == :fly
expect parse("?") == :help
expect parse("quit") == :quit
expect parse(" ") is none
