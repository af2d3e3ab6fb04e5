import ./naming
import ./samples { small_island }

// Places a bid for the families that have these letters.
pub fn bid_on(edit state: Game, keeper: Keeper, letters: Str, coins: Int) -> Bid {
  state.place(keeper, naming.read_group([letters], state.shore()), coins)
}

test "winners pay their bids and get their groups, and losers pay nothing" {
  var game = Game(small_island())
  _ = bid_on(edit game, :you, "BA", 30)
  _ = bid_on(edit game, :hasan, "C", 12)
  _ = bid_on(edit game, :sinbad, "D", 15)
  outcome = game.fly()
  expect outcome.verdicts.map(verdict => (verdict.has_won, Int(verdict.needed)))
    == [(true, 27), (false, 16), (false, 19)]
  expect Keeper.all.map(keeper => game.purse(keeper)) == [120, 150, 150, 150]
  expect Keeper.all.map(keeper => game.score(keeper)) == [165, 150, 150, 150]
  expect families.letters(outcome.swimmers) == "C"
  expect families.letters(game.shore()) == "DE"
  expect game.bids.is_empty() and not game.is_over()
  expect bid_on(edit game, :you, "A", 1) fails :not_on_shore('A')
  expect bid_on(edit game, :you, "C", 1) fails :not_on_shore('C')

  expect families.letters(game.fly().swimmers) == "DE"
  expect game.is_over()
}

test "kin bring the same reward whichever comes first, but only to a keeper who has both" {
  (first, second) = each(("A", "B"), ("B", "A"))
  keeper = each(Keeper.you, Keeper.hasan)
  var game = Game(small_island())
  _ = bid_on(edit game, :you, first, 5)
  _ = game.fly()
  _ = bid_on(edit game, keeper, second, 5)
  _ = game.fly()
  expect game.reward(:you) + game.reward(:hasan) == if keeper == :you { 45 } else { 30 }
}

test "a bid that can't be honored is refused" {
  var game = Game(small_island())
  expect bid_on(edit game, :you, "", 5) fails :no_families
  expect bid_on(edit game, :you, "AE", 5) fails :not_on_shore('E')
  expect bid_on(edit game, :you, "AD", 5) fails :too_heavy(9, 8)
  expect bid_on(edit game, :you, "A", each(0, -1, Int.min_value())) fails :price_too_low
  expect bid_on(edit game, :you, "A", each(151, Int.max_value())) fails :cannot_afford(150)
  expect game.bids.is_empty()
}

test "nobody may bid less than the fare, and an earlier bid stands" {
  keeper = each(Keeper.all)
  var game = Game(small_island(), 3)
  bid = bid_on(edit game, keeper, "A", 12)
  expect bid_on(edit game, keeper, "A", each(11, 1, 0, -1, Int.min_value())) fails :below_fare(
    4,
    12,
  )
  expect bid_on(edit game, keeper, "AC", 20) fails :below_fare(7, 21)
  expect game.bids == [bid]
  _ = game.fly()
  expect game.purse(keeper) == 138  // The fare isn't charged on top.
  expect bid_on(edit game, keeper, "E", 5) fails :below_fare(2, 6)
}

test "the fare is looked at after the letters and the weight, and before the purse" {
  var game = Game(small_island(), 20)
  expect bid_on(edit game, :you, "AE", 1) fails :not_on_shore('E')
  expect bid_on(edit game, :you, "AD", 1) fails :too_heavy(9, 8)
  expect bid_on(edit game, :you, "AB", 159) fails :below_fare(8, 160)
  expect bid_on(edit game, :you, "AB", 160) fails :cannot_afford(150)
}

test "each alternative may be for the whole purse" {
  var game = Game(small_island())
  for letters in ["A", "B", "C"] { _ = bid_on(edit game, :you, letters, starting_purse) }
  _ = game.fly()
  expect game.purse(:you) == 0
  expect bid_on(edit game, :you, "E", 1) fails :cannot_afford(0)
}

test "a keeper can change or withdraw their own bid, and nobody else's" {
  var game = Game(small_island())
  _ = bid_on(edit game, :hasan, "AB", 7)
  _ = bid_on(edit game, :you, "AB", 30)
  _ = bid_on(edit game, :you, "BAB", 20)
  expect game.bids.map(bid => Int(bid.price)) == [7, 20]
  expect game.withdraw(:you, naming.read_group(["BA"], game.shore())).price == 20
  expect game.withdraw(:you, naming.read_group(["AB"], game.shore())) fails :no_such_bid
  expect game.bids.size == 1
}

type Coins = Int where 0 <= it <= 160
type Move = bid(Keeper, u8, u8, Coins) | fly

test "whatever is bid, no elephant flies twice and the coins add up" (seed: u8, moves: List<Move>) {
  var game = Game(Island(seed)), flown = Set<Text>(), purses = [starting_purse; 4]
  for move in moves {
    if game.is_over() { break }
    shore = game.shore()
    match move {
      :bid(keeper, a, b, coins) => {
        letters = families.letters([shore[Int(a) % shore.size], shore[Int(b) % shore.size]])
        _ = bid_on(edit game, keeper, letters, coins) catch :too_heavy(_, _)
            | :price_too_low
            | :cannot_afford(_) {
          continue
        }
      }
      :fly => {
        var room = Int(game.limit())
        for verdict in game.fly().verdicts {
          expect verdict.has_won == (verdict.bid.price >= verdict.needed)
          if not verdict.has_won { continue }
          purses[Int(verdict.bid.keeper)] -= verdict.bid.price
          for elephant in verdict.bid.group.flat_map(family => family.elephants) {
            expect not flown.has(elephant.name)
            flown.add(elephant.name)
            room -= elephant.tonnes
          }
        }

        expect room >= 0 and purses.all(purse => purse >= 0)
        expect Keeper.all.map(keeper => game.purse(keeper)) == purses
      }
    }
  }
}
