import ./samples { family, small_island }
import ./screens { Report }

fn played(bids: [(Keeper, Str, Int)]) -> (Game, Outcome) {
  var state = Game(small_island())
  for (keeper, letters, price) in bids { _ = game.bid_on(edit state, keeper, letters, price) }
  outcome = state.fly()
  (state, outcome)
}

test "a flight shows the winners, the prices and what each loser needed" {
  (_, outcome) = played([
    (:you, "A", 14),
    (:you, "D", 3),
    (:zubaida, "AB", 22),
    (:zubaida, "CD", 18),
    (:hasan, "B", 9),
    (:hasan, "D", 2),
  ])
  report = Report(flight(outcome))
  expect report.talons == "              (AAAA)(BBBB)"
  expect report.summary == "The roc lifts 8 elephants, 8 of 8 tonnes, for 23 coins."
  expect report.heading == "      Keeper   Group  Tonnes  Price"
  expect report.rows == [
    "WON   You      A           4     14  13 was enough (worth 20 to you)",
    "WON   Hasan    B           4      9  8 was enough",
    "lost  You      D           5      3  needed 24 (worth 24 to you)",
    "lost  Zubaida  AB          8     22  needed 24",
    "lost  Zubaida  CD          8     18  needed 24",
  ]
  expect report.remarks == [
    "Together, you and Hasan beat Zubaida, 23 to 22!",
    "The water rises, and C0, C1 and C2 must swim for it.",
  ]
  expect flight(outcome).ends_with("must swim for it.\n")
}

test "it's no upset when the highest bid wins" {
  (_, outcome) = played([(:you, "A", 5), (:hasan, "C", 9), (:sinbad, "AB", 9)])
  expect upset(outcome) == ""
  expect talons(outcome) == "(AAAA)(CCC)."
}

test "small bids that only equal a large one are said to win on the tiebreak" {
  (_, outcome) = played([(:hasan, "A", 13), (:sinbad, "B", 9), (:zubaida, "AC", 22)])
  expect upset(outcome)
    == "Together, Hasan and Sinbad tie with Zubaida at 22, and win the tiebreak!\n"
}

// A pair of families costs about as much as two single ones, so that upsets and ties are common.
type Extra = Int where 0 <= it <= 2
type Offers = [(u8, Extra); 6]

test "an upset names the winners and the top loser, and says how they won" (offers: Offers) {
  groups = ["A", "B", "C", "D", "AB", "AC", "BC", "CD"]
  var state = Game(small_island())
  for at, (pick, extra) in offers {
    letters = groups[(Int(pick) + at) % 8]
    _ = game.bid_on(edit state, Keeper.all[at % 4], letters, 2 * letters.size - 1 + extra)
  }

  bids = copy state.bids
  line = upset(state.fly())

  names: List<Text> = ["you", "Zubaida", "Hasan", "Sinbad"]
  winners = listed(state.won.map(bid => names[Int(bid.keeper)]))
  paid = state.won.sum(bid => bid.price)
  beaten = bids.filter(bid => {
    state.won.all(won => won.keeper != bid.keeper and won.price < bid.price)
  })

  highest = beaten.filter(bid => beaten.all(other => other.price <= bid.price))
  expect line == match highest {
    [] => ""
    [first, ..] if paid > first.price =>
      "Together, {winners} beat {names[Int(first.keeper)]}, {paid} to {first.price}!\n"
    [first, ..] =>
      "Together, {winners} tie with {names[Int(first.keeper)]} at {paid}, and win the tiebreak!\n"
  }
}

test "of equal losing bids, the earliest is the one that was beaten" {
  (first, second) = each((Keeper.zubaida, Keeper.sinbad), (Keeper.sinbad, Keeper.zubaida))
  (_, outcome) = played([(:you, "A", 9), (first, "AB", 12), (:hasan, "B", 9), (second, "CD", 12)])
  expect upset(outcome) == "Together, you and Hasan beat {first.title}, 18 to 12!\n"
}

test "a flight may have no bids" {
  expect flight(played([]).1).starts_with("\nNobody bids, and the roc flies off empty.\nThe water")
}

test "the highest purse plus reward wins, and equal scores tie" {
  expect ending(played([(:you, "A", 21), (:hasan, "C", 6)]).0) == """

    === The island slips under the waves ===
    Keeper   Elephants  Reward  Purse  Score  Camp
    Hasan            3      16    144    160  C
    Zubaida          0       0    150    150  -
    Sinbad           0       0    150    150  -
    You              4      20    129    149  A
    Hasan wins.

    """
  expect ending(played([(:you, "A", 19)]).0).contains("You win!")
  expect ending(played([(:you, "A", 10), (:sinbad, "C", 6)]).0)
    .ends_with("It's a tie between you and Sinbad.\n")
}

test "a camp's letters are in order, with clans and loners apart" {
  camp = [
    family('I', 1),
    family('C', 1, clan: "Palm"),
    family('F', 1),
    family('D', 1, clan: "Teak"),
    family('A', 1, clan: "Palm"),
  ]
  expect camp_cell(camp) == "AC D F I"
}
