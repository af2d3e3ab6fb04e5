// What a fare changes for the player, and what it doesn't.
import ../auction { Fare }
import ../island { Island }
import ../screens { Report }
import ../session { set_up }

test "a bid below the fare is refused, and the board shows the fare and the bid that stands" {
  var sitting = set_up(Island(44), fare: 3)
  refusal = "That group weighs 2 tonnes, so its fare is 6 coins.\n"
  bid_line = "You bid 6 for E: 2 tonnes, worth 16 to you, so you'd gain 10.\n"
  for line in ["E 1", "E 0", "bid E -2", "E 5"] { expect sitting.respond(line) == refusal }
  expect sitting.respond("E 6") == bid_line
  expect sitting.respond("E 5") == refusal
  expect sitting.respond("look").ends_with(
    "Sinbad 150\nThe roc's fare is 3 coins a tonne.\n{bid_line}Place your bids, and then type fly.\n"
  )
}

test "wrong letters and too much weight are reported before the fare, and the purse after it" {
  var sitting = set_up(Island(3), fare: 20)
  expect sitting.respond("G 1") == "Family G isn't on the shore.\n"
  expect sitting.respond("ABCD 1") == "That group weighs 16 tonnes, and the roc can only lift 12.\n"
  expect sitting.respond("AB 150") == "That group weighs 8 tonnes, so its fare is 160 coins.\n"
  expect sitting.respond("AB 160") == "You only have 150 coins.\n"
}

test "the price that was enough is one that could have been bid" {
  (coins, remark) = each((6, "just enough"), (9, "6 was enough"))
  var sitting = set_up(Island(44), fare: 3)
  expect sitting.respond("E 5") == "That group weighs 2 tonnes, so its fare is 6 coins.\n"
  _ = sitting.respond("E {coins}")
  expect Report(sitting.respond("fly")).rows_of(:you)
    == ["WON   You      E           2      {coins}  {remark} (worth 16 to you)"]
}

test "the fare changes nothing in the story, the help, worth, ideas or ahead" (
  seed: Int,
  fare: Fare,
) {
  var plain = set_up(Island(seed)), with_fare = set_up(Island(seed), fare: fare)
  expect with_fare.opening().lines().filter(line => not line.starts_with("The roc's fare is "))
    == plain.opening().lines()
  for line in ["help", "worth A", "worth ABCDEF", "ideas", "ahead", "camps"] {
    expect with_fare.respond(line) == plain.respond(line)
  }
}

test "a fare lasts the whole game, and shuts out a rival whose purse is too small for it" {
  var sitting = set_up(Island(53), fare: 3)
  screens = List.filled_by(6, _ => sitting.respond("fly"))
  for screen in screens[..5] {
    expect screen.contains("\nThe roc's fare is 3 coins a tonne.\n")
  }

  report = Report(screens[2])  // Zubaida has 3 coins left, and no row.
  expect report.rows == [
    "WON   Sinbad  KL          8     44  24 was enough",
    "lost  Hasan   K           6     24  needed 45",
    "lost  Hasan   D           5     16  needed 45",
    "lost  Hasan   L           2      6  needed 45",
  ]
  expect report.remarks == [
    "The water rises, and Dalia and Fudge must swim for it.",
    "Hasan grows bolder. Sinbad grows thriftier.",
  ]
  expect screens[5].ends_with("""
    Keeper   Elephants  Reward  Purse  Score  Camp
    Sinbad          13     233     17    250  JK L M PQ W
    Zubaida         13     237      3    240  ABC F GH I
    Hasan            3      52    108    160  R
    You              0       0    150    150  -
    Sinbad wins.

    """)
}
