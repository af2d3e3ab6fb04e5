// What a flight's report says: its rows, the "Together" line and the reunions.
import ../island { Island }
import ../screens { Report }
import ../session { game_of, secret_bids, set_up }

test "island 3 plays as the README shows, and says which way each rival has adjusted" {
  var sitting = set_up(Island(3), typed: ["bid AB 30", "bid F 15"])
  report = Report(sitting.respond("fly"))
  expect report.talons == "            (FFFF)(BBBBBCCC)"
  expect report.summary == "The roc lifts 7 elephants, 12 of 12 tonnes, for 71 coins."
  expect report.heading == "      Keeper   Group  Tonnes  Price"
  expect report.rows == [
    "WON   Hasan    F           4     17  16 was enough",
    "WON   Sinbad   BC          8     54  47 was enough",
    "lost  You      AB          8     30  needed 54 (worth 66 to you)",
    "lost  You      F           4     15  needed 17 (worth 12 to you)",
    "lost  Zubaida  AEF        11     64  needed 72",
    "lost  Zubaida  BC          8     19  needed 54",
    "lost  Zubaida  D           5     11  needed 35",
  ]
  expect report.remarks == [
    "Together, Hasan and Sinbad beat Zubaida, 71 to 64!",
    "Zubaida grows bolder. Hasan grows thriftier. Sinbad grows thriftier.",
  ]
}

test "a loser who couldn't have bid the needed price is told what they had" {
  var sitting = set_up(Island(3), typed: ["A 140"])
  expect Report(sitting.respond("fly")).rows_of(:zubaida) == [
    "lost  Zubaida  AEF        11     64  needed 195, but had 150",
    "lost  Zubaida  BC          8     19  needed 54",
    "lost  Zubaida  D           5     11  needed 38",
  ]
  _ = sitting.respond("H 10")
  expect Report(sitting.respond("fly")).rows_of(:you)
    == ["lost  You      H           5     10  needed 50, but had 10 (worth 30 to you)"]
}

test "what a keeper had is their purse before paying, and all of it could have been bid" {
  var sitting = set_up(Island(1), typed: ["A 112", "fly", "G 24", "C 5", "B 5"])
  report = Report(sitting.respond("fly"))
  expect report.rows_of(:zubaida) == ["WON   Zubaida  BC          9     63  just enough"]
  expect report.rows_of(:you) == [
    "WON   You      G           3     24  just enough (worth 6 to you)",
    "lost  You      C           4      5  needed 38 (worth 44 to you)",
    "lost  You      B           5      5  needed 39, but had 38 (worth 41 to you)",
  ]
}

test "a report gives worths as they were, even for a loser whose kin has just won" {
  var sitting = set_up(Island(3), typed: ["E 17", "fly", "F 100", "D 5"])
  report = sitting.respond("fly")
  expect report.contains("was enough (worth 27 to you)\n")
    and report.contains("(worth 39 to you)\n")
  expect sitting.respond("worth D") == "D: 5 tonnes, worth 55 to you.\n"
}

test "a replaced bid loses a tie to one that was placed in between" {
  var sitting = set_up(Island(3), fare: 20, typed: ["A 60", "C 60", "A 60"])
  expect Report(sitting.respond("fly")).rows == [
    "WON   You     C           3     60  just enough (worth 24 to you)",
    "lost  You     A           3     60  needed 61 (worth 22 to you)",
  ]
  _ = sitting.respond("G 60")
  expect Report(sitting.respond("fly")).summary
    == "The roc lifts 1 elephant, 3 of 12 tonnes, for 60 coins."
}

test "small bidders can beat the player, or tie and win the tiebreak" {
  (coins, upset) = each(
    (42, "Together, Hasan and Sinbad beat you, 43 to 42!"),
    (43, "Together, Hasan and Sinbad tie with you at 43, and win the tiebreak!"),
  )

  var sitting = set_up(Island(23), typed: ["AC {coins}"])
  report = Report(sitting.respond("fly"))
  expect report.rows_of(:you)
    == ["lost  You      AC          9     {coins}  needed 44 (worth 54 to you)"]
  expect report.remarks == [upset, "Zubaida grows bolder."]
}

test "small bidders are credited, though one of them had a larger bid that's secret" {
  var sitting = set_up(Island(17), passes: 1)
  expect secret_bids(sitting, :sinbad)[0].price == 43  // The highest bid of all.
  report = Report(sitting.respond("fly"))
  expect report.rows == [
    "WON   Hasan    C           4     32  21 was enough",
    "WON   Sinbad   H           6     27  22 was enough",
    "lost  Zubaida  GH         10     41  needed 59, but had 41",
    "lost  Zubaida  AB         10     33  needed 60, but had 41",
    "lost  Zubaida  CI          7     25  needed 37",
  ]
  expect report.remarks == [
    "Together, Hasan and Sinbad beat Zubaida, 59 to 41!",
    "The water rises, and Amara, Pip, Bisa and Plum must swim for it.",
    "Zubaida grows bolder. Hasan grows thriftier. Sinbad grows thriftier.",
  ]
}

test "small bidders are credited, though one of them is the player and had a larger bid" {
  var sitting = set_up(Island(1), typed: ["A 32", "BD 53"])
  expect Report(sitting.respond("fly")).remarks
    .has("Together, you and Hasan beat Zubaida, 58 to 52!")
}

test "small bidders aren't credited when the loser only bid as much as a winner did" {
  var sitting = set_up(Island(1409))
  report = Report(sitting.respond("fly"))
  expect report.rows == [
    "WON   Zubaida  F           5     36  just enough",
    "WON   Hasan    C           3     13  11 was enough",
    "lost  Sinbad   AB          6     36  needed 37",
    "lost  Sinbad   F           5     34  needed 37",
    "lost  Sinbad   D           5     12  needed 37",
  ]
  expect report.remarks == ["Hasan grows thriftier. Sinbad grows bolder."]
}

test "a clan that's gathered by small bids has reunions, and its whole worth" {
  var sitting = set_up(Island(3))
  expect sitting.respond("worth DEF").starts_with("DEF: 13 tonnes, worth 100 to you.")
  for line in ["E 17", "fly", "F 17", "D 5"] { _ = sitting.respond(line) }
  expect Report(sitting.respond("fly")).remarks == [
    "Together, you and Sinbad beat Zubaida, 73 to 71!",
    "Reunion in your camp: F with E (Marula).",
    "Reunion in Sinbad's camp: A with BC (Palm).",
    "Zubaida grows bolder. Hasan grows bolder. Sinbad grows thriftier.",
  ]
  _ = sitting.respond("D 44")
  expect Report(sitting.respond("fly")).reunions() == ["Reunion in your camp: D with EF (Marula)."]
  expect game_of(sitting).reward(:you) == 100
}

test "a winner has a reunion for each clan, however many of it arrive" {
  var two_clans = set_up(Island(16), passes: 1), two_arrivals = set_up(Island(5), passes: 2)
  expect Report(two_clans.respond("fly")).reunions() == [
    "Reunion in Zubaida's camp: A with BC (Teak).",
    "Reunion in Zubaida's camp: F with E (Ebony).",
  ]
  expect Report(two_arrivals.respond("fly")).remarks == [
    "Reunion in Zubaida's camp: AC with B (Lotus).",
    "The water rises, and Dalia, Mint, Puddle, Esi, Midge and Imani must swim for",
    "it.",
    "Zubaida grows thriftier. Hasan grows bolder. Sinbad grows bolder.",
  ]
}
