// What the rivals bid on in real games, and how they adjust after a flight.
import ../island { Island, Stay }
import ../rivals
import ../samples { family, small_island }
import ../screens { Report }
import ../session { game_of, rivals_of, set_boldness, set_up }

test "a rival goes after the rest of its clans" {
  var sitting = set_up(Island(16), passes: 1)
  expect Report(sitting.respond("fly")).winners()
    == ["WON   Zubaida  AF         11     80  63 was enough"]
  expect (game_of(sitting).reward(:zubaida), game_of(sitting).purse(:zubaida)) == (254, 4)
}

test "a rival spends its last coins on the family that's worth most to it" {
  (seed, row, standing) = each(
    (
      740,
      "WON   Zubaida  U           4      4  2 was enough",
      "15     250      0    250  AB EF K L U",
    ),
    (
      1533,
      "WON  Zubaida  R           5      9  4 was enough",
      "13     283      0    283  BC E F PQR",
    ),
  )

  var sitting = set_up(Island(seed), passes: 5)
  screen = sitting.respond("fly")
  expect Report(screen).rows_of(:zubaida) == [row]
  expect screen.contains("\nZubaida         {standing}\n") and screen.ends_with("\nZubaida wins.\n")
}

test "a rival's bids at one price are in order of worth for each tonne, whatever its purse" {
  var sitting = set_up(Island(16))
  expect Report(sitting.respond("fly")).rows_of(:sinbad) == [
    "lost  Sinbad   A           5     16  needed 45",
    "lost  Sinbad   CE          7     16  needed 62",
    "lost  Sinbad   F           6      9  needed 44",
  ]
  _ = sitting.respond("fly")
  expect Report(sitting.respond("fly")).rows_of(:zubaida) == [
    "lost  Zubaida  D           4      4  needed 24, but had 4",
    "lost  Zubaida  I           4      4  needed 23, but had 4",
    "lost  Zubaida  JK          8      4  needed 62, but had 4",
  ]
}

test "with a fare, a rival's bids at one price are in order of worth for each tonne" {
  var sitting = set_up(Island(2), fare: 2, passes: 2)
  expect Report(sitting.respond("fly")).rows_of(:zubaida) == [
    "lost  Zubaida  F           5     22  needed 26, but had 22",
    "lost  Zubaida  KL          8     22  needed 55, but had 22",
    "lost  Zubaida  AB          7     22  needed 55, but had 22",
  ]
}

test "rivals leave out the groups that they wouldn't pay the fare for" {
  var sitting = set_up(Island(3), fare: 3, typed: ["F 15", "AB 30"])
  report = Report(sitting.respond("fly"))
  expect report.rows == [
    "WON   Hasan    F           4     17  16 was enough",
    "WON   Sinbad   BC          8     54  47 was enough",
    "lost  You      F           4     15  needed 17 (worth 12 to you)",
    "lost  You      AB          8     30  needed 54 (worth 66 to you)",
    "lost  Zubaida  AEF        11     64  needed 72",
  ]
  expect report.remarks == [
    "Together, Hasan and Sinbad beat Zubaida, 71 to 64!",
    "Zubaida grows bolder. Hasan grows thriftier. Sinbad grows thriftier.",
  ]
}

test "rivals adjust after a flight" {
  sitting = set_up(small_island(), typed: ["bid AB 150", "fly"])
  for at, rival in rivals_of(sitting) { expect rival.boldness > rivals.lineup[at].boldness }
}

test "rivals who won with just enough stay as they were" {
  var sitting = set_up(Island(11))
  report = Report(sitting.respond("fly"))
  expect report.rows == [
    "WON   Hasan    E           5     15  just enough",
    "WON   Sinbad   AB          8     46  just enough",
    "lost  Zubaida  BCF        13     61  needed 62",
    "lost  Zubaida  ADE        12     21  needed 61",
  ]
  expect report.remarks == [
    "Together, Hasan and Sinbad tie with Zubaida at 61, and win the tiebreak!",
    "Zubaida grows bolder.",
  ]
  expect rivals_of(sitting)[1..] == rivals.lineup[1..]
}

test "a rival who could have won with a coin only moves halfway to 30%" {
  var sitting = set_up(Island(44), typed: ["E 15"])
  expect Report(sitting.respond("fly")).rows_of(:sinbad)
    == ["WON   Sinbad   F           4     22  1 was enough"]
  expect (rivals.lineup[2].boldness, rivals_of(sitting)[2].boldness) == (60, 45)
  expect Report(sitting.respond("fly")).rows.has("lost  Sinbad   AB          6     25  needed 50")
}

test "a rival with no bid stays as bold as it was" {
  var sitting = set_up(Island(3), fare: 20)
  expect sitting.respond("fly")
    .starts_with("\nNobody bids, and the roc flies off empty.\n\n=== Flight 2")
  expect rivals_of(sitting) == rivals.lineup
}

test "a rival has only overpaid by what's above the fare" {
  (worth, remark, boldness) = each((40, "just enough", 50), (50, "20 was enough", 45))
  stays = [Stay { family: family('A', 4, worth), first_flight: 1, last_flight: 2 }]
  var sitting = set_up(Island.of(stays, [8, 8]), fare: 5)
  set_boldness(edit sitting, [30, 50, 30])
  [winner] = Report(sitting.respond("fly")).winners() else panic("only Hasan can win")
  expect winner.ends_with("  {remark}")
  expect rivals_of(sitting).map(rival => Int(rival.boldness)) == [30, boldness, 30]
}
