import ./island { Stay }
import ./samples { family, small_island }
import ./screens { Report }

// How many flights the player lets go by, which leaves at least the last one.
type Passes = Int where 0 <= it <= 5

// A sitting in which the player has passed for some flights, and has then typed these lines.
fn set_up(
  take setting: Island,
  fare: Fare? = none,
  passes: Passes = 0,
  typed: [Str] = [],
) -> Session {
  var sitting = Session(setting, fare)
  for _ in 0..passes { _ = sitting.respond("fly") }
  for line in typed { _ = sitting.respond(line) }
  sitting
}

test "the board shows the shore, the purses and the player's bids" {
  var sitting = set_up(small_island())
  expect sitting.respond("ba 30")
    == "You bid 30 for AB: 8 tonnes, worth 45 to you, so you'd gain 15.\n"
  expect sitting.respond("d 30")
    == "You bid 30 for D: 5 tonnes, worth 24 to you, so you'd LOSE 6.\n"
  expect sitting.respond("drop d") == "You take back your bid for D.\n"
  expect sitting.respond("look") == """

    === Flight 1 of 2: the roc can lift 8 tonnes ===
       Family                     Tonnes  Worth  Clan
    A  A0 with A1, A2 and A3           4     20  Baobab
    B  B0 with B1, B2 and B3           4     10  Baobab
    C  C0 with C1 and C2               3     16  -       ~ last chance
    D  D0 with D1, D2, D3 and D4       5     24  -
    Purses: You 150, Zubaida 150, Hasan 150, Sinbad 150
    You bid 30 for AB: 8 tonnes, worth 45 to you, so you'd gain 15.
    Place your bids, and then type fly.

    """
}

test "the player can size up groups before bidding" {
  var sitting = set_up(small_island())
  expect sitting.respond("worth ba") == "AB: 8 tonnes, worth 45 to you.\n"
  expect sitting.respond("worth abc")
    == "ABC: 11 tonnes, worth 61 to you. That's too heavy for this flight.\n"
  expect sitting.respond("ideas") == """
    Group  Tonnes  Worth
    C           3     16
    A           4     20
    D           5     24
    AC          7     36
    AB          8     45

    """
}

test "each mistake is explained, and changes nothing" {
  var sitting = set_up(small_island())
  expect sitting.respond("bid AE 5") == "Family E isn't on the shore.\n"
  expect sitting.respond("bid A\u{1b} 5") == "Families are named by the letters A to Z.\n"
  expect sitting.respond("bid AD 5") == "That group weighs 9 tonnes, and the roc can only lift 8.\n"
  expect sitting.respond("bid A -5") == "A bid has to be at least 1 coin.\n"
  expect sitting.respond("bid A 151") == "You only have 150 coins.\n"
  expect sitting.respond("drop A") == "You have no bid on that group.\n"
  expect sitting.respond("drop") == "Name some families by their letters.\n"
  expect sitting.respond("dance") == "I don't know that one. Type help for the commands.\n"
  expect sitting.respond("") == ""
  expect sitting == set_up(small_island())
}

type Offers = List<(u16, u8, Bool)> where it.size <= 12

// Holds the auction in a copy of the sitting.
fn auctioned_bids(take sitting: Session) -> List<Bid> {
  sitting.hold_auction().verdicts.map(verdict => verdict.bid)
}

test "rivals bid the same whatever the player has bid, dropped or had refused" (
  seed: Int,
  passes: Passes,
  coins_for_each_family: u8,
  offers: Offers,
) {
  var sitting = set_up(Island(seed), passes: passes)
  when_passing = auctioned_bids(sitting)
  for family in sitting.state.shore() {
    _ = sitting.respond("bid {family.letter} {coins_for_each_family}")
  }

  expect auctioned_bids(sitting).filter(bid => bid.keeper != :you) == when_passing

  groups = families.liftable_groups(sitting.state.shore(), sitting.state.limit())
  for (pick, coins, is_dropped) in offers {
    letters = families.letters(groups[Int(pick) % groups.size])
    expect sitting.respond("bid {letters} {coins % 150 + 1}").starts_with("You bid")
    if is_dropped {
      expect sitting.respond("drop {letters}").starts_with("You take back")
    }
  }

  expect auctioned_bids(sitting).filter(bid => bid.keeper != :you) == when_passing
}

test "rivals adjust after a flight" {
  sitting = set_up(small_island(), typed: ["bid AB 150", "fly"])
  for at, rival in sitting.opponents { expect rival.boldness > rivals.lineup[at].boldness }
}

test "island 3 plays as the README shows, and says which way each rival has adjusted" {
  var sitting = set_up(Island(3), typed: ["bid AB 30", "bid F 15"])
  report = Report(sitting.respond("fly"))
  expect report.talons == "            (FFFF)(BBBBBCCC)"
  expect report.summary == "The roc lifts 7 elephants, 12 of 12 tonnes, for 71 coins."
  expect report.heading == "      Keeper   Group  Tonnes  Price"
  expect report.rows == [
    "WON   Hasan    F           4     17  16 was enough",
    "WON   Sinbad   BC          8     54  47 was enough",
    "lost  You      AB          8     30  needed 54 (worth 66 to you)",
    "lost  You      F           4     15  needed 17 (worth 12 to you)",
    "lost  Zubaida  AEF        11     64  needed 72",
    "lost  Zubaida  BC          8     19  needed 54",
    "lost  Zubaida  D           5     11  needed 35",
  ]
  expect report.remarks == [
    "Together, Hasan and Sinbad beat Zubaida, 71 to 64!",
    "Zubaida grows bolder. Hasan grows thriftier. Sinbad grows thriftier.",
  ]
}

test "quitting shows the scores so far, with no winner and without the bids that haven't flown" {
  var sitting = set_up(small_island(), typed: ["bid AB 100", "fly", "bid D 50"])
  expect sitting.respond("quit") == """

    You leave the island early.
    Keeper   Elephants  Reward  Purse  Score  Camp
    Zubaida          0       0    150    150  -
    Hasan            0       0    150    150  -
    Sinbad           0       0    150    150  -
    You              8      45     50     95  AB

    """
  expect sitting.is_over()
}

test "any line is answered in whole lines" (seed: Int, verb: u8, rest: Text) {
  var sitting = set_up(Island(seed))
  reply = sitting.respond(["", "bid ", "drop "][verb % 3] + rest)
  expect reply.is_empty() or reply.ends_with("\n")
}

const unknown: Str = "I don't know that one. Type help for the commands.\n"

test "a command with a number after it isn't a bid, though its letters can be bid on" {
  var sitting = set_up(Island(5), passes: 3)
  for line in ["look 3", "FLY 30", "quit 1", "ideas 2"] { expect sitting.respond(line) == unknown }
  expect sitting.respond("drop KLO") == "You have no bid on that group.\n"
  expect sitting.respond("bid look 3")
    == "You bid 3 for KLO: 11 tonnes, worth 45 to you, so you'd gain 42.\n"
  expect sitting.respond("OLK 4")
    == "You bid 4 for KLO: 11 tonnes, worth 45 to you, so you'd gain 41.\n"
}

// The names come from the help, so that a command that's added later is tried too.
fn names_in_help() -> List<Text> {
  usages = views.help.lines()[1..].map(line => line.trim().cut_text("  ").0)
  usages.flat_map(usage => usage.split_text(", ").map(form => "{form.cut(' ').0}"))
}

expect names_in_help()
  == ["bid", "drop", "worth", "ideas", "look", "ahead", "camps", "fly", "help", "quit"]

// Every letter is a light family's, so any word that's taken for a group is one that can be bid on.
fn alphabet_island() -> Island {
  stays = "ABCDEFGHIJKLMNOPQRSTUVWXYZ".char_list()
    .map(letter => Stay { family: family(letter, 1), first_flight: 1, last_flight: 1 })
  Island.of(stays, [26])
}

// Each bit says whether a letter of the word is a capital.
fn with_capitals(word: Str, capitals: u8) -> Text {
  List
    .filled_by(word.size, at => {
      letter = word[at..at + 1]
      if ((capitals >> at) & 1) == 1 { letter.upper_ascii() } else { letter.lower_ascii() }
    })
    .join("")
}

type Coins = Int where 1 <= it <= 150
type Tail = price(Coins) | group_and_price(Coins) | anything(Text)

test "only bid places a bid, and a command that takes nothing is refused with more" (
  capitals: u8,
  gap: u8,
  tail: Tail,
) {
  start = set_up(alphabet_island())
  space = [" ", "\t", "  ", "\u{a0}"][gap % 4]
  rest = match tail {
    :price(coins) => "{coins}"
    :group_and_price(coins) => "AB {coins}"
    :anything(text) => "{text}x"
  }

  for name in names_in_help().filter(name => name != "bid") {
    typed = with_capitals(name, capitals)
    var sitting = copy start
    reply = sitting.respond((if gap < 128 { "" } else { space }) + "{typed}{space}{rest}")
    expect sitting.state.bids.is_empty()
    expect sitting == start
    expect (reply == unknown) == (name is "look" | "ahead" | "camps" | "fly" | "ideas" | "quit")
  }
}

test "rivals who won with just enough stay as they were" {
  var sitting = set_up(Island(11))
  report = Report(sitting.respond("fly"))
  expect report.rows == [
    "WON   Hasan    E           5     15  just enough",
    "WON   Sinbad   AB          8     46  just enough",
    "lost  Zubaida  BCF        13     61  needed 62",
    "lost  Zubaida  ADE        12     21  needed 61",
  ]
  expect report.remarks == [
    "Together, Hasan and Sinbad tie with Zubaida at 61, and win the tiebreak!",
    "Zubaida grows bolder.",
  ]
  expect sitting.opponents[1..] == rivals.lineup[1..]
}

test "a rival who could have won with a coin only moves halfway to 30%" {
  var sitting = set_up(Island(44), typed: ["E 15"])
  expect Report(sitting.respond("fly")).rows_of(:sinbad)
    == ["WON   Sinbad   F           4     22  1 was enough"]
  expect (rivals.lineup[2].boldness, sitting.opponents[2].boldness) == (60, 45)
  expect Report(sitting.respond("fly")).rows.has("lost  Sinbad   AB          6     25  needed 50")
}

test "a loser who couldn't have bid the needed price is told what they had" {
  var sitting = set_up(Island(3), typed: ["A 140"])
  expect Report(sitting.respond("fly")).rows_of(:zubaida) == [
    "lost  Zubaida  AEF        11     64  needed 195, but had 150",
    "lost  Zubaida  BC          8     19  needed 54",
    "lost  Zubaida  D           5     11  needed 38",
  ]
  _ = sitting.respond("H 10")
  expect Report(sitting.respond("fly")).rows_of(:you)
    == ["lost  You      H           5     10  needed 50, but had 10 (worth 30 to you)"]
}

test "what a keeper had is their purse before paying, and all of it could have been bid" {
  var sitting = set_up(Island(1), typed: ["A 112", "fly", "G 24", "C 5", "B 5"])
  report = Report(sitting.respond("fly"))
  expect report.rows_of(:zubaida) == ["WON   Zubaida  BC          9     63  just enough"]
  expect report.rows_of(:you) == [
    "WON   You      G           3     24  just enough (worth 6 to you)",
    "lost  You      C           4      5  needed 38 (worth 44 to you)",
    "lost  You      B           5      5  needed 39, but had 38 (worth 41 to you)",
  ]
}

test "small bidders are credited, though one of them had a larger bid that's secret" {
  var sitting = set_up(Island(17), passes: 1)
  expect bids_of(sitting.opponents[2], sitting.state)[0].price == 43  // Sinbad's, and the highest.
  report = Report(sitting.respond("fly"))
  expect report.rows == [
    "WON   Hasan    C           4     32  21 was enough",
    "WON   Sinbad   H           6     27  22 was enough",
    "lost  Zubaida  GH         10     41  needed 59, but had 41",
    "lost  Zubaida  AB         10     33  needed 60, but had 41",
    "lost  Zubaida  CI          7     25  needed 37",
  ]
  expect report.remarks == [
    "Together, Hasan and Sinbad beat Zubaida, 59 to 41!",
    "The water rises, and Amara, Pip, Bisa and Plum must swim for it.",
    "Zubaida grows bolder. Hasan grows thriftier. Sinbad grows thriftier.",
  ]
}

test "small bidders are credited, though one of them is the player and had a larger bid" {
  var sitting = set_up(Island(1), typed: ["A 32", "BD 53"])
  expect Report(sitting.respond("fly")).remarks
    .has("Together, you and Hasan beat Zubaida, 58 to 52!")
}

test "small bidders aren't credited when the loser only bid as much as a winner did" {
  var sitting = set_up(Island(1409))
  report = Report(sitting.respond("fly"))
  expect report.rows == [
    "WON   Zubaida  F           5     36  just enough",
    "WON   Hasan    C           3     13  11 was enough",
    "lost  Sinbad   AB          6     36  needed 37",
    "lost  Sinbad   F           5     34  needed 37",
    "lost  Sinbad   D           5     12  needed 37",
  ]
  expect report.remarks == ["Hasan grows thriftier. Sinbad grows bolder."]
}

test "once the player has some of a clan, the rest is worth what it would add" {
  var sitting = set_up(Island(3))
  expect sitting.respond("worth AC") == "AC: 6 tonnes, worth 69 to you.\n"
  expect sitting.respond("worth ABC") == "ABC: 11 tonnes, worth 136 to you.\n"
  _ = sitting.respond("AC 60")
  expect sitting.respond("fly").contains("  55 was enough (worth 69 to you)\n")
  expect sitting.respond("worth B") == "B: 5 tonnes, worth 67 to you.\n"
  expect sitting.respond("ideas") == """
    Group  Tonnes  Worth
    I           3     32
    B           5     67
    BI          8     99
    BGI        11    113
    BEI        12    117

    """
  bid_line = "You bid 30 for B: 5 tonnes, worth 67 to you, so you'd gain 37.\n"
  expect sitting.respond("B 30") == bid_line
  expect sitting.respond("look").contains(bid_line)
}

test "a report gives worths as they were, even for a loser whose kin has just won" {
  var sitting = set_up(Island(3), typed: ["E 17", "fly", "F 100", "D 5"])
  report = sitting.respond("fly")
  expect report.contains("was enough (worth 27 to you)\n")
    and report.contains("(worth 39 to you)\n")
  expect sitting.respond("worth D") == "D: 5 tonnes, worth 55 to you.\n"
}

test "a rival goes after the rest of its clans" {
  var sitting = set_up(Island(16), passes: 1)
  expect Report(sitting.respond("fly")).winners()
    == ["WON   Zubaida  AF         11     80  63 was enough"]
  expect (sitting.state.reward(:zubaida), sitting.state.purse(:zubaida)) == (254, 4)
}

test "the board shows the extra for kin in the player's camp, and who has kin of the shore's clans" {
  var sitting = set_up(Island(3), typed: ["AC 60", "fly"])
  expect sitting.respond("look") == """

    === Flight 2 of 6: the roc can lift 12 tonnes ===
       Family                       Tonnes  Worth  Clan
    B  Bisa with Pickle and Doodle       5  22+45  Palm
    D  Dalia with Jam                    5     20  Marula
    E  Esi with Honk                     4     18  Marula  ~ last chance
    G  Gita                              3     14  Baobab
    H  Hawa with Pebble and Sesame       5     30  Baobab
    I  Imani with Crumb                  3     32  -
    Palm kin in camp: You AC
    Marula kin in camp: Hasan F
    Purses: You 90, Zubaida 150, Hasan 133, Sinbad 150
    Place your bids, and then type fly.

    """
}

test "a clan that's split between camps has one line, and only the player's part adds worth" {
  var sitting = set_up(Island(12), typed: ["E 36"])
  board = sitting.respond("fly")
  expect board.contains("\nD  Dalia with Stomp and Thimble       6  16+24  Teak    ~ last chance\n")
  expect board.contains("  -\nTeak kin in camp: You E, Hasan F\nPurses: ")
}

test "a clan that's gathered by small bids has reunions, and its whole worth" {
  var sitting = set_up(Island(3))
  expect sitting.respond("worth DEF").starts_with("DEF: 13 tonnes, worth 100 to you.")
  for line in ["E 17", "fly", "F 17", "D 5"] { _ = sitting.respond(line) }
  expect Report(sitting.respond("fly")).remarks == [
    "Together, you and Sinbad beat Zubaida, 73 to 71!",
    "Reunion in your camp: F with E (Marula).",
    "Reunion in Sinbad's camp: A with BC (Palm).",
    "Zubaida grows bolder. Hasan grows bolder. Sinbad grows thriftier.",
  ]
  _ = sitting.respond("D 44")
  expect Report(sitting.respond("fly")).reunions() == ["Reunion in your camp: D with EF (Marula)."]
  expect sitting.state.reward(:you) == 100
}

test "a winner has a reunion for each clan, however many of it arrive" {
  var two_clans = set_up(Island(16), passes: 1), two_arrivals = set_up(Island(5), passes: 2)
  expect Report(two_clans.respond("fly")).reunions() == [
    "Reunion in Zubaida's camp: A with BC (Teak).",
    "Reunion in Zubaida's camp: F with E (Ebony).",
  ]
  expect Report(two_arrivals.respond("fly")).remarks == [
    "Reunion in Zubaida's camp: AC with B (Lotus).",
    "The water rises, and Dalia, Mint, Puddle, Esi, Midge and Imani must swim for",
    "it.",
    "Zubaida grows thriftier. Hasan grows bolder. Sinbad grows bolder.",
  ]
}

test "camps shows the standings, and play goes on with the bids as they were" {
  start = set_up(Island(16), passes: 3, typed: ["K 5"])
  var sitting = copy start
  expect sitting.respond("camps") == """
    Keeper   Elephants  Reward  Purse  Score  Camp
    Zubaida         12     254      4    258  ABC EF
    Sinbad           3      48    111    159  H I
    Hasan            2      28    128    156  G
    You              0       0    150    150  -

    """
  expect sitting == start and sitting.state.bids.size == 1
}

test "ahead shows the next flight as if nobody flew on this one, and changes nothing" {
  start = set_up(Island(3), typed: ["AC 60", "fly", "B 30", "G 5"])
  var sitting = copy start
  expect sitting.respond("ahead") == """
    Flight 3 will lift 10 tonnes. Unless they fly now, these will be waiting:
       Family                       Tonnes  Worth  Clan
    B  Bisa with Pickle and Doodle       5  22+45  Palm    ~ last chance
    D  Dalia with Jam                    5     20  Marula  ~ last chance
    G  Gita                              3     14  Baobab
    H  Hawa with Pebble and Sesame       5     30  Baobab
    I  Imani with Crumb                  3     32  -       ~ last chance
    J  Jaya with Raisin                  5     18  Teak
    K  Kamala                            2      8  Teak
    L  Lulu with Noodle and Muddle       5     40  -

    """
  expect sitting.respond("bid J 5") == "Family J isn't on the shore.\n"
  for line in ["ahead 2", "CAMPS 3"] { expect sitting.respond(line) == unknown }
  expect sitting == start and sitting.state.bids.size == 2
}

test "ahead sees as far as the last flight, and the game ends with every camp" {
  var sitting = set_up(Island(20), typed: ["A 15", "fly", "B 34", "fly", "C 25", "fly", "fly"])
  preview = sitting.respond("ahead")
  expect preview.starts_with("Flight 6 will lift 12 tonnes.") and preview.count("last chance") == 9
  _ = sitting.respond("fly")
  expect sitting.respond("ahead") == "This is the last flight.\n"
  expect sitting.respond("fly").ends_with("""
    Keeper   Elephants  Reward  Purse  Score  Camp
    Zubaida         11     260      0    260  PQR STU
    Hasan            7     168     65    233  DEF M
    Sinbad           8     156     54    210  JKL N
    You              6     128     76    204  ABC
    Zubaida wins.

    """)
}

test "the opening tells of camps, and the help has the commands for them" {
  [_flood, bidding, scoring, help, ..] =
    set_up(Island(3)).opening().split_text("\n\n") else panic("the opening has too few paragraphs")
  expect bidding.lines() == [
    "Bid on as many groups as you like. At most one of them can win, and you only",
    "pay for that one. The families that you win fly whole to your camp. There, each",
    "is worth 50% more for each other family of its clan, whichever flight it came",
    "on. Every keeper values them differently.",
  ]
  expect scoring.lines() == [
    "Your purse has to last for every flight. At the end, you score what's left in",
    "it, plus the worth of your camp.",
  ]
  expect help.contains("""

      look        show the shore, the purses and your bids
      ahead       show the next flight's lift, and who will be on the shore
      camps       show the scores so far, and the families in each camp

    """)
}

test "rivals leave out the groups that they wouldn't pay the fare for" {
  var sitting = set_up(Island(3), fare: 3, typed: ["F 15", "AB 30"])
  report = Report(sitting.respond("fly"))
  expect report.rows == [
    "WON   Hasan    F           4     17  16 was enough",
    "WON   Sinbad   BC          8     54  47 was enough",
    "lost  You      F           4     15  needed 17 (worth 12 to you)",
    "lost  You      AB          8     30  needed 54 (worth 66 to you)",
    "lost  Zubaida  AEF        11     64  needed 72",
  ]
  expect report.remarks == [
    "Together, Hasan and Sinbad beat Zubaida, 71 to 64!",
    "Zubaida grows bolder. Hasan grows thriftier. Sinbad grows thriftier.",
  ]
}

test "a rival with no bid stays as bold as it was" {
  var sitting = set_up(Island(3), fare: 20)
  expect sitting.respond("fly")
    .starts_with("\nNobody bids, and the roc flies off empty.\n\n=== Flight 2")
  expect sitting.opponents == rivals.lineup
}

test "the price that was enough is one that could have been bid" {
  (coins, remark) = each((6, "just enough"), (9, "6 was enough"))
  var sitting = set_up(Island(44), fare: 3)
  expect sitting.respond("E 5") == "That group weighs 2 tonnes, so its fare is 6 coins.\n"
  _ = sitting.respond("E {coins}")
  expect Report(sitting.respond("fly")).rows_of(:you)
    == ["WON   You      E           2      {coins}  {remark} (worth 16 to you)"]
}

test "a rival has only overpaid by what's above the fare" {
  (worth, remark, boldness) = each((40, "just enough", 50), (50, "20 was enough", 45))
  stays = [Stay { family: family('A', 4, worth), first_flight: 1, last_flight: 2 }]
  var sitting = set_up(Island.of(stays, [8, 8]), fare: 5)
  for edit rival in sitting.opponents {
    rival.boldness = if rival.keeper == :hasan { 50 } else { 30 }
  }

  [winner] = Report(sitting.respond("fly")).winners() else panic("only Hasan can win")
  expect winner.ends_with("  {remark}")
  expect sitting.opponents.map(rival => Int(rival.boldness)) == [30, boldness, 30]
}

test "a bid below the fare is refused, and the board shows the fare and the bid that stands" {
  var sitting = set_up(Island(44), fare: 3)
  refusal = "That group weighs 2 tonnes, so its fare is 6 coins.\n"
  bid_line = "You bid 6 for E: 2 tonnes, worth 16 to you, so you'd gain 10.\n"
  for line in ["E 1", "E 0", "bid E -2", "E 5"] { expect sitting.respond(line) == refusal }
  expect sitting.respond("E 6") == bid_line
  expect sitting.respond("E 5") == refusal
  expect sitting.respond("look").ends_with(
    "Sinbad 150\nThe roc's fare is 3 coins a tonne.\n{bid_line}Place your bids, and then type fly.\n"
  )
}

test "wrong letters and too much weight are reported before the fare, and the purse after it" {
  var sitting = set_up(Island(3), fare: 20)
  expect sitting.respond("G 1") == "Family G isn't on the shore.\n"
  expect sitting.respond("ABCD 1") == "That group weighs 16 tonnes, and the roc can only lift 12.\n"
  expect sitting.respond("AB 150") == "That group weighs 8 tonnes, so its fare is 160 coins.\n"
  expect sitting.respond("AB 160") == "You only have 150 coins.\n"
}

test "the fare changes nothing in the story, the help, worth, ideas or ahead" (
  seed: Int,
  fare: Fare,
) {
  var plain = set_up(Island(seed)), with_fare = set_up(Island(seed), fare: fare)
  expect with_fare.opening().lines().filter(line => not line.starts_with("The roc's fare is "))
    == plain.opening().lines()
  for line in ["help", "worth A", "worth ABCDEF", "ideas", "ahead", "camps"] {
    expect with_fare.respond(line) == plain.respond(line)
  }
}

test "a fare lasts the whole game, and shuts out a rival whose purse is too small for it" {
  var sitting = set_up(Island(53), fare: 3)
  screens = List.filled_by(6, _ => sitting.respond("fly"))
  for screen in screens[..5] {
    expect screen.contains("\nThe roc's fare is 3 coins a tonne.\n")
  }

  report = Report(screens[2])  // Zubaida has 3 coins left, and no row.
  expect report.rows == [
    "WON   Sinbad  KL          8     44  24 was enough",
    "lost  Hasan   K           6     24  needed 45",
    "lost  Hasan   D           5     16  needed 45",
    "lost  Hasan   L           2      6  needed 45",
  ]
  expect report.remarks == [
    "The water rises, and Dalia and Fudge must swim for it.",
    "Hasan grows bolder. Sinbad grows thriftier.",
  ]
  expect screens[5].ends_with("""
    Keeper   Elephants  Reward  Purse  Score  Camp
    Sinbad          13     233     17    250  JK L M PQ W
    Zubaida         13     237      3    240  ABC F GH I
    Hasan            3      52    108    160  R
    You              0       0    150    150  -
    Sinbad wins.

    """)
}

test "a rival spends its last coins on the family that's worth most to it" {
  (seed, row, standing) = each(
    (
      740,
      "WON   Zubaida  U           4      4  2 was enough",
      "15     250      0    250  AB EF K L U",
    ),
    (
      1533,
      "WON  Zubaida  R           5      9  4 was enough",
      "13     283      0    283  BC E F PQR",
    ),
  )

  var sitting = set_up(Island(seed), passes: 5)
  screen = sitting.respond("fly")
  expect Report(screen).rows_of(:zubaida) == [row]
  expect screen.contains("\nZubaida         {standing}\n") and screen.ends_with("\nZubaida wins.\n")
}

test "a rival's bids at one price are in order of worth for each tonne, whatever its purse" {
  var sitting = set_up(Island(16))
  expect Report(sitting.respond("fly")).rows_of(:sinbad) == [
    "lost  Sinbad   A           5     16  needed 45",
    "lost  Sinbad   CE          7     16  needed 62",
    "lost  Sinbad   F           6      9  needed 44",
  ]
  _ = sitting.respond("fly")
  expect Report(sitting.respond("fly")).rows_of(:zubaida) == [
    "lost  Zubaida  D           4      4  needed 24, but had 4",
    "lost  Zubaida  I           4      4  needed 23, but had 4",
    "lost  Zubaida  JK          8      4  needed 62, but had 4",
  ]
}

test "with a fare, a rival's bids at one price are in order of worth for each tonne" {
  var sitting = set_up(Island(2), fare: 2, passes: 2)
  expect Report(sitting.respond("fly")).rows_of(:zubaida) == [
    "lost  Zubaida  F           5     22  needed 26, but had 22",
    "lost  Zubaida  KL          8     22  needed 55, but had 22",
    "lost  Zubaida  AB          7     22  needed 55, but had 22",
  ]
}

test "an elephant's name is refused, though its letters are a group that can be bid on" {
  var sitting = set_up(Island(11), passes: 3, typed: ["O 12"])
  oni = "Oni is in family O. Name families by their letters.\n"
  for line in ["bid Oni 20", "oni 20"] { expect sitting.respond(line) == oni }
  expect sitting.respond("worth SESAME")
    == "Sesame is in family O. Name families by their letters.\n"
  expect sitting.respond("NOI 20")
    == "You bid 20 for INO: 10 tonnes, worth 50 to you, so you'd gain 30.\n"
  expect sitting.respond("drop Oni") == oni
  expect sitting.state.bids.map(bid => "{families.letters(bid.group)} {bid.price}")
    == ["O 12", "INO 20"]
}

test "the first name is reported before any other fault, and other words are read as letters" {
  var sitting = set_up(Island(44))
  for (line, reply) in [
    ("bid Amara 20", "Amara is in family A. Name families by their letters."),
    ("DAB 20", "Dab is in family D. Name families by their letters."),
    ("ABD 20", "You bid 20 for ABD: 12 tonnes, worth 58 to you, so you'd gain 38."),
    ("drop dab", "Dab is in family D. Name families by their letters."),
    ("bid Z Plum Esi 500", "Plum is in family C. Name families by their letters."),
    ("Esi 0", "Esi is in family E. Name families by their letters."),
    ("worth Gita", "Family G isn't on the shore."),
    ("worth Plums", "Family P isn't on the shore."),
    ("worth D ab", "ABD: 12 tonnes, worth 58 to you."),
    ("bid Amara", "A bid is some families' letters and a whole number of coins, as in: bid AB 30"),
    ("Amara", "I don't know that one. Type help for the commands."),
    ("add 40", "You bid 40 for AD: 10 tonnes, worth 38 to you, so you'd LOSE 2."),
  ] {
    expect sitting.respond(line) == "{reply}\n"
  }

  expect sitting.state.bids.map(bid => families.letters(bid.group)) == ["ABD", "AD"]
}

test "a name is reported before the fare, and is only letters once its elephant has flown" {
  var sitting = set_up(Island(44), fare: 3)
  expect sitting.respond("Esi 1") == "Esi is in family E. Name families by their letters.\n"
  for line in ["E 10", "fly"] { _ = sitting.respond(line) }
  expect sitting.respond("worth Esi") == "Family E isn't on the shore.\n"
}

// Every line that names this group, with a price if it needs one.
fn lines_naming(words: [Text], price: Int) -> List<Text> {
  group = words.join(" ")
  lines: List<Text> = ["bid {group} {price}", "worth {group}", "drop {group}"]
  if words.size == 1 { lines + ["{group} {price}"] } else { lines }
}

// A word is the name of one of the island's elephants, a family's letter, or a name and a letter.
type Word = name(u8) | letter(u8) | name_and_letter(u8, u8)
type Words = List<Word> where 1 <= it.size <= 4

test "a word is read as letters unless it's the name of an elephant on the board" (
  seed: Int,
  passes: Passes,
  picks: Words,
  capitals: u8,
  price: i16,
) {
  var start = set_up(Island(seed), passes: passes)
  rows = start.respond("look")
    .lines()
    .filter(line => line.size > 3 and line[1..3] == "  " and line[0] != ' ')
    .map(row => row.replace(",", ""))
  names = Island(seed).stays.flat_map(stay => stay.family.elephants).map(elephant => elephant.name)
  words: List<Text> = picks.map(pick => match pick {
    :name(at) => names[Int(at) % names.size]
    :letter(at) => "{rows[Int(at) % rows.size][..1]}"
    :name_and_letter(at, row) => names[Int(at) % names.size] + rows[Int(row) % rows.size][..1]
  })

  refusals = words.filter_map(word => {
    row = try rows.first_where(row => row[3..].words().has(word))
    "{word} is in family {row[..1]}. Name families by their letters.\n"
  })

  spelled_out = lines_naming(words.join("").char_list().map(letter => "{letter}"), price)
  for at, line in lines_naming(words.map(word => with_capitals(word, capitals)), price) {
    var sitting = copy start, expected = copy start
    reply = sitting.respond(line)
    expect reply == (refusals.first() else expected.respond(spelled_out[at % 3]))
    expect sitting == expected
  }
}

test "every group that the roc can lift can be bid on, with its letters in alphabetical order" (
  seed: Int,
  passes: Passes,
) {
  var sitting = set_up(Island(seed), passes: passes)
  for group in families.liftable_groups(sitting.state.shore(), sitting.state.limit()) {
    letters = families.letters(group.sorted_by(member => member.letter))
    for line in ["bid {letters} 1", "{letters} 1"] {
      expect sitting.respond(line).starts_with("You bid 1 for {letters}:")
    }

    expect sitting.respond("drop {letters}") == "You take back your bid for {letters}.\n"
  }
}
