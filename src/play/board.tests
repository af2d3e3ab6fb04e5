// What the player is shown between flights: the opening, the board, worths, `ahead` and standings.
import ../island { Island }
import ../samples { small_island }
import ../session { game_of, set_up, unknown }

test "the opening tells of camps, and the help has the commands for them" {
  [_flood, bidding, scoring, help, ..] =
    set_up(Island(3)).opening().split_text("\n\n") else panic("the opening has too few paragraphs")
  expect bidding.lines() == [
    "Bid on as many groups as you like. At most one of them can win, and you only",
    "pay for that one. The families that you win fly whole to your camp. There, each",
    "is worth 50% more for each other family of its clan, whichever flight it came",
    "on. Every keeper values them differently.",
  ]
  expect scoring.lines() == [
    "Your purse has to last for every flight. At the end, you score what's left in",
    "it, plus the worth of your camp.",
  ]
  expect help.contains("""

      look        show the shore, the purses and your bids
      ahead       show the next flight's lift, and who will be on the shore
      camps       show the scores so far, and the families in each camp

    """)
}

test "the board shows the shore, the purses and the player's bids" {
  var sitting = set_up(small_island())
  expect sitting.respond("ba 30")
    == "You bid 30 for AB: 8 tonnes, worth 45 to you, so you'd gain 15.\n"
  expect sitting.respond("d 30")
    == "You bid 30 for D: 5 tonnes, worth 24 to you, so you'd LOSE 6.\n"
  expect sitting.respond("drop d") == "You take back your bid for D.\n"
  expect sitting.respond("look") == """

    === Flight 1 of 2: the roc can lift 8 tonnes ===
       Family                     Tonnes  Worth  Clan
    A  A0 with A1, A2 and A3           4     20  Baobab
    B  B0 with B1, B2 and B3           4     10  Baobab
    C  C0 with C1 and C2               3     16  -       ~ last chance
    D  D0 with D1, D2, D3 and D4       5     24  -
    Purses: You 150, Zubaida 150, Hasan 150, Sinbad 150
    You bid 30 for AB: 8 tonnes, worth 45 to you, so you'd gain 15.
    Place your bids, and then type fly.

    """
}

test "the board shows the extra for kin in the player's camp, and who has kin of the shore's clans" {
  var sitting = set_up(Island(3), typed: ["AC 60", "fly"])
  expect sitting.respond("look") == """

    === Flight 2 of 6: the roc can lift 12 tonnes ===
       Family                       Tonnes  Worth  Clan
    B  Bisa with Pickle and Doodle       5  22+45  Palm
    D  Dalia with Jam                    5     20  Marula
    E  Esi with Honk                     4     18  Marula  ~ last chance
    G  Gita                              3     14  Baobab
    H  Hawa with Pebble and Sesame       5     30  Baobab
    I  Imani with Crumb                  3     32  -
    Palm kin in camp: You AC
    Marula kin in camp: Hasan F
    Purses: You 90, Zubaida 150, Hasan 133, Sinbad 150
    Place your bids, and then type fly.

    """
}

test "a clan that's split between camps has one line, and only the player's part adds worth" {
  var sitting = set_up(Island(12), typed: ["E 36"])
  board = sitting.respond("fly")
  expect board.contains("\nD  Dalia with Stomp and Thimble       6  16+24  Teak    ~ last chance\n")
  expect board.contains("  -\nTeak kin in camp: You E, Hasan F\nPurses: ")
}

test "the player can size up groups before bidding" {
  var sitting = set_up(small_island())
  expect sitting.respond("worth ba") == "AB: 8 tonnes, worth 45 to you.\n"
  expect sitting.respond("worth abc")
    == "ABC: 11 tonnes, worth 61 to you. That's too heavy for this flight.\n"
  expect sitting.respond("ideas") == """
    Group  Tonnes  Worth
    C           3     16
    A           4     20
    D           5     24
    AC          7     36
    AB          8     45

    """
}

test "once the player has some of a clan, the rest is worth what it would add" {
  var sitting = set_up(Island(3))
  expect sitting.respond("worth AC") == "AC: 6 tonnes, worth 69 to you.\n"
  expect sitting.respond("worth ABC") == "ABC: 11 tonnes, worth 136 to you.\n"
  _ = sitting.respond("AC 60")
  expect sitting.respond("fly").contains("  55 was enough (worth 69 to you)\n")
  expect sitting.respond("worth B") == "B: 5 tonnes, worth 67 to you.\n"
  expect sitting.respond("ideas") == """
    Group  Tonnes  Worth
    I           3     32
    B           5     67
    BI          8     99
    BGI        11    113
    BEI        12    117

    """
  bid_line = "You bid 30 for B: 5 tonnes, worth 67 to you, so you'd gain 37.\n"
  expect sitting.respond("B 30") == bid_line
  expect sitting.respond("look").contains(bid_line)
}

test "ahead shows the next flight as if nobody flew on this one, and changes nothing" {
  start = set_up(Island(3), typed: ["AC 60", "fly", "B 30", "G 5"])
  var sitting = copy start
  expect sitting.respond("ahead") == """
    Flight 3 will lift 10 tonnes. Unless they fly now, these will be waiting:
       Family                       Tonnes  Worth  Clan
    B  Bisa with Pickle and Doodle       5  22+45  Palm    ~ last chance
    D  Dalia with Jam                    5     20  Marula  ~ last chance
    G  Gita                              3     14  Baobab
    H  Hawa with Pebble and Sesame       5     30  Baobab
    I  Imani with Crumb                  3     32  -       ~ last chance
    J  Jaya with Raisin                  5     18  Teak
    K  Kamala                            2      8  Teak
    L  Lulu with Noodle and Muddle       5     40  -

    """
  expect sitting.respond("bid J 5") == "Family J isn't on the shore.\n"
  for line in ["ahead 2", "CAMPS 3"] { expect sitting.respond(line) == unknown }
  expect sitting == start and game_of(sitting).bids.size == 2
}

test "ahead sees as far as the last flight, and the game ends with every camp" {
  var sitting = set_up(Island(20), typed: ["A 15", "fly", "B 34", "fly", "C 25", "fly", "fly"])
  preview = sitting.respond("ahead")
  expect preview.starts_with("Flight 6 will lift 12 tonnes.") and preview.count("last chance") == 9
  _ = sitting.respond("fly")
  expect sitting.respond("ahead") == "This is the last flight.\n"
  expect sitting.respond("fly").ends_with("""
    Keeper   Elephants  Reward  Purse  Score  Camp
    Zubaida         11     260      0    260  PQR STU
    Hasan            7     168     65    233  DEF M
    Sinbad           8     156     54    210  JKL N
    You              6     128     76    204  ABC
    Zubaida wins.

    """)
}

test "camps shows the standings, and play goes on with the bids as they were" {
  start = set_up(Island(16), passes: 3, typed: ["K 5"])
  var sitting = copy start
  expect sitting.respond("camps") == """
    Keeper   Elephants  Reward  Purse  Score  Camp
    Zubaida         12     254      4    258  ABC EF
    Sinbad           3      48    111    159  H I
    Hasan            2      28    128    156  G
    You              0       0    150    150  -

    """
  expect sitting == start and game_of(sitting).bids.size == 1
}

test "quitting shows the scores so far, with no winner and without the bids that haven't flown" {
  var sitting = set_up(small_island(), typed: ["bid AB 100", "fly", "bid D 50"])
  expect sitting.respond("quit") == """

    You leave the island early.
    Keeper   Elephants  Reward  Purse  Score  Camp
    Zubaida          0       0    150    150  -
    Hasan            0       0    150    150  -
    Sinbad           0       0    150    150  -
    You              8      45     50     95  AB

    """
  expect sitting.is_over()
}
