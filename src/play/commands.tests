// How a line is read as a command, and how a mistake in one is answered.
import ../island { Island, Stay }
import ../samples { family, small_island, with_capitals }
import ../screens { Report }
import ../session { game_of, set_up, unknown }
import ../views

test "each mistake is explained, and changes nothing" {
  var sitting = set_up(small_island())
  expect sitting.respond("bid AE 5") == "Family E isn't on the shore.\n"
  expect sitting.respond("bid A\u{1b} 5") == "Families are named by the letters A to Z.\n"
  expect sitting.respond("bid AD 5") == "That group weighs 9 tonnes, and the roc can only lift 8.\n"
  expect sitting.respond("bid A -5") == "A bid has to be at least 1 coin.\n"
  expect sitting.respond("bid A 151") == "You only have 150 coins.\n"
  expect sitting.respond("drop A") == "You have no bid on that group.\n"
  expect sitting.respond("drop") == "Name some families by their letters.\n"
  expect sitting.respond("dance") == "I don't know that one. Type help for the commands.\n"
  expect sitting.respond("") == ""
  expect sitting == set_up(small_island())
}

test "bids can be typed loosely, replaced and dropped, and mistakes leave them standing" {
  var sitting = set_up(Island(3))
  for line in ["help", "?"] { expect sitting.respond(line) == views.help }
  bad_bid = "A bid is some families' letters and a whole number of coins, as in: bid AB 30"
  for (line, reply) in [
    ("  BID  b a   30 ", "You bid 30 for AB: 8 tonnes, worth 66 to you, so you'd gain 36."),
    ("bab 35", "You bid 35 for AB: 8 tonnes, worth 66 to you, so you'd gain 31."),
    ("C 10", "You bid 10 for C: 3 tonnes, worth 24 to you, so you'd gain 14."),
    ("F 9", "You bid 9 for F: 4 tonnes, worth 12 to you, so you'd gain 3."),
    ("drop c", "You take back your bid for C."),
    ("drop C", "You have no bid on that group."),
    ("drop", "Name some families by their letters."),
    ("worth", "Name some families by their letters."),
    ("A 0", "A bid has to be at least 1 coin."),
    ("A -5", "A bid has to be at least 1 coin."),
    ("A 151", "You only have 150 coins."),
    ("bid A,B 30", "Families are named by the letters A to Z."),
    ("bid A 2.5", bad_bid),
    ("bid 30", bad_bid),
  ] {
    expect sitting.respond(line) == "{reply}\n"
  }

  expect sitting.respond("look").ends_with("""
    Purses: You 150, Zubaida 150, Hasan 150, Sinbad 150
    You bid 35 for AB: 8 tonnes, worth 66 to you, so you'd gain 31.
    You bid 9 for F: 4 tonnes, worth 12 to you, so you'd gain 3.
    Place your bids, and then type fly.

    """)
}

test "a last coin can be bid, but no more" {
  var sitting = set_up(Island(3), typed: ["A 149", "fly"])
  expect sitting.respond("D 2") == "You only have 1 coin.\n"
  _ = sitting.respond("I 1")
  expect Report(sitting.respond("fly")).rows_of(:you)
    == ["lost  You      I           3      1  needed 40, but had 1 (worth 32 to you)"]
}

test "any line is answered in whole lines" (seed: Int, verb: u8, rest: Text) {
  var sitting = set_up(Island(seed))
  reply = sitting.respond(["", "bid ", "drop "][verb % 3] + rest)
  expect reply.is_empty() or reply.ends_with("\n")
}

test "a command with a number after it isn't a bid, though its letters can be bid on" {
  var sitting = set_up(Island(5), passes: 3)
  for line in ["look 3", "FLY 30", "quit 1", "ideas 2"] { expect sitting.respond(line) == unknown }
  expect sitting.respond("drop KLO") == "You have no bid on that group.\n"
  expect sitting.respond("bid look 3")
    == "You bid 3 for KLO: 11 tonnes, worth 45 to you, so you'd gain 42.\n"
  expect sitting.respond("OLK 4")
    == "You bid 4 for KLO: 11 tonnes, worth 45 to you, so you'd gain 41.\n"
}

// The names come from the help, so that a command that's added later is tried too.
fn names_in_help() -> List<Text> {
  usages = views.help.lines()[1..].map(line => line.trim().cut_text("  ").0)
  usages.flat_map(usage => usage.split_text(", ").map(form => "{form.cut(' ').0}"))
}

expect names_in_help()
  == ["bid", "drop", "worth", "ideas", "look", "ahead", "camps", "fly", "help", "quit"]

// Every letter is a light family's, so any word that's taken for a group is one that can be bid on.
fn alphabet_island() -> Island {
  stays = "ABCDEFGHIJKLMNOPQRSTUVWXYZ".char_list()
    .map(letter => Stay { family: family(letter, 1), first_flight: 1, last_flight: 1 })
  Island.of(stays, [26])
}

type Coins = Int where 1 <= it <= 150
type Tail = price(Coins) | group_and_price(Coins) | anything(Text)

test "only bid places a bid, and a command that takes nothing is refused with more" (
  capitals: u8,
  gap: u8,
  tail: Tail,
) {
  start = set_up(alphabet_island())
  space = [" ", "\t", "  ", "\u{a0}"][gap % 4]
  rest = match tail {
    :price(coins) => "{coins}"
    :group_and_price(coins) => "AB {coins}"
    :anything(text) => "{text}x"
  }

  for name in names_in_help().filter(name => name != "bid") {
    typed = with_capitals(name, capitals)
    var sitting = copy start
    reply = sitting.respond((if gap < 128 { "" } else { space }) + "{typed}{space}{rest}")
    expect game_of(sitting).bids.is_empty()
    expect sitting == start
    expect (reply == unknown) == (name is "look" | "ahead" | "camps" | "fly" | "ideas" | "quit")
  }
}
