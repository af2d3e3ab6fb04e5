// How a group's words are read: as letters, unless one is the name of an elephant on the shore.
import ../families
import ../island { Island }
import ../samples { with_capitals }
import ../session { Passes, game_of, set_up }

test "an elephant's name is refused, though its letters are a group that can be bid on" {
  var sitting = set_up(Island(11), passes: 3, typed: ["O 12"])
  oni = "Oni is in family O. Name families by their letters.\n"
  for line in ["bid Oni 20", "oni 20"] { expect sitting.respond(line) == oni }
  expect sitting.respond("worth SESAME")
    == "Sesame is in family O. Name families by their letters.\n"
  expect sitting.respond("NOI 20")
    == "You bid 20 for INO: 10 tonnes, worth 50 to you, so you'd gain 30.\n"
  expect sitting.respond("drop Oni") == oni
  expect game_of(sitting).bids.map(bid => "{families.letters(bid.group)} {bid.price}")
    == ["O 12", "INO 20"]
}

test "the first name is reported before any other fault, and other words are read as letters" {
  var sitting = set_up(Island(44))
  for (line, reply) in [
    ("bid Amara 20", "Amara is in family A. Name families by their letters."),
    ("DAB 20", "Dab is in family D. Name families by their letters."),
    ("ABD 20", "You bid 20 for ABD: 12 tonnes, worth 58 to you, so you'd gain 38."),
    ("drop dab", "Dab is in family D. Name families by their letters."),
    ("bid Z Plum Esi 500", "Plum is in family C. Name families by their letters."),
    ("Esi 0", "Esi is in family E. Name families by their letters."),
    ("worth Gita", "Family G isn't on the shore."),
    ("worth Plums", "Family P isn't on the shore."),
    ("worth D ab", "ABD: 12 tonnes, worth 58 to you."),
    ("bid Amara", "A bid is some families' letters and a whole number of coins, as in: bid AB 30"),
    ("Amara", "I don't know that one. Type help for the commands."),
    ("add 40", "You bid 40 for AD: 10 tonnes, worth 38 to you, so you'd LOSE 2."),
  ] {
    expect sitting.respond(line) == "{reply}\n"
  }

  expect game_of(sitting).bids.map(bid => families.letters(bid.group)) == ["ABD", "AD"]
}

test "a name is reported before the fare, and is only letters once its elephant has flown" {
  var sitting = set_up(Island(44), fare: 3)
  expect sitting.respond("Esi 1") == "Esi is in family E. Name families by their letters.\n"
  for line in ["E 10", "fly"] { _ = sitting.respond(line) }
  expect sitting.respond("worth Esi") == "Family E isn't on the shore.\n"
}

// Every line that names this group, with a price if it needs one.
fn lines_naming(words: [Text], price: Int) -> List<Text> {
  group = words.join(" ")
  lines: List<Text> = ["bid {group} {price}", "worth {group}", "drop {group}"]
  if words.size == 1 { lines + ["{group} {price}"] } else { lines }
}

// A word is the name of one of the island's elephants, a family's letter, or a name and a letter.
type Word = name(u8) | letter(u8) | name_and_letter(u8, u8)
type Words = List<Word> where 1 <= it.size <= 4

test "a word is read as letters unless it's the name of an elephant on the board" (
  seed: Int,
  passes: Passes,
  picks: Words,
  capitals: u8,
  price: i16,
) {
  var start = set_up(Island(seed), passes: passes)
  rows = start.respond("look")
    .lines()
    .filter(line => line.size > 3 and line[1..3] == "  " and line[0] != ' ')
    .map(row => row.replace(",", ""))
  names = Island(seed).stays.flat_map(stay => stay.family.elephants).map(elephant => elephant.name)
  words: List<Text> = picks.map(pick => match pick {
    :name(at) => names[Int(at) % names.size]
    :letter(at) => "{rows[Int(at) % rows.size][..1]}"
    :name_and_letter(at, row) => names[Int(at) % names.size] + rows[Int(row) % rows.size][..1]
  })

  refusals = words.filter_map(word => {
    row = try rows.first_where(row => row[3..].words().has(word))
    "{word} is in family {row[..1]}. Name families by their letters.\n"
  })

  spelled_out = lines_naming(words.join("").char_list().map(letter => "{letter}"), price)
  for at, line in lines_naming(words.map(word => with_capitals(word, capitals)), price) {
    var sitting = copy start, expected = copy start
    reply = sitting.respond(line)
    expect reply == (refusals.first() else expected.respond(spelled_out[at % 3]))
    expect sitting == expected
  }
}

test "every group that the roc can lift can be bid on, with its letters in alphabetical order" (
  seed: Int,
  passes: Passes,
) {
  var sitting = set_up(Island(seed), passes: passes)
  for group in families.liftable_groups(game_of(sitting).shore(), game_of(sitting).limit()) {
    letters = families.letters(group.sorted_by(member => member.letter))
    for line in ["bid {letters} 1", "{letters} 1"] {
      expect sitting.respond(line).starts_with("You bid 1 for {letters}:")
    }

    expect sitting.respond("drop {letters}") == "You take back your bid for {letters}.\n"
  }
}
