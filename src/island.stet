// Makes up an island from a seed: its families, when each is on the shore, and the roc's strength.
import random { Rng }
import ./families { Elephant, Family, Tonnes }
import ./keepers { Keeper }

pub const flight_count = 6

// A family waits on the shore for these flights, counted from 1. Then its ground floods.
pub data Stay { family: Family, first_flight: Int, last_flight: Int }

pub type Island {
  pub readonly stays: List<Stay>,
  pub readonly lifts: List<Size>,  // The roc's weight limit on each flight, in tonnes.
}
  where every i, a in stays {
    every j, b in stays { i == j or a.family.letter != b.family.letter }
  }
  // No elephant is in two families, or twice in one.
  claim every name: Text { appearances(@stays, name) <= 1 }

pub spec fn appearances(stays: [Stay], name: Text) -> Int {
  stays.sum(stay => families.namesakes(stay.family.elephants, name))
}

pub spec fn Island.has_families(self, group: [Family]) -> Bool {
  every family in group {
    any stay in @stays { stay.family == family }
  }
}

pub fn Island.of(take stays: List<Stay>, take lifts: List<Size>) -> Island {
  proved require every name: Text { appearances(stays, name) <= 1 }

  Island { stays, lifts }
}

// A family's letter is the initial of its eldest. They have to stay in alphabetical order.
const elders: List<Text> = [
  "Amara", "Bisa", "Chipo", "Dalia", "Esi", "Farai", "Gita", "Hawa", "Imani", "Jaya", "Kamala",
  "Lulu", "Mosi", "Nia", "Oni", "Priya", "Qamar", "Rani", "Sefu", "Tembo", "Uma", "Vusi", "Wema",
  "Xola",
]

// No family has more than two calves, so these are enough for every elder.
const calves: List<Text> = [
  "Acorn", "Bean", "Biscuit", "Bubble", "Bumble", "Button", "Clove", "Crumb", "Dab", "Date",
  "Doodle", "Dot", "Fig", "Flap", "Fudge", "Ginger", "Hiccup", "Honk", "Jam", "Lentil", "Mango",
  "Midge", "Mint", "Muddle", "Nib", "Noodle", "Nutmeg", "Olive", "Peanut", "Pebble", "Pickle",
  "Pip", "Plum", "Puddle", "Quince", "Raisin", "Rumble", "Sesame", "Smudge", "Sprout", "Squirt",
  "Stomp", "Thimble", "Toot", "Truffle", "Tuck", "Waddle", "Wobble",
]

data Names { elders: List<Text>, calves: List<Text> } where are_distinct(@elders, @calves)

// The build stops here if a name is listed twice.
const all_names = Names { elders, calves }

fn are_distinct(first: [Text], second: [Text]) -> Bool {
  claim if result {
    every name: Text { first.count_of(name) + second.count_of(name) <= 1 }
  }

  both = first + second
  both.all(name => both.count(other => other == name) == 1)
}

const clans: List<Text> = ["Acacia", "Baobab", "Cedar", "Ebony", "Lotus", "Marula", "Palm", "Teak"]

// Families reach the shore in parties of three. A party is one clan, or a clan of two and a loner.
const party_size = 3

fn draw_elephants(edit rng: Rng, elder: Str, edit calf_names: List<Text>) -> List<Elephant> {
  // Each name is the elder's, or has been taken off the list.
  claim every name: Text {
    families.namesakes(result, name) + calf_names.count_of(name)
      == (old calf_names).count_of(name) + Int(elder == name)
  }

  calf_count = rng.below(3)
  tonnes: Tonnes = if calf_count == 0 { rng.between(2, 5) } else { rng.between(2, 4) }
  var elephants: List<Elephant> = [Elephant { name: elder, tonnes }]
  for _ in 0..calf_count {
    name = calf_names.pop() else panic("there are two names for each elder's calves")
    elephants.push(Elephant { name, tonnes: 1 })
  }

  elephants
}

// Larger families tend to be worth more, but keepers' tastes differ widely. A worth is even, so
// that the bonus for kin comes to whole coins. Loners make up for having no kin, and Hasan for
// bidding on groups that are mostly too small to have any.
fn draw_worth(edit rng: Rng, keeper: Keeper, elephants: [Elephant], is_loner: Bool) -> Int {
  size = elephants.sum(elephant => elephant.tonnes) + elephants.size
  bonus = (if is_loner { 100 } else { 0 }) + (if keeper == :hasan { 50 } else { 0 })
  percent = rng.between(40, 260) + bonus
  2 * (size * percent).ceil_div(100)
}

// No name is in use twice, counting the elders who are still to come and the names left for calves.
spec fn are_given_once(stays: [Stay], elder_names: [Text], calf_names: [Text]) -> Bool {
  stays.size <= elder_names.size and every name: Text {
    appearances(stays, name) + elder_names[stays.size..].count_of(name) + calf_names.count_of(name)
      <= 1
  }
}

// Each party takes the next three elders, and any loner comes last. So a clan's letters follow one
// another, which `camp_cell` in reports.stet relies on to keep it together.
fn draw_stays(edit rng: Rng, names: Names) -> List<Stay> {
  claim every name: Text { appearances(result, name) <= 1 }

  var calf_names = copy names.calves, clan_names = copy clans
  rng.shuffle(edit calf_names)
  rng.shuffle(edit clan_names)

  var stays = List<Stay>()
  for party, clan_name in clan_names {
    invariant stays.size == party * party_size
    invariant are_given_once(stays, names.elders, calf_names)

    // Two parties come for the first flight, and two for the last, which is worth saving up for.
    first_flight = party.clamp(1, flight_count)
    has_loner = rng.below(2) == 0
    for place in 0..party_size {
      elder = names.elders[party * party_size + place]
      is_loner = has_loner and place == party_size - 1
      elephants = draw_elephants(edit rng, elder, edit calf_names)
      var worths = [0; 4]
      for keeper in Keeper.all {
        worths[Int(keeper)] = draw_worth(edit rng, keeper, elephants, is_loner)
      }

      clan: Text? = if is_loner { none } else { clan_name }
      family = Family { letter: Char(elder[0]), elephants, clan, worths }
      last_flight = min(first_flight + rng.between(1, 2), flight_count)
      prove every name: Text {
        names.elders[stays.size..].count_of(name)
          == Int(elder == name) + names.elders[stays.size + 1..].count_of(name)
      }

      stays.push(Stay { family, first_flight, last_flight })
    }
  }

  stays
}

pub fn Island.new(seed: Int) -> Island {
  var rng = random.new(seed)
  stays = draw_stays(edit rng, all_names)
  Island.of(stays, List.filled_by(flight_count, _ => rng.between(9, 13)))
}
