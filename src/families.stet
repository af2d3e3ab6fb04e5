// Elephants, their families, and what a group of families weighs and is worth.
import ./keepers { Keeper }

pub type Tonnes = Int where 1 <= it <= 5

pub data Elephant { name: Text, tonnes: Tonnes }

// Bids name families and never single elephants, so a family can't be split.
pub data Family {
  letter: Char,
  elephants: List<Elephant>,
  clan: Text?,       // Families of one clan are kin. A loner has none.
  worths: [Int; 4],  // What each keeper gets for rescuing this family alone.
}

// How many of the elephants have this name. An elephant is known by its name.
pub spec fn namesakes(elephants: [Elephant], name: Text) -> Int {
  claim result >= 0

  elephants.count(elephant => elephant.name == name)
}

// A family is worth this much more for each of its kin in the same group.
pub const kin_bonus_percent = 50

pub fn Family.tonnes(self) -> Int { @elephants.sum(elephant => elephant.tonnes) }

pub fn Family.is_kin_of(self, other: Family) -> Bool {
  @clan is not none and @clan == other.clan and @letter != other.letter
}

pub fn tonnes(group: [Family]) -> Int { group.sum(family => family.tonnes()) }

pub fn head_count(group: [Family]) -> Int { group.sum(family => family.elephants.size) }

// What the keeper gets for rescuing the whole group on one flight.
pub fn worth(group: [Family], keeper: Keeper) -> Int {
  group.sum(family => {
    kin = group.count(other => family.is_kin_of(other))
    family.worths[Int(keeper)] * (100 + kin * kin_bonus_percent) / 100
  })
}

// The group's name, such as "ACD".
pub fn letters(group: [Family]) -> Text { group.map(family => "{family.letter}").join("") }

// Every group of these families that weighs no more than the limit, each in the families' order.
pub fn liftable_groups(waiting: [Family], limit: Int) -> List<List<Family>> {
  var groups = List<List<Family>>()
  for family in waiting {
    room = limit - family.tonnes()
    if room < 0 { continue }
    larger = groups.filter(group => tonnes(group) <= room).map(group => group + [family])
    groups.push([family])
    groups.append(larger)
  }

  groups
}
