// Elephants, their families, and what a group of families weighs and is worth.
import ./keepers { Keeper }

pub type Tonnes = Int where 1 <= it <= 5

pub data Elephant { name: Text, tonnes: Tonnes }

// Bids name families and never single elephants, so a family can't be split.
pub data Family {
  letter: Char,
  elephants: List<Elephant>,
  clan: Text?,       // Families of one clan are kin. A loner has none.
  worths: [Int; 4],  // What each keeper gets for rescuing this family alone.
}

// How many of the elephants have this name. An elephant is known by its name.
pub spec fn namesakes(elephants: [Elephant], name: Text) -> Int {
  claim result >= 0

  elephants.count(elephant => elephant.name == name)
}

// A family is worth this much more for each of its kin in the same camp.
pub const kin_bonus_percent = 50

pub fn Family.tonnes(self) -> Int { @elephants.sum(elephant => elephant.tonnes) }

pub fn Family.is_kin_of(self, other: Family) -> Bool {
  @clan is not none and @clan == other.clan and @letter != other.letter
}

pub spec fn weight(group: [Family]) -> Int {
  group.sum(family => family.elephants.sum(elephant => elephant.tonnes))
}

pub fn tonnes(group: [Family]) -> Int {
  claim result == weight(group)

  group.sum(family => family.tonnes())
}

pub fn head_count(group: [Family]) -> Int { group.sum(family => family.elephants.size) }

// The others in the camp who are of this family's clan.
pub spec fn kin_count(family: Family, camp: [Family]) -> Int {
  camp.count(
    other => family.clan is not none and other.clan == family.clan and other.letter != family.letter
  )
}

// The clan rule: each family is worth half as much again for each of its kin.
pub spec fn as_one_group(camp: [Family], keeper: Keeper) -> Int {
  camp.sum(family => family.worths[Int(keeper)] * (2 + kin_count(family, camp)) / 2)
}

// What the keeper gets for ending the game with these families in their camp.
pub fn reward(camp: [Family], keeper: Keeper) -> Int {
  claim result == as_one_group(camp, keeper)

  camp.sum(family => {
    kin = camp.count(other => family.is_kin_of(other))
    family.worths[Int(keeper)] * (100 + kin * kin_bonus_percent) / 100
  })
}

// What winning the group would add to the reward of a keeper who has this camp.
pub fn worth(group: [Family], camp: [Family], keeper: Keeper) -> Int {
  claim result == as_one_group(camp + group, keeper) - as_one_group(camp, keeper)

  reward(camp + group, keeper) - reward(camp, keeper)
}

pub proof fn order_is_ignored(a: [Family], b: [Family], keeper: Keeper) {
  require is_permutation(a, b)
  claim as_one_group(a, keeper) == as_one_group(b, keeper)
}

// The group's name, such as "ACD".
pub fn letters(group: [Family]) -> Text {
  claim result.chars.remaining() == group.map(family => family.letter)

  group.map(family => "{family.letter}").join("")
}

// The group's families of this clan, in the order of their letters.
pub fn of_clan(group: [Family], clan: Str) -> List<Family> {
  group.filter(family => family.clan == clan).sorted_by(family => family.letter)
}

// The clans that have a family in the group, in the order that they first appear.
pub fn clans(group: [Family]) -> List<Text> {
  Set.of(group.filter_map(family => family.clan)).keys()
}

// The group is made of waiting families, which are in the same order.
pub spec fn is_picked_from(group: [Family], waiting: [Family]) -> Bool {
  group == waiting.filter(family => group.has(family))
}

pub spec fn are_distinct(waiting: [Family]) -> Bool {
  every j in 0..waiting.size {
    every i in 0..j { waiting[i].letter != waiting[j].letter }
  }
}

// Every group of these families that weighs no more than the limit, each in the families' order.
pub fn liftable_groups(waiting: [Family], limit: Int) -> List<List<Family>> {
  claim every group in result { group.size > 0 and weight(group) <= limit }
  claim if are_distinct(waiting) {
    every group in result { is_picked_from(group, waiting) }
  }

  var groups = List<List<Family>>()
  for at, family in waiting {
    invariant if are_distinct(waiting) {
      every group in groups { is_picked_from(group, waiting[..at]) }
    }

    room = limit - family.tonnes()
    prove every group in groups + [[]] {
      if are_distinct(waiting) and is_picked_from(group, waiting[..at]) {
        is_picked_from(group, waiting[..at + 1])
          and is_picked_from(group + [family], waiting[..at + 1])
      }
    } by {
      pick_or_skip(group, waiting, at)
    }

    if room < 0 { continue }
    larger = groups.filter(group => tonnes(group) <= room).map(group => group + [family])

    // The prover finds this by itself, but only after a long search.
    prove every group in larger { group.size > 0 and weight(group) <= limit }
    groups.push([family])
    groups.append(larger)
  }

  groups
}

// A group that's picked from the earlier families can take the next one, or leave it.
proof fn pick_or_skip(group: [Family], waiting: [Family], at: Int) {
  require 0 <= at < waiting.size, are_distinct(waiting), is_picked_from(group, waiting[..at])

  spec larger = group + [waiting[at]]
  claim is_picked_from(group, waiting[..at + 1]) and is_picked_from(larger, waiting[..at + 1])

  filter_same(waiting[..at], family => larger.has(family), family => group.has(family))
}
