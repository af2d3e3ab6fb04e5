import ./island { Island }
import ./samples { family }

test "kin are worth more together, and strangers and loners aren't" {
  a = family('A', 4, 10, "Baobab")
  b = family('B', 3, 20, "Baobab")
  c = family('C', 3, 30, "Baobab")
  stranger = family('D', 3, 40, "Marula")
  expect reward([a], :you) == 10
  expect reward([a, b], :you) == 45
  expect reward([a, b, c], :you) == 120
  expect reward([a, b, stranger], :you) == 85
  expect reward([family('E', 5, 10), family('F', 5, 20)], :you) == 30
}

test "a group is worth what it adds to a camp, where only its own kin count" {
  a = family('A', 4, 10, "Baobab")
  b = family('B', 3, 20, "Baobab")
  c = family('C', 3, 30, "Baobab")
  expect worth([a, b], [], :you) == 45
  expect worth([b], [a], :you) == 35
  expect worth([c], [a, b], :you) == 75
  expect worth([b, c], [a], :you) == 110
  expect worth([b], [family('D', 3, 40, "Marula")], :you) == 20
  expect worth([family('E', 5, 10)], [family('F', 5, 20)], :you) == 10
}

// Rivals divide by a worth, and the shore's table puts a plus sign before the extra.
test "a camp never makes a group worth less, nor winning one a reward" (
  seed: Int,
  places: [u8; 24],
  keeper: Keeper,
) {
  var camp = List<Family>(), group = List<Family>()
  for at, stay in Island(seed).stays {
    if places[at] % 3 == 0 { group.push(stay.family) }
    if places[at] % 3 == 1 { camp.push(stay.family) }
  }

  expect worth(group, camp, keeper) >= worth(group, [], keeper) >= group.size
}

test "each keeper has their own worth for a family" {
  group = [Family { ..family('A', 3), worths: [2, 4, 6, 8] }]
  expect Keeper.all.map(keeper => reward(group, keeper)) == [2, 4, 6, 8]
}

test "a group weighs as much as all of its elephants" {
  bull = Family { ..family('B', 1), elephants: [Elephant { name: "Babar", tonnes: 5 }] }
  expect tonnes([family('A', 3), bull]) == 8
  expect head_count([family('A', 3), bull]) == 4
}

test "the liftable groups are all those up to the limit" {
  waiting = [family('A', 4), family('B', 3), family('C', 8), family('D', 3)]
  expect liftable_groups(waiting, 7).map(letters) == ["A", "B", "AB", "D", "AD", "BD"]
  expect liftable_groups(waiting, 18).size == 15
  expect liftable_groups(waiting, 2).is_empty()
}
