test "a seed always makes the same island, and another seed a different one" {
  expect Island(7) == Island(7)
  expect Island(7) != Island(8)
}

test "every elephant is in just one family" (seed: Int) {
  names = Island(seed).stays.flat_map(stay => stay.family.elephants).map(elephant => elephant.name)
  expect Set.of(names).size == names.size
}

test "every flight has newcomers, and the roc can lift any one family" (seed: Int) {
  island = Island(seed)
  expect island.lifts.size == flight_count
  for flight in 1..=flight_count {
    expect island.stays.count(stay => stay.first_flight == flight) >= 3
  }

  for stay in island.stays {
    expect 1 <= stay.first_flight <= stay.last_flight <= flight_count
    expect island.lifts.all(lift => stay.family.tonnes() <= lift)
    expect stay.family.worths.all(worth => worth > 0 and worth % 2 == 0)
  }
}

test "the lifts, the arrivals and the stays are as the notes say" (seed: Int) {
  island = Island(seed)
  expect island.lifts.all(lift => 9 <= lift <= 13)
  expect List.filled_by(6, at => island.stays.count(stay => stay.first_flight == at + 1))
    == [6, 3, 3, 3, 3, 6]
  for stay in island.stays {
    flights = stay.last_flight - stay.first_flight + 1
    expect flights <= 3 and (flights >= 2 or stay.last_flight == 6)
  }
}

test "a clan's families arrive together" (seed: Int) {
  stays = Island(seed).stays
  for stay in stays {
    kin = stays.filter(other => stay.family.is_kin_of(other.family))
    expect kin.is_empty() == (stay.family.clan is none)
    expect kin.all(other => other.first_flight == stay.first_flight)
  }
}

// The standings rely on this to show a clan as one word.
test "a clan's letters follow one another" (seed: Int) {
  everyone = Island(seed).stays.map(stay => stay.family)
  for clan in families.clans(everyone) {
    expect families.letters(everyone.sorted_by(family => family.letter))
      .contains(families.letters(families.of_clan(everyone, clan)))
  }
}

// A name is refused as a group, so one like this would keep a legal bid from being typed in order.
// Dot comes closest, but D has always left before O and T arrive.
test "no name is the letters of families that wait together, in alphabetical order" (seed: Int) {
  stays = Island(seed).stays
  for flight in 1..=flight_count {
    due = stays.filter(stay => stay.first_flight <= flight <= stay.last_flight)
    letters = due.map(stay => stay.family.letter).sorted()
    for name in elders + calves {
      spelling = name.upper_ascii().char_list()
      expect letters.filter(letter => spelling.has(letter)) != spelling
    }
  }
}
