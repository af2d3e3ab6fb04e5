// Hand-made families, an island and words, for the other modules' tests.
import ./families { Elephant, Family }
import ./island { Island, Stay }

// A family of one-tonne elephants, which is worth the same to every keeper.
pub fn family(letter: Char, tonnes: Size, worth: Int = 10, clan: Text? = none) -> Family {
  elephants = List.filled_by(tonnes, at => Elephant { name: "{letter}{at}", tonnes: 1 })
  Family { letter, elephants, clan, worths: [worth; 4] }
}

// Two flights of 8 tonnes. A and B are kin, C can only take the first, and E comes for the second.
pub fn small_island() -> Island {
  stays: List<Stay> = [
    Stay { family: family('A', 4, 20, "Baobab"), first_flight: 1, last_flight: 2 },
    Stay { family: family('B', 4, 10, "Baobab"), first_flight: 1, last_flight: 2 },
    Stay { family: family('C', 3, 16), first_flight: 1, last_flight: 1 },
    Stay { family: family('D', 5, 24), first_flight: 1, last_flight: 2 },
    Stay { family: family('E', 2, 8), first_flight: 2, last_flight: 2 },
  ]
  Island.of(stays, [8, 8])
}

// Each bit says whether a letter of the word is a capital.
pub fn with_capitals(word: Str, capitals: u8) -> Text {
  List
    .filled_by(word.size, at => {
      letter = word[at..at + 1]
      if ((capitals >> at) & 1) == 1 { letter.upper_ascii() } else { letter.lower_ascii() }
    })
    .join("")
}
