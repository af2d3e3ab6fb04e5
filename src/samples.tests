// Hand-made families for the other modules' tests.
import ./families { Elephant, Family }

// A family of one-tonne elephants, which is worth the same to every keeper.
pub fn family(letter: Char, tonnes: Size, worth: Int = 10, clan: Text? = none) -> Family {
  elephants = List.filled_by(tonnes, at => Elephant { name: "{letter}{at}", tonnes: 1 })
  Family { letter, elephants, clan, worths: [worth; 4] }
}
