// Reads the words that the player typed for a group, and finds its families on the shore.
part proofs/naming

import ./families { Family }

pub type Misnaming = elephant_name(name: Text, letter: Char) | no_families | not_on_shore(Char)

// One of the words is the name of an elephant on the shore, in any case.
pub spec fn has_a_name(words: [Text], shore: [Family]) -> Bool {
  any word in words {
    any family in shore {
      any elephant in family.elephants { elephant.name.equals_no_case_ascii(word) }
    }
  }
}

// There's at least one letter, and each is that of a family on the shore.
pub spec fn is_a_group(letters: Str, shore: [Family]) -> Bool {
  letters.chars.remaining().size > 0 and every letter in letters.chars.remaining() {
    any family in shore { family.letter == letter }
  }
}

// The families on the shore that have these letters.
pub spec fn named(letters: Str, shore: [Family]) -> [Family] {
  shore.filter(family => letters.chars.remaining().has(family.letter))
}

// An elephant's name is refused, since its letters would be other families'.
fn refuse_names(words: [Text], shore: [Family]) {
  claim fails == has_a_name(words, shore)

  for word in words {
    for family in shore {
      for elephant in family.elephants {
        if elephant.name.equals_no_case_ascii(word) {
          fail Misnaming.elephant_name(elephant.name, family.letter)
        }
      }
    }
  }
}

fn with_letters(letters: Str, shore: [Family]) -> List<Family> {
  claim succeeds == is_a_group(letters, shore)
  claim if succeeds { result == named(letters, shore) }

  wanted = letters.char_list()
  if wanted.is_empty() { fail Misnaming.no_families }
  for letter in wanted {
    if not shore.any(family => family.letter == letter) { fail Misnaming.not_on_shore(letter) }
  }

  shore.filter(family => wanted.has(family.letter))
}

fn spelling(words: [Text]) -> Text { words.join("").upper_ascii() }

// The families that the words name, in the shore's order. Letters may be in any case and order.
pub fn read_group(words: [Text], shore: [Family]) -> List<Family> {
  claim if has_a_name(words, shore) { fails }
  claim if not has_a_name(words, shore) { succeeds == is_a_group(spelling(words), shore) }
  claim if succeeds { result == named(spelling(words), shore) }

  // That follows, and is what the game asks of a group that's bid on.
  claim if succeeds { result.size > 0 and families.is_picked_from(result, shore) }

  refuse_names(words, shore)
  with_letters(spelling(words), shore)
}
