// Reads a line that the player typed. A group is kept as its words, in lowercase.
import unicode

pub type Command =
  | bid(words: List<Text>, coins: Int)
  | drop(words: List<Text>)
  | worth(words: List<Text>)
  | ideas
  | look
  | ahead
  | camps
  | fly
  | help
  | quit

pub table Mistake | message: Str {
  unknown         | "I don't know that one. Type help for the commands."
  bad_bid         | "A bid is some families' letters and a whole number of coins, as in: bid AB 30"
}

// The commands that are refused if anything follows them.
table bare_command(verb: Str) -> Command? {
  "ideas" => :ideas
  "look"  => :look
  "ahead" => :ahead
  "camps" => :camps
  "fly"   => :fly
  "quit"  => :quit
  else    => none
}

// Returns none for a blank line.
pub fn parse(line: Str) -> Command? {
  // The name of another command is never read as a group to bid on.
  claim if succeeds and result is some(:bid(_, _)) {
    unicode.words(line.lower_ascii())[0] is not "drop" | "worth" | "ideas" | "look" | "ahead"
      | "camps" | "fly" | "help" | "?" | "quit"
  }

  words: List<Text> = unicode.words(line.lower_ascii()).map(word => "{word}")
  verb = try words.first()
  rest = words[1..]
  if bare_command(verb) is some(command) {
    if not rest.is_empty() { fail Mistake.unknown }
    return command
  }

  match verb {
    "bid" => {
      coins = rest.last()?.to_int() else fail Mistake.bad_bid
      if rest.size < 2 { fail Mistake.bad_bid }
      :bid(rest[..rest.size - 1], coins)
    }
    "drop" => :drop(rest)
    "worth" => :worth(rest)
    "help" | "?" => :help
    else => {
      // "AB 30" is short for "bid AB 30".
      [price] = rest else fail Mistake.unknown
      :bid([verb], price.to_int() else fail Mistake.unknown)
    }
  }
}
