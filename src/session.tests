// The helpers for the tests in play/, which type lines into a sitting, and the one test that needs
// to hold an auction itself.
import ./keepers { Keeper }

// How many flights the player lets go by, which leaves at least the last one.
pub type Passes = Int where 0 <= it <= 5

// A sitting in which the player has passed for some flights, and has then typed these lines.
pub fn set_up(
  take setting: Island,
  fare: Fare? = none,
  passes: Passes = 0,
  typed: [Str] = [],
) -> Session {
  var sitting = Session(setting, fare)
  for _ in 0..passes { _ = sitting.respond("fly") }
  for line in typed { _ = sitting.respond(line) }
  sitting
}

pub const unknown: Str = "I don't know that one. Type help for the commands.\n"

// These four reach the private parts of a sitting, which the tests in play/ can't.
pub fn game_of(sitting: Session) -> read Game { sitting.state }

pub fn rivals_of(sitting: Session) -> [Rival] { sitting.opponents }

// The three are Zubaida's, Hasan's and Sinbad's.
pub fn set_boldness(edit sitting: Session, boldness: [rivals.Boldness; 3]) {
  for at, edit rival in sitting.opponents { rival.boldness = boldness[at] }
}

// What this rival would bid if the player typed `fly` now.
pub fn secret_bids(sitting: Session, keeper: Keeper) -> List<Bid> {
  rival = sitting.opponents.first_where(rival => rival.keeper == keeper) else panic("not a rival")
  bids_of(rival, sitting.state)
}

type Offers = List<(u16, u8, Bool)> where it.size <= 12

// Holds the auction in a copy of the sitting.
fn auctioned_bids(take sitting: Session) -> List<Bid> {
  sitting.hold_auction().verdicts.map(verdict => verdict.bid)
}

test "rivals bid the same whatever the player has bid, dropped or had refused" (
  seed: Int,
  passes: Passes,
  coins_for_each_family: u8,
  offers: Offers,
) {
  var sitting = set_up(Island(seed), passes: passes)
  when_passing = auctioned_bids(sitting)
  for family in sitting.state.shore() {
    _ = sitting.respond("bid {family.letter} {coins_for_each_family}")
  }

  expect auctioned_bids(sitting).filter(bid => bid.keeper != :you) == when_passing

  groups = families.liftable_groups(sitting.state.shore(), sitting.state.limit())
  for (pick, coins, is_dropped) in offers {
    letters = families.letters(groups[Int(pick) % groups.size])
    expect sitting.respond("bid {letters} {coins % 150 + 1}").starts_with("You bid")
    if is_dropped {
      expect sitting.respond("drop {letters}").starts_with("You take back")
    }
  }

  expect auctioned_bids(sitting).filter(bid => bid.keeper != :you) == when_passing
}
