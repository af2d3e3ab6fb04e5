// The results of a flight, which go to its report and to the rivals.
import ./auction { Bid, Price }
import ./families { Family }
import ./keepers { Keeper }

// How one bid did, and the least price at which it would have won. The purse and the camp are its
// keeper's as they were when the bid was made, before the flight.
pub data Verdict { bid: Bid, has_won: Bool, needed: Price, purse: Int, camp: List<Family> }

// What the group was worth to its keeper when they bid.
pub fn Verdict.worth(self) -> Int { families.worth(@bid.group, @camp, @bid.keeper) }

pub data Outcome {
  verdicts: List<Verdict>,
  limit: Size,
  swimmers: List<Family>,  // Those left behind whose ground has now flooded.
}

pub fn Outcome.winners(self) -> List<Bid> {
  @verdicts.filter(verdict => verdict.has_won).map(verdict => verdict.bid)
}

pub fn Outcome.has_won(self, keeper: Keeper) -> Bool { @winners().any(bid => bid.keeper == keeper) }
