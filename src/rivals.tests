import ./game { Game }
import ./island { Island }
import ./samples { family, small_island }

fn offers(rival: Rival, limit: Int, purse: Int) -> Text {
  bids = rival.bids(Game(small_island()).shore(), limit, purse)
  bids.map(bid => "{families.letters(bid.group)} {bid.price}").join(", ")
}

test "a rival bids a share of what its favorite groups are worth, as far as its purse goes" {
  large = Rival { keeper: :zubaida, appetite: 100, boldness: 50 }
  expect offers(large, 8, 100) == "AB 22, CD 20"
  expect offers(large, 8, 21) == "AB 21, CD 20"
  expect offers(large, 8, 0) == ""
  expect offers(Rival { ..large, appetite: 50 }, 8, 100) == "A 10, C 8, B 5"
}

fn verdict(keeper: Keeper, has_won: Bool, needed: auction.Price) -> Verdict {
  Verdict {
    bid: Bid { keeper, group: [family('A', 3, 100)], price: 60 },
    has_won,
    needed,
    purse: 150,
    camp: [],
  }
}

fn boldness_after(verdicts: [Verdict]) -> Int {
  var rival = Rival { keeper: :hasan, appetite: 50, boldness: 60 }
  rival.learn(verdicts)
  rival.boldness
}

test "a loser bids more, a winner bids less, and neither goes to extremes" {
  expect boldness_after([verdict(:hasan, false, 99), verdict(:hasan, false, 70)]) == 65
  expect boldness_after([verdict(:hasan, false, 5000)]) == 75
  expect boldness_after([verdict(:hasan, false, 99), verdict(:hasan, true, 50)]) == 55
  expect boldness_after([verdict(:hasan, true, 1)]) == 45
  expect boldness_after([verdict(:you, true, 1)]) == 60
}

test "a rival's bids are legal, and never more than the group is worth" (seed: Int, purse: u8) {
  var state = Game(Island(seed))
  for rival in lineup {
    for bid in rival.bids(state.shore(), state.limit(), min(Int(purse), game.starting_purse)) {
      expect state.place(rival.keeper, families.letters(bid.group), bid.price) == bid
      expect bid.price <= purse and bid.price < families.worth(bid.group, [], rival.keeper)
    }
  }
}

test "a rival with coins does bid, at 30% to 90% of the worth, or else the whole purse" (
  seed: Int,
  boldness: Boldness,
  purse: u8,
) {
  state = Game(Island(seed))
  rival = Rival { ..lineup[each(0..3)], boldness }
  bids = rival.bids(state.shore(), state.limit(), purse)
  for bid in bids {
    worth = families.worth(bid.group, [], rival.keeper)
    expect bid.price <= worth * 90 / 100 and (bid.price >= worth * 30 / 100 or bid.price == purse)
    expect 100 * bid.tonnes() <= state.limit() * rival.appetite
  }

  // A rival stops short of three bids only when nothing that they want is left.
  is_left = state.shore().any(member => {
    100 * member.tonnes() <= state.limit() * rival.appetite
      and families.worth([member], [], rival.keeper) * boldness >= 100
      and not bids.any(bid => bid.group.has(member))
  })

  expect bids.size == 3 or purse == 0 or not is_left
}

test "a rival doesn't look at what a family is worth to the player" (seed: Int, worth: u8) {
  shore = Game(Island(seed)).shore()
  var changed = copy shore
  for edit member in changed { member.worths[Int(Keeper.you)] = worth }
  for rival in lineup {
    expect rival.bids(shore, 10, 100).map(bid => (families.letters(bid.group), bid.price))
      == rival.bids(changed, 10, 100).map(bid => (families.letters(bid.group), bid.price))
  }
}
