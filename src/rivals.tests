import ./game { Game }
import ./island { Island }
import ./samples { family, small_island }

fn offers(rival: Rival, limit: Int, purse: Int, camp: [Family] = [], fare: Fare? = none) -> Text {
  bids = rival.bids(Situation { shore: Game(small_island()).shore(), limit, purse, camp, fare })
  bids.map(bid => "{families.letters(bid.group)} {bid.price}").join(", ")
}

test "a rival bids a share of what its favorite groups are worth, as far as its purse goes" {
  large = Rival { keeper: :zubaida, appetite: 100, boldness: 50 }
  expect offers(large, 8, 100) == "AB 22, CD 20"
  expect offers(large, 8, 21) == "AB 21, CD 20"
  expect offers(large, 8, 0) == ""
  expect offers(Rival { ..large, appetite: 50 }, 8, 100) == "A 10, C 8, B 5"
}

test "a rival favors kin of its own camp, and prices them by what they'd add" {
  small = Rival { keeper: :hasan, appetite: 50, boldness: 50 }
  expect offers(small, 8, 100, [family('Y', 3, 30, "Baobab")]) == "A 22, B 15, C 8"
  expect offers(small, 8, 100, [family('Y', 3, 30, "Teak"), family('Z', 3)]) == "A 10, C 8, B 5"
}

test "a rival passes over a group whose price is below its fare, and goes on to its next choice" {
  large = Rival { keeper: :zubaida, appetite: 100, boldness: 50 }
  expect offers(large, 8, 100, fare: 2) == "AB 22, CD 20"
  expect offers(large, 8, 100, fare: 3) == ""

  // With 14 coins, it can pay the fare for 7 tonnes, and with 13 it can't.
  expect offers(large, 8, 14, fare: 2) == "AC 14, D 12"
  expect offers(large, 8, 13, fare: 2) == "D 12, A 10, C 8"
}

test "a group that's passed over isn't one of the three bids, and leaves its families free" {
  shore = [family('A', 2, 2), family('B', 2, 16), family('C', 3, 24), family('D', 3, 24)]
  rival = Rival { keeper: :hasan, appetite: 100, boldness: 50 }
  free = Situation { shore, limit: 4, purse: 100, camp: [], fare: none }
  expect rival.bids(free).map(bid => families.letters(bid.group)) == ["C", "D", "AB"]
  expect rival.bids(Situation { ..free, fare: 4 }).map(bid => families.letters(bid.group))
    == ["C", "D", "B"]
}

fn verdict(keeper: Keeper, has_won: Bool, needed: auction.Price) -> Verdict {
  Verdict {
    bid: Bid { keeper, group: [family('A', 3, 100, "Palm")], price: 60 },
    has_won,
    needed,
    purse: 150,
    camp: [],
  }
}

fn boldness_after(verdicts: [Verdict]) -> Int {
  var rival = Rival { keeper: :hasan, appetite: 50, boldness: 60 }
  rival.learn(verdicts)
  rival.boldness
}

test "a loser bids more, a winner bids less, and neither goes to extremes" {
  expect boldness_after([verdict(:hasan, false, 99), verdict(:hasan, false, 70)]) == 65
  expect boldness_after([verdict(:hasan, false, 5000)]) == 75
  expect boldness_after([verdict(:hasan, false, 99), verdict(:hasan, true, 50)]) == 55
  expect boldness_after([verdict(:hasan, true, 1)]) == 45
  expect boldness_after([verdict(:you, true, 1)]) == 60
}

test "a rival adjusts by what the group was worth with the camp that it had" {
  camp = [family('B', 3, 100, "Palm")]  // With B, A is worth 200.
  expect boldness_after([Verdict { ..verdict(:hasan, false, 140), camp }]) == 65
  expect boldness_after([Verdict { ..verdict(:hasan, true, 58), camp }]) == 45
}

// The first flight, with no fare. Some families are taken off its shore, to be a rival's camp.
fn first_flight(state: Game, in_camp: [Bool; 6], purse: Int) -> Situation {
  camp = state.shore().filter(member => in_camp[Int(member.letter) - Int('A')])
  shore = state.shore().filter(member => not camp.has(member))
  Situation { shore, limit: state.limit(), purse, camp, fare: none }
}

test "a rival's bids are legal, and never more than the group is worth" (
  seed: Int,
  purse: u8,
  in_camp: [Bool; 6],
) {
  var state = Game(Island(seed))
  situation = first_flight(state, in_camp, min(Int(purse), game.starting_purse))
  for rival in lineup {
    for bid in rival.bids(situation) {
      expect game.bid_on(edit state, rival.keeper, families.letters(bid.group), bid.price) == bid
      expect bid.price <= purse
      expect bid.price < families.worth(bid.group, situation.camp, rival.keeper)
    }
  }
}

test "a rival with coins does bid, at 30% to 90% of the worth, or else the whole purse" (
  seed: Int,
  boldness: Boldness,
  purse: u8,
  in_camp: [Bool; 6],
) {
  state = Game(Island(seed))
  situation = first_flight(state, in_camp, purse)
  rival = Rival { ..lineup[each(0..3)], boldness }
  bids = rival.bids(situation)
  for bid in bids {
    worth = families.worth(bid.group, situation.camp, rival.keeper)
    expect bid.price <= worth * 90 / 100 and (bid.price >= worth * 30 / 100 or bid.price == purse)
    expect 100 * bid.tonnes() <= state.limit() * rival.appetite
  }

  // A rival stops short of three bids only when nothing that they want is left.
  is_left = situation.shore.any(member => {
    100 * member.tonnes() <= state.limit() * rival.appetite
      and families.worth([member], situation.camp, rival.keeper) * boldness >= 100
      and not bids.any(bid => bid.group.has(member))
  })

  expect bids.size == 3 or purse == 0 or not is_left
}

// The bids that NOTES.md asks for, when the roc can lift 12 tonnes.
fn best_choices(rival: Rival, situation: Situation) -> List<Bid> {
  Situation { shore, limit, purse, camp, fare } = situation
  expect limit == 12

  // Counting in binary gives every group, in the order that settles the last ties.
  var choices = List<Bid>()
  for bits in 1..(1 << shore.size) {
    var group = List<Family>()
    for at, member in shore {
      if ((bits >> at) & 1) == 1 { group.push(member) }
    }

    tonnes = families.tonnes(group)
    price = min(families.worth(group, camp, rival.keeper) * rival.boldness / 100, purse)
    least = if fare is some(rate) { rate * tonnes } else { 1 }
    if 100 * tonnes <= 12 * rival.appetite and price >= least {
      choices.push(Bid { keeper: rival.keeper, group, price })
    }
  }

  var chosen = List<Bid>()
  while chosen.size < 3 {
    best = copy (choices.min_by(bid => {
      // Every weight up to 12 divides 27,720, so nothing is rounded.
      per_tonne = families.worth(bid.group, camp, rival.keeper) * 27_720 / bid.tonnes()
      (-bid.price, -per_tonne, bid.tonnes())
    }) else break)

    choices.retain(bid => not bid.group.any(member => best.group.has(member)))
    chosen.push(best)
  }

  chosen
}

test "each bid is the rival's best choice of those that meet any fare and don't overlap" (
  seed: Int,
  boldness: Boldness,
  purse: u8,
  in_camp: [Bool; 6],
  rate: Fare,
) {
  rival = Rival { ..lineup[each(0..3)], boldness }
  fare: Fare? = if each(true, false) { rate } else { none }
  situation = Situation { ..first_flight(Game(Island(seed)), in_camp, purse), limit: 12, fare }
  expect rival.bids(situation) == best_choices(rival, situation)
}

type Few = Int where 1 <= it <= 4

test "each bid is the rival's best choice among families so alike that ties are common" (
  boldness: Boldness,
  purse: Few,
  kinds: [(Few, Few, Bool); 6],
  in_camp: [Bool; 6],
) {
  var shore = List<Family>(), camp = List<Family>()
  for at, (tonnes, half_worth, has_kin) in kinds {
    member =
      family("ABCDEF".char_list()[at], tonnes, 2 * half_worth, if has_kin { "Teak" } else { none })
    if in_camp[at] { camp.push(member) } else { shore.push(member) }
  }

  rival = Rival { ..lineup[each(0..3)], boldness }
  situation = Situation { shore, limit: 12, purse, camp, fare: none }
  expect rival.bids(situation) == best_choices(rival, situation)
}

test "a rival doesn't look at what a family is worth to the player" (
  seed: Int,
  worth: u8,
  in_camp: [Bool; 6],
) {
  situation = Situation { ..first_flight(Game(Island(seed)), in_camp, 100), limit: 10 }
  var changed = copy situation
  for edit member in changed.shore { member.worths[Int(Keeper.you)] = worth }
  for edit member in changed.camp { member.worths[Int(Keeper.you)] = worth }
  for rival in lineup {
    expect rival.bids(situation).map(bid => (families.letters(bid.group), bid.price))
      == rival.bids(changed).map(bid => (families.letters(bid.group), bid.price))
  }
}
