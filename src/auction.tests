import ./samples { family }

fn bid(keeper: Keeper, group: [Family], price: Price) -> Bid { Bid { keeper, group, price } }

test "two small bidders jointly beat a large one" {
  large = bid(:zubaida, [family('A', 5), family('B', 5)], 50)
  small = [bid(:you, [family('A', 5)], 26), bid(:hasan, [family('C', 4)], 25)]
  expect best_load([large, small[0], small[1]], 10) == small
  expect best_load([large, small[0], small[1]], 8) == [small[0]]
}

test "a keeper's bids are alternatives, even if the roc could lift both" {
  bids = [bid(:you, [family('A', 2)], 5), bid(:you, [family('B', 2)], 6)]
  expect best_load(bids, 10) == [bids[1]]
}

test "a family goes to one keeper" {
  bids = [bid(:you, [family('A', 2)], 5), bid(:hasan, [family('B', 2), family('A', 2)], 6)]
  expect best_load(bids, 10) == [bids[1]]
}

test "a tie goes to more elephants, and then to the earlier bid" {
  few = bid(:you, [family('A', 3)], 9)
  many = bid(:hasan, [family('B', 4)], 9)
  as_many = bid(:sinbad, [family('C', 4)], 9)
  expect best_load([few, many, as_many], 5) == [many]
  expect best_load([few, as_many, many], 5) == [as_many]
}

expect best_load([], 10).is_empty()

// Generated bids have few families and low prices, so that clashes and ties are common.
type LowPrice = Int where 1 <= it <= 6
type Limit = Int where 0 <= it <= 11
data Offer { keeper: Keeper, wants: [Bool; 4], price: LowPrice }

fn bids_of(offers: [Offer]) -> List<Bid> {
  herd = [family('A', 1), family('B', 2), family('C', 3), family('D', 4)]
  offers.first_items(8).map(offer => {
    bid(offer.keeper, herd.filter(member => offer.wants[member.elephants.size - 1]), offer.price)
  })
}

// Tries every subset of the bids, beginning with those that have the earliest ones.
fn slow_best_load(bids: [Bid], limit: Int) -> List<Bid> {
  var best = List<Bid>(), best_score = (-1, 0)
  for subset in reverse 0..(1 << bids.size) {
    var load = List<Bid>(), names = List<Text>(), coins = 0, tonnes = 0, heads = 0
    for at, entry in bids {
      if ((subset >> (bids.size - 1 - at)) & 1) == 0 { continue }
      load.push(entry)
      names.push(entry.keeper.name)
      coins += entry.price
      for elephant in entry.group.flat_map(member => member.elephants) {
        names.push(elephant.name)
        tonnes += elephant.tonnes
        heads += 1
      }
    }

    if Set.of(names).size == names.size and tonnes <= limit and (coins, heads) > best_score {
      best = load
      best_score = (coins, heads)
    }
  }

  best
}

test "matches trying every subset" (offers: List<Offer>, limit: Limit) {
  bids = bids_of(offers)
  expect best_load(bids, limit) == slow_best_load(bids, limit)
}

test "a bid needs only what its companions don't make up" {
  large = bid(:zubaida, [family('A', 5), family('B', 5)], 50)
  mine = bid(:you, [family('A', 5)], 10)
  small = bid(:hasan, [family('C', 4)], 25)
  bids = [large, mine, small]
  expect least_winning_price(mine, bids, 10, none) == 26  // At 25 it ties, with fewer elephants.
  expect least_winning_price(small, bids, 10, none) == 41
  expect least_winning_price(large, bids, 10, none) == 35
}

test "a bid has to beat its keeper's own alternatives too" {
  bids = [bid(:you, [family('A', 2)], 30), bid(:you, [family('B', 2)], 6)]
  expect least_winning_price(bids[1], bids, 10, none) == 31
}

test "a bid that's in nobody's way needs one coin" {
  bids = [bid(:you, [family('A', 2)], 30), bid(:hasan, [family('B', 2)], 6)]
  expect least_winning_price(bids[0], bids, 10, none) == 1
}

test "a bid needs its fare, or more if it has another to beat" {
  bids = [bid(:you, [family('A', 2)], 30), bid(:hasan, [family('A', 2)], 6)]
  expect least_winning_price(bids[0], bids[..1], 10, 3) == 6
  expect least_winning_price(bids[0], bids, 10, 2) == 6
  expect least_winning_price(bids[1], bids, 10, 3) == 31

  // At its fare, the later bid only ties.
  expect least_winning_price(bids[0], bids.reversed(), 10, 3) == 7
}

test "the needed price wins, and a coin less loses" (offers: List<Offer>, limit: Limit) {
  var bids = List<Bid>()
  for entry in bids_of(offers) {
    // As in the game, a keeper has one price for a group.
    if not bids.any(other => other.is_same_request(entry)) { bids.push(entry) }
  }

  for at, entry in bids {
    if entry.tonnes() > limit { continue }
    needed = least_winning_price(entry, bids, limit, none)
    for price in max(needed - 1, 1)..=needed {
      var changed = copy bids
      changed[at].price = price
      expect slow_best_load(changed, limit).has(changed[at]) == (price == needed)
    }
  }
}
