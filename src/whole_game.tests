// Plays whole games a line at a time, and checks what's printed against a model of NOTES.md.
// The model asks the real rivals what they'd bid, but does so before the player has typed anything.
import ./auction { Bid, Fare, Price }
import ./families { Family }
import ./island { Island }
import ./keepers { Keeper }
import ./outcomes { Verdict }
import ./rivals
import ./screens { Report }
import ./session { Session }

fn name_of(group: [Family]) -> Text { group.map(family => "{family.letter}").join("") }

fn weight_of(group: [Family]) -> Int {
  group.flat_map(family => family.elephants).sum(elephant => elephant.tonnes)
}

fn least_for(group: [Family], fare: Fare?) -> Int {
  if fare is some(rate) { rate * weight_of(group) } else { 1 }
}

fn reward_of(camp: [Family], keeper: Keeper) -> Int {
  camp.sum(family => {
    kin = if family.clan is none { 0 } else { camp.count(other => other.clan == family.clan) - 1 }
    family.worths[Int(keeper)] * (2 + kin) / 2
  })
}

// Each keeper's camp, in the order of its letters.
type Camps = [List<Family>; 4]

fn worth_of(group: [Family], keeper: Keeper, camps: Camps) -> Int {
  camp = camps[Int(keeper)]
  reward_of(group + camp, keeper) - reward_of(camp, keeper)
}

// `taken` has a flag for each bid, so of two such lists, the greater has the earlier bid.
data Load { taken: List<Bool>, names: List<Text>, keepers: List<Keeper>, tonnes: Int }

fn every_load(bids: [Bid], limit: Int) -> List<Load> {
  var loads: List<Load> = [
    Load { taken: List.filled(bids.size, false), names: [], keepers: [], tonnes: 0 },
  ]
  for at, bid in bids {
    names = bid.group.flat_map(family => family.elephants).map(elephant => elephant.name)
    tonnes = weight_of(bid.group)
    var larger = loads.filter(load => {
      load.tonnes + tonnes <= limit
        and not load.keepers.has(bid.keeper)
        and not names.any(name => load.names.has(name))
    })

    for edit load in larger {
      load.taken[at] = true
      load.names.extend(names)
      load.keepers.push(bid.keeper)
      load.tonnes += tonnes
    }

    loads.append(larger)
  }

  loads
}

// Whether each bid wins, at these prices.
fn winners_at(prices: [Int], loads: [Load]) -> List<Bool> {
  best = loads.max_by(load => {
    var coins = 0
    for at, price in prices {
      if load.taken[at] { coins += price }
    }

    (coins, load.names.size, load.taken[..])
  }) else panic("the roc can always fly empty")

  best.taken
}

// Checks a flight's table, and returns its rows. The purses and camps are from before the flight.
fn checked_rows(
  report: Str,
  bids: [Bid],
  limit: Int,
  fare: Fare?,
  purses: [Int],
  camps: Camps,
) -> List<Verdict> {
  loads = every_load(bids, limit)
  prices = bids.map(bid => Int(bid.price))
  has_won = winners_at(prices, loads)
  places = List.filled_by(bids.size, at => at)
  won = places.filter(at => has_won[at])
  lost = places.filter(at => {
    keeper = bids[at].keeper
    not has_won[at] and (keeper == :you or not won.any(winner => bids[winner].keeper == keeper))
  })

  rows = report.lines().filter(line => line.starts_with("WON ") or line.starts_with("lost "))
  expect rows.size == won.size + lost.size
  var verdicts = List<Verdict>()
  for row, at in won + lost {
    bid = bids[at]
    words = rows[row].words().list()
    fate = if has_won[at] { "WON" } else { "lost" }
    expect words[..5].join(" ")
      == "{fate} {bid.keeper.title} {name_of(bid.group)} {weight_of(bid.group)} {bid.price}"
    needed: Price = match words[5..] {
      ["just", "enough", ..] => bid.price
      ["needed", coins, ..] | [coins, "was", "enough", ..] =>
        coins.trim_suffix(",").to_int() else panic("not a price")
      else => panic("not a remark")
    }

    least = least_for(bid.group, fare)
    expect bid.price >= least and needed >= least
    for price in max(needed - 1, least)..=needed {
      var changed = copy prices
      changed[at] = price
      expect winners_at(changed, loads)[at] == (price == needed)
    }

    purse = purses[Int(bid.keeper)]
    remark = if has_won[at] {
      if needed == bid.price { "just enough" } else { "{needed} was enough" }
    } else {
      if needed <= purse { "needed {needed}" } else { "needed {needed}, but had {purse}" }
    }

    worth = if bid.keeper == :you {
      " (worth {worth_of(bid.group, :you, camps)} to you)"
    } else {
      ""
    }

    expect words[5..].join(" ") == remark + worth
    verdicts.push(Verdict {
      bid,
      has_won: has_won[at],
      needed,
      purse,
      camp: camps[Int(bid.keeper)],
    })
  }

  verdicts
}

// This is worked out from the rows that were printed, so the line can't give away a secret bid.
fn check_upset(report: Str, rows: [Verdict]) {
  won = rows.filter(row => row.has_won).map(row => row.bid)
  var highest = won.map(bid => Int(bid.price)).max() else 0, loser: Keeper? = none
  for row in rows {
    if row.bid.price > highest and won.all(bid => bid.keeper != row.bid.keeper) {
      highest = row.bid.price
      loser = row.bid.keeper
    }
  }

  lines = report.lines().filter(line => line.starts_with("Together, "))
  expect lines.size == Int(loser is not none)
  if loser is some(keeper) {
    name = if keeper == :you { "you" } else { keeper.title }
    paid = won.sum(bid => bid.price)
    ending = if paid == highest {
      " tie with {name} at {paid}, and win the tiebreak!"
    } else {
      " beat {name}, {paid} to {highest}!"
    }

    expect lines[0].ends_with(ending)
  }
}

fn clan_in(group: [Family], family: Family) -> Text {
  name_of(group.filter(other => family.clan is not none and other.clan == family.clan))
}

// Whether no earlier family of the group is in this one's clan.
fn leads_its_clan(group: [Family], family: Family) -> Bool {
  clan_in(group, family).starts_with("{family.letter}")
}

// Checks the worths in the shore's table, and the lines between it and the purses.
fn check_kin(screen: Str, shore: [Family], camps: Camps) {
  lines = screen.lines()
  heading = lines.find_where(line => line.starts_with("   Family ")) else panic("no table")
  var kin_lines = List<Text>()
  for at, family in shore {
    own = family.worths[0]
    extra = if clan_in(camps[0], family) == "" {
      ""
    } else {
      "+{worth_of([family], :you, camps) - own}"
    }

    clan = family.clan else "-"
    expect lines[heading + 1 + at].contains("  {own}{extra}  {clan}")

    holders = Keeper.all
      .filter(keeper => clan_in(camps[Int(keeper)], family) != "")
      .map(keeper => "{keeper.title} {clan_in(camps[Int(keeper)], family)}")
    if leads_its_clan(shore, family) and holders.size > 0 {
      kin_lines.push("{clan} kin in camp: {holders.join(", ")}")
    }
  }

  purses_at = lines.find_where(line => line.starts_with("Purses: ")) else panic("no purses")
  expect lines[heading + 1 + shore.size..purses_at].join("\n") == kin_lines.join("\n")
}

// Checks the lines that follow the purses, on a board that has no bids.
fn check_fare(screen: Str, fare: Fare?) {
  fare_line = match fare {
    none => ""
    some(1) => "The roc's fare is 1 coin a tonne.\n"
    some(rate) => "The roc's fare is {rate} coins a tonne.\n"
  }

  from_purses = screen.cut_text("\nPurses: ").1 else panic("no purses")
  expect from_purses.cut('\n').1 == "{fare_line}Place your bids, and then type fly.\n"
  expect screen.count("fare") == Int(fare is not none)
}

// The reunions come straight after the rows and any "Together" line, and nowhere else.
fn check_reunions(report: Str, rows: [Verdict], camps: Camps) {
  var expected = List<Text>()
  for bid in rows.filter(row => row.has_won).map(row => row.bid) {
    owner = ["your", "Zubaida's", "Hasan's", "Sinbad's"][Int(bid.keeper)]
    for family in bid.group {
      kin = clan_in(camps[Int(bid.keeper)], family)
      if family.clan is some(clan) and kin != "" and leads_its_clan(bid.group, family) {
        expected.push("Reunion in {owner} camp: {clan_in(bid.group, family)} with {kin} ({clan}).")
      }
    }
  }

  expect report.count("Reunion") == expected.size
  if expected.size > 0 {
    remarks = Report(report).remarks
    expect remarks[report.count("Together, ")..].first_items(expected.size) == expected
  }
}

// The rows of the shore's table, each without its worth, which a flight may change.
fn shore_rows(screen: Str) -> List<Text> {
  rows = screen.lines().filter(line => line.size > 3 and line[0] is 'A'..='Z' and line[1] == ' ')
  rows.map(row => {
    var words = row.words().list()
    _ = words.remove(words.find_last_where(word => word[0].is_digit()) else panic("no worth"))
    words.join(" ")
  })
}

// What `ahead` showed comes true on the board that follows the flight.
fn check_ahead(preview: Str, board: Str, flight: Int, limit: Int, flown: Set<Char>) {
  expect preview.starts_with("Flight {flight} will lift {limit} tonnes. ")
  expect shore_rows(preview).filter(row => not flown.has(Char(row[0]))) == shore_rows(board)
}

// Each reward has been added up a win at a time, from the worths when the bids were made.
fn check_standings(screen: Str, heads: [Int], rewards: [Int], purses: [Int], camps: Camps) {
  rows = screen.lines().map(line => line.words().list().join(" "))
  for at, keeper in Keeper.all {
    camp = camps[at]
    expect rewards[at] == reward_of(camp, keeper)
    parts = camp
      .filter(family => family.clan is none or leads_its_clan(camp, family))
      .map(family => if family.clan is none { name_of([family]) } else { clan_in(camp, family) })
    letters = if camp.is_empty() { "-" } else { parts.join(" ") }
    expect rows.has(
      "{keeper.title} {heads[at]} {rewards[at]} {purses[at]} {rewards[at] + purses[at]} {letters}"
    )
  }
}

// A group is up to three families, by their places on the shore. Matching a rival makes for ties.
type Picks = [u8; 3]
type Coins = Int where 0 <= it <= 90
type Margin = Int where -1 <= it <= 2

type Move =
  | bid(Picks, Coins)
  | near_fare(Picks, Margin)
  | match_rival(u8)
  | raise(u8)
  | drop(u8)
  | ideas

type Moves = List<Move> where it.size <= 6

fn picked_from(shore: [Family], picks: Picks) -> List<Family> {
  picked = picks.map(pick => shore[Int(pick) % shore.size].letter)
  shore.filter(family => picked.has(family.letter))
}

// Types the move, and keeps `mine` as the player's bids should then be.
fn make_move(
  edit sitting: Session,
  edit mine: List<Bid>,
  move: Move,
  shore: [Family],
  theirs: [Bid],
  limit: Int,
  fare: Fare?,
  purse: Int,
  camps: Camps,
) {
  (group, coins) = match move {
    :bid(picks, offered) => (picked_from(shore, picks), Int(offered))
    :near_fare(picks, margin) => {
      picked = picked_from(shore, picks)
      (picked, least_for(picked, fare) + margin)
    }
    :match_rival(pick) if not theirs.is_empty() => {
      bid = theirs[Int(pick) % theirs.size]
      (copy bid.group, Int(bid.price))
    }
    :raise(pick) if not mine.is_empty() => {
      bid = mine[Int(pick) % mine.size]
      (copy bid.group, bid.price + 1)
    }
    :drop(pick) if not mine.is_empty() => {
      name = name_of(mine.remove(Int(pick) % mine.size).group)
      expect sitting.respond("drop {name}") == "You take back your bid for {name}.\n"
      return
    }
    else => {
      expect sitting.respond("ideas").starts_with("Group")
      return
    }
  }

  // The letters are typed backward. If that spells a name, it's refused, and they're typed in
  // order.
  backward = name_of(group.reversed())
  var reply = sitting.respond("bid {backward} {coins}")
  for family in shore {
    for elephant in family.elephants.filter(elephant => elephant.name.upper_ascii() == backward) {
      expect reply
        == "{elephant.name} is in family {family.letter}. Name families by their letters.\n"
      reply = sitting.respond("bid {name_of(group)} {coins}")
    }
  }

  (tonnes, least) = (weight_of(group), least_for(group, fare))
  expect (reply == "That group weighs {tonnes} tonnes, so its fare is {least} coins.\n")
    == (fare is not none and tonnes <= limit and coins < least)
  is_legal = tonnes <= limit and least <= coins <= purse
  expect reply.starts_with("You bid {coins} for {name_of(group)}:") == is_legal
  if is_legal {
    worth = worth_of(group, :you, camps)
    prospect = if worth < coins { "LOSE {coins - worth}" } else { "gain {worth - coins}" }
    expect reply.ends_with(" worth {worth} to you, so you'd {prospect}.\n")
    expect sitting.respond("worth {name_of(group)}").ends_with(" worth {worth} to you.\n")
    mine.retain(bid => bid.group != group)
    mine.push(Bid { keeper: :you, group, price: coins })
  }
}

fn shore_of(setting: Island, flight: Int, flown: Set<Char>) -> List<Family> {
  due = setting.stays.filter(stay => stay.first_flight <= flight <= stay.last_flight)
  due.map(stay => stay.family).filter(family => not flown.has(family.letter))
}

fn check_game(seed: Int, fare: Fare?, flights: [Moves; 6]) {
  setting = Island(seed)
  var sitting = Session(setting, fare), opponents = copy rivals.lineup
  var purses = [150; 4], rewards = [0; 4], heads = [0; 4], flown = Set<Char>()
  var camps: Camps = [[], [], [], []]
  var screen = sitting.opening(), preview = ""
  for at, moves in flights {
    limit = setting.lifts[at]
    shore = shore_of(setting, at + 1, flown)
    expect screen.contains("=== Flight {at + 1} of 6: the roc can lift {limit} tonnes ===")
    expect shore_rows(screen).map(row => row[..1]).join("") == name_of(shore)
    expect screen.contains(
      "Purses: You {purses[0]}, Zubaida {purses[1]}, Hasan {purses[2]}, Sinbad {purses[3]}\n"
    )

    check_kin(screen, shore, camps)
    check_fare(screen, fare)
    if at > 0 { check_ahead(preview, screen, at + 1, limit, flown) }

    theirs = opponents.flat_map(rival => {
      (purse, camp) = (purses[Int(rival.keeper)], camps[Int(rival.keeper)])
      rival.bids(rivals.Situation { shore, limit, purse, camp, fare })
    })

    var mine = List<Bid>()
    for move in moves {
      make_move(edit sitting, edit mine, move, shore, theirs, limit, fare, purses[0], camps)
    }

    check_standings(sitting.respond("camps"), heads, rewards, purses, camps)
    preview = sitting.respond("ahead")
    expect (preview == "This is the last flight.\n") == (at == 5)
    expect shore_rows(preview).map(row => row[..1]).join("")
      == name_of(shore_of(setting, at + 2, flown))

    screen = sitting.respond("fly")
    verdicts = checked_rows(screen, mine + theirs, limit, fare, purses, camps)
    check_upset(screen, verdicts)
    check_reunions(screen, verdicts, camps)
    for edit rival in opponents {
      paid_just_enough = verdicts.any(verdict => {
        verdict.bid.keeper == rival.keeper
          and verdict.has_won
          and verdict.bid.price == verdict.needed
      })

      if paid_just_enough or theirs.all(bid => bid.keeper != rival.keeper) {
        expect not screen.contains("{rival.keeper.title} grows")
      } else {
        rival.learn(verdicts)
      }
    }

    for verdict in verdicts.filter(verdict => verdict.has_won) {
      bid = verdict.bid
      purses[Int(bid.keeper)] -= bid.price
      rewards[Int(bid.keeper)] += worth_of(bid.group, bid.keeper, camps)
      camps[Int(bid.keeper)].extend(bid.group)
      camps[Int(bid.keeper)].sort_by(family => family.letter)
      heads[Int(bid.keeper)] += bid.group.sum(family => family.elephants.size)
      for family in bid.group { flown.add(family.letter) }
    }
  }

  expect sitting.is_over()
  check_standings(screen, heads, rewards, purses, camps)
}

test "a whole game prints what the rules say" (seed: Int, flights: [Moves; 6]) {
  check_game(seed, none, flights)
}

test "a whole game with a fare prints what the rules say" (
  seed: Int,
  fare: Fare,
  flights: [Moves; 6],
) {
  check_game(seed, fare, flights)
}

test "a whole game prints what the rules say when a group's letters, typed backward, are a name" {
  check_game(11, none, [[], [], [], [:bid([1, 4, 5], 20)], [], []])  // INO, while Oni is waiting.
}
