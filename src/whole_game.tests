// Plays whole games a line at a time, and checks what's printed against a model of the rules.
// The model asks the real rivals what they'd bid, but does so before the player has typed anything.
import ./auction { Bid, Fare, Price }
import ./families { Family }
import ./island { Island }
import ./keepers { Keeper }
import ./outcomes { Verdict }
import ./rivals { Rival, Situation }
import ./screens { Report }
import ./session { Session }

fn name_of(group: [Family]) -> Text { group.map(family => "{family.letter}").join("") }

fn weight_of(group: [Family]) -> Int {
  group.flat_map(family => family.elephants).sum(elephant => elephant.tonnes)
}

fn reward_of(camp: [Family], keeper: Keeper) -> Int {
  camp.sum(family => {
    kin = if family.clan is none { 0 } else { camp.count(other => other.clan == family.clan) - 1 }
    family.worths[Int(keeper)] * (2 + kin) / 2
  })
}

// What the model knows of a keeper. The reward is added up a win at a time, from the worths when
// the bids were made, and the camp is in the order of its letters.
data Account { purse: Int = 150, reward: Int = 0, heads: Int = 0, camp: List<Family> = [] }

// The game as the rules say it should be.
data Model {
  setting: Island,
  fare: Fare?,
  opponents: List<Rival>,
  accounts: List<Account>,  // In the keepers' order.
  flight: Int = 1,
  flown: Set<Char> = Set(),
  mine: List<Bid> = [],    // The player's bids for the coming flight.
  theirs: List<Bid> = [],  // The rivals'.
}

fn Model.new(seed: Int, fare: Fare?) -> Model {
  Model {
    setting: Island(seed),
    fare,
    opponents: rivals.lineup,
    accounts: List.filled(4, Account {}),
  }
}

fn Model.limit(self) -> Int { @setting.lifts[@flight - 1] }

fn Model.purse(self, keeper: Keeper) -> Int { @accounts[Int(keeper)].purse }

fn Model.camp(self, keeper: Keeper) -> [Family] { @accounts[Int(keeper)].camp }

// The families that would be waiting for that flight, if no more flew before it.
fn Model.shore_on(self, flight: Int) -> List<Family> {
  due = @setting.stays.filter(stay => stay.first_flight <= flight <= stay.last_flight)
  due.map(stay => stay.family).filter(family => not @flown.has(family.letter))
}

fn Model.shore(self) -> List<Family> { @shore_on(@flight) }

fn Model.least_for(self, group: [Family]) -> Int {
  if @fare is some(rate) { rate * weight_of(group) } else { 1 }
}

fn Model.worth_of(self, group: [Family], keeper: Keeper) -> Int {
  reward_of(group + @camp(keeper), keeper) - reward_of(@camp(keeper), keeper)
}

fn Model.ask_rivals(edit self) {
  @theirs = @opponents.flat_map(rival => {
    (purse, camp) = (@purse(rival.keeper), @camp(rival.keeper))
    rival.bids(Situation { shore: @shore(), limit: @limit(), purse, camp, fare: @fare })
  })
}

// The winners pay and get their groups, and the game moves on.
fn Model.fly(edit self, winners: [Bid]) {
  for bid in winners {
    worth = @worth_of(bid.group, bid.keeper)
    edit account = @accounts[Int(bid.keeper)]
    account.purse -= bid.price
    account.reward += worth
    account.heads += bid.group.sum(family => family.elephants.size)
    account.camp.extend(bid.group)
    account.camp.sort_by(family => family.letter)
    for family in bid.group { @flown.add(family.letter) }
  }

  @mine.clear()
  @flight += 1
}

// `taken` has a flag for each bid, so of two such lists, the greater has the earlier bid.
data Load { taken: List<Bool>, names: List<Text>, keepers: List<Keeper>, tonnes: Int }

fn every_load(bids: [Bid], limit: Int) -> List<Load> {
  var loads: List<Load> = [
    Load { taken: List.filled(bids.size, false), names: [], keepers: [], tonnes: 0 },
  ]
  for at, bid in bids {
    names = bid.group.flat_map(family => family.elephants).map(elephant => elephant.name)
    tonnes = weight_of(bid.group)
    var larger = loads.filter(load => {
      load.tonnes + tonnes <= limit
        and not load.keepers.has(bid.keeper)
        and not names.any(name => load.names.has(name))
    })

    for edit load in larger {
      load.taken[at] = true
      load.names.extend(names)
      load.keepers.push(bid.keeper)
      load.tonnes += tonnes
    }

    loads.append(larger)
  }

  loads
}

// Whether each bid wins, at these prices.
fn winners_at(prices: [Int], loads: [Load]) -> List<Bool> {
  best = loads.max_by(load => {
    var coins = 0
    for at, price in prices {
      if load.taken[at] { coins += price }
    }

    (coins, load.names.size, load.taken[..])
  }) else panic("the roc can always fly empty")

  best.taken
}

// Checks the table of the flight that the model is about to fly, and returns its rows.
fn Model.checked_rows(self, report: Str) -> List<Verdict> {
  bids = @mine + @theirs
  loads = every_load(bids, @limit())
  prices = bids.map(bid => Int(bid.price))
  has_won = winners_at(prices, loads)
  places = List.filled_by(bids.size, at => at)
  won = places.filter(at => has_won[at])
  lost = places.filter(at => {
    keeper = bids[at].keeper
    not has_won[at] and (keeper == :you or not won.any(winner => bids[winner].keeper == keeper))
  })

  rows = report.lines().filter(line => line.starts_with("WON ") or line.starts_with("lost "))
  expect rows.size == won.size + lost.size
  var verdicts = List<Verdict>()
  for row, at in won + lost {
    bid = bids[at]
    words = rows[row].words().list()
    fate = if has_won[at] { "WON" } else { "lost" }
    expect words[..5].join(" ")
      == "{fate} {bid.keeper.title} {name_of(bid.group)} {weight_of(bid.group)} {bid.price}"
    needed: Price = match words[5..] {
      ["just", "enough", ..] => bid.price
      ["needed", coins, ..] | [coins, "was", "enough", ..] =>
        coins.trim_suffix(",").to_int() else panic("not a price")
      else => panic("not a remark")
    }

    least = @least_for(bid.group)
    expect bid.price >= least and needed >= least
    for price in max(needed - 1, least)..=needed {
      var changed = copy prices
      changed[at] = price
      expect winners_at(changed, loads)[at] == (price == needed)
    }

    purse = @purse(bid.keeper)
    remark = if has_won[at] {
      if needed == bid.price { "just enough" } else { "{needed} was enough" }
    } else {
      if needed <= purse { "needed {needed}" } else { "needed {needed}, but had {purse}" }
    }

    worth = if bid.keeper == :you { " (worth {@worth_of(bid.group, :you)} to you)" } else { "" }
    expect words[5..].join(" ") == remark + worth
    verdicts.push(Verdict { bid, has_won: has_won[at], needed, purse, camp: @camp(bid.keeper) })
  }

  verdicts
}

// This is worked out from the rows that were printed, so the line can't give away a secret bid.
fn check_upset(report: Str, rows: [Verdict]) {
  won = rows.filter(row => row.has_won).map(row => row.bid)
  var highest = won.map(bid => Int(bid.price)).max() else 0, loser: Keeper? = none
  for row in rows {
    if row.bid.price > highest and won.all(bid => bid.keeper != row.bid.keeper) {
      highest = row.bid.price
      loser = row.bid.keeper
    }
  }

  lines = report.lines().filter(line => line.starts_with("Together, "))
  expect lines.size == Int(loser is not none)
  if loser is some(keeper) {
    name = if keeper == :you { "you" } else { keeper.title }
    paid = won.sum(bid => bid.price)
    ending = if paid == highest {
      " tie with {name} at {paid}, and win the tiebreak!"
    } else {
      " beat {name}, {paid} to {highest}!"
    }

    expect lines[0].ends_with(ending)
  }
}

fn clan_in(group: [Family], family: Family) -> Text {
  name_of(group.filter(other => family.clan is not none and other.clan == family.clan))
}

// Whether no earlier family of the group is in this one's clan.
fn leads_its_clan(group: [Family], family: Family) -> Bool {
  clan_in(group, family).starts_with("{family.letter}")
}

// Checks the worths in the shore's table, and the lines between it and the purses.
fn Model.check_kin(self, screen: Str) {
  shore = @shore()
  lines = screen.lines()
  heading = lines.find_where(line => line.starts_with("   Family ")) else panic("no table")
  var kin_lines = List<Text>()
  for at, family in shore {
    own = family.worths[0]
    extra = if clan_in(@camp(:you), family) == "" {
      ""
    } else {
      "+{@worth_of([family], :you) - own}"
    }

    clan = family.clan else "-"
    expect lines[heading + 1 + at].contains("  {own}{extra}  {clan}")

    holders = Keeper.all
      .filter(keeper => clan_in(@camp(keeper), family) != "")
      .map(keeper => "{keeper.title} {clan_in(@camp(keeper), family)}")
    if leads_its_clan(shore, family) and holders.size > 0 {
      kin_lines.push("{clan} kin in camp: {holders.join(", ")}")
    }
  }

  purses_at = lines.find_where(line => line.starts_with("Purses: ")) else panic("no purses")
  expect lines[heading + 1 + shore.size..purses_at].join("\n") == kin_lines.join("\n")
}

// Checks the lines that follow the purses, on a board that has no bids.
fn Model.check_fare(self, screen: Str) {
  fare_line = match @fare {
    none => ""
    some(1) => "The roc's fare is 1 coin a tonne.\n"
    some(rate) => "The roc's fare is {rate} coins a tonne.\n"
  }

  from_purses = screen.cut_text("\nPurses: ").1 else panic("no purses")
  expect from_purses.cut('\n').1 == "{fare_line}Place your bids, and then type fly.\n"
  expect screen.count("fare") == Int(@fare is not none)
}

// The reunions come straight after the rows and any "Together" line, and nowhere else.
fn Model.check_reunions(self, report: Str, rows: [Verdict]) {
  var expected = List<Text>()
  for bid in rows.filter(row => row.has_won).map(row => row.bid) {
    owner = ["your", "Zubaida's", "Hasan's", "Sinbad's"][Int(bid.keeper)]
    for family in bid.group {
      kin = clan_in(@camp(bid.keeper), family)
      if family.clan is some(clan) and kin != "" and leads_its_clan(bid.group, family) {
        expected.push("Reunion in {owner} camp: {clan_in(bid.group, family)} with {kin} ({clan}).")
      }
    }
  }

  expect report.count("Reunion") == expected.size
  if expected.size > 0 {
    remarks = Report(report).remarks
    expect remarks[report.count("Together, ")..].first_items(expected.size) == expected
  }
}

// The rows of the shore's table, each without its worth, which a flight may change.
fn shore_rows(screen: Str) -> List<Text> {
  rows = screen.lines().filter(line => line.size > 3 and line[0] is 'A'..='Z' and line[1] == ' ')
  rows.map(row => {
    var words = row.words().list()
    _ = words.remove(words.find_last_where(word => word[0].is_digit()) else panic("no worth"))
    words.join(" ")
  })
}

fn letters_shown(screen: Str) -> Text { shore_rows(screen).map(row => row[..1]).join("") }

// Checks a board that has no bids.
fn Model.check_board(self, screen: Str) {
  expect screen.contains("=== Flight {@flight} of 6: the roc can lift {@limit()} tonnes ===")
  expect letters_shown(screen) == name_of(@shore())
  expect screen.contains(
    "Purses: You {@purse(:you)}, Zubaida {@purse(:zubaida)}, Hasan {@purse(:hasan)}, Sinbad {@purse(:sinbad)}\n"
  )

  @check_kin(screen)
  @check_fare(screen)
}

fn Model.check_ahead(self, preview: Str) {
  expect (preview == "This is the last flight.\n") == (@flight == 6)
  expect letters_shown(preview) == name_of(@shore_on(@flight + 1))
}

// What `ahead` showed before a flight has come true on the board that follows it.
fn Model.check_came_true(self, preview: Str, board: Str) {
  expect preview.starts_with("Flight {@flight} will lift {@limit()} tonnes. ")
  expect shore_rows(preview).filter(row => not @flown.has(Char(row[0]))) == shore_rows(board)
}

fn Model.check_standings(self, screen: Str) {
  rows = screen.lines().map(line => line.words().list().join(" "))
  for keeper in Keeper.all {
    Account { purse, reward, heads, camp } = @accounts[Int(keeper)]
    expect reward == reward_of(camp, keeper)
    parts = camp
      .filter(family => family.clan is none or leads_its_clan(camp, family))
      .map(family => if family.clan is none { name_of([family]) } else { clan_in(camp, family) })
    letters = if camp.is_empty() { "-" } else { parts.join(" ") }
    expect rows.has("{keeper.title} {heads} {reward} {purse} {reward + purse} {letters}")
  }
}

// A rival who paid just enough, or made no bid, stays as it was. The others learn as real ones do.
fn Model.adjust_rivals(edit self, report: Str, rows: [Verdict]) {
  for edit rival in @opponents {
    paid_just_enough = rows.any(row => {
      row.bid.keeper == rival.keeper and row.has_won and row.bid.price == row.needed
    })

    if paid_just_enough or @theirs.all(bid => bid.keeper != rival.keeper) {
      expect not report.contains("{rival.keeper.title} grows")
    } else {
      rival.learn(rows)
    }
  }
}

// A group is up to three families, by their places on the shore. Matching a rival makes for ties.
type Picks = [u8; 3]
type Coins = Int where 0 <= it <= 90
type Margin = Int where -1 <= it <= 2

type Move =
  | bid(Picks, Coins)
  | near_fare(Picks, Margin)
  | match_rival(u8)
  | raise(u8)
  | drop(u8)
  | ideas

type Moves = List<Move> where it.size <= 6

// What a move comes to, with this shore and these bids.
type Action = bid(group: List<Family>, coins: Int) | drop(group: List<Family>) | ideas

fn picked_from(shore: [Family], picks: Picks) -> List<Family> {
  picked = picks.map(pick => shore[Int(pick) % shore.size].letter)
  shore.filter(family => picked.has(family.letter))
}

fn Model.action_for(self, move: Move) -> Action {
  match move {
    :bid(picks, coins) => :bid(picked_from(@shore(), picks), coins)
    :near_fare(picks, margin) => {
      group = picked_from(@shore(), picks)
      :bid(group, @least_for(group) + margin)
    }
    :match_rival(pick) if not @theirs.is_empty() => {
      bid = @theirs[Int(pick) % @theirs.size]
      :bid(bid.group, bid.price)
    }
    :raise(pick) if not @mine.is_empty() => {
      bid = @mine[Int(pick) % @mine.size]
      :bid(bid.group, bid.price + 1)
    }
    :drop(pick) if not @mine.is_empty() => :drop(@mine[Int(pick) % @mine.size].group)
    else => :ideas
  }
}

// The refusal that's due if the word is the name of an elephant on the shore.
fn Model.name_refusal(self, word: Str) -> Text? {
  for family in @shore() {
    if family.elephants.first_where(elephant => elephant.name.upper_ascii() == word)
        is some(named) {
      return "{named.name} is in family {family.letter}. Name families by their letters.\n"
    }
  }

  none
}

// Types a bid with its letters backward, and returns the reply. If they spell a name, that has to
// be refused, and they're typed in order.
fn Model.type_bid(self, edit sitting: Session, group: [Family], coins: Int) -> Text {
  backward = name_of(group.reversed())
  reply = sitting.respond("bid {backward} {coins}")
  refusal = @name_refusal(backward) else return reply
  expect reply == refusal
  sitting.respond("bid {name_of(group)} {coins}")
}

fn Model.is_legal(self, group: [Family], coins: Int) -> Bool {
  weight_of(group) <= @limit() and @least_for(group) <= coins <= @purse(:you)
}

fn Model.check_bid_reply(self, reply: Str, group: [Family], coins: Int) {
  (tonnes, least) = (weight_of(group), @least_for(group))
  expect (reply == "That group weighs {tonnes} tonnes, so its fare is {least} coins.\n")
    == (@fare is not none and tonnes <= @limit() and coins < least)
  expect reply.starts_with("You bid {coins} for {name_of(group)}:") == @is_legal(group, coins)
  if @is_legal(group, coins) {
    worth = @worth_of(group, :you)
    prospect = if worth < coins { "LOSE {coins - worth}" } else { "gain {worth - coins}" }
    expect reply.ends_with(" worth {worth} to you, so you'd {prospect}.\n")
  }
}

// Takes the action in both the sitting and the model.
fn Model.act(edit self, edit sitting: Session, action: Action) {
  match action {
    :bid(group, coins) => {
      @check_bid_reply(@type_bid(edit sitting, group, coins), group, coins)
      if not @is_legal(group, coins) { return }
      expect sitting.respond("worth {name_of(group)}")
        .ends_with(" worth {@worth_of(group, :you)} to you.\n")
      @mine.retain(bid => bid.group != group)
      @mine.push(Bid { keeper: :you, group, price: coins })
    }
    :drop(group) => {
      name = name_of(group)
      expect sitting.respond("drop {name}") == "You take back your bid for {name}.\n"
      @mine.retain(bid => bid.group != group)
    }
    :ideas => expect sitting.respond("ideas").starts_with("Group")
  }
}

fn check_game(seed: Int, fare: Fare?, flights: [Moves; 6]) {
  var sitting = Session(Island(seed), fare), model = Model(seed, fare)
  var screen = sitting.opening(), preview = ""
  for moves in flights {
    model.check_board(screen)
    if model.flight > 1 { model.check_came_true(preview, screen) }

    model.ask_rivals()
    for move in moves { model.act(edit sitting, model.action_for(move)) }
    model.check_standings(sitting.respond("camps"))
    preview = sitting.respond("ahead")
    model.check_ahead(preview)

    screen = sitting.respond("fly")
    rows = model.checked_rows(screen)
    check_upset(screen, rows)
    model.check_reunions(screen, rows)
    model.adjust_rivals(screen, rows)
    model.fly(rows.filter(row => row.has_won).map(row => row.bid))
  }

  expect sitting.is_over()
  model.check_standings(screen)
}

test "a whole game prints what the rules say" (seed: Int, flights: [Moves; 6]) {
  check_game(seed, none, flights)
}

test "a whole game with a fare prints what the rules say" (
  seed: Int,
  fare: Fare,
  flights: [Moves; 6],
) {
  check_game(seed, fare, flights)
}

test "a whole game prints what the rules say when a group's letters, typed backward, are a name" {
  check_game(11, none, [[], [], [], [:bid([1, 4, 5], 20)], [], []])  // INO, while Oni is waiting.
}
