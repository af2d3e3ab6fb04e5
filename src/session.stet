// One sitting at the game: takes each line that the player types, and returns the reply.
import ./auction { Bid, Fare }
import ./commands { Command }
import ./families
import ./game { Game, Refusal }
import ./island { Island }
import ./naming { Misnaming }
import ./outcomes { Outcome }
import ./reports
import ./rivals { Rival, Situation }
import ./views

pub type Session { state: Game, opponents: List<Rival>, has_quit: Bool = false }
  // The player's are the only bids until the auction, and each rival bids for a different keeper.
  claim every bid in @state.bids { bid.keeper == :you }
  claim @opponents.map(rival => rival.keeper) == [:zubaida, :hasan, :sinbad]
  // A sitting has one fare from beginning to end.
  claim every method { @state.fare == old @state.fare }
  // Between flights, only the player's bids change. A flight's load is chosen from those and from
  // what the rivals would bid as they stood, so they can't have learned anything first.
  claim every method {
    before = old @state
    if @state.flights_flown == before.flights_flown {
      @opponents == old @opponents and @state.is_same_but_for_bids(before)
    } else {
      is_one_flight_on(@state, before, all_bids(before, old @opponents))
    }
  }

// The bids of the coming auction: the player's, and then every rival's.
spec fn all_bids(state: Game, opponents: [Rival]) -> [Bid] {
  state.bids + opponents.flat_map(rival => bids_of(rival, state))
}

// Just one more flight has flown, and its load was the roc's choice of these bids.
spec fn is_one_flight_on(after: Game, before: Game, bids: [Bid]) -> Bool {
  after.flights_flown == before.flights_flown + 1
    and not before.is_over()
    and before.won.is_prefix_of(after.won)
    and auction.is_chosen(after.won[before.won.size..], bids, before.limit())
}

pub fn Session.new(take setting: Island, fare: Fare? = none) -> Session {
  Session { state: Game(setting, fare), opponents: rivals.lineup }
}

pub fn Session.is_over(self) -> Bool { @has_quit or @state.is_over() }

pub fn Session.opening(self) -> Text { "{views.story}\n" + views.help + views.board(@state) }

fn bids_of(rival: Rival, state: Game) -> List<Bid> {
  rival.bids(Situation {
    shore: state.shore(),
    limit: state.limit(),
    purse: state.purse(rival.keeper),
    camp: state.camp(rival.keeper),
    fare: state.fare,
  })
}

// Bids are sealed: a rival's are the same whatever anyone else has bid for this flight.
pub proof fn bids_are_sealed(rival: Rival, a: Game, b: Game) {
  require not a.is_over(), a.is_same_but_for_bids(b)
  claim bids_of(rival, a) == bids_of(rival, b)
}

fn place_bids(edit state: Game, rival: Rival) {
  proved require not state.is_over(), every bid in state.bids { bid.keeper != rival.keeper }
  claim state.bids == old state.bids + bids_of(rival, old state)
  claim state.is_same_but_for_bids(old state)

  bids = bids_of(rival, state)
  for at, bid in bids {
    invariant state.bids == old state.bids + bids[..at]

    _ = state.place(bid.keeper, bid.group, bid.price) catch _ {
      prove false  // No rival's bid is ever refused.
      panic("rivals only make legal bids")
    }
  }
}

// The rivals bid, and the roc chooses.
fn Session.hold_auction(edit self) -> Outcome {
  require not @state.is_over()
  spec before = old @state
  spec bids = all_bids(before, old @opponents)

  // The auction has all of those bids, and no others.
  claim result.verdicts.map(verdict => verdict.bid) == bids
  claim is_one_flight_on(@state, before, bids)

  // What goes on to the report and to the rivals is each bid's true result and needed price, and
  // its keeper's purse and camp.
  claim every verdict in result.verdicts {
    verdict.has_won == @state.won[before.won.size..].has(verdict.bid)
      and auction.is_needed_price(verdict.needed, verdict.bid, bids, before.limit(), before.fare)
      and verdict.purse == game.starting_purse - game.spent(before.won, verdict.bid.keeper)
      and verdict.camp == game.rescued(before.won, verdict.bid.keeper)
  }

  for at, rival in @opponents {
    invariant @state.is_same_but_for_bids(before)
    invariant every bid in @state.bids { Int(bid.keeper) <= at }
    invariant @state.bids == all_bids(before, @opponents[..at])

    proof bids_are_sealed(rival, @state, before)
    place_bids(edit @state, rival)
  }

  @state.fly()
}

fn Session.fly(edit self) -> Text {
  outcome = @hold_auction()
  report = reports.flight(outcome)
  if @state.is_over() { return report + reports.ending(@state) }

  before = copy @opponents
  rivals.adjust(edit @opponents, outcome.verdicts)
  report + reports.moods(before, @opponents) + views.board(@state)
}

fn Session.obey(edit self, command: Command) -> Text {
  // Until the flight, nothing that the player does reaches the rivals.
  claim command is :fly
    or (@opponents == old @opponents and @state.is_same_but_for_bids(old @state))
  claim if command is :ahead | :camps { identical(self, old self) }

  // The name of an elephant on the shore is never read as letters.
  claim if command is :bid(words, _) | :drop(words) | :worth(words)
      and naming.has_a_name(words, (old @state).waiting()) {
    fails and identical(self, old self)
  }

  match command {
    :bid(words, coins) => {
      bid = @state.place(:you, naming.read_group(words, @state.shore()), coins)
      views.own_bid(bid, @state.camp(:you))
    }
    :drop(words) => {
      bid = @state.withdraw(:you, naming.read_group(words, @state.shore()))
      "You take back your bid for {families.letters(bid.group)}.\n"
    }
    :worth(words) => {
      group = naming.read_group(words, @state.shore())
      views.appraisal(group, @state.camp(:you), @state.limit())
    }
    :ideas => views.ideas(@state)
    :look => views.board(@state)
    :ahead => views.ahead(@state)
    :camps => reports.standings(@state)
    :fly => @fly()
    :help => views.help
    :quit => {
      @has_quit = true
      "\nYou leave the island early.\n{reports.standings(@state)}"
    }
  }
}

// Returns whole lines, or nothing for a blank line.
pub fn Session.respond(edit self, line: Str) -> Text {
  require not @is_over()

  command = commands.parse(line) catch mistake { return "{mistake.message}\n" }
  @obey(command else return "") catch failure {
    match failure {
      Misnaming(reason) => views.misnaming(reason)
      Refusal(reason) => views.refusal(reason)
    }
  }
}
