// One sitting at the game: takes each line that the player types, and returns the reply.
import ./commands { Command }
import ./families
import ./game { Game, Outcome }
import ./island { Island }
import ./reports
import ./rivals { Rival }
import ./views

pub type Session { state: Game, opponents: List<Rival>, has_quit: Bool = false }

pub fn Session.new(take setting: Island) -> Session {
  Session { state: Game(setting), opponents: rivals.lineup }
}

pub fn Session.is_over(self) -> Bool { @has_quit or @state.is_over() }

pub fn Session.opening(self) -> Text { "{views.story}\n" + views.help + views.board(@state) }

// The rivals bid, and the roc chooses.
fn Session.hold_auction(edit self) -> Outcome {
  for rival in @opponents {
    for bid in rival.bids(@state.shore(), @state.limit(), @state.purse(rival.keeper)) {
      _ = @state.place(bid.keeper, families.letters(bid.group), bid.price) catch _ {
        panic("rivals only make legal bids")
      }
    }
  }

  @state.fly()
}

fn Session.fly(edit self) -> Text {
  outcome = @hold_auction()
  report = reports.flight(outcome)
  if @state.is_over() { return report + reports.ending(@state) }

  var moods = List<Text>()
  for edit rival in @opponents {
    before = rival.boldness
    rival.learn(outcome.verdicts)
    if reports.mood(rival.keeper, rival.boldness - before) is some(mood) { moods.push(mood) }
  }

  report + (if moods.is_empty() { "" } else { "{moods.join(" ")}\n" }) + views.board(@state)
}

fn Session.obey(edit self, command: Command) -> Text {
  match command {
    :bid(letters, coins) => views.own_bid(@state.place(:you, letters, coins))
    :drop(letters) => {
      bid = @state.withdraw(:you, letters)
      "You take back your bid for {families.letters(bid.group)}.\n"
    }
    :worth(letters) => views.appraisal(@state.group(letters), @state.limit())
    :ideas => views.ideas(@state)
    :look => views.board(@state)
    :fly => @fly()
    :help => views.help
    :quit => {
      @has_quit = true
      "\nYou leave the island early.\n{reports.standings(@state)}"
    }
  }
}

// Returns whole lines, or nothing for a blank line.
pub fn Session.respond(edit self, line: Str) -> Text {
  require not @is_over()

  command = commands.parse(line) catch mistake { return "{mistake.message}\n" }
  @obey(command else return "") catch reason { views.refusal(reason) }
}
