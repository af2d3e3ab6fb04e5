// One sitting at the game: takes each line that the player types, and returns the reply.
import ./commands { Command }
import ./families
import ./game { Game, Outcome }
import ./island { Island }
import ./rivals { Rival }
import ./views

pub type Session { state: Game, opponents: List<Rival>, has_quit: Bool = false }

pub fn Session.new(take setting: Island) -> Session {
  Session { state: Game(setting), opponents: rivals.lineup }
}

pub fn Session.is_over(self) -> Bool { @has_quit or @state.is_over() }

pub fn Session.opening(self) -> Text { views.help + views.board(@state) }

fn Session.fly(edit self) -> Outcome {
  for rival in @opponents {
    for bid in rival.bids(@state.shore(), @state.limit(), @state.purse(rival.keeper)) {
      _ = @state.place(bid.keeper, families.letters(bid.group), bid.price) catch _ {
        panic("rivals only make legal bids")
      }
    }
  }

  outcome = @state.fly()
  for edit rival in @opponents { rival.learn(outcome.verdicts) }
  outcome
}

fn Session.obey(edit self, command: Command) -> Text {
  match command {
    :bid(letters, coins) => views.own_bid(@state.place(:you, letters, coins))
    :drop(letters) => {
      bid = @state.withdraw(:you, letters)
      "You take back your bid for {families.letters(bid.group)}.\n"
    }
    :look => views.board(@state)
    :fly => {
      _ = @fly()
      if @state.is_over() { "" } else { views.board(@state) }
    }
    :help => views.help
    :quit => {
      @has_quit = true
      ""
    }
  }
}

// Returns whole lines, or nothing for a blank line.
pub fn Session.respond(edit self, line: Str) -> Text {
  require not @is_over()

  command = commands.parse(line) catch mistake { return "{mistake.message}\n" }
  @obey(command else return "") catch reason { views.refusal(reason) }
}
