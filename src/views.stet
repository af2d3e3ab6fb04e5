// The text that the player reads while bidding, and some helpers for wording that reports share.
import unicode
import unicode/wrapping
import ./auction { Bid }
import ./families { Family }
import ./game { Game, Refusal }
import ./keepers { Keeper }
import ./naming { Misnaming }

pub const story: Text = """
  The island is flooding, and a roc has come to carry off its elephants. You and
  three other keepers make sealed bids for room in its talons. The roc takes
  whichever bids pay the most together and aren't too heavy, so a few small bids
  can beat a large one.

  Bid on as many groups as you like. At most one of them can win, and you only
  pay for that one. The families that you win fly whole to your camp. There, each
  is worth {families.kin_bonus_percent}% more for each other family of its clan, whichever flight it came
  on. Every keeper values them differently.

  Your purse has to last for every flight. At the end, you score what's left in
  it, plus the worth of your camp.

  """

pub const help: Str = """
  Commands:
    bid AB 30   offer 30 coins to fly families A and B together (or just: AB 30)
    drop AB     take that bid back
    worth AB    show what a group weighs, and what it's worth to you
    ideas       list your best groups, from light to heavy
    look        show the shore, the purses and your bids
    ahead       show the next flight's lift, and who will be on the shore
    camps       show the scores so far, and the families in each camp
    fly         seal your bids and let the roc choose (with none, you pass)
    help, quit

  """

// A count with its noun, as in "1 coin" or "5 coins".
pub fn coins(count: Int) -> Text { count.with_noun("coin", "coins") }

// Joins names as a sentence would: "A, B and C".
pub fn listed(names: [Text]) -> Text {
  if names.size < 2 { return names.join("") }
  "{names[..names.size - 1].join(", ")} and {names[names.size - 1]}"
}

// Wraps the text into whole lines that fit a terminal.
pub fn paragraph(text: Str) -> Text {
  wrapping.at_spaces(text, 78.0, word => F64(word.size)).join("\n") + "\n"
}

fn members(family: Family) -> Text {
  names = family.elephants.map(elephant => elephant.name)
  if names.size < 2 { listed(names) } else { "{names[0]} with {listed(names[1..])}" }
}

// The family's own worth to the player, and any extra for its kin in their camp, as in "22+45".
fn worth_cell(family: Family, camp: [Family]) -> Text {
  alone = families.worth([family], [], :you)
  if not camp.any(other => family.is_kin_of(other)) { return "{alone}" }
  "{alone}+{families.worth([family], camp, :you) - alone}"
}

fn shore(state: Game) -> Text {
  camp = state.camp(:you)
  var rows: List<List<Text>> = [["", "Family", "Tonnes", "Worth", "Clan"]]
  for family in state.shore() {
    var row: List<Text> = [
      "{family.letter}",
      members(family),
      "{family.tonnes()}",
      worth_cell(family, camp),
      family.clan else "-",
    ]
    if state.is_last_chance(family) { row.push("~ last chance") }
    rows.push(row)
  }

  unicode.format_table(rows, [:left, :left, :right, :right])
}

// Who already has some of each clan that's on the shore.
fn kin_in_camps(state: Game) -> Text {
  var lines = ""
  for clan in families.clans(state.shore()) {
    holders = Keeper.all.filter_map(keeper => {
      kin = families.of_clan(state.camp(keeper), clan)
      if kin.is_empty() { none } else { "{keeper.title} {families.letters(kin)}" }
    })

    if not holders.is_empty() { lines.add("{clan} kin in camp: {holders.join(", ")}\n") }
  }

  lines
}

fn measures(group: [Family], camp: [Family]) -> Text {
  "{families.tonnes(group)} tonnes, worth {families.worth(group, camp, :you)} to you"
}

pub fn own_bid(bid: Bid, camp: [Family]) -> Text {
  profit = families.worth(bid.group, camp, :you) - bid.price
  prospect = if profit < 0 { "LOSE {-profit}" } else { "gain {profit}" }
  "You bid {bid.price} for {families.letters(bid.group)}: {measures(bid.group, camp)}, so you'd {prospect}.\n"
}

pub fn appraisal(group: [Family], camp: [Family], limit: Int) -> Text {
  warning = if families.tonnes(group) > limit { " That's too heavy for this flight." } else { "" }
  "{families.letters(group)}: {measures(group, camp)}.{warning}\n"
}

// Each group that's worth more to the player than any other that's as light.
pub fn ideas(state: Game) -> Text {
  groups = families.liftable_groups(state.shore(), state.limit())
  camp = state.camp(:you)
  var rows: List<List<Text>> = [["Group", "Tonnes", "Worth"]], best = 0
  for group in groups.sorted_by(
    group => (families.tonnes(group), -families.worth(group, camp, :you))
  ) {
    worth = families.worth(group, camp, :you)
    if worth <= best { continue }
    best = worth
    rows.push([families.letters(group), "{families.tonnes(group)}", "{worth}"])
  }

  unicode.format_table(rows, [:left, :right, :right])
}

// All that the player may know before a flight.
pub fn board(state: Game) -> Text {
  purses = Keeper.all.map(keeper => "{keeper.title} {state.purse(keeper)}").join(", ")
  fare = if state.fare is some(rate) { "The roc's fare is {coins(rate)} a tonne.\n" } else { "" }
  camp = state.camp(:you)
  own_bids = state.bids.filter(bid => bid.keeper == :you).map(bid => own_bid(bid, camp)).join("")
  "\n=== Flight {state.flight()} of {state.island.lifts.size}: the roc can lift {state.limit()} tonnes ===\n"
    + shore(state)
    + kin_in_camps(state)
    + "Purses: {purses}\n"
    + fare
    + own_bids
    + "Place your bids, and then type fly.\n"
}

pub fn ahead(state: Game) -> Text {
  next = state.ahead() else return "This is the last flight.\n"
  "Flight {next.flight()} will lift {next.limit()} tonnes. Unless they fly now, these will be waiting:\n"
    + shore(next)
}

pub fn misnaming(reason: Misnaming) -> Text {
  match reason {
    :elephant_name(name, letter) =>
      "{name} is in family {letter}. Name families by their letters.\n"
    :no_families => "Name some families by their letters.\n"
    :not_on_shore(letter) if letter is 'A'..='Z' => "Family {letter} isn't on the shore.\n"
    :not_on_shore(_) => "Families are named by the letters A to Z.\n"
  }
}

pub fn refusal(reason: Refusal) -> Text {
  match reason {
    :too_heavy(tonnes, limit) =>
      "That group weighs {tonnes} tonnes, and the roc can only lift {limit}.\n"
    :below_fare(tonnes, fare) =>
      "That group weighs {tonnes} tonnes, so its fare is {coins(fare)}.\n"
    :price_too_low => "A bid has to be at least 1 coin.\n"
    :cannot_afford(purse) => "You only have {coins(purse)}.\n"
    :no_such_bid => "You have no bid on that group.\n"
  }
}
