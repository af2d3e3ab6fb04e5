// The text that follows a flight, and the end of the game. The public functions return whole
// lines, and some of their helpers only a part of one.
import unicode
import ./auction
import ./families { Family }
import ./game { Game }
import ./keepers { Keeper }
import ./outcomes { Outcome, Verdict }
import ./rivals { Rival }
import ./views { coins, listed }

// A picture of the load, with a letter for each tonne and a dot for each that's spare.
fn talons(outcome: Outcome) -> Text {
  var picture = "", spare = Int(outcome.limit)
  for bid in outcome.winners() {
    picture.add("({bid.group.map(family => "{family.letter}".repeat(family.tonnes())).join("")})")
    spare -= bid.tonnes()
  }

  picture + ".".repeat(spare)
}

fn lift_off(outcome: Outcome) -> Text {
  winners = outcome.winners()
  if winners.is_empty() { return "Nobody bids, and the roc flies off empty.\n" }
  load = winners.flat_map(bid => bid.group)
  heads = families.head_count(load).with_noun("elephant", "elephants")
  picture = [`\\\\\\\\\_(o>_/////////`, `/ \`, talons(outcome)[..]]
    .map(line => " ".repeat(20 - line.size / 2) + line + "\n")
    .join("")
  tonnes = "{families.tonnes(load)} of {outcome.limit} tonnes"
  "{picture}The roc lifts {heads}, {tonnes}, for {coins(auction.takings(winners))}.\n"
}

// The last cell of a bid's row, as in "16 was enough".
fn remark(verdict: Verdict) -> Text {
  bid = verdict.bid
  worth = if bid.keeper == :you { " (worth {verdict.worth()} to you)" } else { "" }
  if not verdict.has_won {
    shortfall = if verdict.needed > verdict.purse { ", but had {verdict.purse}" } else { "" }
    return "needed {verdict.needed}{shortfall}{worth}"
  }

  if verdict.needed == bid.price {
    "just enough{worth}"
  } else {
    "{verdict.needed} was enough{worth}"
  }
}

fn row(verdict: Verdict) -> List<Text> {
  [
    if verdict.has_won { "WON" } else { "lost" },
    verdict.bid.keeper.title,
    families.letters(verdict.bid.group),
    "{verdict.bid.tonnes()}",
    "{verdict.bid.price}",
    remark(verdict),
  ]
}

// The winning bids, and then every bid of each keeper who lost. A rival who won keeps their other
// bids secret.
fn results(outcome: Outcome) -> Text {
  won = outcome.verdicts.filter(verdict => verdict.has_won)
  if won.is_empty() { return "" }
  lost = outcome.verdicts.filter(verdict => {
    not verdict.has_won and (verdict.bid.keeper == :you or not outcome.has_won(verdict.bid.keeper))
  })

  heading: List<Text> = ["", "Keeper", "Group", "Tonnes", "Price"]
  unicode.format_table([heading] + (won + lost).map(row), [:left, :left, :left, :right, :right])
}

fn in_sentence(keeper: Keeper) -> Text {
  if keeper == :you { "you" } else { keeper.title }
}

// Points out a keeper who bid more than any winner paid, and still won nothing. Of equal bids, it
// takes the earliest. The winners' other bids play no part, as they may be secret.
fn upset(outcome: Outcome) -> Text {
  winners = outcome.winners()
  bids = outcome.verdicts.map(verdict => verdict.bid).filter(bid => not outcome.has_won(bid.keeper))
  largest = bids.max_by(bid => bid.price) else return ""
  if winners.any(bid => bid.price >= largest.price) { return "" }
  names = listed(winners.map(bid => in_sentence(bid.keeper)))
  loser = in_sentence(largest.keeper)
  paid = auction.takings(winners)
  if paid > largest.price {
    "Together, {names} beat {loser}, {paid} to {largest.price}!\n"
  } else {
    "Together, {names} tie with {loser} at {paid}, and win the tiebreak!\n"
  }
}

// A line for each winner and clan where the new arrivals join kin.
fn reunions(outcome: Outcome) -> Text {
  var lines = ""
  for win in outcome.verdicts.filter(verdict => verdict.has_won) {
    owner = if win.bid.keeper == :you { "your" } else { "{win.bid.keeper.title}'s" }
    for clan in families.clans(win.bid.group) {
      arrivals = families.letters(families.of_clan(win.bid.group, clan))
      kin = families.letters(families.of_clan(win.camp, clan))
      if not kin.is_empty() {
        lines.add("Reunion in {owner} camp: {arrivals} with {kin} ({clan}).\n")
      }
    }
  }

  lines
}

fn flood(outcome: Outcome) -> Text {
  if outcome.swimmers.is_empty() { return "" }
  elephants = outcome.swimmers.flat_map(family => family.elephants)
  names = listed(elephants.map(elephant => elephant.name))
  views.paragraph("The water rises, and {names} must swim for it.")
}

pub fn flight(outcome: Outcome) -> Text {
  "\n" + lift_off(outcome) + results(outcome) + upset(outcome) + reunions(outcome) + flood(outcome)
}

// A line on how the rivals have changed their minds, or nothing if none has.
pub fn moods(before: [Rival], after: [Rival]) -> Text {
  var changes = List<Text>()
  for at, rival in after {
    gain = rival.boldness - before[at].boldness
    if gain == 0 { continue }
    changes.push("{rival.keeper.title} grows {if gain > 0 { "bolder" } else { "thriftier" }}.")
  }

  if changes.is_empty() { "" } else { "{changes.join(" ")}\n" }
}

// The camp's letters in order, with a space wherever neighbors aren't kin, as in "ABC I".
// That keeps a clan together only because `draw_stays` in island.stet gives each clan letters that
// follow one another.
fn camp_cell(camp: [Family]) -> Text {
  if camp.is_empty() { return "-" }
  ordered = camp.sorted_by(family => family.letter)
  var cell = ""
  for at, family in ordered {
    if at > 0 and not family.is_kin_of(ordered[at - 1]) { cell.add(" ") }
    cell.push_char(family.letter)
  }

  cell
}

pub fn standings(state: Game) -> Text {
  var rows: List<List<Text>> = [["Keeper", "Elephants", "Reward", "Purse", "Score", "Camp"]]
  for keeper in Keeper.all.sorted_by(keeper => -state.score(keeper)) {
    camp = state.camp(keeper)
    numbers = [
      families.head_count(camp),
      state.reward(keeper),
      state.purse(keeper),
      state.score(keeper),
    ]
    rows.push(["{keeper.title}"] + numbers.map(number => "{number}") + [camp_cell(camp)])
  }

  unicode.format_table(rows, [:left, :right, :right, :right, :right])
}

pub fn ending(state: Game) -> Text {
  leaders =
    Keeper.all.filter(keeper => Keeper.all.all(other => state.score(other) <= state.score(keeper)))
  verdict = match leaders {
    [:you] => "You win! The elephants will never forget."
    [winner] => "{winner.title} wins."
    else => "It's a tie between {listed(leaders.map(in_sentence))}."
  }

  "\n=== The island slips under the waves ===\n{standings(state)}{verdict}\n"
}
