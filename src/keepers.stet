// The four bidders: the player, and three rivals that the computer plays.

pub table Keeper | title: Str {
  you            | "You"
  zubaida        | "Zubaida"
  hasan          | "Hasan"
  sinbad         | "Sinbad"
}
