// How a whole game ends: the last standings, and who is said to have won.
import ../island { Island }
import ../session { set_up }

test "the player wins with the highest score" {
  var sitting = set_up(Island(24)), screen = ""
  for bid in ["AB 46", "AB 46", "JK 54", "LNO 81", "PQ 15", "STU 15"] {
    _ = sitting.respond(bid)
    screen = sitting.respond("fly")
  }

  expect sitting.is_over() and screen.ends_with("""
    Keeper   Elephants  Reward  Purse  Score  Camp
    You              8     194     15    209  JKL N O
    Zubaida         12     164     30    194  C E F M P R
    Hasan            5      92     79    171  I U
    Sinbad           5      98     71    169  B ST
    You win! The elephants will never forget.

    """)
}

test "two rivals with the highest score tie" {
  var sitting = set_up(Island(78), passes: 5)
  expect sitting.respond("fly").ends_with("""
    Keeper   Elephants  Reward  Purse  Score  Camp
    Zubaida         15     225      0    225  ABC H KL O
    Hasan            8     194     31    225  D MN U X
    Sinbad           7      90     94    184  I Q V
    You              0       0    150    150  -
    It's a tie between Zubaida and Hasan.

    """)
}

test "all four keepers tie if nobody ever bids" {
  var sitting = set_up(Island(7), fare: 20, passes: 5)
  expect sitting.respond("fly").ends_with("""
    Keeper   Elephants  Reward  Purse  Score  Camp
    You              0       0    150    150  -
    Zubaida          0       0    150    150  -
    Hasan            0       0    150    150  -
    Sinbad           0       0    150    150  -
    It's a tie between you, Zubaida, Hasan and Sinbad.

    """)
}
