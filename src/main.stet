import cli
import io
import ./auction { Fare }
import ./island { Island }
import ./session { Session }

// Bidding for the Roc: an auction game for places on a giant bird.
data Options {
  seed: Int?,   // play island number N, in place of a random one
  fare: Fare?,  // allow no bid below N coins a tonne
}

Options is cli.Cli { seed as "--seed N", fare as "--fare N" }

fn play(seed: Int, fare: Fare?) {
  var sitting = Session(Island(seed), fare), input = io.stdin()
  io.write_stdout("BIDDING FOR THE ROC (island {seed})\n\n{sitting.opening()}")
  while not sitting.is_over() {
    line = if input.read_line() is some(typed) { typed.utf8_lossy() } else { "quit" }
    io.write_stdout(sitting.respond(line))
  }
}

fn main() -> u8 {
  options = cli.read<Options>("roc") catch e { return cli.report(e) }
  play(options.seed else Random.below(100_000), options.fare) catch e {
    return io.report(1, "roc: {e}")
  }

  0
}
