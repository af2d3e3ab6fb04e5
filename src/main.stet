import cli

// Bidding for the Roc: an auction game for places on a giant bird.
data Options {}

Options is cli.Cli

fn main() -> u8 {
  _ = cli.read<Options>("roc") catch e { return cli.report(e) }
  Console.print("BIDDING FOR THE ROC")
  0
}
