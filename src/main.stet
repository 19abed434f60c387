import cli

// Checks a drainage network's survey data.
data Options {}

Options is cli.Cli

fn main() -> u8 {
  _ = cli.read<Options>("draincheck") catch e { return cli.report(e) }
  0
}
