// relic: infers an old C compiler's alignment and packing rules from what it printed.
import cli

// Infers an old C compiler's alignment and packing rules from the sizes and offsets that it
// printed.
data Options {}

Options is cli.Cli

fn main() -> u8 {
  _ = cli.read<Options>("relic") catch e { return cli.report(e) }
  0
}
