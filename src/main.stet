import cli
import io
import ./report
import ./simulation { Plan }

// Simulates three boards that agree on output settings.
data Options {
  settings: Size = 3,  // how many settings the operator asks for
  seed: u64 = 1,       // chooses the network's delays
  verbose: Bool,       // print every message
}

Options is cli.Cli {
  settings as "-n --settings N", seed as "-s --seed N", verbose as "-v --verbose"
}

fn main() -> u8 {
  options = cli.read<Options>("boards") catch e { return cli.report(e) }
  outcome = simulation.run(Plan { seed: options.seed, setting_count: options.settings })
  told = report.of(outcome, options.verbose)
  io.with_stdout(add => add(told.text)) catch e {
    return io.report(3, "boards: output was lost: {e}")
  }

  if told.finding is :agreed { 0 } else { 1 }
}
