import cli
import io
import ./plays { Play }
import ./report { Detail, Report }
import ./schedule { InvalidLine, Schedule }
import ./staging

const usual_setting_count = 3

// Simulates three boards that agree on output settings, while one of them lies.
data Options {
  play: Play?,      // the lie to play, or else each one in turn
  settings: Size?,  // how many settings to make up (3 by default, or 5 for reorder)
  // ask for these instead, as in "0 fan=40", "5 heater=0 urgent" or "10 down A C until 60"
  schedule: cli.File?,
  seed: u64 = 1,  // chooses the network's delays
  chaos: Bool,    // let the seed choose the liar, its timing and the network's outages too
  verbose: Bool,  // print every message
  levels: Bool,   // print only the levels that each output went through
} where settings is none or schedule is none, "--schedule can't be used with --settings"

Options is cli.Cli {
  play as "PLAY",
  settings as "-n --settings N",
  schedule as "--schedule FILE",
  seed as "-s --seed N",
  verbose as "-v --verbose"
}

// std/cli keeps the last value of a repeated option, which for --schedule would leave a file
// unread. Once it has accepted the arguments, any that looks like that option is one.
fn read_options() -> Options {
  options = cli.read<Options>("boards", prints_help: false)
  if Env.args().count(argument => argument.cut('=').0 == "--schedule") > 1 {
    fail cli.invalid("boards", "--schedule can only be given once")
  }

  options
}

fn read_schedule(path: Path?) -> Schedule? { schedule.parse(io.read(try path)) }

fn perform(play: Play, given: Schedule?, options: Options) -> Report {
  count = options.settings else max(usual_setting_count, plays.settings_needed(play))
  job = given else schedule.made_up(count)
  plan = if options.chaos {
    staging.rehearsed_chaos(play, job, options.seed)
  } else {
    staging.rehearsed_plan(play, job, options.seed)
  }

  detail = Detail { is_verbose: options.verbose, shows_schedule: given is not none }
  report.of_plan(play, plan, if options.levels { :levels } else { :story(detail) })
}

fn main() -> u8 {
  options = read_options() catch e {
    if e.reason is not :help { return cli.report(e) }
    return finish(e.help.map(line => "{line}\n").join("") + list_of_plays(), 0)
  }

  job = read_schedule(options.schedule?.path()) catch e {
    return match e {
      InvalidLine(line) =>
        io.report(2, "boards: line {line.number} of the schedule isn't a valid request or outage")
      io.Error(reason) => io.report(2, "boards: {reason}")
    }
  }

  chosen = Play.all.filter(play => options.play is none or options.play == play)
  publish(chosen.map(play => perform(play, job, options)))
}

fn list_of_plays() -> Text {
  var text = "plays:\n"
  for play in Play.all {
    text += "  {play.name.pad_end(18)}{report.plot(play, play.liar)}\n"
  }

  text
}

// Prints the reports, and returns the exit code.
fn publish(reports: [Report]) -> u8 {
  have_agreed = reports.all(told => told.finding is :agreed)
  finish(reports.map(told => told.text).join("\n"), if have_agreed { 0 } else { 1 })
}

// Prints the text, and returns the exit code, or 3 if the text was lost.
fn finish(text: Str, exit_code: u8) -> u8 {
  io.write_stdout(text) catch e { return io.report(3, "boards: output was lost: {e}") }
  exit_code
}
