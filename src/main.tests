// These tests run the real main on a simulated machine.
import server/scenarios { CommandResult, run_command, start_command, write_file }
import ./network { Outage }
import ./samples { a, b, c }
import ./simulation

fn with_tool(scene: fn()) { scenarios.run(main, autostart: false, scene) }

fn run_job(arguments: Str, job: Str) -> CommandResult {
  write_file("job.txt", job)
  run_command("{arguments} --schedule job.txt")
}

fn printing(lines: [Str]) -> CommandResult { CommandResult { stdout: lines.join("\n") + "\n" } }

// ---- Help.

test "the help lists the plays" with scenarios {
  with_tool(() => {
    help = run_command("--help").stdout
    for play in Play.all { expect help.contains("\n  {play.name} ") }
  })
}

test "the help shows the urgent mark" with scenarios {
  with_tool(() => {
    expect run_command("--help").stdout.contains("heater=0 urgent")
  })
}

// ---- Options.

test "a seed repeats a run, and another seed changes it" with scenarios {
  with_tool(() => {
    first = run_command("--seed 7")
    expect run_command("--seed 7") == first
    expect run_command("--seed 8") != first
  })
}

test "a wrong option exits with 2" with scenarios {
  with_tool(() => {
    for arguments in ["-n -1", "-n many", "--seed -1", "--loud", "fib"] {
      run = run_command(arguments)
      expect run.exit_code == 2 and run.stdout == ""
    }
  })
}

test "a second --schedule is refused" with scenarios {
  with_tool(() => {
    write_file("job.txt", "0 heater=100\n150 heater=0\n")
    write_file("outages.txt", "10 down B C until 60\n")
    run = run_command("honest --schedule job.txt --schedule outages.txt")
    expect run.exit_code == 2 and run.stdout == "" and run.stderr.contains("--schedule")
  })
}

table Argument | text: Str            | is_schedule: Bool {
  job          | "--schedule job.txt" | true
  joined_job   | "--schedule=job.txt" | true
  other_job    | "--schedule b.txt"   | true
  seed         | "--seed 2"           | false
  levels       | "--levels"           | false
  chaos        | "--chaos"            | false
}

test "a run plays the one schedule that it's given, and refuses any more" (
  arguments: List<Argument>,
) with scenarios {
  with_tool(() => {
    for name in ["job.txt", "b.txt"] { write_file(name, "0 heater=100\n") }
    run = run_command("honest {arguments.map(argument => argument.text).join(" ")}")
    match arguments.count(argument => argument.is_schedule) {
      0 => expect run.exit_code == 0 and run.stdout.ends_with(" agree on 3 settings.\n")
      1 => expect run.exit_code == 0 and run.stdout.ends_with(" agree on 1 setting.\n")
      else => expect run.exit_code == 2 and run.stdout == "" and run.stderr.contains("--schedule")
    }
  })
}

test "any other repeated option takes its last value" with scenarios {
  with_tool(() => {
    expect run_command("honest -n 5 -s 2 -v -n 1 -s 7 -v") == run_command("honest -n 1 -s 7 -v")
  })
}

// ---- Reading a schedule, or refusing it. src/schedule.tests has each way for a line to be wrong.

fn refusing_line(number: Int) -> CommandResult {
  CommandResult {
    exit_code: 2,
    stderr: "boards: line {number} of the schedule isn't a valid request or outage\n",
  }
}

test "a wrong line, an unreadable schedule or one with -n exits with 2" with scenarios {
  with_tool(() => {
    expect run_job("", "# Too hot.\n0 fan=40\n5 heater=101\n9 down A A until 20\n")
      == refusing_line(3)

    for run in [run_job("honest -n 3", "0 fan=40\n"), run_command("--schedule missing.txt")] {
      expect run.exit_code == 2 and run.stdout == "" and run.stderr != ""
    }
  })
}

test "a misspelled or misplaced mark makes a wrong line" with scenarios {
  with_tool(() => {
    for (job, line) in [
      ("0 fan=40 urgent\n5 heater=0 Urgent\n", 2),
      ("0 fan=40 urgent\n# A fault.\n5 down A B until 9 urgent\n", 3),
      ("0 fan=40 urgent\n1 pump=5\n2 valve=1 urgent\n3 heater=0 urgent urgent\n", 4),
    ] {
      expect run_job("honest", job) == refusing_line(line)
    }
  })
}

test "a lone CR ends a line, and so a comment" with scenarios {
  with_tool(() => {
    expect run_job("honest --levels", "# kiln\r0 heater=100\r150 heater=0\r") == printing([
      "== honest: every board follows the rules ==",
      "heater: 100, 0",
      "A, B and C agree on 2 settings.",
    ])

    mixed = "0 heater=100\n12 fan=40\r\r\n# then stop\r150 heater=0 urgent\r10 down B C until 60"
    expect run_job("honest --levels", mixed) == printing([
      "== honest: every board follows the rules ==",
      "fan: 40",
      "heater: 100, 0",
      "A, B and C agree on 3 settings.",
    ])

    expect run_job("honest --levels", "0 fan=40\r\n\r\n\r# note\r5 fan=101\n") == refusing_line(5)
  })
}

test "a byte order mark is ignored at the start of a schedule, and only there" with scenarios {
  with_tool(() => {
    expect run_job("honest --levels", "\u{feff}0 fan=40\r\n5 fan=0\r\n") == printing([
      "== honest: every board follows the rules ==",
      "fan: 40, 0",
      "A, B and C agree on 2 settings.",
    ])

    expect run_job("honest --levels", "\u{feff}# kiln\r\n0 fan=40\r\n\u{feff}5 fan=0\r\n")
      == refusing_line(3)
  })
}

test "a schedule with no requests has no final levels and no longest wait" with scenarios {
  with_tool(() => { expect run_job("", "# Nothing.\n") == run_command("-n 0") })
}

// ---- How a run ends: its verdict and its exit code.

test "a run prints its commits and a verdict" with scenarios {
  with_tool(() => {
    run = run_command("honest -n 1")
    expect run.exit_code == 0 and run.stderr == ""
    expect run.stdout.count("commits fan=40 at position 0, on votes A#0 and ") == 3
    expect run.stdout.ends_with(
      "0         fan=40      fan=40      fan=40\n\nA, B and C agree on 1 setting.\n"
    )
    expect not run.stdout.contains("accepts")
    expect run_command("honest -n 1 -v").stdout.contains("B accepts A#0")
  })
}

// No option can make a run fail, so this stops the second of three while C is still cut off.
fn main_with_a_stall() -> u8 {
  sound = staging.rehearsed_plan(:honest, schedule.made_up(1), 1)
  var broken = copy sound
  broken.conditions.outages = [a, b].map(one => Outage { one, other: c, from: 0, until: 1_000_000 })
  publish(
    [sound, broken, sound].map(plan => report.of(:honest, simulation.run_until_lie(plan, 1000)))
  )
}

test "one run that stalls prints FAILED, and exits with 1" with scenarios {
  scenarios.run(main_with_a_stall, autostart: false, () => {
    run = run_command("")
    expect run.exit_code == 1 and run.stderr == ""
    expect run.stdout.count("A, B and C agree on 1 setting.\n") == 2
    expect run.stdout.contains(
      "0         fan=40      fan=40      -\n\nFAILED: A, B and C didn't commit every setting.\n"
    )
  })
}

test "lost output exits with 3" with scenarios {
  with_tool(() => {
    process = start_command("-n 50 -v", has_piped_output: true)
    process.close_output()
    expect process.wait_for_exit(1s) == 3
    expect process.stderr().starts_with("boards: output was lost: ")
  })
}

// ---- The plays: each tells its lie and is survived, or says that it had no chance.

test "with no play named, each is put on and its lie is told" with scenarios {
  with_tool(() => {
    run = run_command("")
    expect run.exit_code == 0
    for play in Play.all { expect run.stdout.count("== {play.name}: ") == 1 }
    expect run.stdout.count(" agree on 3 settings.\n") == Play.all.size - 1
    expect run.stdout.count(" agree on 5 settings.\n\n== babble: ") == 1
    expect run.stdout.count("\nExposed by ") == 7
    expect not run.stdout.contains("no chance")
  })
}

test "a play tells its lie without --chaos too" with scenarios {
  with_tool(() => {
    expect run_command("misvote -s 6").stdout.count("REJECTS") == 2
    expect run_command("forge -n 2").stdout.count("A forges") == 1
  })
}

test "a lie that couldn't be told isn't passed off as survived" with scenarios {
  with_tool(() => {
    expect run_command("replay -n 1").stdout.contains("A found no chance to tell this lie.\n")
  })
}

test "the vote that's hidden really helped to commit a setting" with scenarios {
  with_tool(() => {
    story = run_command("hide --chaos -n 1 -s 712").stdout
    (_, some(rest)) = story.cut_text("it hides ") else panic("the claim is rejected")
    expect story.contains(" and {rest.cut(' ').0}\n")
  })
}

test "a long run doesn't seem to commit the invented setting" with scenarios {
  with_tool(() => {
    story = run_command("invent -n 120").stdout
    (_, some(rest)) = story.cut_text("A sends A#0 (proposal of ") else panic("A proposes first")
    expect story.count("commits {rest.cut(' ').0} ") == 0
  })
}

test "a story says why the invented setting was never accepted" with scenarios {
  with_tool(() => {
    story = run_command("invent --chaos -n 1 -s 18").stdout
    expect story.count("holds B#2 until the operator asks for brake=100") == 2
  })
}

test "an urgent shutdown isn't undone by an older request, in any play" with scenarios {
  with_tool(() => {
    run = run_job("--levels", "0 fan=40\n0 heater=100\n0 heater=60\n1 heater=0 urgent\n")
    expect run.exit_code == 0 and run.stdout.count("\nheater: 100, 60, 0\n") == Play.all.size
  })
}

// Asks for this many settings of the fan, 10 ticks apart.
fn fan_requests(count: Size) -> Text {
  List.filled_by(count, index => "{index * 10} fan={index % 101}\n").join("")
}

fn fan_levels(count: Size) -> Text {
  "fan: {List.filled_by(count, index => "{index % 101}").join(", ")}"
}

test "a forger is survived through one long outage and three short ones" with scenarios {
  with_tool(() => {
    outages = "100 down B C until 3000\n2000 down A B until 2130\n"
      + "2000 down A C until 2050\n2180 down A C until 2320\n"
    expect run_job("forge --levels", "0 pump=1\n{fan_requests(299)}{outages}") == printing([
      "== forge: A uses one number for two proposals ==",
      fan_levels(299),
      "pump: 1",
      "B and C agree on 300 settings.",
    ])
  })
}

test "three brief outages can leave a coup no chance" with scenarios {
  with_tool(() => {
    outages = "0 down A B until 25\n1500 down A B until 1550\n2500 down A C until 2600\n"
    expect run_job("hide --levels", fan_requests(300) + outages) == printing([
      "== hide: B helps to commit a setting, then claims leadership and hides its vote ==",
      fan_levels(300),
      "B found no chance to tell this lie.",
      "A and C agree on 300 settings.",
    ])
  })
}

// ---- What --levels prints.

test "--levels shortens a play to each output's levels, even with --verbose" with scenarios {
  with_tool(() => {
    flags = each("--levels", "--levels -v")
    expect run_command("honest -n 9 -s 3 {flags}") == printing([
      "== honest: every board follows the rules ==",
      "fan: 40, 87, 33",
      "heater: 50, 97",
      "pump: 77, 23",
      "valve: 13, 60",
      "A, B and C agree on 9 settings.",
    ])

    expect run_command("reorder -n 4 {flags}") == printing([
      "== reorder: A proposes a setting ahead of an earlier one for the same output ==",
      "fan: 40",
      "heater: 50",
      "pump: 77",
      "valve: 13",
      "A found no chance to tell this lie.",
      "B and C agree on 4 settings.",
    ])
  })
}

test "a schedule's levels come in the order asked, whatever the play" with scenarios {
  with_tool(() => {
    kiln = "# A kiln.\r\n150 heater=0\r\n\r\n0 heater=100\r\n0\tfan=40\r\n0  fan=87\r\n"
      + "10 down A C until 60\r\n1 fan=40\r\n20 damper=5"
    expect run_job("honest --chaos -s 7 --levels -v", kiln) == printing([
      "== honest: every board follows the rules ==",
      "damper: 5",
      "fan: 40, 87, 40",
      "heater: 100, 0",
      "A, B and C agree on 6 settings.",
    ])

    expect run_job("reorder --levels", "0 heater=100\n0 heater=60\n0 heater=0\n") == printing([
      "== reorder: A proposes a setting ahead of an earlier one for the same output ==",
      "heater: 100, 60, 0",
      "B and C agree on 3 settings.",
    ])

    late = "500 valve=100\n500 pump=60\n200000 pump=0\n200000 valve=0\n"
    expect run_job("hide --levels", late) == printing([
      "== hide: B helps to commit a setting, then claims leadership and hides its vote ==",
      "pump: 60, 0",
      "valve: 100, 0",
      "A and C agree on 4 settings.",
    ])

    brakes = "0 brake=100\n0 brake=0\n5 down B C until 150000\n"
    expect run_job("invent --levels", brakes) == printing([
      "== invent: A proposes a setting that nobody asked for ==",
      "brake: 100, 0",
      "B and C agree on 2 settings.",
    ])
  })
}

test "--levels says nothing of urgency" with scenarios {
  with_tool(() => {
    job = "0 pump=60\n0 urgent=5\n0 heater=0 urgent\n0 pump=0"
    expect run_job("invent --levels", job) == printing([
      "== invent: A proposes a setting that nobody asked for ==",
      "heater: 0",
      "pump: 60, 0",
      "urgent: 5",
      "B and C agree on 4 settings.",
    ])
  })
}

// ---- Whole stories of made-up settings. README.md says how to make a story's file again.

const test_files = embed "../test/"

// Expects the command to print test/NAME.out. It may read any schedule in test/.
fn expect_story(name: Str, arguments: Str) {
  for (file, bytes) in test_files {
    if arguments.contains("test/{file}") { write_file("test/{file}", bytes) }
  }

  (_, story) =
    test_files.first_where(((file, _)) => file == "{name}.out") else panic("no such story")
  expect run_command(arguments) == CommandResult { stdout: story.utf8_lossy() }
}

test "the story of a hidden vote" with scenarios {
  with_tool(() => expect_story("hide", "hide -n 1"))
}

test "the whole story of every play, of one in chaos, and of one in detail" with scenarios {
  with_tool(() => {
    expect_story("all", "")
    expect_story("chaos", "equivocate --chaos -s 2 -n 2")
    expect_story("verbose", "forge -n 2 -v")
  })
}

test "a verbose story leaves out what the liar accepts" with scenarios {
  with_tool(() => expect_story("verbose_chaos", "backdate -n 1 --chaos -s 4 -v"))
}

test "a redraw cuts off the leader that's in the liar's way" with scenarios {
  with_tool(() => expect_story("redrawn", "skip -n 2 --chaos -s 3"))
}

// ---- Whole stories of schedules.

test "the story of a schedule" with scenarios {
  with_tool(() => {
    expect_story("kiln", "reorder --schedule test/kiln.txt")
    expect run_job("reorder", "7 pump=1\n7 fan=2").stdout
      .contains("A found no chance to tell this lie.\nFinal levels: fan=2, pump=1.\nLongest wait: ")
  })
}

test "each change of leader accounts for the whole history" with scenarios {
  with_tool(() => expect_story("two_takeovers", "honest --schedule test/two_takeovers.txt"))
}

test "the brake's highest level that's never asked for is the one invented" with scenarios {
  with_tool(() => expect_story("brakes", "invent --schedule test/brakes.txt"))
}

test "a play's own outage counts from the first request, even at the last tick" with scenarios {
  with_tool(() => expect_story("last_tick", "rewrite --schedule test/last_tick.txt"))
}

test "a liar whose coup is called off speaks as an honest board would" with scenarios {
  with_tool(() => expect_story("called_off", "hide --schedule test/called_off.txt"))
}

test "the play's usual liar stands in for one that has no chance" with scenarios {
  with_tool(() => expect_story("recast", "reorder --schedule test/recast.txt --chaos -s 51296"))
}

test "a story says which requests are urgent, and gives their longest wait" with scenarios {
  with_tool(() => expect_story("urgent_repeat", "honest --schedule test/urgent_repeat.txt"))
}

test "an urgent request jumps the queue, under the first leader or a new one" with scenarios {
  with_tool(() => {
    expect_story("urgent", "honest --schedule test/urgent.txt")

    // This schedule also has CR LF, a tab and extra blanks.
    expect_story("urgent_silence", "silence --schedule test/urgent_silence.txt")
  })
}

test "an urgent request takes its output's backlog along, ahead of a later one" with scenarios {
  with_tool(() => expect_story("urgent_backlog", "honest --schedule test/urgent_backlog.txt"))
}
