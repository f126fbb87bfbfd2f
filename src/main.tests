// These tests run the real main on a simulated machine.
import server/scenarios { CommandResult, run_command, start_command }
import ./network { Outage }
import ./samples { a, b, c }

fn with_tool(scene: fn()) { scenarios.run(main, autostart: false, scene) }

test "a run prints its commits and a verdict" with scenarios {
  with_tool(() => {
    run = run_command("honest -n 1")
    expect run.exit_code == 0 and run.stderr == ""
    expect run.stdout.count("commits fan=40 at position 0, on votes A#0 and ") == 3
    expect run.stdout.ends_with(
      "0         fan=40      fan=40      fan=40\n\nA, B and C agree on 1 setting.\n"
    )
    expect not run.stdout.contains("accepts")
    expect run_command("honest -n 1 -v").stdout.contains("B accepts A#0")
  })
}

test "a seed repeats a run, and another seed changes it" with scenarios {
  with_tool(() => {
    first = run_command("--seed 7")
    expect run_command("--seed 7") == first
    expect run_command("--seed 8") != first
  })
}

test "a wrong option exits with 2" with scenarios {
  with_tool(() => {
    for arguments in ["-n -1", "-n many", "--seed -1", "--loud", "fib"] {
      run = run_command(arguments)
      expect run.exit_code == 2 and run.stdout == ""
    }
  })
}

const hidden_vote: [u8] = embed "../test/hide.out"

test "the story of a hidden vote" with scenarios {
  with_tool(() => {
    expect run_command("hide -n 1") == CommandResult { stdout: hidden_vote.utf8_lossy() }
  })
}

const every_play: [u8] = embed "../test/all.out"
const in_chaos: [u8] = embed "../test/chaos.out"
const in_detail: [u8] = embed "../test/verbose.out"

test "the whole story of every play, of one in chaos, and of one in detail" with scenarios {
  with_tool(() => {
    expect run_command("") == CommandResult { stdout: every_play.utf8_lossy() }
    expect run_command("equivocate --chaos -s 2 -n 2")
      == CommandResult { stdout: in_chaos.utf8_lossy() }
    expect run_command("forge -n 2 -v") == CommandResult { stdout: in_detail.utf8_lossy() }
  })
}

test "with no play named, each is put on and its lie is told" with scenarios {
  with_tool(() => {
    run = run_command("")
    expect run.exit_code == 0
    for play in Play.all { expect run.stdout.count("== {play.name}: ") == 1 }
    expect run.stdout.count(" agree on 3 settings.\n") == Play.all.size - 1
    expect run.stdout.count(" agree on 5 settings.\n\n== babble: ") == 1
    expect run.stdout.count("\nExposed by ") == 7
    expect not run.stdout.contains("no chance")
  })
}

test "a lie that couldn't be told isn't passed off as survived" with scenarios {
  with_tool(() => {
    expect run_command("replay -n 1").stdout.contains("A found no chance to tell this lie.\n")
  })
}

// No option can make a run fail, so this stops the second of three while C is still cut off.
fn main_with_a_stall() -> u8 {
  sound = staging.plan_for(:honest, schedule.made_up(1), 1)
  var broken = copy sound
  broken.conditions.outages = [a, b].map(one => Outage { one, other: c, from: 0, until: 1_000_000 })
  publish(
    [sound, broken, sound].map(
      plan => report.of(:honest, plan, simulation.run_until_lie(plan, 1000))
    )
  )
}

test "one run that stalls prints FAILED, and exits with 1" with scenarios {
  scenarios.run(main_with_a_stall, autostart: false, () => {
    run = run_command("")
    expect run.exit_code == 1 and run.stderr == ""
    expect run.stdout.count("A, B and C agree on 1 setting.\n") == 2
    expect run.stdout.contains(
      "0         fan=40      fan=40      -\n\nFAILED: A, B and C didn't commit every setting.\n"
    )
  })
}

test "lost output exits with 3" with scenarios {
  with_tool(() => {
    process = start_command("-n 50 -v", has_piped_output: true)
    process.close_output()
    expect process.wait_for_exit(1s) == 3
    expect process.stderr().starts_with("boards: output was lost: ")
  })
}

test "a long run doesn't seem to commit the invented setting" with scenarios {
  with_tool(() => {
    story = run_command("invent -n 120").stdout
    (_, some(rest)) = story.cut_text("A sends A#0 (proposal of ") else panic("A proposes first")
    expect story.count("commits {rest.cut(' ').0} ") == 0
  })
}

test "a play tells its lie without --chaos too" with scenarios {
  with_tool(() => {
    expect run_command("misvote -s 6").stdout.count("REJECTS") == 2
    expect run_command("forge -n 2").stdout.count("A forges") == 1
  })
}

test "the vote that's hidden really helped to commit a setting" with scenarios {
  with_tool(() => {
    story = run_command("hide --chaos -n 1 -s 712").stdout
    (_, some(rest)) = story.cut_text("it hides ") else panic("the claim is rejected")
    expect story.contains(" and {rest.cut(' ').0}\n")
  })
}

test "a story says why the invented setting was never accepted" with scenarios {
  with_tool(() => {
    story = run_command("invent --chaos -n 1 -s 18").stdout
    expect story.count("holds B#2 until the operator asks for brake=100") == 2
  })
}

test "the help lists the plays" with scenarios {
  with_tool(() => {
    help = run_command("--help").stdout
    for play in Play.all { expect help.contains("\n  {play.name} ") }
  })
}

fn printing(lines: [Str]) -> CommandResult { CommandResult { stdout: lines.join("\n") + "\n" } }

test "--levels shortens a play to each output's levels, even with --verbose" with scenarios {
  with_tool(() => {
    flags = each("--levels", "--levels -v")
    expect run_command("honest -n 9 -s 3 {flags}") == printing([
      "== honest: every board follows the rules ==",
      "fan: 40, 87, 33",
      "heater: 50, 97",
      "pump: 77, 23",
      "valve: 13, 60",
      "A, B and C agree on 9 settings.",
    ])

    expect run_command("reorder -n 4 {flags}") == printing([
      "== reorder: A proposes a setting ahead of an earlier one for the same output ==",
      "fan: 40",
      "heater: 50",
      "pump: 77",
      "valve: 13",
      "A found no chance to tell this lie.",
      "B and C agree on 4 settings.",
    ])
  })
}
