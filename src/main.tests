// These tests run the real main on a simulated machine.
import server/scenarios { CommandResult, run_command }

fn with_tool(scene: fn()) { scenarios.run(main, autostart: false, scene) }

test "a run prints its commits and a verdict" with scenarios {
  with_tool(() => {
    run = run_command("honest -n 1")
    expect run.exit_code == 0 and run.stderr == ""
    expect run.stdout.count("commits fan=40 at position 0, on votes A#0 and ") == 3
    expect run.stdout.ends_with(
      "0         fan=40      fan=40      fan=40\n\nA, B and C agree on 1 setting.\n"
    )
    expect not run.stdout.contains("accepts")
    expect run_command("honest -n 1 -v").stdout.contains("B accepts A#0")
  })
}

test "a seed repeats a run, and another seed changes it" with scenarios {
  with_tool(() => {
    first = run_command("--seed 7")
    expect run_command("--seed 7") == first
    expect run_command("--seed 8") != first
  })
}

test "a wrong option exits with 2" with scenarios {
  with_tool(() => {
    for arguments in ["-n -1", "-n many", "--seed -1", "--loud", "fib"] {
      run = run_command(arguments)
      expect run.exit_code == 2 and run.stdout == ""
    }
  })
}

const hidden_vote: [u8] = embed "../test/hide.out"

test "the story of a hidden vote" with scenarios {
  with_tool(() => {
    expect run_command("hide -n 1") == CommandResult { stdout: hidden_vote.utf8_lossy() }
  })
}

test "with no play named, each is put on and its lie is told" with scenarios {
  with_tool(() => {
    run = run_command("")
    expect run.exit_code == 0
    for play in Play.all { expect run.stdout.count("== {play.name}: ") == 1 }
    expect run.stdout.count(" agree on 3 settings.\n") == Play.all.size
    expect run.stdout.count("\nExposed by ") == 6
    expect not run.stdout.contains("no chance")
  })
}

test "a lie that couldn't be told isn't passed off as survived" with scenarios {
  with_tool(() => {
    expect run_command("replay -n 1").stdout.contains("A found no chance to tell this lie.\n")
  })
}
