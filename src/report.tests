import random
import ./liar { Liar }
import ./network { Conditions }
import ./requests { output_named }
import ./samples { a, c, fan, fan_up, pump }
import ./schedule
import ./simulation { Plan }

test "a split or a stall would be reported" {
  expect finding_for([fan, pump], [[pump, fan], [pump, fan]]) == :agreed
  expect finding_for([fan, pump], [[pump, fan], [fan, pump]]) == :split
  expect finding_for([fan, pump], [[fan], [pump, fan]]) == :split
  expect finding_for([fan, pump], [[pump, fan], [pump]]) == :stalled
  expect finding_for([fan], [[], []]) == :stalled

  // The right number of commits isn't enough.
  expect finding_for([fan, pump], [[fan, fan], [fan, fan]]) == :stalled
  expect finding_for([fan], [[pump], [pump]]) == :stalled
}

test "one output's settings out of order would be reported" {
  expect finding_for([fan, pump, fan_up], [[fan, fan_up, pump]]) == :agreed
  expect finding_for([fan, pump, fan_up], [[fan_up, pump, fan]]) == :disordered
  expect verdict_line(:disordered, [a, c], 3)
    == "FAILED: A and C didn't commit an output's settings in the order asked."
}

// A cluster is proved never to split, so no run can show this.
test "a split would be shown and spelled out" {
  expect commit_table([a, c], [[fan], [pump, fan]])
    == ["position  A           C", "0         fan=40      pump=77", "1         -           fan=40"]

  expect verdict_line(:split, [a, c], 2)
    == "FAILED: A and C committed different settings at one position."
}

test "the columns widen to fit a long setting" {
  late = Setting { output: output_named("heater"), level: 100, turn: 1250, repeats: 12 }
  expect commit_table([a, c], [[late], [late]])
    == ["position  A               C", "0         heater=100(13)  heater=100(13)"]
}

// The lines from the final levels until the verdict, when every packet takes one tick.
fn summary_of(text: Str, liar: Liar? = none) -> Text {
  job = schedule.parse(text)
  conditions = Conditions { max_delay: 1, outages: job.outages }
  plan = Plan { seed: 1, requests: job.requests, conditions, liar }
  story = of_plan(:honest, plan, :story(Detail { shows_schedule: true })).text
  lines = story.lines()
  first =
    lines.find_where(line => line.starts_with("Final levels: ")) else panic("it has a summary")
  lines[first..lines.size - 1].join(" ")
}

test "the longest wait goes to the earliest asked of a tie" {
  expect summary_of("50 fan=2\n10 pump=1\n90 fan=3")
    == "Final levels: fan=3, pump=1. Longest wait: 3 ticks, for pump=1."
  expect summary_of("0 fan=2\n0 fan=2")
    == "Final levels: fan=2. Longest wait: 5 ticks, for fan=2(2)."
}

test "a wait lasts until the last honest board commits" {
  text = "5 fan=2\n0 down A C until 2000\n0 down B C until 2000"
  expect summary_of(text).ends_with("wait: 1996 ticks, for fan=2.")
  expect summary_of(text, Liar.new(c, :honest, random.new(1)))
    .ends_with("wait: 3 ticks, for fan=2.")
}

test "the longest urgent wait is measured the same way, over the urgent requests alone" {
  expect summary_of("50 fan=2 urgent\n10 pump=1\n30 pump=1 urgent")
    == "Final levels: fan=2, pump=1. Longest wait: 3 ticks, for pump=1. "
      + "Longest urgent wait: 3 ticks, for pump=1(2)."
  expect summary_of("0 fan=2 urgent\n0 fan=3 urgent\n9 pump=1")
    .ends_with("Longest wait: 5 ticks, for fan=3. Longest urgent wait: 5 ticks, for fan=3.")
}
