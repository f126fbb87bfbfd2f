import ./requests { output_named }
import ./samples { a, c, fan, fan_up, pump }

test "a split or a stall would be reported" {
  expect finding_for([fan, pump], [[pump, fan], [pump, fan]]) == :agreed
  expect finding_for([fan, pump], [[pump, fan], [fan, pump]]) == :split
  expect finding_for([fan, pump], [[fan], [pump, fan]]) == :split
  expect finding_for([fan, pump], [[pump, fan], [pump]]) == :stalled
  expect finding_for([fan], [[], []]) == :stalled

  // The right number of commits isn't enough.
  expect finding_for([fan, pump], [[fan, fan], [fan, fan]]) == :stalled
  expect finding_for([fan], [[pump], [pump]]) == :stalled
}

test "one output's settings out of order would be reported" {
  expect finding_for([fan, pump, fan_up], [[fan, fan_up, pump]]) == :agreed
  expect finding_for([fan, pump, fan_up], [[fan_up, pump, fan]]) == :disordered
  expect verdict_line(:disordered, [a, c], 3)
    == "FAILED: A and C didn't commit an output's settings in the order asked."
}

// A cluster is proved never to split, so no run can show this.
test "a split would be shown and spelled out" {
  expect commit_table([a, c], [[fan], [pump, fan]])
    == ["position  A           C", "0         fan=40      pump=77", "1         -           fan=40"]

  expect verdict_line(:split, [a, c], 2)
    == "FAILED: A and C committed different settings at one position."
}

test "the columns widen to fit a long setting" {
  late = Setting { output: output_named("heater"), level: 100, turn: 1250, repeats: 12 }
  expect commit_table([a, c], [[late], [late]])
    == ["position  A               C", "0         heater=100(13)  heater=100(13)"]
}
