import ./samples { fan, pump }

test "a split or a stall would be reported" {
  expect finding_for([fan, pump], [[pump, fan], [pump, fan]]) == :agreed
  expect finding_for([fan, pump], [[pump, fan], [fan, pump]]) == :split
  expect finding_for([fan, pump], [[fan], [pump, fan]]) == :split
  expect finding_for([fan, pump], [[pump, fan], [pump]]) == :stalled
  expect finding_for([fan], [[], []]) == :stalled
}
