test "ticks are round, and include zero" {
  expect covering(0, 43).ticks() == [0, 10, 20, 30, 40, 50]
  expect covering(-130, 790).ticks() == [-200, 0, 200, 400, 600, 800]
  expect covering(-900, -400).ticks() == [-1_000, -800, -600, -400, -200, 0, 200]
  expect covering(0, 0).ticks() == [0, 1]
}

test "values run to the right and upward" {
  axis = Axis { low: -100, high: 300, step: 100 }
  expect axis.across(0) == 25.0 and axis.down(0) == 75.0
}
