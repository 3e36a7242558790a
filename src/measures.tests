test "converting to solid volume is exact" {
  expect to_solid(13.5, 0.7) == 9.45
  expect to_solid(0.001, 0.0001) == 0.0000001
  expect to_solid(max_amount, 100) == 100_000_000_000
}

test "converting from solid volume rounds down, and to whole bags" {
  expect from_solid(10, :stacked, 0.7) == 14.285
  expect from_solid(1, :bags(40), 0.026) == 38
  expect from_solid(0.025, :bags(40), 0.026) == 0
}

test "an amount comes back from solid volume as it was" (amount: Entered, factor: Factor) {
  expect from_solid(to_solid(amount, factor), :loose, factor) == amount
}

test "a measure reads back from its name" (measure: Measure) {
  expect Measure.read("{measure}") == measure
}

test "other words aren't measures" {
  expect Measure.read(each("", "bag", "bag0", "bag-4", "bags", "bag100001", "heap")) is none
}

test "amounts are written in full" {
  expect Measure.bags(40).format(120) == "120"
  expect Measure.loose.format(5) == "5.000"
  expect solid_text(10) == "10.000"
  expect solid_text(0.0005) == "0.0005"
}
