import ./samples { beam_hour }

test "a bill adds up its lines, unless the total is too large" {
  expect Bill.of("a", "ada", [beam_hour(1.25), beam_hour(2)])?.total == 3.25
  expect Bill.of("a", "ada", [beam_hour(Money.units(Int.max_value())), beam_hour(0.01)]) is none
}

test "a bill whose total isn't the sum of its lines can't be read" {
  written = json.encode(Bill.of("a", "ada", [beam_hour(2)]) else panic("that's a small total"))
  expect json.try_decode<Bill>(written) is not none
  expect json.try_decode<Bill>(written.replace(`"total":2.00`, `"total":3.00`)) is none
}
