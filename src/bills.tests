fn line_of(amount: Amount) -> Line {
  Line {
    booking: "a",
    work: :beam,
    booked_minutes: 60,
    lost_minutes: 0,
    charged_minutes: 60,
    hourly_rate: amount,
    amount,
  }
}

test "a bill adds up its lines, unless the total is too large" {
  expect Bill.of("a", "ada", [line_of(1.25), line_of(2)])?.total == 3.25
  expect Bill.of("a", "ada", [line_of(Money.units(Int.max_value())), line_of(0.01)]) is none
}

test "a bill whose total isn't the sum of its lines can't be read" {
  written = json.encode(Bill.of("a", "ada", [line_of(2)]) else panic("that's a small total"))
  expect json.try_decode<Bill>(written) is not none
  expect json.try_decode<Bill>(written.replace(`"total":2.00`, `"total":3.00`)) is none
}
