fn setup_of(minutes: Size) -> Line {
  Line {
    booking: "align",
    work: :setup,
    booked_minutes: minutes,
    lost_minutes: 0,
    charged_minutes: minutes,
    hourly_rate: 100,
    amount: price(minutes, 100) else panic("that's a small price"),
  }
}

fn minutes_for(minutes: Size, weights: [Int]) -> List<Int> {
  divide(setup_of(minutes), weights).map(share => Int(share.charged_minutes))
}

test "minutes are divided in proportion" {
  expect minutes_for(90, [120, 60]) == [60, 30]
  expect minutes_for(90, [7]) == [90]
  expect minutes_for(0, [1, 2]) == [0, 0]
}

test "odd minutes go to the largest remainders, and then to the earliest" {
  expect minutes_for(10, [1, 2]) == [3, 7]
  expect minutes_for(100, [60, 60, 60]) == [34, 33, 33]
  expect minutes_for(1, [60, 60, 60]) == [1, 0, 0]
}

test "each share is priced by its own minutes" {
  expect divide(setup_of(3), [1, 2]).map(share => "{share.amount}") == ["1.66", "3.33"]
}
