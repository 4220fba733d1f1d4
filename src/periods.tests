import time

fn period(start: Minute, end: Minute) -> Period { Period { start, end } }

test "a minute that several outages cover is lost once" {
  outages = [period(50, 70), period(10, 30), period(20, 40), period(22, 25), period(10, 30)]
  expect period(0, 100).minutes_lost(Outages.of(outages)) == 50
}

test "only the part of an outage that's inside the period is lost" {
  expect period(10, 20).minutes_lost(Outages.of([])) == 0
  expect period(10, 20).minutes_lost(Outages.of([period(0, 10), period(20, 30)])) == 0
  expect period(10, 20).minutes_lost(Outages.of([period(0, 12), period(19, 30)])) == 3
  expect period(10, 20).minutes_lost(Outages.of([period(0, 30)])) == 10
}

test "periods that only touch don't overlap" {
  expect not period(0, 10).overlaps(period(10, 20))
  expect not period(10, 20).overlaps(period(0, 10))
  expect period(0, 11).overlaps(period(10, 20))
}

test "a few seconds cover each minute that they touch" {
  start = time.parse("1970-01-01T00:01:59Z") else panic("that's a time")
  expect Period.covering(start, start + 1s) == period(1, 2)
  expect Period.covering(start, start + 2s) == period(1, 3)
  expect Period.covering(start - 2m, start) == period(-1, 2)
}
