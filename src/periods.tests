import time

fn period(start: Minute, end: Minute) -> Period { Period { start, end } }

test "a minute that several outages cover is lost once" {
  outages = [period(50, 70), period(10, 30), period(20, 40), period(22, 25), period(10, 30)]
  expect period(0, 100).minutes_in(MinuteSet.of(outages)) == 50
}

test "only the part of an outage that's inside the period is lost" {
  expect period(10, 20).minutes_in(MinuteSet.of([])) == 0
  expect period(10, 20).minutes_in(MinuteSet.of([period(0, 10), period(20, 30)])) == 0
  expect period(10, 20).minutes_in(MinuteSet.of([period(0, 12), period(19, 30)])) == 3
  expect period(10, 20).minutes_in(MinuteSet.of([period(0, 30)])) == 10
}

test "a period is covered by others that only touch, but not across a gap" {
  set = MinuteSet.of([period(20, 30), period(10, 20), period(31, 40)])
  expect set.covers(period(10, 30))
  expect not set.covers(each(period(9, 30), period(10, 31), period(25, 35), period(40, 41)))
}

type Small = Int where 0 <= it <= 12

fn period_from(draw: (Small, Small)) -> Period { period(draw.0, draw.0 + draw.1 / 2 + 1) }

test "sets agree with a count of each minute" (
  drawn: (Small, Small),
  first: List<(Small, Small)>,
  second: List<(Small, Small)>,
) {
  whole = period_from(drawn)
  a = first.map(period_from)
  b = second.map(period_from)
  minutes = List.filled_by(whole.minutes(), i => whole.start + i)
  expect MinuteSet.of(a).covers(whole)
    == minutes.all(minute => a.any(it => it.start <= minute < it.end))
  expect whole.minutes_in_either(MinuteSet.of(a), MinuteSet.of(b))
    == minutes.count(minute => (a + b).any(it => it.start <= minute < it.end))
}

test "periods that only touch don't overlap" {
  expect not period(0, 10).overlaps(period(10, 20))
  expect not period(10, 20).overlaps(period(0, 10))
  expect period(0, 11).overlaps(period(10, 20))
}

test "a few seconds cover each minute that they touch" {
  start = time.parse("1970-01-01T00:01:59Z") else panic("that's a time")
  expect Period.covering(start, start + 1s) == period(1, 2)
  expect Period.covering(start, start + 2s) == period(1, 3)
  expect Period.covering(start - 2m, start) == period(-1, 2)
}
