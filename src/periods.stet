// Stretches of time in whole minutes, and sets of them, such as a beamline's outages.

// A number of minutes since the start of 1970, in the range of a Moment.
pub type Minute = Int where -10_000_000_000 <= it <= 10_000_000_000

// The minutes from `start` up to `end`, which isn't included.
pub data Period { start: Minute, end: Minute } where start < end

pub const micros_per_minute = 60_000_000

pub fn is_whole_minute(moment: Moment) -> Bool { moment.micros() % micros_per_minute == 0 }

// Returns every minute that the time from `start` to `end` touches. Rounding outward means that no
// second of a fault is left in a minute that's charged.
pub fn Period.covering(start: Moment, end: Moment) -> Period {
  require start < end

  claim 0 <= start.micros() - result.start * micros_per_minute < micros_per_minute
  claim 0 <= result.end * micros_per_minute - end.micros() < micros_per_minute

  Period {
    start: start.micros().floor_div(micros_per_minute),
    end: end.micros().ceil_div(micros_per_minute),
  }
}

pub fn Period.minutes(self) -> Int { @end - @start }

pub fn Period.overlaps(self, other: Period) -> Bool { @start < other.end and other.start < @end }

pub spec fn is_in(minute: Int, periods: [Period]) -> Bool {
  any period in periods { period.start <= minute < period.end }
}

pub spec fn count_in(from: Int, to: Int, periods: [Period]) -> Int {
  range_list(from, to).count(minute => is_in(minute, periods))
}

// The periods are in order and have gaps between them, so that those near a time can be found
// without looking at the rest.
pub type MinuteSet { pub readonly periods: List<Period> }
  claim are_in_order(@periods)

spec fn are_in_order(periods: [Period]) -> Bool {
  every i in 0..periods.size {
    every j in i + 1..periods.size { periods[i].end < periods[j].start }
  }
}

// The periods may overlap, and come in any order.
pub fn MinuteSet.of(periods: [Period]) -> MinuteSet {
  claim every minute: Int { is_in(minute, result.periods) == is_in(minute, periods) }

  by_start = periods.sorted_by(period => period.start)
  var apart = List<Period>()
  for at, period in by_start {
    invariant every minute: Int { is_in(minute, apart) == is_in(minute, by_start[..at]) }
    invariant if apart.last() is some(last) { by_start[at..].all(it => last.start <= it.start) }

    if apart.last() is some(last) and period.start <= last.end {
      apart[apart.size - 1] = Period { start: last.start, end: max(last.end, period.end) }
    } else {
      apart.push(period)
    }
  }

  MinuteSet { periods: apart }
}

// Whether the set has every minute of the period. It takes one search, however long that is.
pub fn MinuteSet.covers(self, period: Period) -> Bool {
  claim result == every minute in period.start..period.end { is_in(minute, @periods) }

  @touching(period).first() is some(it) and it.start <= period.start and period.end <= it.end
}

// Returns those of the set's periods that overlap this one.
fn MinuteSet.touching(self, period: Period) -> [Period] {
  claim every minute in period.start..period.end {
    is_in(minute, result) == is_in(minute, @periods)
  }

  rest = @periods[@periods.partition_point(it => it.end <= period.start)..]
  rest[..rest.partition_point(it => it.start < period.end)]
}

// Counts the minutes that are in the set.
pub fn Period.minutes_in(self, set: MinuteSet) -> Int {
  claim result == count_in(@start, @end, set.periods)
  claim 0 <= result <= @minutes()

  first = set.periods.partition_point(it => it.end <= @start)
  var count = 0
  spec var counted_to: Int = @start
  for at in first..set.periods.size {
    invariant count == count_in(@start, counted_to, set.periods)
    invariant every i in 0..at { min(set.periods[i].end, @end) <= counted_to }

    period = set.periods[at]
    if period.start >= @end { break }
    from = max(period.start, @start)
    to = min(period.end, @end)

    // No minute in the gap before this period is in the set.
    proof count_run(@start, counted_to, from, set.periods)

    // Every minute inside it is.
    proof count_run(@start, from, to, set.periods)
    count += to - from
    spec counted_to = to
  }

  proof count_run(@start, counted_to, @end, set.periods)
  count
}

// Counts the minutes that are in one set, the other or both.
pub fn Period.minutes_in_either(self, a: MinuteSet, b: MinuteSet) -> Int {
  claim result == range_list(@start, @end)
    .count(minute => is_in(minute, a.periods) or is_in(minute, b.periods))

  @minutes_in(MinuteSet.of(a.touching(self) + b.touching(self)))
}

// A run of minutes that are all in the periods adds its length to the count, and one with none adds
// nothing.
proof fn count_run(start: Int, from: Int, to: Int, periods: [Period]) {
  require start <= from <= to
  decreases to - from

  claim if every minute in from..to { is_in(minute, periods) } {
    count_in(start, to, periods) == count_in(start, from, periods) + to - from
  }

  claim if every minute in from..to { not is_in(minute, periods) } {
    count_in(start, to, periods) == count_in(start, from, periods)
  }

  if from < to { count_run(start, from, to - 1, periods) }
}
