// Stretches of time in whole minutes, and how much of one is lost to outages.

// A number of minutes since the start of 1970, in the range of a Moment.
pub type Minute = Int where -10_000_000_000 <= it <= 10_000_000_000

// The minutes from `start` up to `end`, which isn't included.
pub data Period { start: Minute, end: Minute } where start < end

pub const micros_per_minute = 60_000_000

pub fn is_whole_minute(moment: Moment) -> Bool { moment.micros() % micros_per_minute == 0 }

// Returns every minute that the time from `start` to `end` touches. Rounding outward means that no
// second of a fault is left in a minute that's charged.
pub fn Period.covering(start: Moment, end: Moment) -> Period {
  require start < end

  claim 0 <= start.micros() - result.start * micros_per_minute < micros_per_minute
  claim 0 <= result.end * micros_per_minute - end.micros() < micros_per_minute

  Period {
    start: start.micros().floor_div(micros_per_minute),
    end: end.micros().ceil_div(micros_per_minute),
  }
}

pub fn Period.minutes(self) -> Int { @end - @start }

pub fn Period.overlaps(self, other: Period) -> Bool { @start < other.end and other.start < @end }

pub spec fn is_lost(minute: Int, outages: [Period]) -> Bool {
  any outage in outages { outage.start <= minute < outage.end }
}

pub spec fn count_lost(from: Int, to: Int, outages: [Period]) -> Int {
  range_list(from, to).count(minute => is_lost(minute, outages))
}

// Outages in order and apart, so that those in a period can be found without looking at the rest.
pub type Outages { pub readonly periods: List<Period> }
  claim are_in_order(@periods)

spec fn are_in_order(periods: [Period]) -> Bool {
  every i in 0..periods.size {
    every j in i + 1..periods.size { periods[i].end <= periods[j].start }
  }
}

// The periods may overlap, and come in any order.
pub fn Outages.of(periods: [Period]) -> Outages {
  claim every minute: Int { is_lost(minute, result.periods) == is_lost(minute, periods) }

  by_start = periods.sorted_by(period => period.start)
  var apart = List<Period>()
  for at, period in by_start {
    invariant every minute: Int { is_lost(minute, apart) == is_lost(minute, by_start[..at]) }
    invariant if apart.last() is some(last) { by_start[..at].any(it => it.end == last.end) }

    // Keep the part that no earlier period has covered.
    start = if apart.last() is some(last) { max(period.start, last.end) } else { period.start }
    if start < period.end { apart.push(Period { start, end: period.end }) }
  }

  Outages { periods: apart }
}

// Counts the minutes that fall in an outage.
pub fn Period.minutes_lost(self, outages: Outages) -> Int {
  claim result == count_lost(@start, @end, outages.periods)
  claim 0 <= result <= @minutes()

  first = outages.periods.partition_point(outage => outage.end <= @start)
  var lost = 0
  spec var counted_to: Int = @start
  for at in first..outages.periods.size {
    invariant lost == count_lost(@start, counted_to, outages.periods)
    invariant every i in 0..at { min(outages.periods[i].end, @end) <= counted_to }

    outage = outages.periods[at]
    if outage.start >= @end { break }
    from = max(outage.start, @start)
    to = min(outage.end, @end)

    // No minute in the gap before this outage is lost.
    proof count_run(@start, counted_to, from, outages.periods)

    // Every minute inside it is.
    proof count_run(@start, from, to, outages.periods)
    lost += to - from
    spec counted_to = to
  }

  proof count_run(@start, counted_to, @end, outages.periods)
  lost
}

// A run of minutes that are all lost adds its length to the count, and one with none adds nothing.
proof fn count_run(start: Int, from: Int, to: Int, outages: [Period]) {
  require start <= from <= to
  decreases to - from

  claim if every minute in from..to { is_lost(minute, outages) } {
    count_lost(start, to, outages) == count_lost(start, from, outages) + to - from
  }

  claim if every minute in from..to { not is_lost(minute, outages) } {
    count_lost(start, to, outages) == count_lost(start, from, outages)
  }

  if from < to { count_run(start, from, to - 1, outages) }
}
