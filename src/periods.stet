// Stretches of time in whole minutes, and how much of one is lost to outages.

// A number of minutes since the start of 1970, in the range of a Moment.
pub type Minute = Int where -10_000_000_000 <= it <= 10_000_000_000

// The minutes from `start` up to `end`, which isn't included.
pub data Period { start: Minute, end: Minute } where start < end

pub const micros_per_minute = 60_000_000

pub fn is_whole_minute(moment: Moment) -> Bool { moment.micros() % micros_per_minute == 0 }

// Returns every minute that the time from `start` to `end` touches. Rounding outward means that no
// second of a fault is left in a minute that's charged.
pub fn Period.covering(start: Moment, end: Moment) -> Period {
  require start < end

  claim 0 <= start.micros() - result.start * micros_per_minute < micros_per_minute
  claim 0 <= result.end * micros_per_minute - end.micros() < micros_per_minute

  Period {
    start: start.micros().floor_div(micros_per_minute),
    end: end.micros().ceil_div(micros_per_minute),
  }
}

pub fn Period.minutes(self) -> Int { @end - @start }

pub fn Period.overlaps(self, other: Period) -> Bool { @start < other.end and other.start < @end }

pub spec fn is_lost(minute: Int, outages: [Period]) -> Bool {
  any outage in outages { outage.start <= minute < outage.end }
}

pub spec fn count_lost(from: Int, to: Int, outages: [Period]) -> Int {
  range_list(from, to).count(minute => is_lost(minute, outages))
}

// Counts the minutes that fall in an outage. Outages may overlap, and come in any order.
pub fn Period.minutes_lost(self, outages: [Period]) -> Int {
  claim result == count_lost(@start, @end, outages)
  claim 0 <= result <= @minutes()

  in_order = outages.sorted_by(outage => outage.start)
  var lost = 0, counted_to: Int = @start
  for at, outage in in_order {
    invariant @start <= counted_to <= @end
    invariant lost == count_lost(@start, counted_to, outages)
    invariant every earlier in in_order[..at] {
      min(earlier.end, @end) <= counted_to or earlier.start >= @end
    }

    from = max(outage.start, counted_to)
    to = min(outage.end, @end)
    if from < to {
      // No minute in the gap before this outage is lost.
      proof count_run(@start, counted_to, from, outages)

      // Every minute inside it is.
      proof count_run(@start, from, to, outages)
      lost += to - from
      counted_to = to
    }
  }

  proof count_run(@start, counted_to, @end, outages)
  lost
}

// A run of minutes that are all lost adds its length to the count, and one with none adds nothing.
proof fn count_run(start: Int, from: Int, to: Int, outages: [Period]) {
  require start <= from <= to
  decreases to - from

  claim if every minute in from..to { is_lost(minute, outages) } {
    count_lost(start, to, outages) == count_lost(start, from, outages) + to - from
  }

  claim if every minute in from..to { not is_lost(minute, outages) } {
    count_lost(start, to, outages) == count_lost(start, from, outages)
  }

  if from < to { count_run(start, from, to - 1, outages) }
}
