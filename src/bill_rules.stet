// What a session's full cost is, for the claims on costs and billing. It's written in terms of the
// records, and calls none of the code that it judges, so that one slip can't change both.
import time { Date }
import ./bills { Bill, Line }
import ./faults { is_down }
import ./records { Amount, Name, RateTable, Records, Session, SharedTime, Work }

// Whether it ended before `day`, or just as that began.
pub spec fn has_ended(end: Moment, day: Date) -> Bool { end <= day.start_of_day() }

pub spec fn minute_of(moment: Moment) -> Int { moment.micros().floor_div(60_000_000) }

pub spec fn minutes_between(start: Moment, end: Moment) -> Int { minute_of(end) - minute_of(start) }

// The minutes that a fault of the facility's touched.
pub spec fn minutes_lost(records: Records, beamline: Name, start: Moment, end: Moment) -> Int {
  range_list(minute_of(start), minute_of(end))
    .count(minute => is_down(records.faults, beamline, minute))
}

// The facility's faults touched every minute that the session booked.
pub spec fn is_wholly_lost(session: Session, records: Records) -> Bool {
  every minute in minute_of(session.start)..minute_of(session.end) {
    is_down(records.faults, session.beamline, minute)
  }
}

pub spec fn rate_for(rates: RateTable, work: Work) -> Amount {
  match work {
    :beam => rates.beam
    :setup => rates.setup
    :calibration => rates.calibration
  }
}

// Whether this is the beamline's latest table that had started.
pub spec fn is_in_force(rates: RateTable, tables: [RateTable], beamline: Name, at: Moment) -> Bool {
  rates.beamline == beamline and rates.from <= at and tables.all(other => {
    other.beamline != beamline or other.from <= rates.from or at < other.from
  })
}

// Whether this is the rate for the work in the table that's in force.
pub spec fn is_rate_at(
  rate: Amount,
  records: Records,
  work: Work,
  beamline: Name,
  at: Moment,
) -> Bool {
  any rates in records.rate_tables {
    is_in_force(rates, records.rate_tables, beamline, at) and rate == rate_for(rates, work)
  }
}

// The amount is the charged minutes at the line's rate, rounded down to the cent.
pub spec fn is_priced(line: Line) -> Bool {
  0 <= line.charged_minutes * line.hourly_rate.units - line.amount.units * 60 < 60
}

// The line is priced right, and charges only minutes that were booked and weren't lost.
pub spec fn is_sound_line(line: Line) -> Bool {
  is_priced(line) and line.charged_minutes <= line.booked_minutes - line.lost_minutes
}

pub spec fn has_sound_lines(bill: Bill) -> Bool { bill.lines.all(line => is_sound_line(line)) }

// Whether the line has this booking's id, work, minutes and rate. It may be for just a share.
pub spec fn describes(
  line: Line,
  records: Records,
  booking: Name,
  work: Work,
  beamline: Name,
  start: Moment,
  end: Moment,
) -> Bool {
  line.booking == booking
    and line.work == work
    and line.booked_minutes == minutes_between(start, end)
    and line.lost_minutes == minutes_lost(records, beamline, start, end)
    and is_rate_at(line.hourly_rate, records, work, beamline, start)
}

// The line charges for all of the session's own minutes that weren't lost.
pub spec fn is_beam_line(line: Line, session: Session, records: Records) -> Bool {
  describes(line, records, session.id, :beam, session.beamline, session.start, session.end)
    and line.charged_minutes == line.booked_minutes - line.lost_minutes
    and is_priced(line)
}

// The minutes of a setup or a calibration that no fault took.
pub spec fn minutes_to_share(records: Records, shared: SharedTime) -> Int {
  minutes_between(shared.start, shared.end)
    - minutes_lost(records, shared.beamline, shared.start, shared.end)
}

pub spec fn minutes_booked_by(records: Records, id: Name) -> Int {
  session = records.sessions.first_where(it => it.id == id) else return 0
  minutes_between(session.start, session.end)
}

// Whether `share` is less than a minute from `part / whole` of `minutes`.
pub spec fn is_fair(share: Int, minutes: Int, part: Int, whole: Int) -> Bool {
  (share - 1) * whole < minutes * part < (share + 1) * whole
}

// The line charges for this session's part of the shared time, in proportion to its booked minutes.
pub spec fn is_share(line: Line, shared: SharedTime, id: Name, records: Records) -> Bool {
  describes(line, records, shared.id, shared.work, shared.beamline, shared.start, shared.end)
    and is_priced(line)
    and is_fair(
      line.charged_minutes,
      minutes_to_share(records, shared),
      minutes_booked_by(records, id),
      shared.sessions.sum(served => minutes_booked_by(records, served)),
    )
}

pub spec fn has_served(shared: SharedTime, id: Name, day: Date) -> Bool {
  shared.sessions.has(id) and has_ended(shared.end, day)
}

// There's one line for each of `shared_time` that has served the session, and no other line.
pub spec fn are_shares(
  lines: [Line],
  shared_time: [SharedTime],
  id: Name,
  records: Records,
  day: Date,
) -> Bool {
  lines.all_distinct(line => line.booking)
    and (every line in lines {
      any shared in shared_time {
        has_served(shared, id, day) and is_share(line, shared, id, records)
      }
    })
    and every shared in shared_time {
      if has_served(shared, id, day) { lines.any(line => line.booking == shared.id) }
    }
}

// The lines are the session's beam time and then its shares, unless it's wholly lost.
pub spec fn are_lines_for(lines: [Line], session: Session, records: Records, day: Date) -> Bool {
  lines.size > 0
    and is_beam_line(lines[0], session, records)
    and if is_wholly_lost(session, records) {
      lines.size == 1
    } else {
      are_shares(lines[1..], records.shared_time, session.id, records, day)
    }
}

// The bill is the session's full cost.
pub spec fn is_bill_for(bill: Bill, session: Session, records: Records, day: Date) -> Bool {
  bill.session == session.id
    and bill.team == session.team
    and bill.part is none
    and bill.minimum_minutes is none
    and are_lines_for(bill.lines, session, records, day)
}

// A booking can be priced if its beamline has rates when it starts, and its cost fits in an Amount.
pub spec fn has_price(
  records: Records,
  work: Work,
  beamline: Name,
  start: Moment,
  end: Moment,
) -> Bool {
  minutes = minutes_between(start, end) - minutes_lost(records, beamline, start, end)
  records.rate_tables.any(rates => rates.beamline == beamline and rates.from <= start)
    and every rate: Amount {
      if is_rate_at(rate, records, work, beamline, start) {
        minutes * rate.units <= Int.max_value() * 60
      }
    }
}

pub spec fn has_shared_prices(records: Records, day: Date) -> Bool {
  every it in records.shared_time {
    if has_ended(it.end, day) { has_price(records, it.work, it.beamline, it.start, it.end) }
  }
}

// However the odd minutes fall, the session's total fits in an Amount.
pub spec fn has_total(session: Session, records: Records, day: Date) -> Bool {
  every lines: List<Line> {
    if are_lines_for(lines, session, records, day) {
      lines.sum(line => line.amount.units) <= Int.max_value()
    }
  }
}

// Nothing that's over lacks a rate or costs too much to count.
pub spec fn can_be_costed(records: Records, day: Date) -> Bool {
  has_shared_prices(records, day) and every it in records.sessions {
    if has_ended(it.end, day) {
      has_price(records, :beam, it.beamline, it.start, it.end) and has_total(it, records, day)
    }
  }
}

// The minutes of one booking that some lines charge for.
pub spec fn minutes_charged(lines: [Line], booking: Name) -> Int {
  lines.sum(line => if line.booking == booking { Int(line.charged_minutes) } else { 0 })
}

pub spec fn minutes_on(bill: Bill?, booking: Name) -> Int {
  if bill is some(it) { minutes_charged(it.lines, booking) } else { 0 }
}

// Whether there's a bill, and its beam line charges for at least a minute.
pub spec fn has_beam(bill: Bill?) -> Bool {
  bill is some(it) and it.lines.size > 0 and it.lines[0].charged_minutes > 0
}

pub proof fn wholly_lost_means_no_minute_is_left(session: Session, records: Records) {
  claim is_wholly_lost(session, records)
    == (minutes_lost(records, session.beamline, session.start, session.end)
      == minutes_between(session.start, session.end))

  minutes = range_list(minute_of(session.start), minute_of(session.end))
  prove every minute in minute_of(session.start)..minute_of(session.end) {
    minutes[minute - minute_of(session.start)] == minute
  }
}

pub proof fn a_full_cost_has_sound_lines(
  full: Bill,
  session: Session,
  records: Records,
  day: Date,
) {
  require is_bill_for(full, session, records, day)

  claim has_sound_lines(full)

  prove every line in full.lines[1..] {
    every shared in records.shared_time {
      if shared.sessions.has(session.id) and is_share(line, shared, session.id, records) {
        line.charged_minutes <= line.booked_minutes - line.lost_minutes
      }
    }
  } by {
    a_share_is_within_the_whole(line, shared, session.id, records)
  }
}

proof fn a_share_is_within_the_whole(line: Line, shared: SharedTime, id: Name, records: Records) {
  claim if shared.sessions.has(id) and is_share(line, shared, id, records) {
    line.charged_minutes <= line.booked_minutes - line.lost_minutes
  }

  prove if shared.sessions.has(id) {
    minutes_booked_by(records, id)
      <= shared.sessions.sum(served => minutes_booked_by(records, served))
  }
}
