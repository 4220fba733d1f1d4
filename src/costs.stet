// The full cost of each session, whether or not its team has to pay it.
import time { Date }
import ./bill_rules { describes, has_ended, is_bill_for, is_priced }
import ./bills { Bill, Line }
import ./faults { minutes_down }
import ./periods { Period }
import ./rates { hourly_rate, price, table_in_force }
import ./records { BookedTime, Name, Records, Session, SharedTime, Work }
import ./shares

pub type CostError = no_rate(booking: Name) | too_large(booking: Name)

pub CostError is Shown {
  fn text(self) -> Text {
    match self {
      :no_rate(booking) => "no rate table is in force when {booking} starts"
      :too_large(booking) => "the cost of {booking} is too large to count"
    }
  }
}

// Time is only billed once it has been spent, and a day may be settled at its very start.
pub fn is_over(end: Moment, day: Date) -> Bool {
  claim result == has_ended(end, day)

  end <= day.start_of_day()
}

// Returns a bill for each session that's over by `day`, under its id. The records have to be valid.
pub fn full_costs(records: Records, day: Date) -> Map<Name, Bill> {
  proved require records.sessions.all_distinct(session => session.id)

  claim if succeeds {
    every session in records.sessions {
      result.has(session.id) == has_ended(session.end, day)
        and (if result.get(session.id) is some(bill) { is_bill_for(bill, session, records) })
    }
  }

  shares_by_session = apportion(records, day)
  var costs = Map<Name, Bill>()
  for at, session in records.sessions {
    invariant every later in records.sessions[at..] { not costs.has(later.id) }
    invariant every done in records.sessions[..at] {
      costs.has(done.id) == has_ended(done.end, day)
    }

    invariant every done in records.sessions[..at] {
      if costs.get(done.id) is some(bill) { is_bill_for(bill, done, records) }
    }

    if not is_over(session.end, day) { continue }
    var lines: List<Line> = [
      cost_of(records, session.id, :beam, session.beamline, session.start, session.end),
    ]
    if shares_by_session.get(session.id) is some(its_shares) { lines.extend(its_shares) }
    costs[session.id] =
      Bill.of(session.id, session.team, lines) else fail CostError.too_large(session.id)
  }

  costs
}

// Every session takes its share, so one that stays free never adds to another's bill. The sorts
// keep the order of the records from changing a bill, which would have it issued again.
fn apportion(records: Records, day: Date) -> Map<Name, List<Line>> {
  periods = Map.of(records.sessions, session => (session.id, session.period()))
  var shares_by_session = Map<Name, List<Line>>()
  for shared in records.shared_time.sorted_by(shared => (shared.start, shared.id[..])) {
    if not is_over(shared.end, day) { continue }
    served = shared.sessions.sorted_by(id => (periods[id].start, id[..]))
    whole = cost_of(records, shared.id, shared.work, shared.beamline, shared.start, shared.end)
    for i, share in shares.divide(whole, served.map(id => periods[id].minutes())) {
      shares_by_session.get_or_insert(served[i], []).push(share)
    }
  }

  shares_by_session
}

// Prices a whole booking, at the rate that's in force when it starts.
fn cost_of(
  records: Records,
  booking: Name,
  work: Work,
  beamline: Name,
  start: BookedTime,
  end: BookedTime,
) -> Line {
  require start < end

  claim if succeeds {
    describes(result, records, booking, work, beamline, start, end)
  }

  claim if succeeds {
    result.charged_minutes == result.booked_minutes - result.lost_minutes
  }

  claim if succeeds { is_priced(result) }

  rates = table_in_force(records.rate_tables, beamline, start) else fail CostError.no_rate(booking)
  per_hour = hourly_rate(rates, work)
  period = Period.covering(start, end)
  lost_minutes = minutes_down(records.faults, beamline, period)
  charged_minutes = period.minutes() - lost_minutes
  Line {
    booking,
    work,
    booked_minutes: period.minutes(),
    lost_minutes,
    charged_minutes,
    hourly_rate: per_hour,
    amount: price(charged_minutes, per_hour) else fail CostError.too_large(booking),
  }
}
