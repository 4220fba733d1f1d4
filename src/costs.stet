// The full cost of each session, whether or not its team has to pay it.
part proofs/costs

import time { Date }
import ./beamlines { Beamline, are_beamlines_of, beamlines_in }
import ./bill_rules {
  are_shares, can_be_costed, describes, has_beam, has_ended, has_price, has_shared_prices,
  is_bill_for, is_priced, is_rate_at, is_share, minutes_lost, minutes_booked_by, minutes_charged,
  minutes_on, minutes_to_share, wholly_lost_means_no_minute_is_left,
}
import ./bills { Bill, Line }
import ./periods { Period }
import ./rates { hourly_rate, price }
import ./record_rules { can_be_apportioned, lists_sessions_once }
import ./records { BookedTime, Name, Publication, Records, Session, SharedTime, Work }
import ./shares

pub type CostError = no_rate(booking: Name) | too_large(booking: Name)

pub CostError is Shown {
  fn text(self) -> Text {
    match self {
      :no_rate(booking) => "no rate table is in force when {booking} starts"
      :too_large(booking) => "the cost of {booking} is too large to count"
    }
  }
}

// Time is only billed once it has been spent, and a day may be settled at its very start.
pub fn is_over(end: Moment, day: Date) -> Bool {
  claim result == has_ended(end, day)

  end <= day.start_of_day()
}

// Returns a bill for each session that's over by `day`, under its id. The records have to be valid.
pub fn full_costs(records: Records, day: Date) -> Map<Name, Bill> {
  proved require can_be_apportioned(records)

  claim if fails { not can_be_costed(records, day) }
  claim if succeeds {
    every session in records.sessions {
      result.has(session.id) == has_ended(session.end, day)
        and (if result.get(session.id) is some(bill) { is_bill_for(bill, session, records, day) })
    }
  }

  // The bills of the sessions that were served have all of the minutes between them, apart from
  // the shares of sessions that aren't over or are wholly lost.
  claim if succeeds {
    every shared in records.shared_time {
      billed = shared.sessions.sum(id => minutes_on(result.get(id), shared.id))
      billed <= minutes_to_share(records, shared)
        and if has_ended(shared.end, day) and shared.sessions.all(id => has_beam(result.get(id))) {
          billed == minutes_to_share(records, shared)
        }
    }
  }

  beamlines = beamlines_in(records)
  shares_by_session = apportion(records, beamlines, day)
  var costs = Map<Name, Bill>()
  for at, session in records.sessions {
    invariant every later in records.sessions[at..] { not costs.has(later.id) }
    invariant every id, bill in costs {
      every shared in records.shared_time {
        minutes_charged(bill.lines, shared.id)
          == if has_beam(bill) {
            minutes_charged(lines_of(shares_by_session, id), shared.id)
          } else {
            0
          }
      }
    }

    if not is_over(session.end, day) { continue }
    beam =
      cost_of(records, beamlines, session.id, :beam, session.beamline, session.start, session.end)
    var lines: List<Line> = [beam]

    // The shares of a session that's wholly lost stay with the facility.
    if beam.charged_minutes > 0 and shares_by_session.get(session.id) is some(its_shares) {
      lines.extend(its_shares)
    }

    proof wholly_lost_means_no_minute_is_left(session, records)
    prove beam.charged_minutes == 0 or lines[1..] == lines_of(shares_by_session, session.id)
    costs[session.id] =
      Bill.of(session.id, session.team, lines) else fail CostError.too_large(session.id)
  }

  prove every shared in records.shared_time {
    billed = shared.sessions.sum(id => minutes_on(costs.get(id), shared.id))
    billed <= minutes_handed_out(shares_by_session, shared)
      and if shared.sessions.all(id => has_beam(costs.get(id))) {
        billed == minutes_handed_out(shares_by_session, shared)
      }
  }

  costs
}

spec fn lines_of(shares_by_session: Map<Name, List<Line>>, id: Name) -> List<Line> {
  shares_by_session.get(id) else []
}

spec fn minutes_handed_out(shares_by_session: Map<Name, List<Line>>, shared: SharedTime) -> Int {
  shared.sessions.sum(id => minutes_charged(lines_of(shares_by_session, id), shared.id))
}

// Every session takes its share, so one that's free or lost never adds to another's bill. The sorts
// keep the order of the records from changing a bill, which would have it issued again.
fn apportion(records: Records, beamlines: Map<Name, Beamline>, day: Date) -> Map<Name, List<Line>> {
  proved require can_be_apportioned(records), are_beamlines_of(beamlines, records)

  claim if fails { not has_shared_prices(records, day) }
  claim if succeeds {
    every id: Name {
      are_shares(lines_of(result, id), records.shared_time, id, records, day)
    }
  }

  claim if succeeds {
    every shared in records.shared_time {
      minutes_handed_out(result, shared)
        == if has_ended(shared.end, day) { minutes_to_share(records, shared) } else { 0 }
    }
  }

  periods = periods_by_id(records)
  in_order = records.shared_time.sorted_by(shared => (shared.start, shared.id[..]))
  prove in_order.all_distinct(it => it.id)
  var shares_by_session = Map<Name, List<Line>>()
  for at, shared in in_order {
    invariant every id: Name {
      are_shares(lines_of(shares_by_session, id), in_order[..at], id, records, day)
    }

    invariant every i, it in in_order {
      minutes_handed_out(shares_by_session, it)
        == if i < at and has_ended(it.end, day) { minutes_to_share(records, it) } else { 0 }
    }

    if not is_over(shared.end, day) { continue }
    served = shared.sessions.sorted_by(id => (periods[id].start, id[..]))
    lines = shares_of(records, beamlines, shared, served, periods)
    spec before = shares_by_session
    hand_out(edit shares_by_session, served, lines)
    proof only_its_minutes_grow(before, shares_by_session, shared, served, lines)
  }

  shares_by_session
}

spec fn are_periods_of(periods: Map<Name, Period>, records: Records) -> Bool {
  every session in records.sessions {
    periods.get(session.id) is some(period)
      and period.end - period.start == minutes_booked_by(records, session.id)
  }
}

fn periods_by_id(records: Records) -> Map<Name, Period> {
  proved require records.sessions.all_distinct(session => session.id)

  claim are_periods_of(result, records)

  Map.of(records.sessions, session => (session.id, session.period()))
}

// Returns a share for each of `served`, which are the shared time's sessions in some order.
fn shares_of(
  records: Records,
  beamlines: Map<Name, Beamline>,
  shared: SharedTime,
  served: [Name],
  periods: Map<Name, Period>,
) -> List<Line> {
  proved require lists_sessions_once(shared, records), is_permutation(served, shared.sessions)
  proved require are_periods_of(periods, records), are_beamlines_of(beamlines, records)

  claim if fails {
    not has_price(records, shared.work, shared.beamline, shared.start, shared.end)
  }

  claim if succeeds { result.size == served.size }
  claim if succeeds {
    every i, share in result { is_share(share, shared, served[i], records) }
  }

  claim if succeeds {
    result.sum(share => share.charged_minutes) == minutes_to_share(records, shared)
  }

  whole =
    cost_of(records, beamlines, shared.id, shared.work, shared.beamline, shared.start, shared.end)
  weights = served.map(id => periods[id].minutes())
  prove every i, id in served { weights[i] == minutes_booked_by(records, id) }
  prove weights.sum() == served.sum(id => minutes_booked_by(records, id))
  shares.divide(whole, weights)
}

fn hand_out(edit shares_by_session: Map<Name, List<Line>>, served: [Name], lines: [Line]) {
  proved require served.all_distinct(id => id), lines.size == served.size

  claim every i, id in served {
    lines_of(shares_by_session, id) == lines_of(old shares_by_session, id) + [lines[i]]
  }

  claim every id: Name {
    served.has(id) or lines_of(shares_by_session, id) == lines_of(old shares_by_session, id)
  }

  for at, line in lines {
    invariant every i in 0..at {
      lines_of(shares_by_session, served[i])
        == lines_of(old shares_by_session, served[i]) + [lines[i]]
    }

    invariant every id: Name {
      served[..at].has(id) or lines_of(shares_by_session, id) == lines_of(old shares_by_session, id)
    }

    shares_by_session.get_or_insert(served[at], []).push(line)
  }
}

// Prices a whole booking, at the rate that's in force when it starts.
fn cost_of(
  records: Records,
  beamlines: Map<Name, Beamline>,
  booking: Name,
  work: Work,
  beamline: Name,
  start: BookedTime,
  end: BookedTime,
) -> Line {
  require start < end
  proved require are_beamlines_of(beamlines, records)

  claim if fails { not has_price(records, work, beamline, start, end) }
  claim if succeeds {
    describes(result, records, booking, work, beamline, start, end)
  }

  claim if succeeds {
    result.charged_minutes == result.booked_minutes - result.lost_minutes
  }

  claim if succeeds { is_priced(result) }

  its_beamline = beamlines.get(beamline) else fail CostError.no_rate(booking)
  rates = its_beamline.rates.in_force(start) else fail CostError.no_rate(booking)
  per_hour = hourly_rate(rates, work)
  prove is_rate_at(per_hour, records, work, beamline, start)
  period = Period.covering(start, end)
  lost_minutes = period.minutes_in(its_beamline.outages)
  prove lost_minutes == minutes_lost(records, beamline, start, end)
  charged_minutes = period.minutes() - lost_minutes
  Line {
    booking,
    work,
    booked_minutes: period.minutes(),
    lost_minutes,
    charged_minutes,
    hourly_rate: per_hour,
    amount: price(charged_minutes, per_hour) else fail CostError.too_large(booking),
  }
}
