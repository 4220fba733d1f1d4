// A slow model of the billing, written from README.md and NOTES.md. It goes minute by minute, and
// uses the library's types but none of its rules.
import time { Date }
import ./bills { Bill, Line, Part }
import ./deadlines { Deadline }
import ./documents { Document, Invoice, Refund, RefundReason }
import ./promises { Withheld }
import ./records { Dataset, Money, RateTable, Records, Session, SharedTime, Work }
import ./statements { Assessment, Statement }

fn is_published(world: Records, dataset: Str, today: Date) -> Bool {
  world.publications.any(it => it.published_on <= today and it.datasets.any(id => id == dataset))
}

fn owed(world: Records, session: Session, today: Date) -> List<Dataset> {
  session.datasets.filter(it => it.is_required and not is_published(world, it.id, today))
}

fn is_private(dataset: Dataset, today: Date) -> Bool {
  dataset.kept_private_on is some(date) and date <= today
}

fn withheld(world: Records, session: Session, today: Date) -> List<Withheld> {
  owed(world, session, today)
    .filter(it => is_private(it, today) or it.deadline < today)
    .map(it => Withheld {
      dataset: it.id,
      breach: if is_private(it, today) { :kept_private } else { :deadline_missed },
    })
}

fn deadlines(world: Records, today: Date) -> List<Deadline> {
  world.sessions
    .flat_map(
      session => owed(world, session, today)
        .filter(it => today <= it.deadline and not is_private(it, today))
        .map(it => Deadline {
          date: it.deadline,
          days_left: (it.deadline.start_of_day() - today.start_of_day()).seconds() / 86_400,
          team: session.team,
          session: session.id,
          dataset: it.id,
        })
    )
    .sorted_by(it => it.date)
}

pub fn has_bookings(world: Records, beamline: Str) -> Bool {
  world.sessions.any(it => it.beamline == beamline)
    or world.shared_time.any(it => it.beamline == beamline)
}

// Whether a booking's last minute was on an earlier day.
fn has_ended(end: Moment, today: Date) -> Bool { time.date(end - 1m) < today }

// Whether the minute that starts `now` is lost.
fn is_down(world: Records, beamline: Str, now: Moment) -> Bool {
  world.faults.any(it => {
    it.cause == :facility
      and (it.beamline is none or it.beamline == beamline)
      and max(it.start, now) < min(it.end, now + 1m)
  })
}

fn rates_at(world: Records, beamline: Str, start: Moment) -> RateTable {
  tables = world.rate_tables.sorted_by(it => it.from)
  tables.last_where(it => it.beamline == beamline and it.from <= start)
    else panic("each beamline has rates from the start")
}

// Returns the line for a whole booking, as if one session paid for all of it.
fn whole_line(
  world: Records,
  id: Str,
  work: Work,
  beamline: Str,
  start: Moment,
  end: Moment,
) -> Line {
  var booked = 0, lost = 0, now = start
  while now < end {
    booked += 1
    if is_down(world, beamline, now) { lost += 1 }
    now += 1m
  }

  rates = rates_at(world, beamline, start)
  unpriced = Line {
    booking: id,
    work,
    booked_minutes: booked,
    lost_minutes: lost,
    charged_minutes: 0,
    hourly_rate: [rates.beam, rates.setup, rates.calibration][Int(work)],
    amount: 0,
  }

  charging(unpriced, booked - lost)
}

fn charging(line: Line, minutes: Size) -> Line {
  Line {
    ..line,
    charged_minutes: minutes,
    amount: Money.units(minutes * line.hourly_rate.units / 60),
  }
}

// Deals the minutes one at a time, each to the session that's furthest below its exact share.
fn share_of(world: Records, shared: SharedTime, session: Session) -> Line {
  whole = whole_line(world, shared.id, shared.work, shared.beamline, shared.start, shared.end)
  served = world.sessions.filter(it => shared.sessions.has(it.id))
  weights = served.map(it => (it.end - it.start).seconds())
  var dealt = List.filled(served.size, 0)
  for _ in 0..whole.charged_minutes {
    turns = List.filled_by(
      served.size,
      i => (
        dealt[i] * weights.sum() - whole.charged_minutes * weights[i],
        served[i].start,
        served[i].id,
      ),
    )

    dealt[turns.find_min_by(turn => turn) else panic("some session is served")] += 1
  }

  charging(whole, dealt[served.find(session) else panic("this session is served")])
}

fn bill_of(world: Records, session: Session, today: Date) -> Bill? {
  if not has_ended(session.end, today) { return none }
  beam = whole_line(world, session.id, :beam, session.beamline, session.start, session.end)
  is_wholly_lost = beam.lost_minutes == beam.booked_minutes
  var lines: List<Line> = [beam]
  for shared in world.shared_time.sorted_by(it => it.id[..]).sorted_by(it => it.start) {
    if not is_wholly_lost and has_ended(shared.end, today) and shared.sessions.has(session.id) {
      lines.push(share_of(world, shared, session))
    }
  }

  Bill.of(session.id, session.team, lines) else panic("the model's bills are small")
}

fn minutes_of(session: Session) -> List<Moment> {
  List.filled_by((session.end - session.start).seconds() / 60, i => session.start + 1m * i)
}

// `now` is one of the minutes of the dataset's session.
fn is_shot(dataset: Dataset, now: Moment) -> Bool {
  stretches = dataset.taken else return true
  stretches.any(it => it.start <= now < it.end)
}

pub fn is_dataset_lost(world: Records, session: Session, dataset: Dataset) -> Bool {
  minutes_of(session).all(now => is_down(world, session.beamline, now) or not is_shot(dataset, now))
}

fn bill_due(world: Records, session: Session, today: Date) -> Bill? {
  full = try bill_of(world, session, today)
  named = withheld(world, session, today).map(it => it.dataset)
  counted =
    session.datasets.filter(it => named.has(it.id) and not is_dataset_lost(world, session, it))
  as_required = session.datasets.filter(it => {
    it.is_required or (is_published(world, it.id, today) and it.taken is not none)
  })

  var taken = 0, kept = 0, kept_left = 0, spare_left = 0
  for now in minutes_of(session) {
    is_left = not is_down(world, session.beamline, now)
    if as_required.any(it => is_shot(it, now)) { taken += 1 } else if is_left { spare_left += 1 }

    if counted.any(it => is_shot(it, now)) {
      kept += 1
      if is_left { kept_left += 1 }
    }
  }

  if kept == 0 { return none }
  var beam = kept_left + spare_left * kept / taken
  var raised_by: Int? = none
  if rates_at(world, session.beamline, session.start).minimum_minutes is some(minimum) {
    left = minutes_of(session).count(now => not is_down(world, session.beamline, now))
    while beam < minimum and beam < left {
      beam += 1
      raised_by = minimum
    }
  }

  var lines: List<Line> = [charging(full.lines[0], beam)]
  for share in full.lines[1..] {
    lines.push(charging(share, share.charged_minutes * kept / taken))
  }

  if lines.all(line => line.amount == 0) { return none }
  part = if kept < taken { Part { withheld_minutes: kept, taken_minutes: taken } } else { none }
  Bill.of(session.id, session.team, lines, part, raised_by)
    else panic("the model's bills are small")
}

fn is_partly_published(world: Records, session: Session, invoice: Invoice, today: Date) -> Bool {
  named = withheld(world, session, today).map(it => it.dataset)
  still_withheld = session.datasets.filter(it => named.has(it.id))
  now_published = session.datasets.filter(it => {
    invoice.withheld.any(each => each.dataset == it.id) and is_published(world, it.id, today)
  })

  minutes_of(session).any(now => {
    now_published.any(it => is_shot(it, now)) and not still_withheld.any(it => is_shot(it, now))
  })
}

// What a team should have been invoiced by now, less its refunds.
pub fn cents_due(world: Records, team: Str, today: Date) -> Int {
  world.sessions
    .filter(it => it.team == team)
    .filter_map(it => bill_due(world, it, today))
    .sum(bill => bill.lines.sum(line => line.amount.units))
}

pub data Model { documents: List<Document> = [] }

// Returns the session's invoice that no refund names.
fn Model.unrefunded(self, session: Session) -> Invoice? {
  for document in @documents {
    if document is :invoice(it) and it.bill.session == session.id {
      if not @documents.any(other => other is :refund(refund) and refund.invoice == it.number) {
        return it
      }
    }
  }

  none
}

fn Model.settle_session(edit self, world: Records, session: Session, today: Date) -> Assessment {
  breaches = withheld(world, session, today)
  cost = bill_of(world, session, today)
  due = bill_due(world, session, today)
  is_free = breaches.is_empty()

  if @unrefunded(session) is some(it) and due != it.bill {
    reason: RefundReason = if not is_free {
      if is_partly_published(world, session, it, today) { :partly_published } else { :corrected }
    } else if it.withheld.any(named => is_published(world, named.dataset, today)) {
      :published
    } else {
      :waived
    }

    number = @documents.size + 1
    @documents.push(:refund(Refund {
      number,
      date: today,
      invoice: it.number,
      reason,
      bill: it.bill,
    }))
  }

  if @unrefunded(session) is none and due is some(bill) {
    number = @documents.size + 1
    @documents.push(:invoice(Invoice { number, date: today, withheld: breaches, bill }))
  }

  Assessment {
    session: session.id,
    team: session.team,
    verdict: if cost is none { :not_over } else if is_free { :free } else { :chargeable },
    withheld: breaches,
    full_cost: cost?.total,
    charge: cost.map(_ => @unrefunded(session)?.bill.total else 0),
  }
}

pub fn Model.settle(edit self, world: Records, today: Date) -> Statement {
  first_new = @documents.size
  sessions = world.sessions.map(session => @settle_session(world, session, today))
  Statement {
    date: today,
    sessions,
    issued: copy @documents[first_new..],
    deadlines: deadlines(world, today),
  }
}
