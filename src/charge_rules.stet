// What a right charge is, for the claims on charges and billing. It goes minute by minute through
// the records, and calls none of the code that it judges.
part proofs/charge_rules

import time { Date }
import ./bill_rules {
  is_bill_for, is_in_force, is_priced, is_wholly_lost, minute_of, minutes_between, minutes_lost,
}
import ./bills { Bill, Line }
import ./faults { is_down }
import ./promises { Withheld, is_breach, keeps_promise }
import ./record_rules { has_stretches_inside }
import ./records { Dataset, Fault, Name, RateTable, Records, Session }

pub spec fn was_taken_in(minute: Int, dataset: Dataset, session: Session) -> Bool {
  if dataset.taken is some(stretches) {
    any it in stretches { minute_of(it.start) <= minute < minute_of(it.end) }
  } else {
    minute_of(session.start) <= minute < minute_of(session.end)
  }
}

// The facility's faults took the dataset's every minute.
pub spec fn is_dataset_lost(dataset: Dataset, session: Session, faults: [Fault]) -> Bool {
  every minute: Int {
    if was_taken_in(minute, dataset, session) { is_down(faults, session.beamline, minute) }
  }
}

pub spec fn is_dataset_withheld(dataset: Dataset, published: Set<Name>, day: Date) -> Bool {
  is_breach(:kept_private, dataset, published, day)
    or is_breach(:deadline_missed, dataset, published, day)
}

// The dataset says when it was taken, and has been published.
spec fn is_published_with_times(dataset: Dataset, published: Set<Name>) -> Bool {
  dataset.taken is not none and published.has(dataset.id)
}

// The session has required data, all of which is withheld and none of which is wholly lost. It has
// published no other data that says when it was taken.
pub spec fn withholds_everything(
  session: Session,
  faults: [Fault],
  published: Set<Name>,
  day: Date,
) -> Bool {
  session.datasets.any(it => it.is_required) and every it in session.datasets {
    if it.is_required {
      is_dataset_withheld(it, published, day) and not is_dataset_lost(it, session, faults)
    } else {
      not is_published_with_times(it, published)
    }
  }
}

pub spec fn is_taken_minute(minute: Int, session: Session, published: Set<Name>) -> Bool {
  any it in session.datasets {
    (it.is_required or is_published_with_times(it, published)) and was_taken_in(minute, it, session)
  }
}

pub spec fn is_withheld_minute(
  minute: Int,
  session: Session,
  faults: [Fault],
  published: Set<Name>,
  day: Date,
) -> Bool {
  any it in session.datasets {
    is_dataset_withheld(it, published, day)
      and not is_dataset_lost(it, session, faults)
      and was_taken_in(minute, it, session)
  }
}

// The session's minutes that weren't lost, less those in which published data says that it was
// taken and no withheld data was. It doesn't ask whether the published data was required.
pub spec fn minutes_unpublished(
  session: Session,
  faults: [Fault],
  published: Set<Name>,
  day: Date,
) -> Int {
  range_list(minute_of(session.start), minute_of(session.end)).count(minute => {
    not is_down(faults, session.beamline, minute)
      and (not is_published_minute(minute, session, published)
        or is_withheld_minute(minute, session, faults, published, day))
  })
}

spec fn is_published_minute(minute: Int, session: Session, published: Set<Name>) -> Bool {
  any it in session.datasets {
    published.has(it.id) and it.taken is not none and was_taken_in(minute, it, session)
  }
}

// A session's minutes of each kind. Those that are left are the ones that weren't lost.
pub spec data Tally { taken: Int, withheld: Int, withheld_left: Int, spare_left: Int }

pub spec fn tally_of(session: Session, faults: [Fault], published: Set<Name>, day: Date) -> Tally {
  minutes = range_list(minute_of(session.start), minute_of(session.end))
  Tally {
    taken: minutes.count(it => is_taken_minute(it, session, published)),
    withheld: minutes.count(it => is_withheld_minute(it, session, faults, published, day)),
    withheld_left: minutes.count(it => {
      is_withheld_minute(it, session, faults, published, day)
        and not is_down(faults, session.beamline, it)
    }),
    spare_left: minutes.count(it => {
      not is_taken_minute(it, session, published) and not is_down(faults, session.beamline, it)
    }),
  }
}

// The session's part of some minutes, rounded down.
pub spec fn part_due(minutes: Int, tally: Tally) -> Int {
  if tally.taken > 0 { minutes * tally.withheld / tally.taken } else { 0 }
}

// The minimum of the table that prices the session's beam time, or zero if that has none.
pub spec fn minimum_of(session: Session, tables: [RateTable]) -> Int {
  rates =
    tables.first_where(it => is_in_force(it, tables, session.beamline, session.start)) else return 0
  rates.minimum_minutes else 0
}

// The minutes to pay for, of a line of the session's full cost, if there's no minimum.
pub spec fn usual_minutes(line: Line, tally: Tally) -> Int {
  if line.work == :beam {
    tally.withheld_left + part_due(tally.spare_left, tally)
  } else {
    part_due(line.charged_minutes, tally)
  }
}

// It's the beam line of a session with withheld minutes, and would charge fewer than both the
// minimum and the minutes that weren't lost.
pub spec fn is_raised(line: Line, tally: Tally, minimum: Int) -> Bool {
  line.work == :beam
    and tally.withheld > 0
    and usual_minutes(line, tally) < minimum
    and usual_minutes(line, tally) < line.charged_minutes
}

pub spec fn minutes_due(line: Line, tally: Tally, minimum: Int) -> Int {
  if is_raised(line, tally, minimum) {
    min(minimum, line.charged_minutes)
  } else {
    usual_minutes(line, tally)
  }
}

pub spec fn cents_for(minutes: Int, line: Line) -> Int { minutes * line.hourly_rate.units / 60 }

pub spec fn cents_due(full: Bill, tally: Tally, minimum: Int) -> Int {
  full.lines.sum(line => cents_for(minutes_due(line, tally, minimum), line))
}

// The line differs from that of the full cost only in its minutes and their price.
pub spec fn is_cut_from(line: Line, full: Line, minutes: Int) -> Bool {
  line.charged_minutes == minutes
    and line.amount.units == cents_for(minutes, full)
    and full == Line { ..line, charged_minutes: full.charged_minutes, amount: full.amount }
}

// The bill has what's due of each line of the full cost. It shows its part unless that's the whole,
// and its minimum just if that raised it.
pub spec fn is_part_of(bill: Bill, full: Bill, tally: Tally, minimum: Int) -> Bool {
  bill.session == full.session
    and bill.team == full.team
    and bill.lines.size == full.lines.size
    and (every i, line in full.lines {
      is_cut_from(bill.lines[i], line, minutes_due(line, tally, minimum))
    })
    and (bill.minimum_minutes is not none) == full.lines.any(it => is_raised(it, tally, minimum))
    and (if bill.minimum_minutes is some(shown) { shown == minimum })
    and if bill.part is some(part) {
      part.withheld_minutes == tally.withheld and part.taken_minutes == tally.taken
    } else {
      tally.withheld == tally.taken
    }
}

// There's a bill exactly when there's something to pay, and it's the right one. `cost` is the
// session's full cost, if it's over.
pub spec fn is_due(due: Bill?, cost: Bill?, tally: Tally, minimum: Int) -> Bool {
  if cost is some(full) and cents_due(full, tally, minimum) > 0 {
    due is some(bill) and is_part_of(bill, full, tally, minimum)
  } else {
    due is none
  }
}

// One of the named datasets has been published, and has a minute in which nothing that's now
// withheld was taken, whether or not that's lost.
pub spec fn has_freed_minute(
  named: [Withheld],
  session: Session,
  published: Set<Name>,
  day: Date,
) -> Bool {
  any dataset in session.datasets {
    named.any(it => it.dataset == dataset.id) and published.has(dataset.id) and any minute: Int {
      was_taken_in(minute, dataset, session) and not any it in session.datasets {
        is_dataset_withheld(it, published, day) and was_taken_in(minute, it, session)
      }
    }
  }
}
