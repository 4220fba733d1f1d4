// What follows from the rules for a charge: its bounds, that a minimum never lowers it, and
// that publishing never raises it.
part of charge_rules

// The tally could be that of the session with this full cost.
pub spec fn fits(tally: Tally, full: Bill) -> Bool {
  0 <= tally.withheld_left <= tally.withheld <= tally.taken
    and 0 <= tally.spare_left
    and full.part is none
    and full.minimum_minutes is none
    and every line in full.lines {
      is_priced(line)
        and if line.work == :beam {
          left = tally.withheld_left + tally.spare_left
          left <= line.charged_minutes
            and (tally.withheld < tally.taken or left == line.charged_minutes)
        }
    }
}

pub proof fn tally_fits(
  full: Bill,
  session: Session,
  records: Records,
  published: Set<Name>,
  day: Date,
) {
  require is_bill_for(full, session, records, day)

  claim fits(tally_of(session, records.faults, published, day), full)

  tally_adds_up(session, records, published, day)
  prove every line in full.lines[1..] { is_priced(line) and line.work != :beam }
}

proof fn tally_adds_up(session: Session, records: Records, published: Set<Name>, day: Date) {
  spec tally = tally_of(session, records.faults, published, day)
  spec left = minutes_between(session.start, session.end)
    - minutes_lost(records, session.beamline, session.start, session.end)

  claim 0 <= tally.withheld_left <= tally.withheld <= tally.taken and 0 <= tally.spare_left
  claim tally.withheld_left + tally.spare_left <= left
  claim left - tally.withheld_left - tally.spare_left <= tally.taken - tally.withheld

  prove every minute: Int {
    if is_withheld_minute(minute, session, records.faults, published, day) {
      is_taken_minute(minute, session, published)
    }
  }
}

pub proof fn due_is_within_full(full: Bill, tally: Tally, minimum: Int) {
  require fits(tally, full)

  claim every line in full.lines {
    0 <= minutes_due(line, tally, minimum) <= line.charged_minutes
  }

  claim 0 <= cents_due(full, tally, minimum) <= full.total.units
  claim if tally.withheld == 0 { cents_due(full, tally, minimum) == 0 }
  claim if tally.withheld == tally.taken > 0 {
    is_part_of(full, full, tally, minimum) and cents_due(full, tally, minimum) == full.total.units
  }
}

// A minimum of zero is none at all: it raises no line, so no bill shows it.
pub proof fn a_minimum_never_lowers_a_charge(full: Bill, tally: Tally, minimum: Int) {
  require fits(tally, full)

  claim every line in full.lines { not is_raised(line, tally, 0) }
  claim cents_due(full, tally, minimum) >= cents_due(full, tally, 0)
}

pub proof fn part_totals_what_is_due(bill: Bill, full: Bill, tally: Tally, minimum: Int) {
  require is_part_of(bill, full, tally, minimum)

  claim bill.total.units == cents_due(full, tally, minimum)
}

// Only one bill is right, so an invoice that has it is never replaced.
pub proof fn only_one_bill_is_due(a: Bill?, b: Bill?, cost: Bill?, tally: Tally, minimum: Int) {
  require if cost is some(full) { fits(tally, full) }

  claim if is_due(a, cost, tally, minimum) and is_due(b, cost, tally, minimum) { a == b }
}

pub proof fn a_kept_promise_withholds_nothing(
  session: Session,
  faults: [Fault],
  published: Set<Name>,
  day: Date,
) {
  claim if keeps_promise(session, published, day) {
    tally_of(session, faults, published, day).withheld == 0
  }
}

pub proof fn published_minutes_are_free(
  session: Session,
  faults: [Fault],
  published: Set<Name>,
  day: Date,
) {
  spec tally = tally_of(session, faults, published, day)
  claim tally.withheld_left + tally.spare_left
    <= minutes_unpublished(session, faults, published, day)

  prove every minute: Int {
    if is_published_minute(minute, session, published)
        or is_withheld_minute(minute, session, faults, published, day) {
      is_taken_minute(minute, session, published)
    }
  }
}

pub proof fn withholding_everything_is_the_whole(
  session: Session,
  faults: [Fault],
  published: Set<Name>,
  day: Date,
) {
  require has_stretches_inside(session)

  spec tally = tally_of(session, faults, published, day)
  claim if withholds_everything(session, faults, published, day) {
    tally.withheld == tally.taken > 0
  }

  if withholds_everything(session, faults, published, day)
      and session.datasets.first_where(it => it.is_required) is some(dataset) {
    first =
      minute_of(if dataset.taken is some(stretches) { stretches[0].start } else { session.start })
    prove was_taken_in(first, dataset, session)
    minutes = range_list(minute_of(session.start), minute_of(session.end))
    prove minutes[first - minute_of(session.start)] == first
    prove every minute: Int {
      is_withheld_minute(minute, session, faults, published, day)
        == is_taken_minute(minute, session, published)
    }
  }
}

pub proof fn untimed_data_is_the_whole(
  session: Session,
  records: Records,
  published: Set<Name>,
  day: Date,
) {
  spec tally = tally_of(session, records.faults, published, day)
  claim if session.datasets.all(it => it.taken is none)
      and not keeps_promise(session, published, day)
      and not is_wholly_lost(session, records) {
    tally.withheld == tally.taken > 0
  }
}

// Whatever the full cost and the minimum are, publishing more never raises what's due of it.
pub proof fn publishing_never_raises_a_charge(
  full: Bill,
  session: Session,
  faults: [Fault],
  minimum: Int,
  before: Set<Name>,
  after: Set<Name>,
  day: Date,
) {
  require every dataset in before { after.has(dataset) }

  spec was = tally_of(session, faults, before, day)
  spec now = tally_of(session, faults, after, day)
  claim cents_due(full, now, minimum) <= cents_due(full, was, minimum)

  prove every minute: Int {
    if is_withheld_minute(minute, session, faults, after, day) {
      is_withheld_minute(minute, session, faults, before, day)
    }
  }

  prove every minute: Int {
    if is_taken_minute(minute, session, before) { is_taken_minute(minute, session, after) }
  }

  prove every minute: Int {
    if is_withheld_minute(minute, session, faults, before, day) {
      is_taken_minute(minute, session, before)
    }
  }

  prove 0 <= now.withheld <= was.withheld and 0 <= now.withheld_left <= was.withheld_left
  prove every line in full.lines {
    cents_for(minutes_due(line, now, minimum), line)
      <= cents_for(minutes_due(line, was, minimum), line)
  } by {
    a_smaller_part_is_no_more(now.spare_left, was.spare_left, now, was)
    a_smaller_part_is_no_more(line.charged_minutes, line.charged_minutes, now, was)
  }
}

proof fn a_smaller_part_is_no_more(fewer: Int, more: Int, now: Tally, was: Tally) {
  require 0 <= fewer <= more, 0 <= now.withheld <= was.withheld <= was.taken <= now.taken

  claim 0 <= part_due(fewer, now) <= part_due(more, was)
}
