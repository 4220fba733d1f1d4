// The part of a session's full cost that its team has to pay, for the data that it withholds.
part proofs/charges

import time { Date }
import ./beamlines { Beamline }
import ./bill_rules { is_bill_for, minute_of }
import ./bills { Bill, Line, Part }
import ./charge_rules {
  Tally, due_is_within_full, has_freed_minute, is_cut_from, is_due, is_part_of, is_taken_minute,
  is_withheld_minute, minimum_of, part_totals_what_is_due, tally_fits, tally_of, was_taken_in,
}
import ./faults { are_outages_on }
import ./periods { MinuteSet, Period, is_in }
import ./promises { Withheld, is_withheld }
import ./rates { is_history_of, price }
import ./records { Dataset, Fault, Minutes, Name, Records, Session }

// `full` is the session's full cost. Returns none if there's nothing to pay.
pub fn bill_due(
  records: Records,
  full: Bill,
  session: Session,
  beamline: Beamline,
  published: Set<Name>,
  day: Date,
) -> Bill? {
  proved require is_bill_for(full, session, records, day)
  proved require are_outages_on(beamline.outages, records.faults, session.beamline)
  proved require is_history_of(beamline.rates, records.rate_tables, session.beamline)
  proved require records.rate_tables.all_distinct(rates => (rates.beamline, rates.from))

  spec tally = tally_of(session, records.faults, published, day)
  spec minimum = minimum_of(session, records.rate_tables)
  claim is_due(result, full, tally, minimum)

  proof tally_fits(full, session, records, published, day)
  proof due_is_within_full(full, tally, minimum)
  booked = session.period()
  outages = beamline.outages
  withheld = minutes_of(session, it => {
    is_withheld(it, published, day) and not is_covered(it, session, outages)
  })

  // Other data counts once it's published, or its minutes would be spare and be charged in part.
  taken =
    minutes_of(session, it => it.is_required or (it.taken is not none and published.has(it.id)))
  proof counts_give_the_tally(session, records.faults, published, day, withheld, taken, outages)

  withheld_minutes = booked.minutes_in(withheld)
  taken_minutes = booked.minutes_in(taken)
  if withheld_minutes == 0 or full.total == 0 { return none }
  if withheld_minutes == taken_minutes { return full }

  withheld_left = booked.minutes_in_either(withheld, outages) - booked.minutes_in(outages)
  spare_left = booked.minutes() - booked.minutes_in_either(taken, outages)
  rates = beamline.rates.in_force(session.start) else panic("a session with a full cost has rates")
  prove (rates.minimum_minutes else 0) == minimum
  part = Part { withheld_minutes, taken_minutes }
  bill = part_of_bill(full, part, withheld_left, spare_left, rates.minimum_minutes else 0)
  proof part_totals_what_is_due(bill, full, tally, minimum)
  if bill.total > 0 { bill } else { none }
}

// `withheld_left` and `spare_left` are the session's minutes of each kind that weren't lost.
fn part_of_bill(
  full: Bill,
  part: Part,
  withheld_left: Size,
  spare_left: Size,
  minimum: Minutes,
) -> Bill {
  proved require full.lines.size > 0,
    every i, line in full.lines { (line.work == :beam) == (i == 0) }

  spec tally = Tally {
    taken: part.taken_minutes,
    withheld: part.withheld_minutes,
    withheld_left,
    spare_left,
  }

  claim is_part_of(result, full, tally, minimum)

  beam_minutes = withheld_left + part_of(spare_left, part)

  // Not even a minimum charges for minutes that were lost, or that the session never booked.
  least = min(minimum, full.lines[0].charged_minutes)
  lines = full.lines.map(line => if line.work == :beam {
    cut_to(line, max(beam_minutes, least))
  } else {
    cut_to(line, part_of(line.charged_minutes, part))
  })

  shown_minimum = if beam_minutes < least { minimum } else { none }
  Bill.of(full.session, full.team, lines, part, shown_minimum)
    else panic("a part costs no more than the whole")
}

// Rounds down to a minute.
fn part_of(minutes: Size, part: Part) -> Size {
  claim result == minutes * part.withheld_minutes / part.taken_minutes

  minutes.mul_div(part.withheld_minutes, part.taken_minutes, :floor) else never
}

fn cut_to(line: Line, minutes: Size) -> Line {
  claim is_cut_from(result, line, minutes)

  amount = price(minutes, line.hourly_rate) else panic("a part costs no more than the whole")
  Line { ..line, charged_minutes: minutes, amount }
}

// Whether one of the `named` datasets has been published, and was taken in a minute in which none
// that's now withheld was. Here a dataset that's wholly lost counts too.
pub fn is_partly_published(
  named: [Withheld],
  session: Session,
  published: Set<Name>,
  day: Date,
) -> Bool {
  claim result == has_freed_minute(named, session, published, day)

  ids = Set.of(named.map(it => it.dataset))
  withheld = minutes_of(session, it => is_withheld(it, published, day))
  session.datasets.any(it => {
    ids.has(it.id) and published.has(it.id) and not is_covered(it, session, withheld)
  })
}

// Returns the minutes in which any of the chosen datasets was taken.
fn minutes_of(session: Session, is_chosen: pure fn(Dataset) -> Bool) -> MinuteSet {
  claim every minute: Int {
    is_in(minute, result.periods)
      == any it in session.datasets { is_chosen(it) and was_taken_in(minute, it, session) }
  }

  chosen = session.datasets.flat_map(it => if is_chosen(it) { periods_of(it, session) } else { [] })
  MinuteSet.of(chosen)
}

// Whether the set has every minute in which the dataset was taken.
fn is_covered(dataset: Dataset, session: Session, set: MinuteSet) -> Bool {
  claim result == every minute: Int {
    if was_taken_in(minute, dataset, session) { is_in(minute, set.periods) }
  }

  periods_of(dataset, session).all(period => set.covers(period))
}

fn periods_of(dataset: Dataset, session: Session) -> List<Period> {
  claim every minute: Int {
    is_in(minute, result) == was_taken_in(minute, dataset, session)
  }

  stretches = dataset.taken else return [session.period()]
  stretches.map(stretch => stretch.period())
}
