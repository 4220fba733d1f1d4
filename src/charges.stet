// The part of a session's full cost that its team has to pay, for the data that it withholds.
part proofs/charges

import time { Date }
import ./beamlines { Beamline }
import ./bill_rules { is_bill_for, minute_of }
import ./bills { Bill, Line, Part }
import ./charge_rules {
  Tally, due_is_within_full, has_freed_minute, is_cut_from, is_due, is_part_of, is_taken_minute,
  is_withheld_minute, minimum_of, part_totals_what_is_due, tally_fits, tally_of, was_taken_in,
}
import ./faults { are_outages_on }
import ./periods { MinuteSet, Period, is_in }
import ./promises { Withheld, is_withheld }
import ./rates { is_history_of, price }
import ./records { Dataset, Fault, Minutes, Name, Records, Session }

// How much of a session is withheld.
type Portion = nothing | whole | partial(PartialMinutes)

// `withheld_left` and `spare_left` are the session's minutes of each kind that weren't lost.
data PartialMinutes { part: Part, withheld_left: Size, spare_left: Size }

// `full` is the session's full cost. Returns none if there's nothing to pay. The code works from
// `beamline`, and `records` is only there for the claims to be stated and proved.
pub fn bill_due(
  records: ProofOnly<Records>,
  full: Bill,
  session: Session,
  beamline: Beamline,
  published: Set<Name>,
  day: Date,
) -> Bill? {
  proved require is_bill_for(full, session, records, day)
  proved require are_outages_on(beamline.outages, records.faults, session.beamline)
  proved require is_history_of(beamline.rates, records.rate_tables, session.beamline)
  proved require records.rate_tables.all_distinct(rates => (rates.beamline, rates.from))

  spec tally = tally_of(session, records.faults, published, day)
  spec minimum = minimum_of(session, records.rate_tables)
  claim is_due(result, full, tally, minimum)

  proof tally_fits(full, session, records, published, day)
  proof due_is_within_full(full, tally, minimum)

  if full.total == 0 { return none }
  match portion_withheld(proof_only(records.faults), session, beamline.outages, published, day) {
    :nothing => none
    :whole => full
    :partial(minutes) => {
      bill = part_of_bill(full, minutes, minimum_for(session, beamline))
      proof part_totals_what_is_due(bill, full, tally, minimum)
      if bill.total > 0 { bill } else { none }
    }
  }
}

fn portion_withheld(
  faults: ProofOnly<List<Fault>>,
  session: Session,
  outages: MinuteSet,
  published: Set<Name>,
  day: Date,
) -> Portion {
  proved require are_outages_on(outages, faults, session.beamline)

  spec tally = tally_of(session, faults, published, day)
  claim match result {
    :nothing => tally.withheld == 0
    :whole => tally.withheld == tally.taken > 0
    :partial(minutes) => tally == as_tally(minutes)
  }

  withheld = minutes_of(session, it => counts_as_withheld(it, session, outages, published, day))
  taken = minutes_of(session, it => counts_as_taken(it, published))
  proof counts_give_the_tally(session, faults, published, day, withheld, taken, outages)

  booked = session.period()
  withheld_minutes = booked.minutes_in(withheld)
  taken_minutes = booked.minutes_in(taken)
  if withheld_minutes == 0 { return :nothing }
  if withheld_minutes == taken_minutes { return :whole }

  :partial(PartialMinutes {
    part: Part { withheld_minutes, taken_minutes },
    withheld_left: booked.minutes_in_either(withheld, outages) - booked.minutes_in(outages),
    spare_left: booked.minutes() - booked.minutes_in_either(taken, outages),
  })
}

// A dataset that's wholly lost adds no withheld minutes.
fn counts_as_withheld(
  dataset: Dataset,
  session: Session,
  outages: MinuteSet,
  published: Set<Name>,
  day: Date,
) -> Bool {
  is_withheld(dataset, published, day) and not is_covered(dataset, session, outages)
}

// Data that isn't required counts once it's published, if it says when it was taken. Its minutes
// would otherwise be spare, and be charged in part.
fn counts_as_taken(dataset: Dataset, published: Set<Name>) -> Bool {
  dataset.is_required or (dataset.taken is not none and published.has(dataset.id))
}

// Returns the minimum of the table that prices the session's beam time, or zero if that has none.
fn minimum_for(session: Session, beamline: Beamline) -> Minutes {
  rates = beamline.rates.in_force(session.start) else panic("a session with a full cost has rates")
  rates.minimum_minutes else 0
}

fn part_of_bill(full: Bill, minutes: PartialMinutes, minimum: Minutes) -> Bill {
  proved require full.lines.size > 0,
    every i, line in full.lines { (line.work == :beam) == (i == 0) }

  claim is_part_of(result, full, as_tally(minutes), minimum)

  PartialMinutes { part, withheld_left, spare_left } = minutes
  beam_minutes = withheld_left + part_of(spare_left, part)

  // Not even a minimum charges for minutes that were lost, or that the session never booked.
  least = min(minimum, full.lines[0].charged_minutes)
  lines = full.lines.map(line => if line.work == :beam {
    cut_to(line, max(beam_minutes, least))
  } else {
    cut_to(line, part_of(line.charged_minutes, part))
  })

  shown_minimum = if beam_minutes < least { minimum } else { none }
  Bill.of(full.session, full.team, lines, part, shown_minimum)
    else panic("a part costs no more than the whole")
}

// Rounds down to a minute.
fn part_of(minutes: Size, part: Part) -> Size {
  claim result == minutes * part.withheld_minutes / part.taken_minutes

  minutes.mul_div(part.withheld_minutes, part.taken_minutes, :floor) else never
}

fn cut_to(line: Line, minutes: Size) -> Line {
  claim is_cut_from(result, line, minutes)

  amount = price(minutes, line.hourly_rate) else panic("a part costs no more than the whole")
  Line { ..line, charged_minutes: minutes, amount }
}

// Whether one of the `named` datasets has been published, and was taken in a minute in which none
// that's now withheld was. Here a dataset that's wholly lost counts too.
pub fn is_partly_published(
  named: [Withheld],
  session: Session,
  published: Set<Name>,
  day: Date,
) -> Bool {
  claim result == has_freed_minute(named, session, published, day)

  ids = Set.of(named.map(it => it.dataset))
  withheld = minutes_of(session, it => is_withheld(it, published, day))
  session.datasets.any(it => {
    ids.has(it.id) and published.has(it.id) and not is_covered(it, session, withheld)
  })
}

// Returns the minutes in which any of the chosen datasets was taken.
fn minutes_of(session: Session, is_chosen: pure fn(Dataset) -> Bool) -> MinuteSet {
  claim every minute: Int {
    is_in(minute, result.periods)
      == any it in session.datasets { is_chosen(it) and was_taken_in(minute, it, session) }
  }

  chosen = session.datasets.flat_map(it => if is_chosen(it) { periods_of(it, session) } else { [] })
  MinuteSet.of(chosen)
}

// Whether the set has every minute in which the dataset was taken.
fn is_covered(dataset: Dataset, session: Session, set: MinuteSet) -> Bool {
  claim result == every minute: Int {
    if was_taken_in(minute, dataset, session) { is_in(minute, set.periods) }
  }

  periods_of(dataset, session).all(period => set.covers(period))
}

fn periods_of(dataset: Dataset, session: Session) -> List<Period> {
  claim every minute: Int {
    is_in(minute, result) == was_taken_in(minute, dataset, session)
  }

  stretches = dataset.taken else return [session.period()]
  stretches.map(stretch => stretch.period())
}
