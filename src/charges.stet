// The part of a session's full cost that its team has to pay, for the data that it withholds.
import time { Date }
import ./bills { Bill, Line, Part }
import ./periods { MinuteSet, Period }
import ./promises { Withheld, is_withheld }
import ./rates { price }
import ./records { Dataset, Name, Session }

// `full` is the session's full cost, and `outages` are those of its beamline. Returns none if
// there's nothing to pay.
pub fn bill_due(
  full: Bill,
  session: Session,
  outages: MinuteSet,
  published: Set<Name>,
  day: Date,
) -> Bill? {
  booked = session.period()
  withheld = minutes_of(session, it => {
    is_withheld(it, published, day) and not is_covered(it, session, outages)
  })

  withheld_minutes = booked.minutes_in(withheld)
  if withheld_minutes == 0 or full.total == 0 { return none }

  taken = minutes_of(session, it => it.is_required)
  taken_minutes = booked.minutes_in(taken)
  if withheld_minutes == taken_minutes { return full }

  withheld_left = booked.minutes_in_either(withheld, outages) - booked.minutes_in(outages)
  spare_left = booked.minutes() - booked.minutes_in_either(taken, outages)
  bill = part_of_bill(full, Part { withheld_minutes, taken_minutes }, withheld_left, spare_left)
  if bill.total > 0 { bill } else { none }
}

// `withheld_left` and `spare_left` are the session's minutes of each kind that weren't lost.
fn part_of_bill(full: Bill, part: Part, withheld_left: Size, spare_left: Size) -> Bill {
  lines = full.lines.map(line => if line.work == :beam {
    cut_to(line, withheld_left + part_of(spare_left, part))
  } else {
    cut_to(line, part_of(line.charged_minutes, part))
  })

  Bill.of(full.session, full.team, lines, part) else panic("a part costs no more than the whole")
}

// Rounds down to a minute.
fn part_of(minutes: Size, part: Part) -> Size {
  minutes.mul_div(part.withheld_minutes, part.taken_minutes, :floor) else never
}

fn cut_to(line: Line, minutes: Size) -> Line {
  amount = price(minutes, line.hourly_rate) else panic("a part costs no more than the whole")
  Line { ..line, charged_minutes: minutes, amount }
}

// Whether one of the `named` datasets has been published, and was taken in a minute in which none
// that's now withheld was. Here a dataset that's wholly lost counts too.
pub fn is_partly_published(
  named: [Withheld],
  session: Session,
  published: Set<Name>,
  day: Date,
) -> Bool {
  ids = Set.of(named.map(it => it.dataset))
  withheld = minutes_of(session, it => is_withheld(it, published, day))
  session.datasets.any(it => {
    ids.has(it.id) and published.has(it.id) and not is_covered(it, session, withheld)
  })
}

// Returns the minutes in which any of the chosen datasets was taken.
fn minutes_of(session: Session, is_chosen: fn(Dataset) -> Bool) -> MinuteSet {
  MinuteSet.of(session.datasets.flat_map(it => if is_chosen(it) {
    periods_of(it, session)
  } else {
    []
  }))
}

// Whether the set has every minute in which the dataset was taken.
fn is_covered(dataset: Dataset, session: Session, set: MinuteSet) -> Bool {
  periods_of(dataset, session).all(period => set.covers(period))
}

fn periods_of(dataset: Dataset, session: Session) -> List<Period> {
  stretches = dataset.taken else return [session.period()]
  stretches.map(stretch => stretch.period())
}
