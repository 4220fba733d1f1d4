// Refuses records that contradict themselves, where billing from them would be a guess.
import time { Date }
import ./periods { Period }
import ./record_rules {
  are_within_a_year, can_be_published_on, datasets_in, has_no_overlap, has_sound_beamlines,
  has_sound_datasets, has_sound_publications, has_stretches_inside, has_unique_booking_ids,
  is_consistent, lists_sessions_once,
}
import ./records { Dataset, Fault, Name, Records, Session }

const max_fault_days = 365

pub type Problem =
  | repeated_id(Name)
  | repeated_dataset(Name)
  | repeated_publication(Name)
  | repeated_rate_table(beamline: Name)
  | unknown_session(shared: Name, session: Name)
  | session_listed_twice(shared: Name, session: Name)
  | unknown_dataset(publication: Name, dataset: Name)
  | unknown_beamline(Name)
  | unbooked_beamline(Name)
  | deadline_too_early(dataset: Name)
  | taken_outside_session(dataset: Name)
  | published_too_early(publication: Name, dataset: Name)
  | double_booked(Name, Name)
  | fault_too_long(start: Date, end: Date)  // In UTC.

pub Problem is Shown {
  fn text(self) -> Text {
    match self {
      :repeated_id(id) => "two sessions or shared times have the id {id}"
      :repeated_dataset(id) => "two datasets have the id {id}"
      :repeated_publication(id) => "two publications have the id {id}"
      :repeated_rate_table(beamline) => "two rate tables for {beamline} start at the same time"
      :unknown_session(shared, session) => "{shared} lists {session}, which isn't a session"
      :session_listed_twice(shared, session) => "{shared} lists {session} twice"
      :unknown_dataset(publication, dataset) =>
        "{publication} lists {dataset}, which isn't a dataset"
      :unknown_beamline(beamline) => "a fault is on {beamline}, which has no rate table"
      :unbooked_beamline(beamline) => "a rate table is for {beamline}, which has no bookings"
      :deadline_too_early(dataset) => "the deadline of {dataset} is before its session"
      :taken_outside_session(dataset) => "a stretch of {dataset} reaches outside its session"
      :published_too_early(publication, dataset) =>
        "{publication} came out before {dataset} was taken"
      :double_booked(first, second) => "{first} and {second} overlap on the same beamline"
      :fault_too_long(start, end) =>
        "a fault from {start} to {end} lasts more than {max_fault_days} days"
    }
  }
}

pub fn validate(records: Records) fails Problem {
  claim succeeds == is_consistent(records)

  validate_bookings(records)
  validate_shared_time(records)
  validate_datasets(records)
  validate_stretches(records.sessions)
  validate_beamlines(records)
  validate_faults(records.faults)
}

fn validate_bookings(records: Records) fails Problem {
  claim succeeds == (has_unique_booking_ids(records) and has_no_overlap(records))

  bookings = bookings_in(records)
  if first_repeat(bookings.map(booking => booking.id)) is some(id) { fail :repeated_id(id) }
  if find_overlap(bookings) is some((first, second)) { fail :double_booked(first.id, second.id) }
}

fn validate_shared_time(records: Records) fails Problem {
  claim succeeds == every shared in records.shared_time { lists_sessions_once(shared, records) }

  session_ids = Set.of(records.sessions.map(session => session.id))
  for shared in records.shared_time {
    if first_repeat(shared.sessions) is some(id) { fail :session_listed_twice(shared.id, id) }
    for id in shared.sessions {
      if not session_ids.has(id) { fail :unknown_session(shared.id, id) }
    }
  }
}

fn validate_datasets(records: Records) fails Problem {
  claim succeeds == (has_sound_datasets(records.sessions) and has_sound_publications(records))

  starts = session_starts(records.sessions)
  if first_repeat(records.publications.map(publication => publication.id)) is some(id) {
    fail :repeated_publication(id)
  }

  for publication in records.publications {
    for id in publication.datasets {
      start = starts.get(id) else fail :unknown_dataset(publication.id, id)
      if is_before_session(publication.published_on, start) {
        fail :published_too_early(publication.id, id)
      }

      // This step keeps the proof quick.
      prove can_be_published_on(publication.published_on, id, records.sessions)
    }
  }
}

// Returns the start of each dataset's session.
fn session_starts(sessions: [Session]) -> Map<Name, Moment> fails Problem {
  claim succeeds == has_sound_datasets(sessions)
  claim if succeeds {
    every session in sessions {
      session.datasets.all(it => result.get(it.id) == session.start)
    }
  }

  claim if succeeds {
    every id, _ in result { sessions.any(it => it.datasets.any(each => each.id == id)) }
  }

  var starts = Map<Name, Moment>()
  spec var seen = List<Dataset>()
  for at, session in sessions {
    invariant every id: Name { starts.has(id) == seen.any(it => it.id == id) }

    for i, dataset in session.datasets {
      invariant seen == datasets_in(sessions[..at]) + session.datasets[..i]
      invariant seen.all_distinct(it => it.id)
      invariant every done in sessions[..at] {
        done.datasets.all(it => starts.get(it.id) == done.start)
      }

      invariant session.datasets[..i].all(it => starts.get(it.id) == session.start)

      spec seen += [dataset]
      if starts.has(dataset.id) { fail :repeated_dataset(dataset.id) }
      if is_before_session(dataset.deadline, session.start) { fail :deadline_too_early(dataset.id) }
      starts[dataset.id] = session.start
    }
  }

  starts
}

// A date has no time zone, so this allows it a day more than UTC would.
fn is_before_session(day: Date, start: Moment) -> Bool {
  time.days_between(day, time.date(start)) > 1
}

fn validate_stretches(sessions: [Session]) fails Problem {
  claim succeeds == sessions.all(session => has_stretches_inside(session))

  for session in sessions {
    for dataset in session.datasets {
      stretches = dataset.taken else continue
      if stretches.any(it => it.start < session.start or session.end < it.end) {
        fail :taken_outside_session(dataset.id)
      }
    }
  }
}

fn validate_beamlines(records: Records) fails Problem {
  claim succeeds == has_sound_beamlines(records)

  if first_repeat(records.rate_tables.map(rates => (rates.beamline, rates.from)))
      is some((beamline, _)) {
    fail :repeated_rate_table(beamline)
  }

  // Rates for a misspelled beamline would leave the real one at its old rates. This comes before
  // the faults, which would otherwise be blamed if the misspelled table is the only one.
  var booked = Set.of(records.sessions.map(session => session.beamline))
  booked.extend(records.shared_time.map(shared => shared.beamline))
  for rates in records.rate_tables {
    if not booked.has(rates.beamline) { fail :unbooked_beamline(rates.beamline) }
  }

  // A fault on a misspelled beamline would leave the time that it lost to be charged.
  beamlines = Set.of(records.rate_tables.map(rates => rates.beamline))
  for fault in records.faults {
    if fault.beamline is some(name) and not beamlines.has(name) { fail :unknown_beamline(name) }
  }
}

// A mistyped year would have a beamline's later sessions lost, and their invoices refunded.
fn validate_faults(faults: [Fault]) fails Problem {
  claim succeeds == are_within_a_year(faults)

  for fault in faults {
    if fault.end - fault.start > 24h * max_fault_days {
      fail :fault_too_long(time.date(fault.start), time.date(fault.end))
    }
  }
}

fn first_repeat<T: Key + Copy + Owned>(items: [T]) -> T? {
  claim (result is none) == items.all_distinct(item => item)

  var seen = Set<T>()
  for at, item in items {
    invariant every it: T { seen.has(it) == items[..at].has(it) }
    invariant items[..at].all_distinct(it => it)

    if seen.has(item) { return item }
    seen.add(item)
  }

  none
}

// The time that a session or a shared time takes on its beamline.
data Booking { id: Name, beamline: Name, period: Period }

fn bookings_in(records: Records) -> List<Booking> {
  records.sessions.map(it => Booking { id: it.id, beamline: it.beamline, period: it.period() })
    + records.shared_time.map(it => Booking {
      id: it.id,
      beamline: it.beamline,
      period: it.period(),
    })
}

spec fn are_apart(a: Booking, b: Booking) -> Bool {
  a.beamline != b.beamline or a.period.end <= b.period.start or b.period.end <= a.period.start
}

spec fn are_all_apart(bookings: [Booking]) -> Bool {
  every i in 0..bookings.size {
    every j in 0..bookings.size { i == j or are_apart(bookings[i], bookings[j]) }
  }
}

// Two bookings of the same minute could each be billed for it.
fn find_overlap(bookings: [Booking]) -> (Booking, Booking)? {
  claim (result is none) == are_all_apart(bookings)

  in_order = bookings.sorted_by(booking => booking.period.start)
  var latest = Map<Name, Booking>()
  for at, booking in in_order {
    invariant are_all_apart(in_order[..at])
    invariant every beamline, last in latest {
      last.beamline == beamline and in_order[..at].has(last)
    }

    invariant every done in in_order[..at] {
      latest.get(done.beamline) is some(last) and done.period.end <= last.period.end
    }

    if latest.get(booking.beamline) is some(earlier) and earlier.period.overlaps(booking.period) {
      return (earlier, booking)
    }

    latest[booking.beamline] = booking
  }

  none
}
