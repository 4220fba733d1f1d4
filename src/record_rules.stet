// What it takes for records to be consistent, for claims. It calls none of the code that it judges.
import time { Date }
import ./records { Dataset, Fault, Name, Records, Session, SharedTime }

pub spec fn is_session(records: Records, id: Name) -> Bool {
  any session in records.sessions { session.id == id }
}

pub spec fn has_unique_booking_ids(records: Records) -> Bool {
  records.sessions.all_distinct(session => session.id)
    and records.shared_time.all_distinct(shared => shared.id)
    and every shared in records.shared_time { not is_session(records, shared.id) }
}

pub spec fn lists_sessions_once(shared: SharedTime, records: Records) -> Bool {
  shared.sessions.all_distinct(id => id) and every id in shared.sessions { is_session(records, id) }
}

// Each share of a setup or a calibration has just one bill to go on.
pub spec fn can_be_apportioned(records: Records) -> Bool {
  has_unique_booking_ids(records)
    and every shared in records.shared_time { lists_sessions_once(shared, records) }
}

pub spec fn datasets_in(sessions: [Session]) -> List<Dataset> {
  sessions.flat_map(it => it.datasets)
}

// Whether the day is no more than one before the session's date in UTC.
pub spec fn can_follow(day: Date, session: Session) -> Bool {
  time.days_between(day, time.date(session.start)) <= 1
}

pub spec fn has_sound_datasets(sessions: [Session]) -> Bool {
  datasets_in(sessions).all_distinct(dataset => dataset.id) and every session in sessions {
    every dataset in session.datasets { can_follow(dataset.deadline, session) }
  }
}

// Every dataset was taken during its session, whether or not it's required.
pub spec fn has_stretches_inside(session: Session) -> Bool {
  every dataset in session.datasets {
    if dataset.taken is some(stretches) {
      every it in stretches { session.start <= it.start and it.end <= session.end }
    }
  }
}

// A session has the dataset, and the day isn't too early for that session.
pub spec fn can_be_published_on(day: Date, dataset: Name, sessions: [Session]) -> Bool {
  any session in sessions {
    session.datasets.any(it => it.id == dataset) and can_follow(day, session)
  }
}

pub spec fn has_sound_publications(records: Records) -> Bool {
  records.publications.all_distinct(publication => publication.id)
    and every publication in records.publications {
      every id in publication.datasets {
        can_be_published_on(publication.published_on, id, records.sessions)
      }
    }
}

pub spec fn is_booked(records: Records, beamline: Name) -> Bool {
  records.sessions.any(it => it.beamline == beamline)
    or records.shared_time.any(it => it.beamline == beamline)
}

pub spec fn has_sound_beamlines(records: Records) -> Bool {
  records.rate_tables.all_distinct(rates => (rates.beamline, rates.from))
    and records.rate_tables.all(rates => is_booked(records, rates.beamline))
    and every fault in records.faults {
      if fault.beamline is some(name) { records.rate_tables.any(rates => rates.beamline == name) }
    }
}

// No one fault lasts more than 365 times 24 hours, whatever its cause.
pub spec fn are_within_a_year(faults: [Fault]) -> Bool {
  every it in faults {
    it.end.micros() - it.start.micros() <= 365 * 24 * 3_600_000_000
  }
}

pub spec data Slot { beamline: Name, start: Moment, end: Moment }

pub spec fn slots_in(records: Records) -> List<Slot> {
  records.sessions.map(it => Slot { beamline: it.beamline, start: it.start, end: it.end })
    + records.shared_time.map(it => Slot { beamline: it.beamline, start: it.start, end: it.end })
}

// No two bookings have the same minute of a beamline.
pub spec fn has_no_overlap(records: Records) -> Bool {
  every i, a in slots_in(records) {
    every j, b in slots_in(records) {
      i == j or a.beamline != b.beamline or a.end <= b.start or b.end <= a.start
    }
  }
}

pub spec fn is_consistent(records: Records) -> Bool {
  can_be_apportioned(records)
    and has_no_overlap(records)
    and has_sound_datasets(records.sessions)
    and records.sessions.all(session => has_stretches_inside(session))
    and has_sound_publications(records)
    and has_sound_beamlines(records)
    and are_within_a_year(records.faults)
}
