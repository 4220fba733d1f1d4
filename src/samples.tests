// Short ways for tests to write records and lines, and to see what a check says of them.
import time { Date }
import ./bills { Line }
import ./records {
  Amount, Dataset, Fault, Publication, RateTable, Records, Session, SharedTime, Stretch,
}

pub fn day(text: Str) -> Date { Date.parse(text) else panic("{text} isn't a date") }

// Returns a time on 2 March 2026, such as "09:30".
pub fn at(clock: Str) -> Moment {
  time.parse("2026-03-02T{clock}:00Z") else panic("{clock} isn't a time")
}

// Returns a required dataset whose deadline is 1 September 2026.
pub fn dataset(id: Str) -> Dataset { Dataset { id, deadline: day("2026-09-01") } }

pub fn stretch(start: Str, end: Str) -> Stretch { Stretch { start: at(start), end: at(end) } }

// Returns such a dataset that was taken in one stretch.
pub fn shot(id: Str, start: Str, end: Str) -> Dataset {
  Dataset { ..dataset(id), taken: [stretch(start, end)] }
}

pub fn private(original: Dataset) -> Dataset {
  Dataset { ..original, kept_private_on: day("2026-04-01") }
}

// Returns a session on the north beamline, whose one dataset is named ID-data.
pub fn session(id: Str, team: Str, start: Str, end: Str) -> Session {
  Session {
    id,
    team,
    beamline: "north",
    start: at(start),
    end: at(end),
    datasets: [dataset("{id}-data")],
  }
}

pub fn paper(dataset_id: Str, published_on: Str) -> Publication {
  Publication {
    id: "paper on {dataset_id}",
    published_on: day(published_on),
    datasets: [dataset_id],
  }
}

pub fn setup(id: Str, start: Str, end: Str, take sessions: records.SessionIds) -> SharedTime {
  SharedTime { id, work: :setup, beamline: "north", start: at(start), end: at(end), sessions }
}

pub fn fault(start: Str, end: Str) -> Fault {
  Fault { cause: :facility, beamline: "north", start: at(start), end: at(end) }
}

// A minute costs 10.00 of beam, 2.00 of setup or 3.00 of calibration.
pub fn rates() -> RateTable {
  RateTable { beamline: "north", from: at("00:00"), beam: 600, setup: 120, calibration: 180 }
}

// Team ada has two hours and team bo has one, and they share 90 minutes of setup.
pub fn two_teams() -> Records {
  Records {
    rate_tables: [rates()],
    sessions: [session("a", "ada", "09:00", "11:00"), session("b", "bo", "11:00", "12:00")],
    shared_time: [setup("align", "07:30", "09:00", ["a", "b"])],
  }
}

// Returns a line for an hour of session a's beam time, whose amount is therefore its rate.
pub fn beam_hour(rate: Amount) -> Line {
  Line {
    booking: "a",
    work: :beam,
    booked_minutes: 60,
    lost_minutes: 0,
    charged_minutes: 60,
    hourly_rate: rate,
    amount: rate,
  }
}

// Returns the message that the attempt is refused with, or "accepted".
pub fn outcome_of<T, E: Shown>(attempt: fn() -> T fails E) -> Text {
  _ = attempt() catch e { return "{e}" }
  "accepted"
}
