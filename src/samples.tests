// Short ways for tests to write records.
import time { Date }
import ./records { Dataset, Publication, Session }

pub fn day(text: Str) -> Date { Date.parse(text) else panic("{text} isn't a date") }

// Returns a time on 2 March 2026, such as "09:30".
pub fn at(clock: Str) -> Moment {
  time.parse("2026-03-02T{clock}:00Z") else panic("{clock} isn't a time")
}

// Returns a required dataset whose deadline is 1 September 2026.
pub fn dataset(id: Str) -> Dataset { Dataset { id, deadline: day("2026-09-01") } }

// Returns a session on the north beamline, whose one dataset is named ID-data.
pub fn session(id: Str, team: Str, start: Str, end: Str) -> Session {
  Session {
    id,
    team,
    beamline: "north",
    start: at(start),
    end: at(end),
    datasets: [dataset("{id}-data")],
  }
}

pub fn paper(dataset_id: Str, published_on: Str) -> Publication {
  Publication {
    id: "paper on {dataset_id}",
    published_on: day(published_on),
    datasets: [dataset_id],
  }
}
