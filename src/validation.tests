import ./records { Fault, Publication, RateTable, SharedTime }
import ./samples {
  at, dataset, day, fault, outcome_of, paper, rates, session, setup, stretch, two_teams,
}

// Returns what's said about the sample records once they've been changed.
fn outcome_after(change: fn(edit Records)) -> Text {
  var changed = two_teams()
  change(edit changed)
  outcome_of(() => validate(changed))
}

test "empty records, and bookings that only touch, are accepted" {
  validate(Records {})
  expect outcome_after(_ => {}) == "accepted"
}

test "a minute on a beamline can't be booked twice" {
  expect outcome_after(it => it.sessions[1].start = at("10:59"))
    == "a and b overlap on the same beamline"
  expect outcome_after(it => it.shared_time[0].end = at("09:01"))
    == "align and a overlap on the same beamline"
  expect outcome_after(it => it.shared_time.push(setup("again", "07:30", "09:00", ["a"])))
    == "align and again overlap on the same beamline"
  expect outcome_after(it => {
    it.sessions.push(Session { ..session("c", "cy", "09:00", "12:00"), beamline: "south" })
  }) == "accepted"
}

test "ids are unique" {
  expect outcome_after(it => it.sessions[1].id = "a")
    == "two sessions or shared times have the id a"
  expect outcome_after(it => it.shared_time[0].id = "a")
    == "two sessions or shared times have the id a"
  expect outcome_after(it => it.sessions[1].datasets.push(dataset("a-data")))
    == "two datasets have the id a-data"
  expect outcome_after(it => it.rate_tables.push(rates()))
    == "two rate tables for north start at the same time"
  expect outcome_after(it => it.shared_time[0].sessions = ["a", "b", "a"]) == "align lists a twice"
}

test "publications have a set of ids of their own" {
  first = Publication { ..paper("a-data", "2026-05-01"), id: "a" }
  other = Publication { ..paper("b-data", "2026-06-01"), id: "a" }
  expect outcome_after(it => it.publications = [first, other]) == "two publications have the id a"

  // A dataset may be in several publications.
  expect outcome_after(it => it.publications = [first, paper("a-data", "2026-06-01")]) == "accepted"
}

test "a name has to refer to something" {
  expect outcome_after(it => it.shared_time[0].sessions = ["a", "z"])
    == "align lists z, which isn't a session"
  expect outcome_after(it => it.publications.push(paper("z", "2026-05-01")))
    == "paper on z lists z, which isn't a dataset"
  expect outcome_after(it => it.faults.push(Fault { ..fault("09:00", "10:00"), beamline: "North" }))
    == "a fault is on North, which has no rate table"
}

test "rates for a beamline with no bookings are refused, whenever they start" {
  beamline = each("North", "north ", "south")
  from = day(each("1970-01-01", "2026-03-01", "9999-12-31")).start_of_day()
  expect outcome_after(it => it.rate_tables.push(RateTable { ..rates(), beamline, from }))
    == "a rate table is for {beamline}, which has no bookings"
}

test "neither a fault nor a table of its own makes a beamline booked" {
  expect validate(Records { rate_tables: [rates()] }) fails :unbooked_beamline("north")
  expect outcome_after(it => {
    it.rate_tables.push(RateTable { ..rates(), beamline: "south" })
    it.faults.push(Fault { ..fault("09:00", "10:00"), beamline: "south" })
  }) == "a rate table is for south, which has no bookings"
}

test "a misspelled table is named, and not the fault that it leaves without rates" {
  expect outcome_after(it => {
    it.rate_tables[0].beamline = "North"
    it.faults.push(fault("09:00", "10:00"))
  }) == "a rate table is for North, which has no bookings"
}

test "a session or a shared time is enough for a beamline to have rates" {
  is_session = each(true, false)
  expect outcome_after(it => {
    it.rate_tables.push(RateTable { ..rates(), beamline: "south" })
    if is_session {
      it.sessions.push(Session { ..session("c", "cy", "09:00", "12:00"), beamline: "south" })
    } else {
      it.shared_time.push(SharedTime { ..setup("aim", "07:00", "08:00", ["a"]), beamline: "south" })
    }
  }) == "accepted"
}

test "a dataset can't be due or published before it's taken" {
  expect outcome_after(it => it.sessions[0].datasets[0].deadline = day("2026-02-28"))
    == "the deadline of a-data is before its session"
  expect outcome_after(it => it.publications.push(paper("a-data", "2026-02-28")))
    == "paper on a-data came out before a-data was taken"

  // In Hawaii, session a started on the evening of 1 March.
  expect outcome_after(it => it.publications.push(paper("a-data", "2026-03-01"))) == "accepted"
}

test "stretches may overlap, come in any order and fill their session" {
  expect outcome_after(it => {
    it.sessions[0].datasets[0].taken = [stretch("10:00", "11:00"), stretch("09:00", "10:30")]
  }) == "accepted"
}

test "a stretch can't reach outside its session, even if its dataset isn't required" {
  outside = each(stretch("08:59", "10:00"), stretch("10:00", "11:01"), stretch("11:00", "12:00"))
  extra = Dataset {
    ..dataset("extra"),
    is_required: each(true, false),
    taken: [stretch("09:00", "09:30"), outside],
  }

  expect outcome_after(it => it.sessions[0].datasets.push(extra))
    == "a stretch of extra reaches outside its session"
}

fn fault_between(start: Str, end: Str) -> Fault {
  Fault {
    cause: each(:facility, :team),
    beamline: each(none, "north"),
    start: time.parse(start) else panic("{start} isn't a time"),
    end: time.parse(end) else panic("{end} isn't a time"),
  }
}

test "a fault may last exactly 365 times 24 hours, even if it touches a minute more" {
  year = fault_between("2026-03-02T09:00:30Z", "2027-03-02T09:00:30Z")
  overlapping = Fault { ..year, start: year.start + 1h, end: year.end + 1h }
  expect outcome_after(it => it.faults = [year, overlapping]) == "accepted"
}

test "a longer fault is refused by its dates in UTC, whatever its cause and whenever it is" {
  (start, end, dates) = each(
    ("2026-03-02T09:00:30Z", "2027-03-02T09:00:30.000001Z", "2026-03-02 to 2027-03-02"),
    ("2028-01-01T00:00:00Z", "2029-01-01T00:00:00Z", "2028-01-01 to 2029-01-01"),
    ("2026-03-02T00:30:00+01:00", "2062-03-02T23:30:00-01:00", "2026-03-01 to 2062-03-03"),
    ("0026-03-02T09:00:00Z", "9999-12-31T23:59:59Z", "0026-03-02 to 9999-12-31"),
  )

  long = fault_between(start, end)
  expect outcome_after(it => it.faults = [fault("09:00", "10:00"), long])
    == "a fault from {dates} lasts more than 365 days"
}

type Hour = Int where 0 <= it <= 20
type Hours = Int where 1 <= it <= 5

test "an overlap is found exactly when some pair has one" (slots: List<(Bool, Hour, Hours)>) {
  bookings = slots.map(((is_north, start, hours)) => Booking {
    id: "x",
    beamline: if is_north { "north" } else { "south" },
    period: Period { start, end: start + hours },
  })

  var taken = Set<(Bool, Int)>(), is_taken_twice = false
  for (is_north, start, hours) in slots {
    for hour in start..start + hours {
      if taken.has((is_north, hour)) { is_taken_twice = true }
      taken.add((is_north, hour))
    }
  }

  expect (find_overlap(bookings) is not none) == is_taken_twice
}
