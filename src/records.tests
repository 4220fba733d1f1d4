import ./samples { outcome_of }

// Returns records with one entry in this list, and none in the others.
fn with_entry(list: Str, entry: Str) -> Text {
  json.encode(Records {}).replace("\"{list}\":[]", "\"{list}\":[{entry}]")
}

fn with_session(start: Str, end: Str) -> Text {
  times = `"start":"` + start + `","end":"` + end + `"`
  datasets = `"datasets":[{"id":"d1","deadline":"2026-09-01"}]`
  with_entry(
    "sessions",
    `{"id":"s1","team":"ada","beamline":"north",` + times + "," + datasets + "}",
  )
}

fn records_outcome(source: Str) -> Text { outcome_of(() => Records.from_json(source)) }

test "a session's length is right across a change of the clocks" {
  records =
    Records.from_json(with_session("2026-03-29T00:00:00+00:00", "2026-03-29T04:00:00+01:00"))
  expect records.sessions[0].period().minutes() == 180
}

test "a dataset is required unless it says otherwise" {
  records = Records.from_json(with_session("2026-03-02T09:00:00Z", "2026-03-02T10:00:00Z"))
  expect records.sessions[0].datasets[0].is_required
}

test "a session lasts a whole number of minutes, and at least one" {
  expect records_outcome(with_session("2026-03-02T09:00:00Z", "2026-03-02T09:00:00Z"))
    == `"sessions[0]": must end after it starts`
  expect records_outcome(with_session("2026-03-02T09:00:30Z", "2026-03-02T10:00:00Z"))
    == `"sessions[0].start": must be a whole minute`
}

fn with_stretches(stretches: Str) -> Text {
  with_session("2026-03-02T09:00:00Z", "2026-03-02T10:00:00Z")
    .replace(`"id":"d1"`, `"id":"d1","taken":[` + stretches + "]")
}

test "a dataset's stretches are in whole minutes, and neither they nor their list can be empty" {
  stretch = `{"start":"2026-03-02T09:10:00Z","end":"2026-03-02T09:11:00Z"}`
  expect records_outcome(with_stretches(stretch)) == "accepted"
  expect records_outcome(with_stretches(""))
    == `"sessions[0].datasets[0].taken": must have a stretch`
  expect records_outcome(with_stretches(stretch.replace("09:11", each("09:10", "09:09"))))
    == `"sessions[0].datasets[0].taken[0]": must end after it starts`
  expect records_outcome(with_stretches(stretch.replace("09:11:00", "09:11:30")))
    == `"sessions[0].datasets[0].taken[0].end": must be a whole minute`
}

test "a misspelled field is refused" {
  misspelled = json.encode(Records {}).replace(`"faults":[]`, `"faults":[],"fault":[]`)
  expect Records.from_json(misspelled) fails json.Error { path: "fault", .. }
}

// The lists are taken from what's written, so this covers any that's added to the records later.
test "however records are read, they need every list, and a refusal names one that they lack" {
  is_strict = each(true, false)
  leaves_null = each(false, true)
  var document = json.parse(json.encode(Records {})).root().tree()
  lists = document.root().entries().map(it => "{it.name}")
  expect lists.size >= 5

  lacking = lists.filter(_ => each(false, true))
  for list in lacking {
    if leaves_null { _ = document.put(list, :null) } else { _ = document.remove(list) }
  }

  source = json.encode(document)
  read = (if is_strict {
    Records.from_json(source)
  } else {
    json.decode<Records>(source)
  }) catch e {
    expect lacking.has(e.path)
    return
  }

  expect lacking == [] and read == Records {}
}

test "a rate is a whole number of cents, and isn't negative" {
  rate = each("-1", "0.001")
  rates = `{"beamline":"north","from":"2026-01-01T00:00:00Z","setup":1,"calibration":1,"beam":`
  expect Records.from_json(with_entry("rate_tables", rates + rate + "}")) fails json.Error {
    path: "rate_tables[0].beam",
    ..,
  }
}

fn minimum_written_as(minutes: Str) -> Text {
  rates = `"beamline":"north","from":"2026-01-01T00:00:00Z","beam":1,"setup":1,"calibration":1`
  with_entry("rate_tables", `{` + rates + `,"minimum_minutes":` + minutes + "}")
}

test "a minimum is any whole number, 0 or more" {
  minutes = each(0, 60, Int.max_value())
  expect Records.from_json(minimum_written_as("{minutes}")).rate_tables[0].minimum_minutes
    == minutes
}

test "any other minimum is refused by the field's name" {
  minutes = each("-1", "0.5", "59.999", "1e30", "9223372036854775808", `"60"`)
  expect Records.from_json(minimum_written_as(minutes)) fails json.Error {
    path: "rate_tables[0].minimum_minutes",
    ..,
  }
}
