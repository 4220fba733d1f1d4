import ./beamlines { beamlines_in }
import ./costs { full_costs }
import ./records { Fault, Records }
import ./samples { at, day, fault, private, shot, stretch, two_teams }

// Session a is from 9:00 to 11:00, and has 60 minutes of setup. Returns its part and what's due, as
// "booking minutes amount" for each line, and then any minimum that the bill shows.
fn due_from(records: Records) -> Text {
  today = day("2026-04-01")
  full = full_costs(records, today)["a"]
  north = beamlines_in(records)["north"]
  bill = bill_due(proof_only(records), full, records.sessions[0], north, Set(), today)
    else return "nothing"
  lines = bill.lines.map(line => "{line.booking} {line.charged_minutes} {line.amount}")
  part = bill.part.map(it => "{it.withheld_minutes}/{it.taken_minutes}") else "whole"
  "{part}: " + lines.join(", ") + (bill.minimum_minutes.map(it => ", minimum {it}") else "")
}

fn with_datasets(take datasets: List<Dataset>) -> Records {
  var records = two_teams()
  records.sessions[0].datasets = datasets
  records
}

fn due(take datasets: List<Dataset>, take faults: List<Fault> = []) -> Text {
  due_from(Records { ..with_datasets(datasets), faults })
}

test "a team pays for its withheld minutes, and that part of the spare ones and the setup" {
  expect due([private(shot("x", "09:00", "09:30")), shot("y", "10:00", "11:00")])
    == "30/90: a 40 400.00, align 20 40.00"
}

test "each line is rounded down to a minute, and is listed even at zero" {
  expect due([private(shot("x", "09:00", "09:01")), shot("y", "09:01", "10:01")])
    == "1/61: a 1 10.00, align 0 0.00"
}

test "a minute counts once, and is withheld even alongside other data" {
  x = Dataset {
    ..private(shot("x", "09:00", "09:30")),
    taken: [stretch("09:20", "09:40"), stretch("09:00", "09:30"), stretch("09:00", "09:30")],
  }

  expect due([x, private(shot("y", "09:30", "10:00")), shot("z", "09:00", "11:00")])
    == "60/120: a 60 600.00, align 30 60.00"
}

test "unpublished data that isn't required is neither taken nor withheld" {
  test_shots = Dataset { ..private(shot("z", "10:00", "11:00")), is_required: false }
  expect due([test_shots]) == "nothing"
  expect due([private(shot("x", "09:00", "09:10")), shot("y", "09:10", "09:20"), test_shots])
    == "10/20: a 60 600.00, align 30 60.00"
}

test "withholding every taken minute costs the whole" {
  x = each(private(shot("x", "09:00", "09:01")), private(samples.dataset("x")))
  expect due([x, shot("y", "09:00", "09:01")]) == "whole: a 120 1200.00, align 60 120.00"
}

test "a lost minute counts toward the part, but isn't charged" {
  datasets = [private(shot("x", "09:00", "09:30")), shot("y", "10:00", "11:00")]
  expect due(datasets, [fault("09:01", "09:45")]) == "30/90: a 6 60.00, align 20 40.00"
}

test "a dataset that's wholly lost is taken, but adds no withheld minutes" {
  x = private(shot("x", "09:00", "09:30"))
  faults = [fault("09:10", "09:30"), Fault { ..fault("09:00", "09:10"), start: at("09:01") - 1s }]
  expect due([x, shot("y", "10:00", "11:00")], faults) == "nothing"
  expect due([x, private(shot("y", "10:00", "11:00"))], faults)
    == "60/90: a 80 800.00, align 40 80.00"
}

test "a dataset isn't wholly lost if one of its stretches is left, or the team was at fault" {
  x = Dataset {
    ..private(shot("x", "09:00", "09:30")),
    taken: [stretch("09:00", "09:30"), stretch("10:59", "11:00")],
  }

  faults = [fault("09:00", "10:59"), Fault { ..fault("10:59", "11:00"), cause: :team }]
  expect due([x], faults) == "whole: a 1 10.00, align 60 120.00"
}

test "a part that comes to less than a cent is nothing to pay" {
  var records = with_datasets([private(shot("x", "09:00", "09:01")), shot("y", "09:00", "11:00")])
  records.rate_tables[0].beam = 0.59
  expect due_from(records) == "nothing"
}

// Team ada withholds the first 10 of its 120 minutes, which were all taken.
fn ten_withheld_with_minimum(minutes: Minutes) -> Records {
  var records = with_datasets([private(shot("x", "09:00", "09:10")), shot("y", "09:10", "11:00")])
  records.rate_tables[0].minimum_minutes = minutes
  records
}

test "a minimum raises just the beam line, and is shown only if it does" {
  expect due_from(ten_withheld_with_minimum(each(0, 9, 10))) == "10/120: a 10 100.00, align 5 10.00"
  expect due_from(ten_withheld_with_minimum(11)) == "10/120: a 11 110.00, align 5 10.00, minimum 11"
}

test "a minimum never charges for minutes that weren't booked" {
  minimum = each(120, 121, Int.max_value())
  expect due_from(ten_withheld_with_minimum(minimum))
    == "10/120: a 120 1200.00, align 5 10.00, minimum {minimum}"
}

test "a minimum never charges for minutes that were lost" {
  var records = ten_withheld_with_minimum(60)
  records.faults = [fault("09:45", "11:00")]
  expect due_from(records) == "10/120: a 45 450.00, align 5 10.00, minimum 60"
  records.faults = [fault("09:10", "11:00")]
  expect due_from(records) == "10/120: a 10 100.00, align 5 10.00"
}

test "a bill for the whole is never raised" {
  var records = ten_withheld_with_minimum(500)
  records.sessions[0].datasets = [private(samples.dataset("x"))]
  expect due_from(records) == "whole: a 120 1200.00, align 60 120.00"
}

test "a minimum isn't charged if what's withheld was wholly lost" {
  expect due_from(Records { ..ten_withheld_with_minimum(60), faults: [fault("09:00", "09:10")] })
    == "nothing"
}

test "a part that came to less than a cent is raised too" {
  var records = ten_withheld_with_minimum(60)
  records.rate_tables[0].beam = 0.05
  records.shared_time = []
  expect due_from(records) == "10/120: a 60 0.05, minimum 60"
}

test "beam time that's priced at zero is raised, but is still nothing to pay by itself" {
  var records = ten_withheld_with_minimum(60)
  records.rate_tables[0].beam = 0
  expect due_from(records) == "10/120: a 60 0.00, align 5 10.00, minimum 60"
  records.shared_time = []
  expect due_from(records) == "nothing"
}

test "a bill keeps its part even if it comes to the full cost" {
  var records = Records { ..ten_withheld_with_minimum(120), shared_time: [] }
  expect due_from(records) == "10/120: a 120 1200.00, minimum 120"
  records.faults = [fault("09:10", "11:00")]
  expect due_from(records) == "10/120: a 10 100.00"
}

test "a part of the longest times is counted without overflow" {
  part = Part { withheld_minutes: 19_999_999_999, taken_minutes: 20_000_000_000 }
  expect part_of(20_000_000_000, part) == 19_999_999_999
}
