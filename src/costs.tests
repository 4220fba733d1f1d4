import ./records { Fault, Money, RateTable }
import ./samples { at, day, fault, rates, session, setup, two_teams }

// Returns each session's lines, as "booking minutes amount", once the sample has been changed.
fn costs_after(change: fn(edit Records)) -> List<Text> {
  var changed = two_teams()
  change(edit changed)
  full_costs(changed, day("2026-03-03")).map((id, bill) => {
    lines = bill.lines.map(line => "{line.booking} {line.charged_minutes} {line.amount}")
    "{id}: " + lines.join(", ")
  })
}

test "a session costs its beam time and its share of the setup" {
  expect costs_after(_ => {})
    == ["a: a 120 1200.00, align 60 120.00", "b: b 60 600.00, align 30 60.00"]
}

test "a fault in the setup is taken off before it's divided" {
  expect costs_after(it => it.faults.push(fault("08:30", "09:10")))
    == ["a: a 110 1100.00, align 40 80.00", "b: b 60 600.00, align 20 40.00"]
}

test "a fault in one session doesn't move setup to another" {
  expect costs_after(it => it.faults.push(fault("09:00", "11:00")))
    == ["a: a 0 0.00", "b: b 60 600.00, align 30 60.00"]
}

test "several faults can lose a session between them, with as little as a second of a minute" {
  second = Fault { ..fault("10:59", "11:00"), start: at("11:00") - 1s, beamline: none }
  expect costs_after(it => it.faults = [second, fault("09:30", "10:59"), fault("09:00", "10:00")])
    == ["a: a 0 0.00", "b: b 60 600.00, align 30 60.00"]
}

test "a session with one minute left pays for that and its whole shares" {
  last = fault("10:59", "11:00")
  other = each(
    fault("09:00", "09:01"),
    Fault { ..last, cause: :team },
    Fault { ..last, beamline: "south" },
  )

  expect costs_after(it => it.faults = [fault("09:00", "10:59"), other])
    == ["a: a 1 10.00, align 60 120.00", "b: b 60 600.00, align 30 60.00"]
}

test "beam time at a rate of zero isn't lost" {
  expect costs_after(it => it.rate_tables[0].beam = 0)
    == ["a: a 120 0.00, align 60 120.00", "b: b 60 0.00, align 30 60.00"]
}

test "a session that's lost still needs a rate" {
  expect costs_after(it => {
    it.shared_time = []
    it.rate_tables[0].from = at("10:00")
    it.faults.push(fault("09:00", "11:00"))
  }) fails CostError.no_rate("a")
}

test "a booking is priced at the rate in force when it starts" {
  expect costs_after(it => it.rate_tables.push(RateTable {
    ..rates(),
    from: at("10:00"),
    beam: 60,
  })) == ["a: a 120 1200.00, align 60 120.00", "b: b 60 60.00, align 30 60.00"]
}

test "the odd minute of a calibration goes to the session that ran first" {
  expect costs_after(it => {
    it.sessions[0].start = at("10:00")
    it.shared_time = [
      SharedTime { ..setup("check", "12:00", "12:03", ["b", "a"]), work: :calibration },
    ]
  }) == ["a: a 60 600.00, check 2 6.00", "b: b 60 600.00, check 1 3.00"]
}

test "the odd minute goes by start before id, and by id if the sessions start together" {
  check = setup("check", "12:00", "12:03", if each(true, false) { ["a", "b"] } else { ["b", "a"] })
  expect costs_after(it => {
    it.sessions = [session("a", "ada", "11:00", "12:00"), session("b", "bo", "10:00", "11:00")]
    it.shared_time = [check]
  }) == ["a: a 60 600.00, check 1 2.00", "b: b 60 600.00, check 2 4.00"]

  expect costs_after(it => {
    it.rate_tables.push(RateTable { ..rates(), beamline: "south" })
    it.sessions[0] = Session { ..session("a", "ada", "11:00", "12:00"), beamline: "south" }
    it.shared_time = [check]
  }) == ["a: a 60 600.00, check 2 4.00", "b: b 60 600.00, check 1 2.00"]
}

test "shares are listed by start and then id, whatever the order of the records" {
  is_reversed = each(false, true)
  expect costs_after(it => {
    it.rate_tables.push(RateTable { ..rates(), beamline: "south" })
    it.shared_time = [
      setup("z", "07:00", "07:01", ["a"]),
      setup("x", "08:00", "08:02", ["a"]),
      SharedTime { ..setup("y", "08:00", "08:03", ["a"]), beamline: "south" },
    ]

    if is_reversed { it.shared_time.reverse() }
  }) == ["a: a 120 1200.00, z 1 2.00, x 2 4.00, y 3 6.00", "b: b 60 600.00"]
}

test "a booking that ends at midnight is costed on the day that then starts" {
  midnight = at("00:00") + 24h
  expect costs_after(it => it.sessions[1].end = midnight)[1] == "b: b 780 7800.00, align 78 156.00"
  expect costs_after(it => it.sessions[1].end = midnight + 1m).size == 1
}

test "a calibration is only shared out once it's over" {
  check = SharedTime { ..setup("check", "23:30", "23:59", ["b"]), work: :calibration }
  expect costs_after(it => it.shared_time = [SharedTime { ..check, end: check.end + 1m }])[1]
    == "b: b 60 600.00, check 30 90.00"
  expect costs_after(it => it.shared_time = [SharedTime { ..check, end: check.end + 2m }])[1]
    == "b: b 60 600.00"
}

test "time that's still to come isn't costed, but its session keeps its share" {
  expect costs_after(it => {
    it.sessions[1].end += 24h
    it.sessions[1].start += 24h
  }) == ["a: a 120 1200.00, align 60 120.00"]
}

test "a cost that can't be worked out is refused" {
  expect costs_after(it => it.rate_tables[0].from = at("08:00")) fails CostError.no_rate("align")
  expect costs_after(
    it => it.rate_tables[0].beam = Money.units(Int.max_value())
  ) fails CostError.too_large("a")
}

test "a bill whose lines fit, but whose total doesn't, is refused" {
  expect costs_after(it => {
    it.rate_tables[0].beam = Money.units(Int.max_value() / 2)
  }) fails CostError.too_large("a")
}
