import ./records { Money, RateTable }
import ./samples { at, day, fault, rates, setup, two_teams }

// Returns each session's lines, as "booking minutes amount", once the sample has been changed.
fn costs_after(change: fn(edit Records)) -> List<Text> {
  var changed = two_teams()
  change(edit changed)
  full_costs(changed, day("2026-03-03")).map((id, bill) => {
    lines = bill.lines.map(line => "{line.booking} {line.charged_minutes} {line.amount}")
    "{id}: " + lines.join(", ")
  })
}

test "a session costs its beam time and its share of the setup" {
  expect costs_after(_ => {})
    == ["a: a 120 1200.00, align 60 120.00", "b: b 60 600.00, align 30 60.00"]
}

test "a fault in the setup is taken off before it's divided" {
  expect costs_after(it => it.faults.push(fault("08:30", "09:10")))
    == ["a: a 110 1100.00, align 40 80.00", "b: b 60 600.00, align 20 40.00"]
}

test "a fault in one session doesn't move setup to another" {
  expect costs_after(it => it.faults.push(fault("09:00", "11:00")))
    == ["a: a 0 0.00, align 60 120.00", "b: b 60 600.00, align 30 60.00"]
}

test "a booking is priced at the rate in force when it starts" {
  expect costs_after(it => it.rate_tables.push(RateTable {
    ..rates(),
    from: at("10:00"),
    beam: 60,
  })) == ["a: a 120 1200.00, align 60 120.00", "b: b 60 60.00, align 30 60.00"]
}

test "the odd minute of a calibration goes to the session that ran first" {
  expect costs_after(it => {
    it.sessions[0].start = at("10:00")
    it.shared_time = [
      SharedTime { ..setup("check", "12:00", "12:03", ["b", "a"]), work: :calibration },
    ]
  }) == ["a: a 60 600.00, check 2 6.00", "b: b 60 600.00, check 1 3.00"]
}

test "time that's still to come isn't costed, but its session keeps its share" {
  expect costs_after(it => {
    it.sessions[1].end += 24h
    it.sessions[1].start += 24h
  }) == ["a: a 120 1200.00, align 60 120.00"]
}

test "a cost that can't be worked out is refused" {
  expect costs_after(it => it.rate_tables[0].from = at("08:00")) fails CostError.no_rate("align")
  expect costs_after(
    it => it.rate_tables[0].beam = Money.units(Int.max_value())
  ) fails CostError.too_large("a")
}
