import ./samples { at, rates }

test "a table applies from its own start until the beamline's next" {
  noon = RateTable { ..rates(), from: at("12:00"), beam: 900 }
  south = RateTable { ..rates(), from: at("06:00"), beamline: "south" }
  tables = [noon, south, rates()]
  expect RateHistory.of(tables, "north").in_force(at("11:59")) == rates()
  expect RateHistory.of(tables, "north").in_force(at("12:00")) == noon
  expect RateHistory.of(tables, "south").in_force(at("05:59")) is none
}

test "each kind of work has its own rate" {
  expect Work.all.map(work => "{hourly_rate(rates(), work)}") == ["600.00", "120.00", "180.00"]
}

test "a price is rounded down to the cent" {
  expect price(90, 600) == 900
  expect price(1, 100) == 1.66
  expect price(0, 100) == 0
  expect price(61, Money.units(Int.max_value())) is none
}
