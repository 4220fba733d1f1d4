import ./periods { Period }
import ./samples { at, fault }

fn down_from_nine_to_ten(faults: [Fault]) -> Int {
  Period.covering(at("09:00"), at("10:00")).minutes_in(outages_on(faults, "north"))
}

test "a fault counts on its own beamline, or on all if it names none" {
  expect down_from_nine_to_ten([fault("08:00", "09:20")]) == 20
  expect down_from_nine_to_ten([Fault { ..fault("08:00", "09:20"), beamline: none }]) == 20
  expect down_from_nine_to_ten([Fault { ..fault("08:00", "09:20"), beamline: "south" }]) == 0
}

test "a team's own fault is still charged, unless the facility was down too" {
  by_team = Fault { ..fault("09:00", "09:30"), cause: :team }
  expect down_from_nine_to_ten([by_team]) == 0
  expect down_from_nine_to_ten([by_team, fault("09:20", "09:40")]) == 20
}

test "a minute that a fault only touches is lost" {
  blip = Fault { ..fault("09:00", "10:00"), start: at("09:10") - 1s, end: at("09:10") + 1s }
  expect down_from_nine_to_ten([blip]) == 2
}
