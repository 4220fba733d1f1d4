import ./records { Dataset }
import ./samples { dataset, day, session }

fn listed_on(date: Str) -> List<Text> {
  datasets: List<Dataset> = [
    Dataset { ..dataset("far"), deadline: day("2027-09-01") },
    dataset("near"),
    dataset("published"),
    Dataset { ..dataset("optional"), is_required: false },
    Dataset { ..dataset("private"), kept_private_on: day("2026-04-01") },
  ]

  var published = Set<Name>()
  published.add("published")
  approaching([Session { ..session("a", "ada", "09:00", "10:00"), datasets }], published, day(date))
    .map(deadline => "{deadline.dataset} {deadline.days_left}")
}

test "only awaited datasets are listed, soonest first" {
  expect listed_on("2026-08-01") == ["near 31", "far 396"]
}

test "a deadline is listed through its own day" {
  expect listed_on("2026-09-01") == ["near 0", "far 365"]
  expect listed_on("2026-09-02") == ["far 364"]
}
