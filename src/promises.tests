import ./samples { dataset, day, paper, session }

fn status_on(data_set: Dataset, publications: [Publication], date: Str) -> Status {
  status(data_set, published_by(publications, day(date)), day(date))
}

test "a dataset is awaited through the day of its deadline" {
  expect status_on(dataset("d"), [], "2026-09-01") == :awaited
  expect status_on(dataset("d"), [], "2026-09-02") == :withheld(:deadline_missed)
  expect status_on(dataset("d"), [], "9999-12-31") == :withheld(:deadline_missed)
}

test "a dataset is withheld from the day that the team says so" {
  private = Dataset { ..dataset("d"), kept_private_on: day("2026-05-01") }
  expect status_on(private, [], "2026-04-30") == :awaited
  expect status_on(private, [], "2026-05-01") == :withheld(:kept_private)
}

test "a publication counts from its own day, however late that is" {
  private = Dataset { ..dataset("d"), kept_private_on: day("2026-05-01") }
  papers = [paper("other", "2026-04-01"), paper("d", "2030-01-01")]
  expect status_on(private, papers, "2029-12-31") == :withheld(:kept_private)
  expect status_on(private, papers, "2030-01-01") == :published
}

test "what's been published can't be made private" {
  private = Dataset { ..dataset("d"), kept_private_on: day("2026-05-01") }
  expect status_on(private, [paper("d", "2026-04-01")], "2026-06-01") == :published
}

test "only a required dataset that isn't published counts against its session" {
  datasets: List<Dataset> = [
    dataset("a"),
    dataset("b"),
    Dataset { ..dataset("c"), is_required: false },
  ]
  run = Session { ..session("s", "ada", "09:00", "10:00"), datasets }
  late = day("2027-01-01")
  published = published_by([paper("a", "2026-04-01")], late)
  expect withheld_datasets(run, published, late)
    == [Withheld { dataset: "b", breach: :deadline_missed }]
  expect withheld_datasets(Session { ..run, datasets: [] }, published, late).is_empty()
}
