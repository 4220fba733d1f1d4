import ./records { Dataset, SharedTime }
import ./samples { dataset, day, fault, paper, private, session, shot, two_teams }

// Settles the ledger, and describes each document that's issued.
fn issue(edit ledger: Ledger, records: Records, date: Str) -> List<Text> {
  settle(edit ledger, records, day(date)).issued.map(document => match document {
    :invoice(it) => "{it.number}: invoice {it.bill.team} {it.bill.total}"
    :refund(it) =>
      "{it.number}: refund {it.bill.team} {it.bill.total} of {it.invoice}, {it.reason.name}"
  })
}

// Team bo has published, and team ada has missed its deadline and been invoiced 1320.00.
fn after_a_missed_deadline() -> (Ledger, Records) {
  var ledger = Ledger.new()
  records = Records { ..two_teams(), publications: [paper("b-data", "2026-08-01")] }
  expect issue(edit ledger, records, "2026-09-01") == []
  expect issue(edit ledger, records, "2026-09-02") == ["1: invoice ada 1320.00"]
  (ledger, records)
}

test "a missed deadline is invoiced once" {
  var (ledger, records) = after_a_missed_deadline()
  expect issue(edit ledger, records, each("2026-09-02", "9999-12-31")) == []
}

test "a late publication is refunded once" {
  var (ledger, records) = after_a_missed_deadline()
  records.publications.push(paper("a-data", "2026-12-01"))
  expect issue(edit ledger, records, "2026-11-30") == []
  expect issue(edit ledger, records, "2026-12-01") == ["2: refund ada 1320.00 of 1, published"]
  expect issue(edit ledger, records, "2026-12-02") == []
}

test "a refund is of what was invoiced, whatever has changed since" {
  var (ledger, records) = after_a_missed_deadline()
  records.publications.push(paper("a-data", "2026-12-01"))
  records.rate_tables[0].beam = 9000
  records.sessions[0].team = "cy"
  expect issue(edit ledger, records, "2026-12-01") == ["2: refund ada 1320.00 of 1, published"]
}

test "an extension is refunded, and invoiced again if it's missed too" {
  var (ledger, records) = after_a_missed_deadline()
  records.sessions[0].datasets[0].deadline = day("2026-12-01")
  expect issue(edit ledger, records, "2026-10-01") == ["2: refund ada 1320.00 of 1, waived"]
  expect issue(edit ledger, records, "2026-12-02") == ["3: invoice ada 1320.00"]
}

test "a fault that's logged late replaces the invoice" {
  var (ledger, records) = after_a_missed_deadline()
  records.faults.push(fault("09:00", "09:30"))
  expect issue(edit ledger, records, "2026-10-01")
    == ["2: refund ada 1320.00 of 1, corrected", "3: invoice ada 1020.00"]
}

test "a session that was lost with all of its setup isn't invoiced" {
  var ledger = Ledger.new()
  records = Records { ..two_teams(), faults: [fault("07:00", "11:00")] }
  expect issue(edit ledger, records, "2026-09-02") == ["1: invoice bo 600.00"]
}

test "a session that's wholly lost is refunded, and invoiced afresh if the fault is withdrawn" {
  var (ledger, records) = after_a_missed_deadline()
  records.faults.push(fault("09:00", "11:00"))
  expect issue(edit ledger, records, "2026-10-01") == ["2: refund ada 1320.00 of 1, corrected"]
  expect issue(edit ledger, records, "2026-10-02") == []
  records.faults = []
  expect issue(edit ledger, records, "2026-10-03") == ["3: invoice ada 1320.00"]
}

test "a lost session that's also free again is refunded for that reason" {
  var (ledger, records) = after_a_missed_deadline()
  records.faults.push(fault("09:00", "11:00"))
  reason = each("published", "waived")
  if reason == "published" {
    records.publications.push(paper("a-data", "2026-10-01"))
  } else {
    records.sessions[0].datasets[0].is_required = false
  }

  expect issue(edit ledger, records, "2026-10-01") == ["2: refund ada 1320.00 of 1, {reason}"]
}

test "losing a session changes neither its verdict, its withheld datasets nor its deadlines" {
  today = day(each("2026-03-02", "2026-09-01", "2026-09-02"))
  var ledger = Ledger.new(), records = two_teams()
  before = settle(edit ledger, records, today)
  records.faults.push(fault("09:00", "11:00"))
  after = settle(edit ledger, records, today)
  expect after.sessions[0].verdict == before.sessions[0].verdict
  expect after.sessions[0].withheld == before.sessions[0].withheld
  expect after.deadlines == before.deadlines
}

test "a team that keeps part of an experiment private pays for that part alone" {
  var ledger = Ledger.new(), records = two_teams()
  records.sessions[1].team = "ada"
  records.sessions[1].datasets[0].kept_private_on = day("2026-04-01")
  expect issue(edit ledger, records, "2026-04-01") == ["1: invoice ada 660.00"]
}

test "a session is refunded only when nothing is withheld" {
  var (ledger, records) = after_a_missed_deadline()
  records.sessions[0].datasets.push(dataset("a-extra"))
  records.publications.append([paper("a-data", "2026-10-01"), paper("a-extra", "2026-11-01")])
  expect issue(edit ledger, records, "2026-10-01") == []
  expect issue(edit ledger, records, "2026-11-01") == ["2: refund ada 1320.00 of 1, published"]
}

test "a refund is for publication if any dataset on its invoice has been published" {
  var ledger = Ledger.new(), records = two_teams()
  records.sessions[0].datasets.push(dataset("a-extra"))
  records.sessions[1].datasets = []
  expect issue(edit ledger, records, "2026-09-02") == ["1: invoice ada 1320.00"]
  records.publications.push(paper("a-data", "2026-10-01"))
  records.sessions[0].datasets[1].is_required = false
  expect issue(edit ledger, records, "2026-10-01") == ["2: refund ada 1320.00 of 1, published"]
}

// Team ada keeps x private, and has been invoiced for its 30 of the 90 minutes that were taken.
fn after_keeping_a_third() -> (Ledger, Records) {
  var ledger = Ledger.new(), records = two_teams()
  records.sessions[1].datasets = []
  records.sessions[0].datasets = [
    private(shot("x", "09:00", "09:30")),
    shot("y", "09:30", "10:00"),
    shot("z", "10:00", "10:30"),
  ]

  expect issue(edit ledger, records, "2026-04-01") == ["1: invoice ada 440.00"]
  (ledger, records)
}

test "publishing data that isn't required corrects an invoice, from the day that it comes out" {
  var (ledger, records) = after_keeping_a_third()
  records.sessions[0].datasets.push(Dataset { ..shot("w", "10:30", "11:00"), is_required: false })
  records.publications.push(paper("w", "2026-05-01"))
  expect issue(edit ledger, records, "2026-04-30") == []
  expect issue(edit ledger, records, "2026-05-01")
    == ["2: refund ada 440.00 of 1, corrected", "3: invoice ada 330.00"]
}

test "an invoice stands if other data with as many minutes is now withheld" {
  var (ledger, records) = after_keeping_a_third()
  records.publications.push(paper("x", "2026-05-01"))
  records.sessions[0].datasets[1].kept_private_on = day("2026-05-01")
  expect issue(edit ledger, records, "2026-05-01") == []
}

test "an invoice is replaced if its part's numbers change, even with the same lines" {
  var (ledger, records) = after_keeping_a_third()
  records.sessions[0].datasets = [private(shot("x", "09:00", "09:20")), shot("y", "09:20", "10:00")]
  expect issue(edit ledger, records, "2026-05-01")
    == ["2: refund ada 440.00 of 1, corrected", "3: invoice ada 440.00"]
}

test "adding, changing or removing a minimum corrects an invoice only if it alters it" {
  var (ledger, records) = after_keeping_a_third()
  records.rate_tables[0].minimum_minutes = 40
  expect issue(edit ledger, records, "2026-05-01") == []
  records.rate_tables[0].minimum_minutes = 41
  expect issue(edit ledger, records, "2026-05-02")
    == ["2: refund ada 440.00 of 1, corrected", "3: invoice ada 450.00"]
  records.rate_tables[0].minimum_minutes = 60
  expect issue(edit ledger, records, "2026-05-03")
    == ["4: refund ada 450.00 of 3, corrected", "5: invoice ada 640.00"]
  records.rate_tables[0].minimum_minutes = none
  expect issue(edit ledger, records, "2026-05-04")
    == ["6: refund ada 640.00 of 5, corrected", "7: invoice ada 440.00"]
}

test "an invoice is replaced if the minimum that it shows changes, even with the same lines" {
  var (ledger, records) = after_keeping_a_third()
  records.rate_tables[0].minimum_minutes = 120
  expect issue(edit ledger, records, "2026-05-01")
    == ["2: refund ada 440.00 of 1, corrected", "3: invoice ada 1240.00"]
  records.rate_tables[0].minimum_minutes = 121
  expect issue(edit ledger, records, "2026-05-02")
    == ["4: refund ada 1240.00 of 3, corrected", "5: invoice ada 1240.00"]
}

test "an invoice for the whole stands when its data is given times" {
  var (ledger, records) = after_a_missed_deadline()
  records.sessions[0].datasets[0] = shot("a-data", "09:00", "09:30")
  expect issue(edit ledger, records, "2026-10-01") == []
}

test "a session whose withheld data is wholly lost stays chargeable, with nothing to pay" {
  var (ledger, records) = after_keeping_a_third()
  records.faults.push(fault("09:00", "09:30"))
  expect issue(edit ledger, records, "2026-05-01") == ["2: refund ada 440.00 of 1, corrected"]
  assessed = settle(edit ledger, records, day("2026-05-01")).sessions[0]
  expect assessed.verdict == :chargeable and assessed.withheld.size == 1 and assessed.charge == 0
}

// Team ada keeps x and y private, and has been invoiced for the whole. Then x is published.
fn after_publishing_one(x: Dataset, y: Dataset) -> (Ledger, Records) {
  var ledger = Ledger.new(), records = two_teams()
  records.sessions[1].datasets = []
  records.sessions[0].datasets = [private(x), private(y)]
  expect issue(edit ledger, records, "2026-04-01") == ["1: invoice ada 1320.00"]
  records.publications.push(paper("x", "2026-05-01"))
  (ledger, records)
}

test "publishing part of the data is refunded for that reason, and the rest is invoiced" {
  var (ledger, records) =
    after_publishing_one(shot("x", "09:00", "10:00"), shot("y", "09:01", "10:00"))
  expect issue(edit ledger, records, "2026-05-01")
    == ["2: refund ada 1320.00 of 1, partly_published", "3: invoice ada 1298.00"]
}

test "publishing data whose every minute is still withheld isn't the reason for a refund" {
  var (ledger, records) = after_publishing_one(
    shot("x", "09:00", "10:00"),
    each(dataset("y"), shot("y", "09:00", "10:00")),
  )
  expect issue(edit ledger, records, "2026-05-01") == []
  records.faults.push(fault("10:59", "11:00"))
  expect issue(edit ledger, records, "2026-05-02")
    == ["2: refund ada 1320.00 of 1, corrected", "3: invoice ada 1310.00"]
}

test "a withheld dataset that's wholly lost still counts for the reason of a refund" {
  (end, reason) = each(("10:00", "corrected"), ("10:01", "partly_published"))
  var (ledger, records) = after_publishing_one(shot("x", "09:00", end), shot("y", "09:00", "10:00"))
  records.faults.push(fault("09:00", "10:00"))
  expect issue(edit ledger, records, "2026-05-01") == ["2: refund ada 1320.00 of 1, {reason}"]
}

test "publishing data that the invoice didn't name isn't the reason for a refund" {
  var (ledger, records) = after_keeping_a_third()
  records.publications.push(paper("y", "2026-05-01"))
  records.faults.push(fault("09:00", "09:01"))
  expect issue(edit ledger, records, "2026-05-01")
    == ["2: refund ada 440.00 of 1, corrected", "3: invoice ada 430.00"]
}

test "nor is publishing data that has moved to another session" {
  var (ledger, records) =
    after_publishing_one(shot("x", "09:00", "10:00"), shot("y", "10:00", "11:00"))
  records.sessions[0].datasets[0].id = "w"
  records.sessions[0].datasets[0].kept_private_on = none
  records.sessions[1].datasets = [dataset("x")]
  expect issue(edit ledger, records, "2026-05-01")
    == ["2: refund ada 1320.00 of 1, corrected", "3: invoice ada 660.00"]
}

test "a calibration that comes after an invoice replaces it" {
  var (ledger, records) = after_a_missed_deadline()
  start = day("2026-10-01").start_of_day()
  records.shared_time.push(SharedTime {
    ..records.shared_time[0],
    id: "check",
    work: :calibration,
    start,
    end: start + 30m,
  })

  expect issue(edit ledger, records, "2026-10-01") == []
  expect issue(edit ledger, records, "2026-10-02")
    == ["2: refund ada 1320.00 of 1, corrected", "3: invoice ada 1380.00"]
}

test "a session that's private from the start is invoiced once it's over" {
  var ledger = Ledger.new(), records = two_teams()
  records.sessions[0].datasets[0].kept_private_on = day("2026-01-01")
  before = settle(edit ledger, records, day("2026-03-02"))
  expect before.issued == [] and before.sessions.map(it => it.verdict) == [:not_over, :not_over]
  after = settle(edit ledger, records, day("2026-03-03"))
  expect after.issued.size == 1 and after.sessions.map(it => it.verdict) == [:chargeable, :free]
}

test "an earlier day, or records that lack an invoiced session, are refused" {
  var (ledger, records) = after_a_missed_deadline()
  expect issue(edit ledger, records, "2026-09-01") fails LedgerMismatch.already_past(_)
  expect issue(edit ledger, Records {}, "2026-09-02") fails LedgerMismatch.missing_session("a")
}
