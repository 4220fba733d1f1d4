import ./billing { settle }
import ./ledger { Ledger }
import ./records { Records }
import ./samples { day, fault, paper, two_teams }

// Team ada keeps its data private in April, loses ten minutes to a fault, and publishes in May.
fn change_of_mind() -> Records {
  var records = Records {
    ..two_teams(),
    faults: [fault("09:00", "09:10")],
    publications: [paper("a-data", "2026-05-01")],
  }

  records.sessions[0].datasets[0].kept_private_on = day("2026-04-01")
  records
}

test "a statement shows the sessions, the invoices and the deadlines" {
  var ledger = Ledger.new()
  expect statement_text(settle(edit ledger, change_of_mind(), day("2026-04-01"))) == """
    == Sessions on 2026-04-01 ==
    Session  Team  Full cost    Charge  Verdict     Withheld
    a        ada    1,220.00  1,220.00  chargeable  a-data is kept private
    b        bo       660.00      0.00  free

    == Invoices and refunds ==
    Invoice 1, 2026-04-01, to ada for session a
    Reason: a-data is kept private
    Minutes of   Booked  Lost  Charged  Per hour    Amount
    beam a          120    10      110    600.00  1,100.00
    setup align      90     0       60    120.00    120.00
    Total                                         1,220.00

    == Approaching deadlines ==
    Deadline    Days left  Team  Session  Dataset
    2026-09-01        153  bo    b        b-data

    """
}

test "a refund names its invoice and its reason" {
  var ledger = Ledger.new()
  _ = settle(edit ledger, change_of_mind(), day("2026-04-01"))
  expect documents_text(settle(edit ledger, change_of_mind(), day("2026-05-01")).issued)
    .starts_with(
      "Refund 2 of invoice 1, 2026-05-01, to ada for session a\nReason: the data has been published\n"
    )
}

test "a refund that isn't for publication says why" {
  var ledger = Ledger.new(), records = change_of_mind()
  _ = settle(edit ledger, records, day("2026-04-01"))
  records.faults = []
  expect documents_text(settle(edit ledger, records, day("2026-04-02")).issued).lines()[1]
    == "Reason: the invoice has been corrected"
  records.sessions[0].datasets[0].kept_private_on = none
  expect documents_text(settle(edit ledger, records, day("2026-04-03")).issued).lines()[1]
    == "Reason: the session is no longer chargeable"
}

test "a session's row says if it isn't over, or has missed its deadline" {
  var ledger = Ledger.new()
  expect statement_text(settle(edit ledger, two_teams(), day("2026-03-02"))).lines()[2]
    == "a        ada                      not over"
  expect statement_text(settle(edit ledger, two_teams(), day("2026-09-02"))).lines()[2]
    == "a        ada    1,320.00  1,320.00  chargeable  a-data missed its deadline"
}

test "an empty section says so" {
  var ledger = Ledger.new()
  expect statement_text(settle(edit ledger, Records {}, day("2026-04-01"))).count("==\nNone.\n")
    == 3
}

test "a name can't forge a line" {
  var ledger = Ledger.new(), records = change_of_mind()
  records.sessions[0].team = "ada\nRefund\r\u{1b}[2J"
  text = statement_text(settle(edit ledger, records, day("2026-04-01")))
  expect not text.contains(each("\nRefund", "\r", "\u{1b}"))
}
