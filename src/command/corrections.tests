// One ledger's story: two sessions are invoiced, and then one's deadline is extended and the other
// turns out to be another team's.
import json
import server/scenarios { CommandResult, read_file_bytes, run_command, write_file }
import ../main { expect_refused, with_ledger }
import ./inputs { two_sessions }

const invoices = """
  Invoice 1, 2026-09-02, to Okafor for session shock-1
  Reason: iron missed its deadline
  Minutes of       Booked  Lost  Charged  Per hour    Amount
  beam shock-1        120     0      120  4,200.00  8,400.00
  setup alignment      90     0       60    900.00    900.00
  Total                                             9,300.00

  Invoice 2, 2026-09-02, to Lindqvist for session plasma-1
  Reason: wakefield is kept private
  Minutes of       Booked  Lost  Charged  Per hour    Amount
  beam plasma-1        60     0       60  4,200.00  4,200.00
  setup alignment      90     0       30    900.00    450.00
  Total                                             4,650.00

  """

const corrections = """
  Refund 3 of invoice 1, 2026-09-10, to Okafor for session shock-1
  Reason: the session is no longer chargeable
  Minutes of       Booked  Lost  Charged  Per hour    Amount
  beam shock-1        120     0      120  4,200.00  8,400.00
  setup alignment      90     0       60    900.00    900.00
  Total                                             9,300.00

  Refund 4 of invoice 2, 2026-09-10, to Lindqvist for session plasma-1
  Reason: the invoice has been corrected
  Minutes of       Booked  Lost  Charged  Per hour    Amount
  beam plasma-1        60     0       60  4,200.00  4,200.00
  setup alignment      90     0       30    900.00    450.00
  Total                                             4,650.00

  Invoice 5, 2026-09-10, to Tanaka for session plasma-1
  Reason: wakefield is kept private
  Minutes of       Booked  Lost  Charged  Per hour    Amount
  beam plasma-1        60     0       60  4,200.00  4,200.00
  setup alignment      90     0       30    900.00    450.00
  Total                                             4,650.00

  """

fn issue_invoices() {
  write_file("records", two_sessions)
  stdout = """
    == Sessions on 2026-09-02 ==
    Session   Team       Full cost    Charge  Verdict     Withheld
    shock-1   Okafor      9,300.00  9,300.00  chargeable  iron missed its deadline
    plasma-1  Lindqvist   4,650.00  4,650.00  chargeable  wakefield is kept private

    == Invoices and refunds ==
    {invoices}
    == Approaching deadlines ==
    None.

    """
  expect run_command("issue records --ledger ledger --on 2026-09-02") == CommandResult { stdout }
}

fn corrected_records() -> List<u8> {
  two_sessions
    .replace(`"iron", "deadline": "2026-09-01"`, `"iron", "deadline": "2026-12-01"`)
    .replace("Lindqvist", "Tanaka")
}

fn issue_corrections() {
  write_file("records", corrected_records())
  stdout = """
    == Sessions on 2026-09-10 ==
    Session   Team    Full cost    Charge  Verdict     Withheld
    shock-1   Okafor   9,300.00      0.00  free
    plasma-1  Tanaka   4,650.00  4,650.00  chargeable  wakefield is kept private

    == Invoices and refunds ==
    {corrections}
    == Approaching deadlines ==
    Deadline    Days left  Team    Session  Dataset
    2026-12-01         82  Okafor  shock-1  iron

    """
  expect run_command("issue records --ledger ledger --on 2026-09-10") == CommandResult { stdout }
}

test "an extension waives an invoice, and a change of team replaces one" with scenarios {
  with_ledger(() => {
    issue_invoices()
    issue_corrections()
    stdout = "{invoices}\n{corrections}"
    expect run_command("history --ledger ledger") == CommandResult { stdout }
  })
}

test "after that, an earlier day is refused, and so is dropping an invoiced session"
    with scenarios {
  with_ledger(() => {
    issue_invoices()
    issue_corrections()
    expect_refused(
      ["issue records --ledger ledger --on 2026-09-09"],
      "the ledger already has a document from a later day, 2026-09-10",
    )

    var lacking = json.parse(corrected_records()).root().tree()
    expect lacking.remove_at(["sessions", "1"]) is not none
    expect lacking.remove_at(["shared_time", "0", "sessions", "1"]) is not none
    write_file("records", json.encode(lacking))
    expect_refused(
      ["issue records --ledger ledger --on 2026-09-11"],
      "session plasma-1 has been invoiced, but isn't in the records",
    )
  })
}

test "a wrong line is named ahead of an earlier total that doesn't add up" with scenarios {
  with_ledger(() => {
    issue_invoices()
    issued = read_file_bytes("ledger") else panic("there's a ledger")
    write_file("ledger", issued.replace("9300.00", "9301.00").replace("450.00", "-450.00"))
    message = "document 2 has a line whose minutes, rate and amount don't agree"
    expect_refused(["history --ledger ledger"], "the ledger can't be read: {message}")
  })
}
