// The records and the days that the command refuses, and what it says.
import json
import time { Date }
import server/scenarios { CommandResult, run_command, write_file }
import ../billing { settle }
import ../ledger { Ledger }
import ../main { expect_records_refused, expect_refused, headings, refusal, with_ledger, with_tool }
import ../records { Records }
import ./inputs {
  adding, minimum, one_good_shot, rates_json, sample, saved_ledger, setting_minimum, shift,
}

test "bad records exit with 1, and a missing file with 2" with scenarios {
  with_tool(() => {
    write_file("bad", sample.replace(`["iron"]`, `["tin"]`))
    expect run_command("preview bad") == refusal("iron-paper lists tin, which isn't a dataset")
    write_file("bad", `{"sessions":[{"id":" "}]}`)
    expect run_command("preview bad")
      == refusal(`the records can't be read: "sessions[0].id": can't be blank`)
    expect run_command("preview x")
      == CommandResult { exit_code: 2, stderr: "beamtime: \"x\": no such file or folder\n" }
    expect run_command("preview records --on 2026-02-30").exit_code == 2
  })
}

test "damaged records are billed or refused, without a panic" (position: u16, new_byte: u8?) {
  var source = copy each(sample, shift, minimum)
  index = Int(position) % source.size
  if new_byte is some(byte) { source[index] = byte } else { source.truncate(index) }
  records = Records.from_json(source) catch _ { return }
  var ledger = Ledger.new()
  _ = settle(edit ledger, records, Date { year: 2026, month: 10, day: 1 }) catch _ { return }
}

test "records that lack a list are refused, and nothing is issued" with scenarios {
  with_ledger(() => {
    expect run_command("issue records --ledger ledger --on 2026-12-01").exit_code == 0
    list = each("publications", "faults")
    var changed = json.parse(sample).root().tree()
    _ = changed.remove(list)
    message = "the records can't be read: \"{list}\": is needed"
    expect_records_refused(json.encode(changed), "2026-12-01", message)
  })
}

test "a negative minimum is refused by the field's name" with scenarios {
  with_tool(() => {
    write_file("records", setting_minimum(one_good_shot(), -15))
    expect run_command("preview records --on 2026-06-01")
      == refusal(`the records can't be read: "rate_tables[0].minimum_minutes": must be at least 0`)
  })
}

test "a stretch outside its session is refused by its dataset's name" with scenarios {
  with_tool(() => {
    write_file("records", shift.replace("T16:30", "T17:01"))
    expect run_command("preview records --on 2026-06-01")
      == refusal("a stretch of glass reaches outside its session")
  })
}

test "rates for a misspelled beamline are refused, and nothing is issued" with scenarios {
  with_ledger(() => {
    misspelled = rates_json("North", each("2026-03-01", "2027-06-01"), 5100)
    changed = adding(sample, "rate_tables", [misspelled])
    expect_records_refused(
      changed,
      "2026-09-02",
      "a rate table is for North, which has no bookings",
    )
  })
}

test "a beamline may have rates for a session to come, or for shared time alone" with scenarios {
  with_tool(() => {
    foil = """
      \{"id": "foil-1", "team": "Okafor", "beamline": "south",
      "start": "2026-10-05T09:00:00Z", "end": "2026-10-05T12:00:00Z",
      "datasets": [\{"id": "foil", "deadline": "2027-04-05"}]}
      """
    check = """
      \{"id": "target-check", "work": "calibration", "beamline": "lab",
      "start": "2026-03-01T10:00:00Z", "end": "2026-03-01T10:30:00Z", "sessions": ["shock-2"]}
      """
    tables = [rates_json("south", "2026-10-01", 5100), rates_json("lab", "2026-01-01", 0)]
    booked = adding(adding(sample, "sessions", [foil]), "shared_time", [check])
    write_file("records", adding(booked, "rate_tables", tables))
    expect run_command("preview records --on 2026-06-01").stdout == """
      This is a preview. Nothing has been issued.

      == Sessions on 2026-06-01 ==
      Session   Team       Full cost    Charge  Verdict     Withheld
      foil-1    Okafor                          not over
      shock-1   Okafor     17,595.00      0.00  free
      shock-2   Okafor      8,365.00  8,365.00  chargeable  alloy is kept private
      plasma-1  Lindqvist  12,690.00      0.00  free

      == Invoices and refunds ==
      Invoice 1, 2026-06-01, to Okafor for session shock-2
      Reason: alloy is kept private
      Minutes of                Booked  Lost  Charged  Per hour    Amount
      beam shock-2                 120    20      100  4,200.00  7,000.00
      calibration target-check      30     0       30  1,200.00    600.00
      setup alignment              120     0       27    900.00    405.00
      calibration energy-check      45     0       18  1,200.00    360.00
      Total                                                      8,365.00

      == Approaching deadlines ==
      Deadline    Days left  Team       Session   Dataset
      2026-09-01         92  Lindqvist  plasma-1  wakefield
      2027-04-05        308  Okafor     foil-1    foil

      """
  })
}

test "a fault that ends in the wrong year is refused, and nothing is refunded" with scenarios {
  with_ledger(() => {
    expect run_command("issue records --ledger ledger --on 2026-09-02").exit_code == 0
    expect_records_refused(
      sample.replace("2026-03-02T15:15", "2062-03-02T15:15"),
      "2026-09-02",
      "a fault from 2026-03-02 to 2062-03-02 lasts more than 365 days",
    )
  })
}

test "a refusal gives its cause, and leaves the ledger alone" with scenarios {
  with_ledger(() => {
    write_file("ledger", saved_ledger)
    (changed, cause) = each(
      (
        sample.replace("shock-2", "shock-3"),
        "session shock-2 has been invoiced, but isn't in the records",
      ),
      (
        sample.replace("2026-01-01T00", "2026-03-02T08"),
        "no rate table is in force when alignment starts",
      ),
      (sample.replace("4200", "90000000000000000"), "the cost of shock-1 is too large to count"),
      (sample.replace("wakefield-paper", "iron-paper"), "two publications have the id iron-paper"),
    )

    write_file("changed", changed)
    expect_refused(["issue changed --ledger ledger"], cause)
  })
}

test "nothing is issued for a day that hasn't come, or before the last document" with scenarios {
  with_ledger(() => {
    expect run_command("issue records --ledger ledger --on 2027-01-10")
      == refusal("2027-01-10 hasn't come yet in UTC, so it can only be previewed")
    expect headings("issue records --ledger ledger --on 2027-01-09").size == 1
    expect run_command("issue records --ledger ledger --on 2027-01-08")
      == refusal("the ledger already has a document from a later day, 2027-01-09")
  })
}
