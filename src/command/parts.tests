// What the command prints when a session is charged for just a part.
import json
import server/scenarios { run_command, write_file }
import ../main { with_ledger, with_tool }
import ./inputs { not_required, overlaps, shift, survey }

test "a shift is charged for the samples that are withheld, as they change" with scenarios {
  with_ledger(() => {
    write_file("records", shift)
    expect run_command("issue records --ledger ledger --on 2026-06-01").stdout == """
      == Sessions on 2026-06-01 ==
      Session   Team       Full cost    Charge  Verdict     Withheld
      shift-1   Okafor     33,505.00  7,805.00  chargeable  alloy is kept private
      plasma-1  Lindqvist  13,095.00      0.00  free

      == Invoices and refunds ==
      Invoice 1, 2026-06-01, to Okafor for session shift-1
      Reason: alloy is kept private
      Part: 90 of the 360 minutes in which required data was taken
      Minutes of       Booked  Lost  Charged  Per hour    Amount
      beam shift-1        480    20      107  4,200.00  7,490.00
      setup alignment     120     0       21    900.00    315.00
      Total                                             7,805.00

      == Approaching deadlines ==
      Deadline    Days left  Team       Session   Dataset
      2026-09-01         92  Okafor     shift-1   iron
      2026-09-01         92  Okafor     shift-1   nickel
      2026-09-01         92  Okafor     shift-1   glass
      2027-03-01        273  Lindqvist  plasma-1  wakefield

      """

    expect run_command("issue records --ledger ledger --on 2026-09-02").stdout == """
      == Sessions on 2026-09-02 ==
      Session   Team       Full cost     Charge  Verdict     Withheld
      shift-1   Okafor     33,505.00  33,505.00  chargeable  iron missed its deadline, nickel missed its deadline, alloy is kept private, glass missed its deadline
      plasma-1  Lindqvist  13,095.00       0.00  free

      == Invoices and refunds ==
      Refund 2 of invoice 1, 2026-09-02, to Okafor for session shift-1
      Reason: the invoice has been corrected
      Part: 90 of the 360 minutes in which required data was taken
      Minutes of       Booked  Lost  Charged  Per hour    Amount
      beam shift-1        480    20      107  4,200.00  7,490.00
      setup alignment     120     0       21    900.00    315.00
      Total                                             7,805.00

      Invoice 3, 2026-09-02, to Okafor for session shift-1
      Reason: iron missed its deadline, nickel missed its deadline, alloy is kept private, glass missed its deadline
      Minutes of       Booked  Lost  Charged  Per hour     Amount
      beam shift-1        480    20      460  4,200.00  32,200.00
      setup alignment     120     0       87    900.00   1,305.00
      Total                                             33,505.00

      == Approaching deadlines ==
      Deadline    Days left  Team       Session   Dataset
      2027-03-01        180  Lindqvist  plasma-1  wakefield

      """

    expect run_command("issue records --ledger ledger --on 2026-11-16").stdout == """
      == Sessions on 2026-11-16 ==
      Session   Team       Full cost     Charge  Verdict     Withheld
      shift-1   Okafor     33,505.00  16,395.00  chargeable  alloy is kept private, glass missed its deadline
      plasma-1  Lindqvist  13,095.00       0.00  free

      == Invoices and refunds ==
      Refund 4 of invoice 3, 2026-11-16, to Okafor for session shift-1
      Reason: part of the data has been published
      Minutes of       Booked  Lost  Charged  Per hour     Amount
      beam shift-1        480    20      460  4,200.00  32,200.00
      setup alignment     120     0       87    900.00   1,305.00
      Total                                             33,505.00

      Invoice 5, 2026-11-16, to Okafor for session shift-1
      Reason: alloy is kept private, glass missed its deadline
      Part: 180 of the 360 minutes in which required data was taken
      Minutes of       Booked  Lost  Charged  Per hour     Amount
      beam shift-1        480    20      225  4,200.00  15,750.00
      setup alignment     120     0       43    900.00     645.00
      Total                                             16,395.00

      == Approaching deadlines ==
      Deadline    Days left  Team       Session   Dataset
      2027-03-01        105  Lindqvist  plasma-1  wakefield

      """

    expect run_command("issue records --ledger ledger --on 2026-12-01").stdout == """
      == Sessions on 2026-12-01 ==
      Session   Team       Full cost  Charge  Verdict  Withheld
      shift-1   Okafor     33,505.00    0.00  free
      plasma-1  Lindqvist  13,095.00    0.00  free

      == Invoices and refunds ==
      Refund 6 of invoice 5, 2026-12-01, to Okafor for session shift-1
      Reason: the data has been published
      Part: 180 of the 360 minutes in which required data was taken
      Minutes of       Booked  Lost  Charged  Per hour     Amount
      beam shift-1        480    20      225  4,200.00  15,750.00
      setup alignment     120     0       43    900.00     645.00
      Total                                             16,395.00

      == Approaching deadlines ==
      Deadline    Days left  Team       Session   Dataset
      2027-03-01         90  Lindqvist  plasma-1  wakefield

      """
  })
}

test "in JSON, only a bill for less than the whole has a part" with scenarios {
  with_ledger(() => {
    write_file("records", shift)
    for day in ["2026-06-01", "2026-09-02", "2026-11-16"] {
      expect run_command("issue records --ledger ledger --on {day}").exit_code == 0
    }

    saved = json.parse(run_command("history --ledger ledger --json").stdout)
    documents = saved.at("documents").items().list()
    parts = documents.map(it => it.at("bill").tree().get("part").map(part => json.encode(part)))
    quarter = `{"withheld_minutes":90,"taken_minutes":360}`
    half = `{"withheld_minutes":180,"taken_minutes":360}`
    expect parts == [quarter, quarter, none, none, half]
    expect documents[3].at("reason").text() == "partly_published"
  })
}

test "stretches may overlap, and a dataset with none took its whole session" with scenarios {
  with_tool(() => {
    write_file("records", overlaps)
    expect run_command("preview records --on 2026-03-05").stdout == """
      This is a preview. Nothing has been issued.

      == Sessions on 2026-03-05 ==
      Session          Team    Full cost     Charge  Verdict     Withheld
      overlap          Okafor  17,700.00  10,100.00  chargeable  a1 is kept private, a2 is kept private
      untimed-private  Okafor   8,850.00   8,850.00  chargeable  b1 is kept private
      untimed-awaited  Okafor   8,850.00      70.00  chargeable  c2 is kept private
      to-come          Okafor                        not over    d1 is kept private

      == Invoices and refunds ==
      Invoice 1, 2026-03-05, to Okafor for session overlap
      Reason: a1 is kept private, a2 is kept private
      Part: 80 of the 140 minutes in which required data was taken
      Minutes of       Booked  Lost  Charged  Per hour     Amount
      beam overlap        240     0      137  4,200.00   9,590.00
      setup alignment     120     0       34    900.00     510.00
      Total                                             10,100.00

      Invoice 2, 2026-03-05, to Okafor for session untimed-private
      Reason: b1 is kept private
      Minutes of            Booked  Lost  Charged  Per hour    Amount
      beam untimed-private     120     0      120  4,200.00  8,400.00
      setup alignment          120     0       30    900.00    450.00
      Total                                                  8,850.00

      Invoice 3, 2026-03-05, to Okafor for session untimed-awaited
      Reason: c2 is kept private
      Part: 1 of the 120 minutes in which required data was taken
      Minutes of            Booked  Lost  Charged  Per hour  Amount
      beam untimed-awaited     120     0        1  4,200.00   70.00
      setup alignment          120     0        0    900.00    0.00
      Total                                                   70.00

      == Approaching deadlines ==
      Deadline    Days left  Team    Session          Dataset
      2026-09-01        180  Okafor  overlap          a3
      2026-09-01        180  Okafor  untimed-private  b2
      2026-09-01        180  Okafor  untimed-awaited  c1

      """
  })
}

test "published data isn't charged for, even if it isn't required" with scenarios {
  with_ledger(() => {
    // An earlier version saved this invoice for the whole session.
    write_file(
      "ledger",
      """
        \{"documents": [\{"type": "invoice", "number": 1, "date": "2026-06-01",
        "withheld": [\{"dataset": "shot", "breach": "kept_private"}],
        "bill": \{"session": "open", "team": "Okafor", "lines": [\{"booking": "open", "work": "beam",
        "booked_minutes": 480, "lost_minutes": 0, "charged_minutes": 480,
        "hourly_rate": 4200.00, "amount": 33600.00}], "total": 33600.00}}]}
        """,
    )
    write_file("records", survey)
    expect run_command("issue records --ledger ledger --on 2026-06-02").stdout == """
      == Sessions on 2026-06-02 ==
      Session  Team    Full cost  Charge  Verdict     Withheld
      open     Okafor  33,600.00  350.00  chargeable  shot is kept private

      == Invoices and refunds ==
      Refund 2 of invoice 1, 2026-06-02, to Okafor for session open
      Reason: the invoice has been corrected
      Minutes of  Booked  Lost  Charged  Per hour     Amount
      beam open      480     0      480  4,200.00  33,600.00
      Total                                        33,600.00

      Invoice 3, 2026-06-02, to Okafor for session open
      Reason: shot is kept private
      Part: 5 of the 480 minutes in which required data was taken
      Minutes of  Booked  Lost  Charged  Per hour  Amount
      beam open      480     0        5  4,200.00  350.00
      Total                                        350.00

      == Approaching deadlines ==
      None.

      """
  })
}

test "data that isn't required counts only once it's published, and if it has times"
    with scenarios {
  with_tool(() => {
    write_file("records", not_required)
    expect run_command("preview records --on 2026-06-01").stdout == """
      This is a preview. Nothing has been issued.

      == Sessions on 2026-06-01 ==
      Session  Team    Full cost     Charge  Verdict     Withheld
      later    Okafor  33,600.00  33,600.00  chargeable  a is kept private
      untimed  Okafor  33,600.00  33,600.00  chargeable  b is kept private
      mixed    Okafor  34,000.00   8,500.00  chargeable  c is kept private
      inside   Okafor  33,600.00  33,600.00  chargeable  d is kept private
      raised   Okafor  33,600.00   4,200.00  chargeable  e is kept private

      == Invoices and refunds ==
      Invoice 1, 2026-06-01, to Okafor for session later
      Reason: a is kept private
      Minutes of  Booked  Lost  Charged  Per hour     Amount
      beam later     480     0      480  4,200.00  33,600.00
      Total                                        33,600.00

      Invoice 2, 2026-06-01, to Okafor for session untimed
      Reason: b is kept private
      Minutes of    Booked  Lost  Charged  Per hour     Amount
      beam untimed     480     0      480  4,200.00  33,600.00
      Total                                          33,600.00

      Invoice 3, 2026-06-01, to Okafor for session mixed
      Reason: c is kept private
      Part: 60 of the 240 minutes in which required data was taken
      Minutes of       Booked  Lost  Charged  Per hour    Amount
      beam mixed          480    20      115  4,200.00  8,050.00
      setup alignment     120     0       30    900.00    450.00
      Total                                             8,500.00

      Invoice 4, 2026-06-01, to Okafor for session inside
      Reason: d is kept private
      Minutes of   Booked  Lost  Charged  Per hour     Amount
      beam inside     480     0      480  4,200.00  33,600.00
      Total                                         33,600.00

      Invoice 5, 2026-06-01, to Okafor for session raised
      Reason: e is kept private
      Part: 5 of the 480 minutes in which required data was taken
      Minimum: 60 minutes of beam time
      Minutes of   Booked  Lost  Charged  Per hour    Amount
      beam raised     480     0       60  4,200.00  4,200.00
      Total                                         4,200.00

      == Approaching deadlines ==
      None.

      """
  })
}
