// What the command prints when a rate table has a minimum.
import json
import server/scenarios { run_command, write_file }
import ../main { with_ledger, with_tool }
import ./inputs { minimum, minimum_not_due, minimum_tables, one_good_shot, setting_minimum }

test "only a beam line that's under the minimum is raised" with scenarios {
  with_tool(() => {
    write_file("records", minimum)
    expect run_command("preview records --on 2026-06-01").stdout == """
      This is a preview. Nothing has been issued.

      == Sessions on 2026-06-01 ==
      Session  Team       Full cost    Charge  Verdict     Withheld
      under    Okafor     16,800.00  4,200.00  chargeable  under-private is kept private
      level    Lindqvist  16,800.00  4,200.00  chargeable  level-private is kept private
      over     Tanaka     16,800.00  4,270.00  chargeable  over-private is kept private

      == Invoices and refunds ==
      Invoice 1, 2026-06-01, to Okafor for session under
      Reason: under-private is kept private
      Part: 59 of the 240 minutes in which required data was taken
      Minimum: 60 minutes of beam time
      Minutes of  Booked  Lost  Charged  Per hour    Amount
      beam under     240     0       60  4,200.00  4,200.00
      Total                                        4,200.00

      Invoice 2, 2026-06-01, to Lindqvist for session level
      Reason: level-private is kept private
      Part: 60 of the 240 minutes in which required data was taken
      Minutes of  Booked  Lost  Charged  Per hour    Amount
      beam level     240     0       60  4,200.00  4,200.00
      Total                                        4,200.00

      Invoice 3, 2026-06-01, to Tanaka for session over
      Reason: over-private is kept private
      Part: 61 of the 240 minutes in which required data was taken
      Minutes of  Booked  Lost  Charged  Per hour    Amount
      beam over      240     0       61  4,200.00  4,270.00
      Total                                        4,270.00

      == Approaching deadlines ==
      Deadline    Days left  Team       Session  Dataset
      2026-09-01         92  Okafor     under    under-open
      2026-09-01         92  Lindqvist  level    level-open
      2026-09-01         92  Tanaka     over     over-open

      """
  })
}

test "a session has one minimum, from the table that prices its beam time" with scenarios {
  with_tool(() => {
    write_file("records", minimum_tables)
    expect run_command("preview records --on 2026-06-01").stdout == """
      This is a preview. Nothing has been issued.

      == Sessions on 2026-06-01 ==
      Session  Team    Full cost    Charge  Verdict     Withheld
      north-1  Okafor  18,000.00  4,360.00  chargeable  iron is kept private, nickel is kept private
      north-2  Okafor  19,200.00    800.00  chargeable  foil is kept private
      south-1  Tanaka  13,200.00  4,540.00  chargeable  jet is kept private
      south-2  Tanaka  12,000.00    500.00  chargeable  foam is kept private

      == Invoices and refunds ==
      Invoice 1, 2026-06-01, to Okafor for session north-1
      Reason: iron is kept private, nickel is kept private
      Part: 20 of the 140 minutes in which required data was taken
      Minimum: 60 minutes of beam time
      Minutes of                Booked  Lost  Charged  Per hour    Amount
      beam north-1                 240     0       60  4,200.00  4,200.00
      calibration energy-check     120     0        8  1,200.00    160.00
      Total                                                      4,360.00

      Invoice 2, 2026-06-01, to Okafor for session north-2
      Reason: foil is kept private
      Part: 10 of the 240 minutes in which required data was taken
      Minutes of    Booked  Lost  Charged  Per hour  Amount
      beam north-2     240     0       10  4,800.00  800.00
      Total                                          800.00

      Invoice 3, 2026-06-01, to Tanaka for session south-1
      Reason: jet is kept private
      Part: 10 of the 240 minutes in which required data was taken
      Minimum: 90 minutes of beam time
      Minutes of                Booked  Lost  Charged  Per hour    Amount
      beam south-1                 240     0       90  3,000.00  4,500.00
      calibration energy-check     120     0        2  1,200.00     40.00
      Total                                                      4,540.00

      Invoice 4, 2026-06-01, to Tanaka for session south-2
      Reason: foam is kept private
      Part: 10 of the 240 minutes in which required data was taken
      Minutes of    Booked  Lost  Charged  Per hour  Amount
      beam south-2     240     0       10  3,000.00  500.00
      Total                                          500.00

      == Approaching deadlines ==
      Deadline    Days left  Team    Session  Dataset
      2026-09-01         92  Okafor  north-1  glass
      2026-09-01         92  Okafor  north-2  wire
      2026-09-01         92  Tanaka  south-1  gas
      2026-09-01         92  Tanaka  south-2  ice

      """
  })
}

test "a minimum changes nothing if no minute is withheld, or all of them are" with scenarios {
  with_tool(() => {
    write_file("records", minimum_not_due)
    expect run_command("preview records --on 2026-06-01").stdout == """
      This is a preview. Nothing has been issued.

      == Sessions on 2026-06-01 ==
      Session  Team       Full cost     Charge  Verdict     Withheld
      kept     Okafor     16,800.00       0.00  free
      spoiled  Lindqvist  15,750.00       0.00  chargeable  wakefield is kept private
      private  Tanaka     16,800.00  16,800.00  chargeable  jet is kept private

      == Invoices and refunds ==
      Invoice 1, 2026-06-01, to Tanaka for session private
      Reason: jet is kept private
      Minutes of    Booked  Lost  Charged  Per hour     Amount
      beam private     240     0      240  4,200.00  16,800.00
      Total                                          16,800.00

      == Approaching deadlines ==
      Deadline    Days left  Team       Session  Dataset
      2026-09-01         92  Okafor     kept     iron
      2026-09-01         92  Lindqvist  spoiled  spectra

      """
  })
}

test "a new minimum corrects an invoice, and is repeated on the refund" with scenarios {
  with_ledger(() => {
    write_file("records", one_good_shot())
    expect run_command("issue records --ledger ledger --on 2026-06-01").stdout == """
      == Sessions on 2026-06-01 ==
      Session   Team       Full cost  Charge  Verdict     Withheld
      shift-1   Okafor     33,505.00  575.00  chargeable  alloy is kept private
      plasma-1  Lindqvist  13,095.00    0.00  free

      == Invoices and refunds ==
      Invoice 1, 2026-06-01, to Okafor for session shift-1
      Reason: alloy is kept private
      Part: 5 of the 275 minutes in which required data was taken
      Minutes of       Booked  Lost  Charged  Per hour  Amount
      beam shift-1        480    20        8  4,200.00  560.00
      setup alignment     120     0        1    900.00   15.00
      Total                                             575.00

      == Approaching deadlines ==
      Deadline    Days left  Team       Session   Dataset
      2026-09-01         92  Okafor     shift-1   iron
      2026-09-01         92  Okafor     shift-1   nickel
      2026-09-01         92  Okafor     shift-1   glass
      2027-03-01        273  Lindqvist  plasma-1  wakefield

      """

    write_file("records", setting_minimum(one_good_shot(), 60))
    expect run_command("issue records --ledger ledger --on 2026-06-02").stdout == """
      == Sessions on 2026-06-02 ==
      Session   Team       Full cost    Charge  Verdict     Withheld
      shift-1   Okafor     33,505.00  4,215.00  chargeable  alloy is kept private
      plasma-1  Lindqvist  13,095.00      0.00  free

      == Invoices and refunds ==
      Refund 2 of invoice 1, 2026-06-02, to Okafor for session shift-1
      Reason: the invoice has been corrected
      Part: 5 of the 275 minutes in which required data was taken
      Minutes of       Booked  Lost  Charged  Per hour  Amount
      beam shift-1        480    20        8  4,200.00  560.00
      setup alignment     120     0        1    900.00   15.00
      Total                                             575.00

      Invoice 3, 2026-06-02, to Okafor for session shift-1
      Reason: alloy is kept private
      Part: 5 of the 275 minutes in which required data was taken
      Minimum: 60 minutes of beam time
      Minutes of       Booked  Lost  Charged  Per hour    Amount
      beam shift-1        480    20       60  4,200.00  4,200.00
      setup alignment     120     0        1    900.00     15.00
      Total                                             4,215.00

      == Approaching deadlines ==
      Deadline    Days left  Team       Session   Dataset
      2026-09-01         91  Okafor     shift-1   iron
      2026-09-01         91  Okafor     shift-1   nickel
      2026-09-01         91  Okafor     shift-1   glass
      2027-03-01        272  Lindqvist  plasma-1  wakefield

      """

    expect run_command("issue records --ledger ledger --on 2026-12-01").stdout == """
      == Sessions on 2026-12-01 ==
      Session   Team       Full cost  Charge  Verdict  Withheld
      shift-1   Okafor     33,505.00    0.00  free
      plasma-1  Lindqvist  13,095.00    0.00  free

      == Invoices and refunds ==
      Refund 4 of invoice 3, 2026-12-01, to Okafor for session shift-1
      Reason: the data has been published
      Part: 5 of the 275 minutes in which required data was taken
      Minimum: 60 minutes of beam time
      Minutes of       Booked  Lost  Charged  Per hour    Amount
      beam shift-1        480    20       60  4,200.00  4,200.00
      setup alignment     120     0        1    900.00     15.00
      Total                                             4,215.00

      == Approaching deadlines ==
      Deadline    Days left  Team       Session   Dataset
      2027-03-01         90  Lindqvist  plasma-1  wakefield

      """
  })
}

test "in JSON, only a bill that was raised has a minimum" with scenarios {
  with_ledger(() => {
    // With no minimum, the beam line charges 8 minutes.
    for (minutes, day) in [(8, "2026-06-01"), (60, "2026-06-02"), (60, "2026-12-01")] {
      write_file("records", setting_minimum(one_good_shot(), minutes))
      expect run_command("issue records --ledger ledger --on {day}").exit_code == 0
    }

    saved = json.parse(run_command("history --ledger ledger --json").stdout)
    bills = saved.at("documents").items().map(it => it.at("bill").tree())
    expect bills.map(bill => bill.get("minimum_minutes").map(it => json.encode(it)))
      == [none, none, "60", "60"]
  })
}
