// What the command prints when the facility's faults take a whole session or a whole dataset.
import server/scenarios { run_command, write_file }
import ../main { refusal, with_ledger, with_tool }
import ./inputs { adding, everywhere, fault_json, lost_datasets, rates_json, sample }

test "a session that's wholly lost shows as 0.00, and gets no invoice" with scenarios {
  with_tool(() => {
    write_file("records", adding(sample, "faults", [
      everywhere(fault_json("facility", "09:00:00", "13:00:00")),
      fault_json("facility", "15:00:00", "18:00:00"),
    ]))

    expect run_command("preview records --on 2026-09-02").stdout == """
      This is a preview. Nothing has been issued.

      == Sessions on 2026-09-02 ==
      Session   Team       Full cost    Charge  Verdict     Withheld
      shock-1   Okafor          0.00      0.00  free
      shock-2   Okafor      7,765.00  7,765.00  chargeable  alloy is kept private
      plasma-1  Lindqvist       0.00      0.00  chargeable  wakefield missed its deadline

      == Invoices and refunds ==
      Invoice 1, 2026-09-02, to Okafor for session shock-2
      Reason: alloy is kept private
      Minutes of                Booked  Lost  Charged  Per hour    Amount
      beam shock-2                 120    20      100  4,200.00  7,000.00
      setup alignment              120     0       27    900.00    405.00
      calibration energy-check      45     0       18  1,200.00    360.00
      Total                                                      7,765.00

      == Approaching deadlines ==
      None.

      """
  })
}

test "a session is invoiced for its last minute, and refunded once that's lost" with scenarios {
  with_ledger(() => {
    bill = """
      Minutes of                Booked  Lost  Charged  Per hour    Amount
      beam plasma-1                180   179        1  4,200.00     70.00
      setup alignment              120     0       40    900.00    600.00
      calibration energy-check      45     0       27  1,200.00    540.00
      Total                                                      1,210.00
      """
    nearly_lost = adding(sample, "faults", [
      everywhere(fault_json("facility", "15:10:00", "17:59:00")),
      fault_json("team", "17:59:00", "18:00:00"),
    ])

    write_file("records", nearly_lost)
    expect run_command("issue records --ledger ledger --on 2026-09-02").stdout.contains("""
      Invoice 2, 2026-09-02, to Lindqvist for session plasma-1
      Reason: wakefield missed its deadline
      {bill}
      """)

    // A run that's refused issues no refund either, so an earlier day can still be settled.
    lost = adding(nearly_lost, "faults", [fault_json("facility", "17:59:20", "17:59:21")])
    write_file("records", adding(lost, "rate_tables", [rates_json("North", "2026-03-01", 5100)]))
    expect run_command("issue records --ledger ledger --on 2026-09-10")
      == refusal("a rate table is for North, which has no bookings")

    write_file("records", lost)
    expect run_command("issue records --ledger ledger --on 2026-09-09").stdout.contains("""
      plasma-1  Lindqvist       0.00      0.00  chargeable  wakefield missed its deadline

      == Invoices and refunds ==
      Refund 3 of invoice 2, 2026-09-09, to Lindqvist for session plasma-1
      Reason: the invoice has been corrected
      {bill}

      == Approaching deadlines ==
      """)

    expect run_command("issue records --ledger ledger --on 2026-11-16").stdout.contains("""
      plasma-1  Lindqvist       0.00      0.00  free

      == Invoices and refunds ==
      None.
      """)
  })
}

test "a withheld dataset that's wholly lost isn't charged for" with scenarios {
  with_tool(() => {
    write_file("records", lost_datasets)
    expect run_command("preview records --on 2026-09-02").stdout == """
      This is a preview. Nothing has been issued.

      == Sessions on 2026-09-02 ==
      Session      Team       Full cost    Charge  Verdict     Withheld
      only-lost    Okafor      9,000.00      0.00  chargeable  e1 missed its deadline
      one-lost     Lindqvist   8,300.00  6,250.00  chargeable  f1 missed its deadline, f2 missed its deadline
      minute-left  Okafor      9,070.00  2,470.00  chargeable  g1 missed its deadline

      == Invoices and refunds ==
      Invoice 1, 2026-09-02, to Lindqvist for session one-lost
      Reason: f1 missed its deadline, f2 missed its deadline
      Part: 60 of the 120 minutes in which required data was taken
      Minutes of       Booked  Lost  Charged  Per hour    Amount
      beam one-lost       180    70       85  4,200.00  5,950.00
      setup alignment     120     0       20    900.00    300.00
      Total                                             6,250.00

      Invoice 2, 2026-09-02, to Okafor for session minute-left
      Reason: g1 missed its deadline
      Part: 60 of the 120 minutes in which required data was taken
      Minutes of        Booked  Lost  Charged  Per hour    Amount
      beam minute-left     180    59       31  4,200.00  2,170.00
      setup alignment      120     0       20    900.00    300.00
      Total                                              2,470.00

      == Approaching deadlines ==
      None.

      """
  })
}

test "a longer outage can be entered as several faults" with scenarios {
  with_tool(() => {
    rest = """
      \{"cause": "facility", "beamline": "north",
      "start": "2027-03-02T14:40:00Z", "end": "2027-06-01T00:00:00Z"}
      """
    first_year = sample.replace("2026-03-02T15:15", "2027-03-02T14:40")
    write_file("records", adding(first_year, "faults", [rest]))
    expect run_command("preview records --on 2026-09-02").stdout == """
      This is a preview. Nothing has been issued.

      == Sessions on 2026-09-02 ==
      Session   Team       Full cost    Charge  Verdict     Withheld
      shock-1   Okafor     17,595.00      0.00  free
      shock-2   Okafor      7,405.00  7,405.00  chargeable  alloy is kept private
      plasma-1  Lindqvist       0.00      0.00  chargeable  wakefield missed its deadline

      == Invoices and refunds ==
      Invoice 1, 2026-09-02, to Okafor for session shock-2
      Reason: alloy is kept private
      Minutes of                Booked  Lost  Charged  Per hour    Amount
      beam shock-2                 120    20      100  4,200.00  7,000.00
      setup alignment              120     0       27    900.00    405.00
      calibration energy-check      45    45        0  1,200.00      0.00
      Total                                                      7,405.00

      == Approaching deadlines ==
      None.

      """
  })
}
