// Whole statements, as text and as JSON.
import server/scenarios { CommandResult, run_command, write_file }
import ../main { with_tool }
import ./inputs { odd_minutes, short_session }

test "an odd minute goes to the earliest session, and then to the lower id" with scenarios {
  with_tool(() => {
    write_file("records", odd_minutes)
    stdout = """
      This is a preview. Nothing has been issued.

      == Sessions on 2026-09-01 ==
      Session  Team       Full cost    Charge  Verdict     Withheld
      a-late   Okafor      4,255.00  4,255.00  chargeable  iron missed its deadline
      c-early  Tanaka      4,255.00  4,255.00  chargeable  jet missed its deadline
      b-early  Lindqvist   3,334.43  3,334.43  chargeable  foil missed its deadline

      == Invoices and refunds ==
      Invoice 1, 2026-09-01, to Okafor for session a-late
      Reason: iron missed its deadline
      Minutes of       Booked  Lost  Charged  Per hour    Amount
      beam a-late          60     0       60  4,200.00  4,200.00
      setup alignment     102     2       33    100.00     55.00
      Total                                             4,255.00

      Invoice 2, 2026-09-01, to Tanaka for session c-early
      Reason: jet missed its deadline
      Minutes of       Booked  Lost  Charged  Per hour    Amount
      beam c-early         60     0       60  4,200.00  4,200.00
      setup alignment     102     2       33    100.00     55.00
      Total                                             4,255.00

      Invoice 3, 2026-09-01, to Lindqvist for session b-early
      Reason: foil missed its deadline
      Minutes of       Booked  Lost  Charged  Per hour    Amount
      beam b-early         60     1       59  3,333.33  3,277.77
      setup alignment     102     2       34    100.00     56.66
      Total                                             3,334.43

      == Approaching deadlines ==
      Deadline    Days left  Team       Session  Dataset
      2026-09-01          0  Tanaka     c-early  gas
      2026-09-08          7  Lindqvist  b-early  wire

      """
    expect run_command("preview records --on 2026-09-01 --within 7") == CommandResult { stdout }
  })
}

test "--json has every field of a statement" with scenarios {
  with_tool(() => {
    write_file("records", short_session)
    stdout = """
      \{
        "date": "2026-03-03",
        "sessions": [
          \{
            "session": "short",
            "team": "Okafor",
            "verdict": "chargeable",
            "withheld": [
              \{
                "dataset": "alloy",
                "breach": "kept_private"
              }
            ],
            "full_cost": 3150.00,
            "charge": 3150.00
          },
          \{
            "session": "to-come",
            "team": "Tanaka",
            "verdict": "not_over",
            "withheld": []
          }
        ],
        "issued": [
          \{
            "type": "invoice",
            "number": 1,
            "date": "2026-03-03",
            "withheld": [
              \{
                "dataset": "alloy",
                "breach": "kept_private"
              }
            ],
            "bill": \{
              "session": "short",
              "team": "Okafor",
              "lines": [
                \{
                  "booking": "short",
                  "work": "beam",
                  "booked_minutes": 60,
                  "lost_minutes": 15,
                  "charged_minutes": 45,
                  "hourly_rate": 4200.00,
                  "amount": 3150.00
                }
              ],
              "total": 3150.00,
              "part": \{
                "withheld_minutes": 5,
                "taken_minutes": 60
              },
              "minimum_minutes": 60
            }
          }
        ],
        "deadlines": [
          \{
            "date": "2026-09-01",
            "days_left": 182,
            "team": "Okafor",
            "session": "short",
            "dataset": "iron"
          }
        ]
      }

      """
    expect run_command("preview records --on 2026-03-03 --json") == CommandResult { stdout }
  })
}
