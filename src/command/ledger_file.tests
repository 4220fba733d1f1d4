// The ledger file, when it's old, edited or missing, and when runs overlap or are cut short.
import json
import server/scenarios {
  CommandResult, check_all_or_nothing, check_concurrent, move_clock, read_file_bytes, run_command,
  set_disk_fault, start_command, wait, write_file,
}
import ../main { expect_refused, headings, refusal, with_ledger }
import ../statements { Statement }
import ./inputs { adding, fault_json, lost_session_ledger, sample, saved_ledger }

// A change to a bill's lines or their order would have every open invoice refunded and replaced.
test "a ledger from an earlier version is read, and nothing in it is issued again" with scenarios {
  with_ledger(() => {
    write_file("ledger", saved_ledger)
    expect headings("history --ledger ledger").size == 3
    expect headings("issue records --ledger ledger") == []
    expect read_file_bytes("ledger") == saved_ledger
  })
}

test "an earlier version's invoice for a wholly lost session is refunded whole" with scenarios {
  with_ledger(() => {
    write_file("ledger", lost_session_ledger)
    write_file("records", adding(sample, "faults", [
      fault_json("facility", "15:00:00", "18:00:00"),
    ]))
    printed = run_command("issue records --ledger ledger --on 2026-09-03 --json").stdout
    [:refund(refund)] = json.decode<Statement>(printed).issued else panic("only a refund is due")
    expect refund.invoice == 2 and refund.reason == :corrected and refund.bill.total == 1140
    expect headings("issue records --ledger ledger") == []
  })
}

test "every command refuses a ledger with an edited line, by its document" with scenarios {
  with_ledger(() => {
    expect headings("issue records --ledger ledger --on 2026-09-02").size == 2
    issued = read_file_bytes("ledger") else panic("there's a ledger")
    more_money = issued.replace("11550.00", "21550.00")
    lost_minute = issued.replace(`"charged_minutes": 100`, `"charged_minutes": 101`)
    (edited, number) = each(
      (more_money.replace("12690.00", "22690.00"), 2),
      (more_money, 2),
      (lost_minute.replace("7000.00", "7070.00").replace("7765.00", "7835.00"), 1),
    )

    write_file("ledger", edited)
    message = "document {number} has a line whose minutes, rate and amount don't agree"
    commands = [
      "issue records --ledger ledger --on 2026-11-16",
      "preview records --ledger ledger",
      "history --ledger ledger",
    ]

    expect_refused(commands, "the ledger can't be read: {message}")
  })
}

test "a ledger whose refund is for another invoice is refused" with scenarios {
  with_ledger(() => {
    write_file("ledger", saved_ledger.replace(`"invoice": 2`, `"invoice": 1`))
    expect run_command("issue records --ledger ledger")
      == refusal("the ledger can't be read: document 3 doesn't follow from those before it")
  })
}

test "a ledger that's missing or damaged is never started afresh" with scenarios {
  with_ledger(() => {
    expect run_command("issue records --ledger typo")
      == CommandResult { exit_code: 2, stderr: "beamtime: \"typo\": no such file or folder\n" }
    expect read_file_bytes("typo") is none

    write_file("ledger", "cut")
    expect run_command("issue records --ledger ledger").exit_code == 1
    expect run_command("init --ledger ledger").exit_code == 2
    expect read_file_bytes("ledger") == "cut".bytes

    expect run_command("issue records --ledger records").exit_code == 1
    expect read_file_bytes("records") == sample
  })
}

test "what's issued stays in the ledger if the output is lost" with scenarios {
  with_ledger(() => {
    process = start_command("issue records --ledger ledger --on 2026-09-02")
    process.close_output()
    expect process.wait_for_exit(1m) == 3
    expect headings("history --ledger ledger").size == 2
    expect headings("issue records --ledger ledger --on 2026-09-02") == []
  })
}

test "whatever fails, the ledger gets all of the new documents or none" with scenarios {
  with_ledger(() => check_all_or_nothing("issue records --ledger ledger --on 2026-09-02", reads: [
    "history --ledger ledger",
  ]))
}

test "two runs at once act as if one ran after the other" with scenarios {
  with_ledger(
    () => check_concurrent(
      "issue records --ledger ledger --on 2026-09-02",
      each(
        "issue records --ledger ledger --on 2026-09-02",
        "issue records --ledger ledger",
        "history --ledger ledger",
      ),
    )
  )
}

// Holds a run of `issue` up on its way to the ledger until `meanwhile` is done.
fn hold_up_issue(meanwhile: fn()) {
  set_disk_fault(:stalled("ledger"))
  process = start_command("issue records --ledger ledger")
  wait(1s)
  process.signal(:stop)
  set_disk_fault(:ok)
  meanwhile()
  process.signal(:cont)
  expect process.wait_for_exit(1m) == 0
}

test "a run that's held up doesn't undo the refund of one that overtook it" with scenarios {
  with_ledger(() => {
    write_file("records", sample.replace(`["wakefield"]`, "[]"))
    expect headings("issue records --ledger ledger").size == 2
    hold_up_issue(() => {
      write_file("records", sample)
      expect headings("issue records --ledger ledger")
        == ["Refund 3 of invoice 2, 2027-01-09, to Lindqvist for session plasma-1"]
    })

    expect headings("history --ledger ledger").size == 3
  })
}

test "a run that's held up past midnight isn't refused for yesterday's date" with scenarios {
  with_ledger(() => hold_up_issue(() => {
    move_clock(12h)
    expect headings("issue records --ledger ledger")
      == ["Invoice 1, 2027-01-10, to Okafor for session shock-2"]
  }))
}
