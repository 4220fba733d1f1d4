// These tests run the real main on a simulated machine. Those here are of its options and its
// output. The rest are in command/, by subject, and share these helpers.
import server/scenarios {
  CommandResult, move_clock, read_file_bytes, run_command, start_command, write_file,
}
import ./command/inputs { sample }

// Runs a scene with the sample in the file named "records".
pub fn with_tool(scene: fn()) {
  scenarios.run(main, autostart: false, files: [("records", sample)], scene)
}

// Runs a scene in 2027, with an empty ledger in the file named "ledger".
pub fn with_ledger(scene: fn()) {
  with_tool(() => {
    move_clock(Date { year: 2027, month: 1, day: 9 }.start_of_day() + 12h - Clock.now())
    expect run_command("init --ledger ledger")
      == CommandResult { stdout: "Started an empty ledger.\n" }
    scene()
  })
}

// Returns the first line of each invoice and refund that the command prints.
pub fn headings(arguments: Str) -> List<Text> {
  outcome = run_command(arguments)
  expect outcome.exit_code == 0
  outcome.stdout.lines().filter(line => line.contains(" for session ")).map(line => "{line}")
}

pub fn refusal(message: Str) -> CommandResult {
  CommandResult { exit_code: 1, stderr: "beamtime: {message}\n" }
}

// Expects each command to be refused with this message, and the ledger to be left alone.
pub fn expect_refused(commands: [Str], message: Str) {
  before = read_file_bytes("ledger") else panic("there's a ledger")
  for command in commands { expect run_command(command) == refusal(message) }
  expect read_file_bytes("ledger") == before
}

// Expects that of a preview and an issue of the changed records.
pub fn expect_records_refused(changed: [u8], day: Str, message: Str) {
  write_file("changed", changed)
  commands = ["preview changed --on {day}", "issue changed --ledger ledger --on {day}"]
  expect_refused(commands, message)
}

test "a preview shows what's due" with scenarios {
  with_tool(() => {
    shown = run_command("preview records --on 2026-06-01").stdout
    expect shown.starts_with("This is a preview. Nothing has been issued.\n")
    expect shown.contains("Invoice 1, 2026-06-01, to Okafor for session shock-2\n")
    expect shown.contains("7,765.00\n")
  })
}

test "--json prints the statement, and --within limits its deadlines" with scenarios {
  with_tool(() => {
    near = json.decode<Statement>(
      run_command("preview records --on 2026-06-01 --json --within 92").stdout
    )
    expect near.sessions.map(it => it.verdict) == [:free, :chargeable, :free]
    expect near.deadlines.map(it => it.dataset) == ["wakefield"]
    nearer = json.decode<Statement>(
      run_command("preview records --on 2026-06-01 --json --within 91").stdout
    )
    expect nearer.deadlines == []
  })
}

test "--json has each session's charge once it's over" with scenarios {
  with_tool(() => {
    expect not run_command("preview records --on 2026-03-02 --json").stdout.contains("charge")
    printed = json.parse(run_command("preview records --on 2026-06-01 --json").stdout)
    expect printed.at("sessions").items().map(it => "{it.at("charge").decode<records.Amount>()}")
      == ["0.00", "7765.00", "0.00"]
  })
}

test "output that's lost exits with 3" with scenarios {
  with_tool(() => {
    process = start_command("preview records")
    process.close_output()
    expect process.wait_for_exit(1m) == 3
  })
}

test "a year of billing" with scenarios {
  with_ledger(() => {
    private = "Invoice 1, 2026-06-01, to Okafor for session shock-2"
    late = "Invoice 2, 2026-09-02, to Lindqvist for session plasma-1"
    refund = "Refund 3 of invoice 2, 2027-01-09, to Lindqvist for session plasma-1"
    expect headings("issue records --ledger ledger --on 2026-06-01") == [private]
    expect headings("issue records --ledger ledger --on 2026-09-01") == []
    expect headings("preview records --ledger ledger --on 2026-09-02") == [late]
    expect headings("issue records --ledger ledger --on 2026-09-02") == [late]
    expect headings("issue records --ledger ledger") == [refund]
    expect headings("issue records --ledger ledger") == []
    expect headings("history --ledger ledger") == [private, late, refund]
    expect run_command("history --ledger ledger --json").stdout.bytes == read_file_bytes("ledger")
  })
}
