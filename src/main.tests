// These tests run the real main on a simulated machine.
import server/scenarios { CommandResult, run_command, start_command, write_file }

const sample: [u8] = embed "../sample/records.json"

fn with_tool(scene: fn()) {
  scenarios.run(main, autostart: false, files: [("records", sample)], scene)
}

fn refusal(message: Str) -> CommandResult {
  CommandResult { exit_code: 1, stderr: "beamtime: {message}\n" }
}

test "a preview shows what's due" with scenarios {
  with_tool(() => {
    shown = run_command("preview records --on 2026-06-01").stdout
    expect shown.starts_with("This is a preview. Nothing has been issued.\n")
    expect shown.contains("Invoice 1, 2026-06-01, to Okafor for session shock-2\n")
    expect shown.contains("7,765.00\n")
  })
}

test "--json prints the statement, and --within limits its deadlines" with scenarios {
  with_tool(() => {
    near = json.decode<Statement>(
      run_command("preview records --on 2026-06-01 --json --within 92").stdout
    )
    expect near.sessions.map(it => it.verdict) == [:free, :chargeable, :free]
    expect near.deadlines.map(it => it.dataset) == ["wakefield"]
    nearer = json.decode<Statement>(
      run_command("preview records --on 2026-06-01 --json --within 91").stdout
    )
    expect nearer.deadlines == []
  })
}

test "bad records exit with 1, and a missing file with 2" with scenarios {
  with_tool(() => {
    write_file("bad", sample.replace(`["iron"]`, `["tin"]`))
    expect run_command("preview bad") == refusal("iron-paper lists tin, which isn't a dataset")
    write_file("bad", `{"sessions":[{"id":" "}]}`)
    expect run_command("preview bad")
      == refusal(`the records can't be read: "sessions[0].id": can't be blank`)
    expect run_command("preview x")
      == CommandResult { exit_code: 2, stderr: "beamtime: \"x\": no such file or folder\n" }
    expect run_command("preview records --on 2026-02-30").exit_code == 2
  })
}

test "output that's lost exits with 3" with scenarios {
  with_tool(() => {
    process = start_command("preview records")
    process.close_output()
    expect process.wait_for_exit(1m) == 3
  })
}

test "damaged records are billed or refused, without a panic" (position: u16, new_byte: u8?) {
  var source = copy sample
  index = Int(position) % source.size
  if new_byte is some(byte) { source[index] = byte } else { source.truncate(index) }
  records = Records.from_json(source) catch _ { return }
  var ledger = Ledger.new()
  _ = settle(edit ledger, records, Date { year: 2026, month: 10, day: 1 }) catch _ { return }
}
