// The command that drives the library. Only this module reads files and the clock.
import cli
import io
import json
import system
import time { Date }
import ./billing { Statement, settle }
import ./ledger { Ledger }
import ./records { Records }
import ./report

// Bills free beam time whose results are kept private, and refunds it when they're published.
data Options { command: Command }

type Command =
  | preview(records: cli.File, View)  // show what's due, and issue nothing

data View {
  on: Date?,      // the day to settle, which is otherwise today in UTC
  within: Size?,  // list only the deadlines that are at most DAYS away
  json: Bool,     // print JSON
}

Options is cli.Cli { command as "COMMAND" }
View is cli.Cli { on as "--on DATE", within as "--within DAYS" }

table FailureKind | exit_code: u8 {
  refused         | 1
  file_failed     | 2
  output_lost     | 3
}

data Failure { kind: FailureKind, message: Text }

fn today() -> Date { time.date(Clock.now()) }

fn read_records(path: Path) -> Records {
  source = io.read(path) catch e { fail Failure { kind: :file_failed, message: "{e}" } }
  Records.from_json(source) catch e {
    fail Failure { kind: :refused, message: "the records can't be read: {e}" }
  }
}

fn settle_or_refuse(edit ledger: Ledger, records: Records, day: Date) -> Statement {
  settle(edit ledger, records, day) catch e { fail Failure { kind: :refused, message: "{e}" } }
}

fn render(take statement: Statement, view: View) -> Text {
  if view.within is some(days) {
    statement.deadlines.retain(deadline => deadline.days_left <= days)
  }

  if view.json {
    json.pretty(json.encode(statement)) + "\n"
  } else {
    report.statement_text(statement)
  }
}

fn preview(records_path: Path, view: View) -> Text {
  var ledger = Ledger.new()
  statement = settle_or_refuse(edit ledger, read_records(records_path), view.on else today())
  heading = if view.json { "" } else { "This is a preview. Nothing has been issued.\n\n" }
  heading + render(statement, view)
}

fn run(command: Command) {
  output = match command {
    :preview(records, view) => preview(records.path(), view)
  }

  io.write_stdout(output) catch e {
    fail Failure { kind: :output_lost, message: "the output is incomplete: {e}" }
  }
}

fn main() -> u8 {
  options = cli.read<Options>("beamtime") catch e { return cli.report(e) }
  run(options.command) catch failure {
    return io.report(failure.kind.exit_code, "beamtime: {system.unquoted_line(failure.message)}")
  }

  0
}
