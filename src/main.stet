// The command that drives the library. Only this module reads files and the clock.
import cli
import io
import json
import system
import time { Date }
import ./billing { settle }
import ./ledger { Ledger }
import ./records { Records }
import ./report
import ./statements { Statement }

// Bills free beam time whose results are kept private, and refunds it when they're published.
data Options { command: Command }

type Command =
  | init(Init)                           // start an empty ledger
  | preview(records: cli.File, Preview)  // show what's due, and issue nothing
  | issue(records: cli.File, Issue)      // add the invoices and refunds that are due to the ledger
  | history(History)                     // print every invoice and refund in the ledger

data Init { ledger: cli.File }

data Preview {
  ledger: cli.File?,  // what has been issued so far
  on: Date?,          // the day to settle, which is otherwise today in UTC
  within: Size?,      // list only the deadlines that are at most DAYS away
  json: Bool,         // print JSON
}

data Issue {
  ledger: cli.File,  // what has been issued so far
  on: Date?,         // the day to settle, which is otherwise today in UTC
  within: Size?,     // list only the deadlines that are at most DAYS away
  json: Bool,        // print JSON
}

data History {
  ledger: cli.File,
  json: Bool,  // print JSON
}

Options is cli.Cli { command as "COMMAND" }
Preview is cli.Cli { on as "--on DATE", within as "--within DAYS" }
Issue is cli.Cli { on as "--on DATE", within as "--within DAYS" }

table FailureKind | exit_code: u8 {
  refused         | 1
  file_failed     | 2
  output_lost     | 3
}

data Failure { kind: FailureKind, message: Text }

fn refused(message: Str) -> Failure { Failure { kind: :refused, message } }
fn file_failed(error: io.Error) -> Failure { Failure { kind: :file_failed, message: "{error}" } }

fn today() -> Date { time.date(Clock.now()) }

fn read_file(path: Path) -> List<u8> {
  io.read(path) catch e { fail file_failed(e) }
}

fn read_records(path: Path) -> Records {
  source = read_file(path)
  Records.from_json(source) catch e { fail refused("the records can't be read: {e}") }
}

fn parse_ledger(source: [u8]) -> Ledger {
  Ledger.from_json(source) catch e { fail refused("the ledger can't be read: {e}") }
}

fn settle_or_refuse(edit ledger: Ledger, records: Records, day: Date) -> Statement {
  settle(edit ledger, records, day) catch e { fail refused("{e}") }
}

fn render(take statement: Statement, within: Size?, is_json: Bool) -> Text {
  if within is some(days) {
    statement.deadlines.retain(deadline => deadline.days_left <= days)
  }

  if is_json {
    json.pretty(json.encode(statement)) + "\n"
  } else {
    report.statement_text(statement)
  }
}

fn init(options: Init) -> Text {
  claim never uses files except [io.save_new]

  io.save_new(options.ledger.path(), Ledger.new().to_json()) catch e { fail file_failed(e) }
  "Started an empty ledger.\n"
}

fn preview(records_path: Path, options: Preview) -> Text {
  claim never uses files except [io.read]

  var ledger = if options.ledger is some(file) {
    parse_ledger(read_file(file.path()))
  } else {
    Ledger.new()
  }

  statement = settle_or_refuse(edit ledger, read_records(records_path), options.on else today())
  heading = if options.json { "" } else { "This is a preview. Nothing has been issued.\n\n" }
  heading + render(statement, options.within, options.json)
}

// The ledger is saved before anything is printed, so no invoice goes out that it doesn't have.
fn issue(records_path: Path, options: Issue) -> Text {
  claim never uses Stdout
  claim never uses files except [io.read, io.update]
  claim if succeeds { io.update returned _ }

  var output = ""
  io.update(options.ledger.path(), saved => {
    // The records and the date are read during this run's turn at the ledger. Any from before it
    // could be older than those that another run has settled, and would undo its work.
    claim before settle(_, settled_records, settled_day) {
      (any read_records(_) returned it { it == settled_records })
        and any today() returned it { settled_day <= it }
    }

    current_day = today()
    day = options.on else current_day
    if day > current_day {
      fail refused("{day} hasn't come yet in UTC, so it can only be previewed")
    }

    records = read_records(records_path)

    // Starting afresh from a mistyped name would invoice everything a second time.
    source = saved else fail file_failed(io.error(options.ledger.path(), :missing))
    var ledger = parse_ledger(source)
    output = render(settle_or_refuse(edit ledger, records, day), options.within, options.json)
    ledger.to_json().into_bytes()
  }) catch io.Error(e) {
    fail file_failed(e)
  }

  output
}

fn history(options: History) -> Text {
  claim never uses files except [io.read]

  ledger = parse_ledger(read_file(options.ledger.path()))
  if options.json { ledger.to_json() } else { report.documents_text(ledger.documents) }
}

fn run(command: Command) {
  output = match command {
    :init(options) => init(options)
    :preview(records, options) => preview(records.path(), options)
    :issue(records, options) => issue(records.path(), options)
    :history(options) => history(options)
  }

  io.write_stdout(output) catch e {
    fail Failure { kind: :output_lost, message: "the output is incomplete: {e}" }
  }
}

fn main() -> u8 {
  options = cli.read<Options>("beamtime") catch e { return cli.report(e) }
  run(options.command) catch failure {
    return io.report(failure.kind.exit_code, "beamtime: {system.unquoted_line(failure.message)}")
  }

  0
}
