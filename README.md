# beamtime

A laser facility gives beam time free to teams that publish their results, and charges those that
don't. This library does that billing. It reads the facility's records, invoices the teams that have
kept data private or missed a deadline, refunds them if they publish later, and lists the deadlines
still to come. A small command drives it.

## Issuing invoices and refunds

Run `stet build` in this folder, which writes the command to tmp/main. The command works with two
files. The *records* are what the facility knows, and you keep them up to date. The *ledger* has
every invoice and refund so far, and the command adds to it. Start a ledger once:

```console
$ tmp/main init --ledger tmp/ledger.json
Started an empty ledger.
```

`issue` works out what's due on a day, adds whatever is new to the ledger, and prints a statement.
In the sample records, one team has kept a dataset private and another has just missed its deadline:

```console
$ tmp/main issue sample/records.json --ledger tmp/ledger.json --on 2026-09-02
== Sessions on 2026-09-02 ==
Session   Team       Full cost     Charge  Verdict     Withheld
shock-1   Okafor     17,595.00       0.00  free
shock-2   Okafor      7,765.00   7,765.00  chargeable  alloy is kept private
plasma-1  Lindqvist  12,690.00  12,690.00  chargeable  wakefield missed its deadline

== Invoices and refunds ==
Invoice 1, 2026-09-02, to Okafor for session shock-2
Reason: alloy is kept private
Minutes of                Booked  Lost  Charged  Per hour    Amount
beam shock-2                 120    20      100  4,200.00  7,000.00
setup alignment              120     0       27    900.00    405.00
calibration energy-check      45     0       18  1,200.00    360.00
Total                                                      7,765.00

Invoice 2, 2026-09-02, to Lindqvist for session plasma-1
Reason: wakefield missed its deadline
Minutes of                Booked  Lost  Charged  Per hour     Amount
beam plasma-1                180    15      165  4,200.00  11,550.00
setup alignment              120     0       40    900.00     600.00
calibration energy-check      45     0       27  1,200.00     540.00
Total                                                      12,690.00

== Approaching deadlines ==
None.
```

A session's Full cost is that of its beam time, and of its shares of the setups and calibrations
that served it. Its Charge is what it now stands invoiced for, or 0.00. Both are left out until the
session is over. On a bill, Booked and Lost are the minutes of the whole booking, even a shared one,
and Charged is how many of the rest this session pays for.

Lindqvist's team publishes in November, so a run on that day refunds its invoice:

```console
$ tmp/main issue sample/records.json --ledger tmp/ledger.json --on 2026-11-16
== Sessions on 2026-11-16 ==
Session   Team       Full cost    Charge  Verdict     Withheld
shock-1   Okafor     17,595.00      0.00  free
shock-2   Okafor      7,765.00  7,765.00  chargeable  alloy is kept private
plasma-1  Lindqvist  12,690.00      0.00  free

== Invoices and refunds ==
Refund 3 of invoice 2, 2026-11-16, to Lindqvist for session plasma-1
Reason: the data has been published
Minutes of                Booked  Lost  Charged  Per hour     Amount
beam plasma-1                180    15      165  4,200.00  11,550.00
setup alignment              120     0       40    900.00     600.00
calibration energy-check      45     0       27  1,200.00     540.00
Total                                                      12,690.00

== Approaching deadlines ==
None.
```

`preview` prints a statement as `issue` does, but changes nothing, needs no ledger and may look into
the future. For both, `--on` defaults to today in UTC, and `--within DAYS` shortens the list of
deadlines. `tmp/main history --ledger tmp/ledger.json` prints every invoice and refund so far. All
three print JSON with `--json`.

The exit code is 1 if the records, the ledger or the day are refused, 2 for a wrong option or a file
that can't be read or saved, and 3 if output was lost. After a failed `issue`, `history` shows
whatever was issued.

## How a charge is worked out

A dataset is *required* if its team has promised to publish it. A required dataset is *withheld* if
it's unpublished, and is overdue or declared private. A session that withholds a dataset is
chargeable once it's over. Its invoice is *open* until it's refunded.

A minute is *lost* if a fault of the facility's touched it, and a lost minute is never charged. A
session or a dataset is *wholly lost* if all of its minutes are. A session that's wholly lost costs
nothing, shares included.

A chargeable session pays its full cost, unless its datasets say when they were taken, in the field
`taken`. Then it pays for just a part, which comes from counting each of its minutes once:

- A minute is *taken* if a required dataset was taken in it, or a published one that has `taken`. A
  dataset without that field was taken in its whole session.
- Any other minute is *spare*.
- A taken minute is *withheld* if a withheld dataset that isn't wholly lost was taken in it, even
  alongside published data.
- The session's *part* is its withheld minutes over its taken minutes.

The session pays for its withheld minutes that weren't lost, for that part of its spare minutes that
weren't lost, and for that part of each share. Each is rounded down to a minute. Here one dataset of
four is private, in a session whose full cost is 33,505.00:

```console
$ tmp/main preview sample/shift.json --on 2026-06-01 | grep -A 6 '^Invoice 1'
Invoice 1, 2026-06-01, to Okafor for session shift-1
Reason: alloy is kept private
Part: 90 of the 360 minutes in which required data was taken
Minutes of       Booked  Lost  Charged  Per hour    Amount
beam shift-1        480    20      107  4,200.00  7,490.00
setup alignment     120     0       21    900.00    315.00
Total                                             7,805.00
```

The beam line has the 80 withheld minutes that weren't lost, and a quarter of the 110 spare ones
that weren't. The setup line has a quarter of the session's share of 87. The Part line counts all of
the taken minutes, including those of published data that isn't required. In JSON, such a bill has
`part`, with `withheld_minutes` and `taken_minutes`.

A rate table may set a *minimum*. If a session has withheld minutes, and the line for its beam time
would charge fewer than the minimum, that line is raised to it. The shares aren't raised.

```console
$ tmp/main preview sample/minimum.json --on 2026-06-01 | grep -A 6 '^Invoice 1'
Invoice 1, 2026-06-01, to Okafor for session under
Reason: under-private is kept private
Part: 59 of the 240 minutes in which required data was taken
Minimum: 60 minutes of beam time
Minutes of  Booked  Lost  Charged  Per hour    Amount
beam under     240     0       60  4,200.00  4,200.00
Total                                        4,200.00
```

Only a bill that was raised has the Minimum line, or `minimum_minutes` in JSON. Charged never passes
Booked less Lost, so a session that had just 45 minutes of beam pays for 45 at most.

NOTES.md has the finer rules, such as how deadlines fall and when an invoice is replaced.

## The records

One JSON file holds the facility's whole history, as [sample/records.json](sample/records.json)
does. Keep it up to date, and each `issue` works out what has changed. Times are RFC 3339, with an
offset, and dates are YYYY-MM-DD. A field in brackets is optional. The file needs all five lists,
though any may be empty, and a refusal names one that's missing.

| List | Each entry has |
|-|-|
| `rate_tables` | `beamline`, `from` (a time), the hourly rates `beam`, `setup` and `calibration`, [`minimum_minutes`, a whole number, 0 or more] |
| `sessions` | `id`, `team`, `beamline`, `start`, `end`, `datasets` |
| a session's `datasets` | `id`, `deadline`, [`is_required`, true by default], [`kept_private_on`], [`taken`, or else the whole session] |
| a dataset's `taken` | `start`, `end`, in whole minutes inside its session. There has to be one, and they may overlap and come in any order |
| `shared_time` | `id`, `work` (`setup` or `calibration`), `beamline`, `start`, `end`, `sessions` (ids) |
| `faults` | `cause` (`facility` or `team`), [`beamline`, or else all of them], `start`, `end` |
| `publications` | `id`, `published_on`, `datasets` (ids) |

Records are refused if a rate table is for a beamline with no session and no shared time, so enter a
new beamline's rates with its first booking, even one that's still to come. Names are compared
exactly, and a wrong name that also has a booking isn't caught.

They're also refused if a fault lasts more than 365 times 24 hours, whatever its cause. The refusal
gives the dates of its start and its end, in UTC. Enter a longer outage as several faults, which may
touch or overlap. Other mistyped dates often aren't caught, such as a publication that's too late or
a declaration that's too early.

## The ledger

Wherever a ledger is read, it's refused if a line's amount isn't its charged minutes at its rate,
rounded down to the cent, or if a line charges more than its booked minutes less its lost ones. The
refusal names the first such invoice or refund by its number, as in "document 2". An edit that
passes the checks, such as another team's name, isn't caught.

## The library

In your own project, run `stet add DIR facility/beamtime`, where DIR is this folder. beamtime.stet
lists what you can then use, and `settle` is the entry point. It reads no file and no clock, and the
caller keeps the ledger, with `to_json` and `Ledger.from_json`.

```stet
import io
import time { Date }
import facility/beamtime { Ledger, Records, settle }

fn main() {
  records = Records.from_json(io.read("sample/records.json"))
  var ledger = Ledger.new()
  statement = settle(edit ledger, records, Date { year: 2026, month: 6, day: 1 })
  for document in statement.issued {
    if document is :invoice(it) { Console.print("{it.bill.team} owes {it.bill.total}") }
  }
  for it in statement.deadlines { Console.print("{it.dataset} is due in {it.days_left} days") }
}
```

## What's proved

These are proved of `settle`, which does the work of `preview` and `issue`. They hold for any
records, ledger and day, and all but the last are about a run that isn't refused.

- **Who pays.** A session that's over and withholds a dataset has one open invoice, to its own team,
  unless what's due comes to zero. There are no other open invoices.
- **What's on an open invoice.** It has the session's beam time, one share of each setup and
  calibration that served it and is over, and nothing else. Each line has its booking's booked and
  lost minutes, and the rate for that work when the booking started. Its amount is the charged
  minutes at that rate, rounded down to the cent, and the total is the sum of the lines.
- **The part.** Unless a minimum raises it, the beam line charges the withheld minutes that weren't
  lost, plus the session's part of the spare ones that weren't. Each other line charges that part of
  its share. Both are rounded down. The bill has its withheld and taken minutes unless they're
  equal.
- **The minimum.** A session with no withheld minutes has no open invoice. Any other is charged for
  at least the minimum in force when it starts, or for all of its beam time that wasn't lost if
  that's less. The bill has the minimum exactly when that adds minutes. Raising the beam line never
  lowers the total.
- **Never more than the whole.** No open invoice is for more than its session's full cost. It's for
  exactly that if none of the session's datasets has `taken`. It is too if every required dataset is
  withheld, none is wholly lost, and no other that has `taken` has been published.
- **Publishing.** On a given day, more publications never raise what's due for a session, and change
  no full cost. Unless a minimum raises it, the beam line leaves out the minutes of every published
  dataset that has `taken`, required or not, apart from those that are withheld.
- **Faults.** A full cost has exactly the minutes of beam time that weren't lost, however the faults
  overlap. Shared time has its lost minutes taken off before it's divided.
- **Lost sessions.** A session that's wholly lost has no open invoice, and its full cost is zero
  once it's over.
- **Shares.** Shared time is divided by the booked minutes of all the sessions that it served, free
  and lost ones included. Each share is less than a minute from its exact proportion. Once the
  shared time is over and all of those sessions are invoiced for the whole, their invoices add up to
  exactly its minutes that weren't lost.
- **Nothing twice.** Between them, the open invoices never charge a booking for more than its
  minutes that weren't lost. A second run with the same records and day issues nothing.
- **Reasons.** Each new document has the day's date. A new invoice names just the datasets that are
  withheld that day, and why. An older one that's still open may name others. A refund's reason is
  the one that NOTES.md gives.
- **The statement.** It has each session's verdict, full cost and charge, and exactly the new
  documents. It lists the deadline of each required dataset that's neither published nor withheld,
  once and soonest first, and no others.
- **Refusals.** A refusal leaves the ledger as it was, and any other run only adds documents to it.
  - Records are always refused if they break a rule in src/record_rules.stet, such as by a repeated
    id, a minute of a beamline that's booked twice, a stretch outside its session, rates for a
    beamline with no bookings or a fault of more than 365 days.
  - They're always refused if the ledger has a document from a later day, or an open invoice for a
    session that they lack.
  - Otherwise they're refused only if a booking that's over has no rate, or could cost too much to
    count.

The exact rules are in src/bill_rules.stet for a full cost, src/charge_rules.stet for what's due of
it, and src/settlement_rules.stet for the ledger and the statement after a run.

On every invoice and refund in a ledger, whether it was issued or read back, each line's amount is
its charged minutes at its rate, rounded down to the cent, and no line charges more than its booked
minutes less its lost ones. The check for that passes every line that `settle` issues.

Three things are proved of the command:

- `preview` and `history` write no file.
- `issue` has a statement to print only once its update of the ledger file has succeeded. That the
  saved file has the new invoices and refunds is only tested.
- `issue` reads the records and today's date during its own turn at the ledger, and never settles a
  later day than that.

## What's checked as it runs

The ledger checks each document as it's added or read back, and it's proved that these checks are
enough for the following. Numbers have no gaps, and dates don't go back. A refund repeats the bill
of an earlier invoice, which nothing else refunds. What a team has been invoiced for a session, less
its refunds, is that session's one open invoice or nothing.

The checks can't tell an older copy of the ledger from the latest. A run on one doesn't know what
has been issued since, and can bill for it again.

## What's only tested

The proofs stop short of the following, which tests cover instead.

- Which sessions get the odd minutes of shared time, and the order of the shares on a bill. So it's
  only tested that the order of the records never changes a bill, and that no odd minute moves
  because a session is lost, withholds other data or has a minimum.
- That `settle` doesn't panic, as it would if the ledger's check failed, and that a refusal names
  the right record or document.
- Reading and writing JSON, including that records need all five lists and that a saved ledger opens
  again.
- The text of statements and refusals, and the rest of the command, including how it gets today's
  date from the clock.
- That the examples on this page run as shown, including the one in another project, and how long a
  run takes.

Generated histories are compared with a minute-by-minute model, on every line of every statement.
They have ties, bookings at midnight and still to come, changes of rate and of minimum, faults with
seconds, overlapping stretches, lost sessions and datasets, publications and corrections, and each
step is run again with the records shuffled. `issue` is tested against crashes, power cuts, lost
output and runs at the same time, and on two ledgers that earlier versions wrote.

The command's tests are in src/main.tests and src/command/, and test/fixtures/ has the files that
only they read. To check everything, run `stet prove --thorough` and then
`stet test --thorough --scripts`.

Time and memory grow in step with the records, for a given number of beamlines. Invoicing 300,000
sessions with 100,000 faults takes about four seconds and 1 GB, or 2.5 GB with `--json`. One
session with a million stretches takes a second or two.
