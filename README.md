# beamtime

Beam time is free to teams that publish. This library finds the sessions whose results have been
kept private or are overdue, invoices the withheld part of their beam time and of their shares of
setup and calibration, refunds them if publication follows, and lists the deadlines still to come. A
small command drives it. NOTES.md has the choices that were made where SPEC.md is silent.

## The command

`stet build` writes the program to tmp/main. With the sample records:

    tmp/main init --ledger tmp/ledger.json
    tmp/main preview sample/records.json --ledger tmp/ledger.json --on 2026-06-01
    tmp/main issue sample/records.json --ledger tmp/ledger.json --on 2026-09-02
    tmp/main issue sample/records.json --ledger tmp/ledger.json --on 2026-11-16
    tmp/main history --ledger tmp/ledger.json

The first `issue` invoices two sessions, and the second refunds one of them:

    Refund 3 of invoice 2, 2026-11-16, to Lindqvist for session plasma-1
    Reason: the data has been published
    Minutes of                Booked  Lost  Charged  Per hour     Amount
    beam plasma-1                180    15      165  4,200.00  11,550.00
    setup alignment              120     0       40    900.00     600.00
    calibration energy-check      45     0       27  1,200.00     540.00
    Total                                                      12,690.00

Booked and Lost are of the whole booking, and Charged is this session's part of what's left. A
session whose every minute is lost to the facility's faults costs nothing, shares included.

If its datasets say when they were taken, a session pays for just the part that's withheld. In
sample/shift.json, one sample of four is private on 2026-06-01, and the full cost is 33,505.00:

    Invoice 1, 2026-06-01, to Okafor for session shift-1
    Reason: alloy is kept private
    Part: 90 of the 360 minutes in which required data was taken
    Minutes of       Booked  Lost  Charged  Per hour    Amount
    beam shift-1        480    20      107  4,200.00  7,490.00
    setup alignment     120     0       21    900.00    315.00
    Total                                             7,805.00

The beam line has the 80 withheld minutes that weren't lost, and a quarter of the 110 spare ones
that weren't. The setup line has a quarter of the session's share of 87. Both are rounded down. In
JSON, such a bill has `part`, with `withheld_minutes` and `taken_minutes`. The statement gives each
session's Full cost and its Charge, which is the total of its open invoice.

Once it's published, a dataset that has `taken` counts as required in working out the part, even if
it isn't. Its minutes are then taken, and no longer spare.

A rate table may set a minimum. If a session has withheld minutes, and its beam line would charge
fewer than that, it charges the minimum instead. From sample/minimum.json:

    Invoice 1, 2026-06-01, to Okafor for session under
    Reason: under-private is kept private
    Part: 59 of the 240 minutes in which required data was taken
    Minimum: 60 minutes of beam time
    Minutes of  Booked  Lost  Charged  Per hour    Amount
    beam under     240     0       60  4,200.00  4,200.00
    Total                                        4,200.00

Only a bill that was raised has that line, or `minimum_minutes` in JSON. Charged never passes Booked
less Lost, so a session that had just 45 minutes of beam pays for 45 at most.

`preview` changes nothing, and may look into the future. `--on` defaults to today, `--within DAYS`
shortens the list of deadlines, and `--json` prints JSON. The exit code is 1 if the records, the
ledger or the day are refused, 2 for a wrong option or a file that can't be read or saved, and 3 if
output was lost. After a failed `issue`, `history` shows whatever was issued.

## The records

One JSON file holds the facility's whole history, as [sample/records.json](sample/records.json)
does. Keep it up to date, and each `issue` works out what has changed. Times are RFC 3339, with an
offset, and dates are YYYY-MM-DD. A field in brackets is optional. The file needs all five lists,
though any may be empty, and a refusal names one that's missing.

| List | Each entry has |
|-|-|
| `rate_tables` | `beamline`, `from` (a time), the hourly rates `beam`, `setup` and `calibration`, [`minimum_minutes`, a whole number, 0 or more] |
| `sessions` | `id`, `team`, `beamline`, `start`, `end`, `datasets` |
| a session's `datasets` | `id`, `deadline`, [`is_required`, true by default], [`kept_private_on`], [`taken`, or else the whole session] |
| a dataset's `taken` | `start`, `end`, in whole minutes inside its session. There has to be one, and they may overlap |
| `shared_time` | `id`, `work` (`setup` or `calibration`), `beamline`, `start`, `end`, `sessions` (ids) |
| `faults` | `cause` (`facility` or `team`), [`beamline`, or else all of them], `start`, `end` |
| `publications` | `id`, `published_on`, `datasets` (ids) |

Records are refused if a rate table is for a beamline with no session and no shared time, so enter a
new beamline's rates with its first booking, even one that's still to come. Names are compared
exactly, and a wrong name that also has a booking isn't caught.

They're also refused if a fault lasts more than 365 times 24 hours, whatever its cause. The refusal
gives the dates of its start and its end, in UTC. Enter a longer outage as several faults, which may
touch or overlap. Other mistyped dates often aren't caught, such as a publication that's too late or
a declaration that's too early.

## The ledger

Wherever a ledger is read, it's refused if a line's amount isn't its charged minutes at its rate,
rounded down to the cent, or if a line charges more than its booked minutes less its lost ones. The
refusal names the first such invoice or refund by its number, as in "document 2". An edit that
passes the checks, such as another team's name, isn't caught.

## The library

In your own project, run `stet add DIR facility/beamtime`, where DIR is this folder. beamtime.stet
lists what you can then use, and `settle` is the entry point. It reads no file and no clock, and the
caller keeps the ledger, with `to_json` and `Ledger.from_json`.

```stet
import io
import time { Date }
import facility/beamtime { Ledger, Records, settle }

fn main() {
  records = Records.from_json(io.read("sample/records.json"))
  var ledger = Ledger.new()
  statement = settle(edit ledger, records, Date { year: 2026, month: 6, day: 1 })
  for document in statement.issued {
    if document is :invoice(it) { Console.print("{it.bill.team} owes {it.bill.total}") }
  }
  for it in statement.deadlines { Console.print("{it.dataset} is due in {it.days_left} days") }
}
```

## What's proved

These are about `settle`, for any records, ledger and day. They use a few terms:

- An invoice is *open* until it's refunded.
- A minute is *lost* if a fault of the facility's touched it. A session or a dataset is *wholly
  lost* if all of its minutes are.
- A required dataset is *withheld* if it's unpublished, and is overdue or declared private.
- A session's minute is *taken* if a required dataset was taken in it, or a published one that has
  `taken`, and otherwise *spare*. It's *withheld* if a withheld dataset was taken in it, unless that
  dataset is wholly lost.
- A session's *part* is its withheld minutes over its taken minutes.

After a run:

- **Who pays.** A session that's over and withholds a dataset has one open invoice, to its own team,
  unless what's due comes to zero. There are no other open invoices.
- **What's on an open invoice.** It has the session's beam time, one share of each setup and
  calibration that served it and is over, and nothing else. Each line has its booking's booked and
  lost minutes, and the rate for that work when the booking started. Its amount is the charged
  minutes at that rate, rounded down to the cent, and the total is the sum of the lines.
- **The part.** Unless a minimum raises it, the beam line charges the withheld minutes that weren't
  lost, plus the session's part of the spare ones that weren't. Each other line charges that part of
  its share. Both are rounded down. The bill has its withheld and taken minutes unless they're
  equal.
- **The minimum.** A session with no withheld minutes has no open invoice. Any other is charged for
  at least the minimum in force when it starts, or for all of its beam time that wasn't lost if
  that's less. The bill has the minimum exactly when that adds minutes. Raising the beam line never
  lowers the total.
- **Never more than the whole.** No open invoice is for more than its session's full cost. It's for
  exactly that if none of the session's datasets has `taken`. It is too if every required dataset is
  withheld, none is wholly lost, and no other that has `taken` has been published.
- **Publishing.** On a given day, more publications never raise what's due for a session, and change
  no full cost. Unless a minimum raises it, the beam line leaves out the minutes of every published
  dataset that has `taken`, required or not, apart from those that are withheld.
- **Faults.** A full cost has exactly the minutes of beam time that weren't lost, however the faults
  overlap. Shared time has its lost minutes taken off before it's divided.
- **Lost sessions.** A session that's wholly lost has no open invoice, and its full cost is zero
  once it's over.
- **Shares.** Shared time is divided by the booked minutes of all the sessions that it served, free
  and lost ones included. Each share is less than a minute from its exact proportion. Once the
  shared time is over and all of those sessions are invoiced for the whole, their invoices add up to
  exactly its minutes that weren't lost.
- **Nothing twice.** Between them, the open invoices never charge a booking for more than its
  minutes that weren't lost. A second run with the same records and day issues nothing.
- **Reasons.** Each new document has the day's date. A new invoice names just the datasets that are
  withheld that day, and why. An older one that's still open may name others. A refund's reason is
  the one that NOTES.md gives.
- **The statement.** It has each session's verdict, full cost and charge, and exactly the new
  documents. It lists the deadline of each required dataset that's neither published nor withheld,
  once and soonest first, and no others.
- **Refusals.** A refusal leaves the ledger as it was, and any other run only adds documents to it.
  - Records are always refused if they break a rule in src/record_rules.stet, such as by a repeated
    id, a minute of a beamline that's booked twice, a stretch outside its session, rates for a
    beamline with no bookings or a fault of more than 365 days.
  - They're always refused if the ledger has a document from a later day, or an open invoice for a
    session that they lack.
  - Otherwise they're refused only if a booking that's over has no rate, or could cost too much to
    count.

src/bill_rules.stet says exactly what a full cost is, and src/charge_rules.stet what's due of it.

On every invoice and refund in a ledger, whether it was issued or read back, each line's amount is
its charged minutes at its rate, rounded down to the cent, and no line charges more than its booked
minutes less its lost ones. The check for that passes every line that `settle` issues.

Three things are proved of the command:

- `preview` and `history` write no file.
- `issue` has a statement to print only once its update of the ledger file has succeeded. That the
  saved file has the new invoices and refunds is only tested.
- `issue` reads the records and today's date during its own turn at the ledger, and never settles a
  later day than that.

## What's checked as it runs

The ledger checks each document as it's added or read back, and it's proved that these checks are
enough for the following. Numbers have no gaps, and dates don't go back. A refund repeats the bill
of an earlier invoice, which nothing else refunds. What a team has been invoiced for a session, less
its refunds, is that session's one open invoice or nothing.

The checks can't tell an older copy of the ledger from the latest. A run on one doesn't know what
has been issued since, and can bill for it again.

## What's only tested

The proofs stop short of these.

- Which sessions get the odd minutes of shared time, and the order of the shares on a bill. So it's
  only tested that the order of the records never changes a bill, and that no odd minute moves
  because a session is lost, withholds other data or has a minimum.
- That `settle` doesn't panic, as it would if the ledger's check failed, and that a refusal names
  the right record or document.
- Reading and writing JSON, including that records need all five lists and that a saved ledger opens
  again.
- The text of statements and refusals, and the rest of the command, including how it gets today's
  date from the clock.
- That another project can add the library and run the example above, and how long a run takes.

Generated histories are compared with a minute-by-minute model, on every line of every statement.
They have ties, bookings at midnight and still to come, changes of rate and of minimum, faults with
seconds, overlapping stretches, lost sessions and datasets, publications and corrections, and each
step is run again with the records shuffled. `issue` is tested against crashes, power cuts, lost
output and runs at the same time, and on two ledgers that earlier versions wrote.

Time and memory grow in step with the records, for a given number of beamlines. Invoicing 300,000
sessions with 100,000 faults takes about four seconds and 1 GB, or 2.5 GB with `--json`. One
session with a million stretches takes a second or two.
