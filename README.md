# beamtime

Beam time is free to teams that publish. This library finds the sessions whose results have been
kept private or are overdue, invoices the withheld part of their beam time and of their shares of
setup and calibration, refunds them if publication follows, and lists the deadlines still to come. A
small command drives it. NOTES.md has the choices that were made where SPEC.md is silent.

## The command

`stet build` writes the program to tmp/main. With the sample records:

    tmp/main init --ledger tmp/ledger.json
    tmp/main preview sample/records.json --ledger tmp/ledger.json --on 2026-06-01
    tmp/main issue sample/records.json --ledger tmp/ledger.json --on 2026-09-02
    tmp/main issue sample/records.json --ledger tmp/ledger.json --on 2026-11-16
    tmp/main history --ledger tmp/ledger.json

The first `issue` invoices two sessions, and the second refunds one of them:

    Refund 3 of invoice 2, 2026-11-16, to Lindqvist for session plasma-1
    Reason: the data has been published
    Minutes of                Booked  Lost  Charged  Per hour     Amount
    beam plasma-1                180    15      165  4,200.00  11,550.00
    setup alignment              120     0       40    900.00     600.00
    calibration energy-check      45     0       27  1,200.00     540.00
    Total                                                      12,690.00

Booked and Lost are of the whole booking, and Charged is this session's part of what's left. A
session whose every minute is lost to the facility's faults costs nothing, shares included.

If its datasets say when they were taken, a session pays for just the part that's withheld. In
sample/shift.json, one sample of four is private on 2026-06-01, and the full cost is 33,505.00:

    Invoice 1, 2026-06-01, to Okafor for session shift-1
    Reason: alloy is kept private
    Part: 90 of the 360 minutes in which required data was taken
    Minutes of       Booked  Lost  Charged  Per hour    Amount
    beam shift-1        480    20      107  4,200.00  7,490.00
    setup alignment     120     0       21    900.00    315.00
    Total                                             7,805.00

The beam line has the 80 withheld minutes that weren't lost, and a quarter of the 110 spare ones
that weren't. The setup line has a quarter of the session's share of 87. Both are rounded down. In
JSON, such a bill has `part`, with `withheld_minutes` and `taken_minutes`. The statement gives each
session's Full cost and its Charge, which is the total of its open invoice.

A rate table may set a minimum. If a session has withheld minutes, and its beam line would charge
fewer than that, it charges the minimum instead. From sample/minimum.json:

    Invoice 1, 2026-06-01, to Okafor for session under
    Reason: under-private is kept private
    Part: 59 of the 240 minutes in which required data was taken
    Minimum: 60 minutes of beam time
    Minutes of  Booked  Lost  Charged  Per hour    Amount
    beam under     240     0       60  4,200.00  4,200.00
    Total                                        4,200.00

Only a bill that was raised has that line, or `minimum_minutes` in JSON. Charged never passes Booked
less Lost, so a session that had just 45 minutes of beam pays for 45 at most.

`preview` changes nothing, and may look into the future. `--on` defaults to today, `--within DAYS`
shortens the list of deadlines, and `--json` prints JSON. The exit code is 1 if the records, the
ledger or the day are refused, 2 for a wrong option or a file that can't be read or saved, and 3 if
output was lost. After a failed `issue`, `history` shows whatever was issued.

## The records

One JSON file holds the facility's whole history, as [sample/records.json](sample/records.json)
does. Keep it up to date, and each `issue` works out what has changed. Times are RFC 3339, with an
offset, and dates are YYYY-MM-DD. A field in brackets is optional.

| List | Each entry has |
|-|-|
| `rate_tables` | `beamline`, `from` (a time), the hourly rates `beam`, `setup` and `calibration`, [`minimum_minutes`, a whole number, 0 or more] |
| `sessions` | `id`, `team`, `beamline`, `start`, `end`, `datasets` |
| a session's `datasets` | `id`, `deadline`, [`is_required`, true by default], [`kept_private_on`], [`taken`, or else the whole session] |
| a dataset's `taken` | `start`, `end`, in whole minutes inside its session. There has to be one, and they may overlap |
| `shared_time` | `id`, `work` (`setup` or `calibration`), `beamline`, `start`, `end`, `sessions` (ids) |
| `faults` | `cause` (`facility` or `team`), [`beamline`, or else all of them], `start`, `end` |
| `publications` | `id`, `published_on`, `datasets` (ids) |

Records are refused if a rate table is for a beamline with no session and no shared time, so enter a
new beamline's rates with its first booking, even one that's still to come. Names are compared
exactly, and a wrong name that also has a booking isn't caught.

## The library

In your own project, run `stet add DIR facility/beamtime`, where DIR is this folder. beamtime.stet
lists what you can then use, and `settle` is the entry point. It reads no file and no clock, and the
caller keeps the ledger, with `to_json` and `Ledger.from_json`.

```stet
import io
import time { Date }
import facility/beamtime { Ledger, Records, settle }

fn main() {
  records = Records.from_json(io.read("sample/records.json"))
  var ledger = Ledger.new()
  statement = settle(edit ledger, records, Date { year: 2026, month: 6, day: 1 })
  for document in statement.issued {
    if document is :invoice(it) { Console.print("{it.bill.team} owes {it.bill.total}") }
  }
  for it in statement.deadlines { Console.print("{it.dataset} is due in {it.days_left} days") }
}
```

## What's proved

These are about `settle`, for any records, ledger and day. src/bill_rules.stet says what a full
cost is, src/charge_rules.stet what part of it is due, and src/record_rules.stet what consistent
records are.

- **Who pays.** Afterward, a session has no open invoice if each of its required datasets is
  published, or is within its deadline and not declared private. Any other session that's over has
  one, to its own team, unless what's due comes to zero. There are no other open invoices.
- **What's on an open invoice.** It has the session's beam time, one share of each setup and
  calibration that served it and is over, and nothing else. Each line has its booking's minutes,
  those that the facility's faults touched, and the rate for that work when the booking started. Its
  amount is the charged minutes at that rate, rounded down to the cent, and the total is their sum.
- **The part.** Unless a minimum raises it, the beam line charges the withheld minutes that weren't
  lost, plus the session's part of the spare ones that weren't. Each other line charges that part of
  its share. Both are rounded down. A dataset that's wholly lost adds no withheld minutes. The bill
  has its withheld and taken minutes unless they're equal.
- **The minimum.** It's that of the table in force when the session starts. The beam line is raised
  to it, or to all of the minutes that weren't lost if those are fewer, and the bill has the minimum
  exactly when that adds minutes. For a given full cost, what's due is never less with a minimum
  than without. A session with no withheld minutes has no open invoice.
- **Never more than the whole.** No open invoice is for more than its session's full cost. It's for
  exactly that if every required dataset is withheld and none is wholly lost, or if none of the
  session's datasets has `taken`.
- **Publishing.** More publications never raise what's due for a session, and change no full cost.
- **Faults.** A full cost's beam line has exactly the minutes that no fault of the facility's
  touched, however the faults overlap. Shared time has its faults taken off before it's divided.
- **Lost sessions.** If the facility's faults touched every minute of a session, it has no open
  invoice afterward, and its full cost is zero once it's over.
- **Shares.** Before its part is taken, each is less than a minute from its exact proportion of the
  booked time of all the sessions served, free and lost ones included. Once the shared time is over
  and all of those are invoiced for the whole, the shares add up to exactly its minutes less its
  faults.
- **Nothing twice.** Between them, the open invoices never charge a booking for more than its
  minutes less its faults. A second run with the same records and day issues nothing.
- **Reasons.** Each new document has the day's date. An invoice names just the datasets that are
  withheld, and how. A refund's reason is the one that NOTES.md gives.
- **The statement.** It has each session's verdict, full cost and charge, and exactly the new
  documents. Its deadlines are each awaited dataset once and nothing else, soonest first.
- **Refusals.** Records are refused as contradictory exactly when they break a rule in
  src/record_rules.stet, such as by a repeated id, a minute of a beamline that's booked twice, a
  stretch outside its session or rates for a beamline with no bookings. Others are refused for the
  ledger's sake exactly when it has a later document, or an open invoice for a session that they
  lack. The rest are refused only if a booking that's over has no rate, or could cost too much to
  count. A refusal leaves the ledger as it was, and any other run only adds documents to it.

Of the command, it's proved that `preview` and `history` write no file, and that `issue` returns its
statement to be printed only once its update of the ledger file has succeeded. `issue` settles only
records that it read during that update, and never a day later than the date that it read then.

## What's checked as it runs

The ledger checks each document as it's added or read back, and it's proved that these checks are
enough for the following. Numbers have no gaps, and dates don't go back. A refund repeats the bill
of an earlier invoice, which nothing else refunds. What a team has been invoiced for a session, less
its refunds, is that session's one open invoice or nothing.

## What's only tested

The proofs stop short of these.

- Which sessions get the odd minutes of shared time, and the order of the shares on a bill. So it's
  only tested that the order of the records never changes a bill, that neither losing a session nor
  a change in what it withholds moves even an odd minute onto another's, and that a minimum moves
  none.
- That `settle` doesn't panic, as it would if the ledger's check failed, and that a refusal names
  the right record.
- Reading and writing JSON, the text of statements and refusals, and the rest of the command,
  including how it gets today's date from the clock.
- That another project can add the library and run the example above, and how long a run takes.

Generated histories are compared with a minute-by-minute model, on every line of every statement.
They have ties, bookings at midnight and still to come, changes of rate and of minimum, faults with
seconds, overlapping stretches, lost sessions and datasets, publications and corrections, and each
step is run again with the records shuffled. `issue` is tested against crashes, power cuts, lost
output and runs at the same time, and on the two ledgers in sample/, which earlier versions wrote.

Time and memory grow in step with the records, for a given number of beamlines. Invoicing 300,000
sessions with 100,000 faults takes about four seconds and 1 GB, or 2.5 GB with `--json`. One
session with a million stretches takes a second or two.
