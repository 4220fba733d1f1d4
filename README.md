# beamtime

Beam time is free to teams that publish. This library finds the sessions whose results have been
kept private or are overdue, invoices their full cost with their shares of setup and calibration,
refunds them if publication follows, and lists the deadlines still to come. A small command drives
it. NOTES.md has the choices that were made where SPEC.md is silent.

## The command

`stet build` writes the program to tmp/main. With the sample records:

    tmp/main init --ledger tmp/ledger.json
    tmp/main preview sample/records.json --ledger tmp/ledger.json --on 2026-06-01
    tmp/main issue sample/records.json --ledger tmp/ledger.json --on 2026-09-02
    tmp/main issue sample/records.json --ledger tmp/ledger.json --on 2026-11-16
    tmp/main history --ledger tmp/ledger.json

The first `issue` invoices two sessions, and the second refunds one of them:

    Refund 3 of invoice 2, 2026-11-16, to Lindqvist for session plasma-1
    Reason: the data has been published
    Minutes of                Booked  Lost  Charged  Per hour     Amount
    beam plasma-1                180    15      165  4,200.00  11,550.00
    setup alignment              120     0       40    900.00     600.00
    calibration energy-check      45     0       27  1,200.00     540.00
    Total                                                      12,690.00

Booked and Lost are of the whole booking, and Charged is this session's part of what's left.

`preview` changes nothing, and may look into the future. `--on` defaults to today, `--within DAYS`
shortens the list of deadlines, and `--json` prints JSON. The exit code is 1 if the records, the
ledger or the day are refused, 2 for a wrong option or a file that can't be read or saved, and 3 if
output was lost. After a failed `issue`, `history` shows whatever was issued.

## The records

One JSON file holds the facility's whole history, as [sample/records.json](sample/records.json)
does. Keep it up to date, and each `issue` works out what has changed. Times are RFC 3339, with an
offset, and dates are YYYY-MM-DD. A field in brackets is optional.

| List | Each entry has |
|-|-|
| `rate_tables` | `beamline`, `from` (a time), and the hourly rates `beam`, `setup` and `calibration` |
| `sessions` | `id`, `team`, `beamline`, `start`, `end`, `datasets` |
| a session's `datasets` | `id`, `deadline`, [`is_required`, true by default], [`kept_private_on`] |
| `shared_time` | `id`, `work` (`setup` or `calibration`), `beamline`, `start`, `end`, `sessions` (ids) |
| `faults` | `cause` (`facility` or `team`), [`beamline`, or else all of them], `start`, `end` |
| `publications` | `id`, `published_on`, `datasets` (ids) |

## The library

`billing.settle` is the entry point. It reads no file and no clock, and the caller keeps the ledger,
with `to_json` and `Ledger.from_json`.

```stet
import io
import time { Date }
import /src/billing { settle }
import /src/ledger { Ledger }
import /src/records { Records }

fn main() {
  records = Records.from_json(io.read("sample/records.json"))
  var ledger = Ledger.new()
  statement = settle(edit ledger, records, Date { year: 2026, month: 6, day: 1 })
  for document in statement.issued {
    if document is :invoice(it) { Console.print("{it.bill.team} owes {it.bill.total}") }
  }
  for it in statement.deadlines { Console.print("{it.dataset} is due in {it.days_left} days") }
}
```

## What's proved

These are about the library. That it accepts good records is only tested.

- After `settle`, a session has no open invoice if each of its required datasets is published, or is
  within its deadline and not declared private. Any other session that's over has one, to its own
  team, unless its bill comes to zero. If `settle` refuses, the ledger is as it was.
- What a team has been invoiced for a session, less its refunds, is always that session's one open
  invoice or nothing. An invoice's total is the sum of its lines.
- An invoice's beam line has exactly the booked minutes that no fault of the facility's touched,
  however the faults overlap.
- When shared minutes are divided, the shares add up exactly, each is less than a minute from its
  exact proportion, and together they never cost more than the whole. That the minutes divided are
  the setup's own less its faults, that the weights are booked time, and that each share lands once
  on the right bill, are only tested.
- Accepted records never book the same minute of a beamline twice.
- The lookup of rates finds the latest table that has started, and a price is the minutes times the
  rate, rounded down to the cent. That each line gets the right rate and price is only tested.
- Every dataset that's still awaited gets onto the list of deadlines. The list's order, and that it
  has nothing else, are only tested.

## What's checked or only tested

The ledger checks each document as it's added or read back: numbers have no gaps, dates don't go
back, and a refund repeats an open invoice exactly.

Generated histories of publications, faults and corrections are compared with a minute-by-minute
model, which also checks that a second run issues nothing. The other refusals, the reasons on
documents, the text and the JSON have example tests. `issue` is tested against crashes, power cuts
and runs at the same time.

Ten years of three sessions a day on four beamlines take a second or two. The time grows with
bookings times faults, so 300,000 sessions with 100,000 faults take a minute and 1 GB.
