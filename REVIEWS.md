# Reviews

## 2027-01-09, at 7d18b92

No bug was found.

### What was tried
- The 24 given cases, and sample/ledger.json from an earlier version, which reissued nothing.
- 1,200 random histories of 8 days each, through `issue`, against a model written for this review.
  They had minimums, overlapping stretches, faults with seconds, shared time across beamlines, ties,
  offsets and late publications. Every full cost and open bill matched, every refund repeated its
  invoice, and a second run with the records shuffled issued nothing.
- Rates and minimums that are zero, huge, fractional, repeated or of the wrong type. Names with
  control characters and in other scripts. Years 0000, 1969 and 9999, and malformed times.
- Ledgers that are empty, cut short, edited or reached by a link, the records given as the ledger,
  `history --json` piped into `preview`, and a full output device.
- Eight runs of `issue` at once, of which one issued everything. Thirty runs with a kill sent at
  varying moments, each of which left all of the new invoices or none.
- The library from another project, changing just the minimum and reading the ledger back each time.
- Previews of 100,000 sessions and faults (1 s, or 3 s on 200 beamlines), of one session with
  100,000 datasets (under 1 s), and of 1,000 setups that each serve 1,000 sessions (1 s).

### For the owner to decide
Each of these was seen, and could cost someone money. None is counted as a bug, since it follows a
written rule or an owner could fairly want it. Beam is 4,200.00 an hour throughout.

1. **A session shorter than its minimum pays less than the minimum that its bill shows.** With 5
   minutes of a 45-minute session withheld and a minimum of 60, the bill says "Minimum: 60 minutes
   of beam time" and charges 45, for 3,150.00. The ticket's words give 4,200.00, but that's more
   than the full cost. Changing the minimum to 90 refunds it and invoices the same 3,150.00 again.
   This is the open question in NOTES.md.
2. **An older copy of the ledger is accepted, and bills again.** Issue sample/records.json on
   2026-06-01, copy the ledger, and issue on 2026-09-02. Put the copy back, and the next run prints
   invoice 2 to Lindqvist, 12,690.00, a second time. A hard link does the same, since it keeps the
   old contents once `issue` saves by the other name. A symbolic link is safe.
3. **Leaving a list out of the records means that it's empty.** Issue the sample on 2026-12-01, and
   then again without `faults` and `publications`. With no warning, two published sessions are
   invoiced, 17,595.00 and 13,740.00, and shock-2 is charged for the 20 minutes that it lost.
4. **A past day can invoice a team that has since published.** Issue the sample on 2026-06-01, on
   2026-12-01 and then on 2026-09-02. The second run adds nothing, so the third isn't refused, and
   it invoices Lindqvist 12,690.00 for data that came out on 2026-11-16. A later run refunds it.
5. **A few lost minutes can take away much of a bill, or all of it.** An eight-hour session with two
   withheld datasets of 5 minutes each, and no others, costs 33,600.00. A fault over just the first
   makes it 16,800.00. And with a minimum of 60, one withheld dataset of 5 minutes costs 4,200.00 if
   a fault takes 4 of them, but nothing if it takes all 5.
6. **A misspelled beamline isn't caught if it has both rates and a booking.** A session on "N" was
   invoiced 4,200.00 for an hour in which a facility fault had stopped "n".
7. **Data that's kept private costs nothing if it isn't required.** Mark alloy as not required in
   the sample, and shock-2's 7,765.00 is never invoiced.
8. **A fault in a setup can raise a bill.** With NOTES.md's sessions of 6, 6 and 2 hours, logging a
   one-minute fault replaces the last one's invoice of 8,415.00 with one of 8,430.00.

## 2027-01-09, second review, at 1734da7

No bug was found. This one looked where the review above didn't.

### What was tried
- 900 random histories of 8 days each, over a leap day. Verdicts, withheld datasets, deadlines with
  `--within`, and all four reasons for a refund matched a model written for this review. The text
  of `issue` and `history` matched the JSON of `preview`, word for word.
- Upgrades. In 600 of those histories, a build from before minimums (97508d1) or from before parts
  (f41e6ec) issued the same documents as this one, which then reissued nothing from its ledger.
- Records with a byte-order mark, in UTF-16 or Latin-1, doubled, wrapped in another object, or with
  a list given twice. Nulls, leap seconds, odd offsets, and rates in quotes or with three decimals.
  Names with quotes, backslashes and line separators, on invoices and in refusals. Odd options.
- A ledger that's replaced during a run, or reached by four different paths at once (30 times). A
  save that hits a file size limit, closed output, records from a pipe, a ledger that's a pipe, a
  folder or a broken link, and a private ledger, which stays private.
- The library from another project, with records built in code or written to JSON and read back,
  a copy of the ledger, refusals, and times near the ends of their range.
- Issuing, correcting and listing about 100,000 invoices: with uneven shares of one setup, with a
  rate table for each, and on 10,000 beamlines (6 s, and the others 2 s or so). A ledger grown by
  corrections to 1.8 GB was saved in 12 s, and read back.

### For the owner to decide
These were seen too, and aren't counted as bugs, for the same reasons as above.

9. **Published data is charged for if it isn't required.** An eight-hour session has a private
   dataset of 5 minutes, and a published one of the other 475. It costs 350.00. Mark the published
   one as not required, and its minutes become spare, so the bill is 33,600.00.
10. **Leaving `taken` off a published dataset can take away most of a bill.** An eight-hour session
    with a private dataset of 5 minutes and a published one of another 5 costs 16,800.00. If the
    published one doesn't say when it was taken, the bill is 350.00, unless there's a minimum.
11. **A mistyped year often isn't caught.** Each of these changes the sample, with no warning.
    - With the fault ending in 2062, `issue` on 2026-09-02 counts the years to come as lost, and
      refunds Lindqvist's 12,690.00.
    - With iron-paper dated 2062, Okafor is invoiced 17,595.00 for a missed deadline.
    - With wakefield declared private on 2025-08-01, seven months before it was taken, Lindqvist
      is invoiced 12,690.00 on 2026-03-03. A deadline or a publication that early is refused.
12. **An edited invoice is refunded as it now reads, if its lines still add up to its total.** Issue
    the sample on 2026-09-02. In the ledger, add 10,000.00 to invoice 2's beam line and total. The
    run on 2026-11-16 refunds 22,690.00, with 165 minutes at 4,200.00 an hour shown as 21,550.00.
    Change its team instead, and Lindqvist's 12,690.00 is refunded to Okafor.

## What the owner decided
Points 3 and 9 are fixed, and so are the fault's year in 11 and the edited amount in 12. Point 1 is
settled as it stands, and the rest stay as they are.
