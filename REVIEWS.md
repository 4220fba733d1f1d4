# Reviews

## 2027-01-09, at 7d18b92

No bug was found.

### What was tried
- The 24 given cases, and sample/ledger.json from an earlier version, which reissued nothing.
- 1,200 random histories of 8 days each, through `issue`, against a model written for this review.
  They had minimums, overlapping stretches, faults with seconds, shared time across beamlines, ties,
  offsets and late publications. Every full cost and open bill matched, every refund repeated its
  invoice, and a second run with the records shuffled issued nothing.
- Rates and minimums that are zero, huge, fractional, repeated or of the wrong type. Names with
  control characters and in other scripts. Years 0000, 1969 and 9999, and malformed times.
- Ledgers that are empty, cut short, edited or reached by a link, the records given as the ledger,
  `history --json` piped into `preview`, and a full output device.
- Eight runs of `issue` at once, of which one issued everything. Thirty runs with a kill sent at
  varying moments, each of which left all of the new invoices or none.
- The library from another project, changing just the minimum and reading the ledger back each time.
- Previews of 100,000 sessions and faults (1 s, or 3 s on 200 beamlines), of one session with
  100,000 datasets (under 1 s), and of 1,000 setups that each serve 1,000 sessions (1 s).

### For the owner to decide
Each of these was seen, and could cost someone money. None is counted as a bug, since it follows a
written rule or an owner could fairly want it. Beam is 4,200.00 an hour throughout.

1. **A session shorter than its minimum pays less than the minimum that its bill shows.** With 5
   minutes of a 45-minute session withheld and a minimum of 60, the bill says "Minimum: 60 minutes
   of beam time" and charges 45, for 3,150.00. The ticket's words give 4,200.00, but that's more
   than the full cost. Changing the minimum to 90 refunds it and invoices the same 3,150.00 again.
   This is the open question in NOTES.md.
2. **An older copy of the ledger is accepted, and bills again.** Issue sample/records.json on
   2026-06-01, copy the ledger, and issue on 2026-09-02. Put the copy back, and the next run prints
   invoice 2 to Lindqvist, 12,690.00, a second time. A hard link does the same, since it keeps the
   old contents once `issue` saves by the other name. A symbolic link is safe.
3. **Leaving a list out of the records means that it's empty.** Issue the sample on 2026-12-01, and
   then again without `faults` and `publications`. With no warning, two published sessions are
   invoiced, 17,595.00 and 13,740.00, and shock-2 is charged for the 20 minutes that it lost.
4. **A past day can invoice a team that has since published.** Issue the sample on 2026-06-01, on
   2026-12-01 and then on 2026-09-02. The second run adds nothing, so the third isn't refused, and
   it invoices Lindqvist 12,690.00 for data that came out on 2026-11-16. A later run refunds it.
5. **A few lost minutes can take away much of a bill, or all of it.** An eight-hour session with two
   withheld datasets of 5 minutes each, and no others, costs 33,600.00. A fault over just the first
   makes it 16,800.00. And with a minimum of 60, one withheld dataset of 5 minutes costs 4,200.00 if
   a fault takes 4 of them, but nothing if it takes all 5.
6. **A misspelled beamline isn't caught if it has both rates and a booking.** A session on "N" was
   invoiced 4,200.00 for an hour in which a facility fault had stopped "n".
7. **Data that's kept private costs nothing if it isn't required.** Mark alloy as not required in
   the sample, and shock-2's 7,765.00 is never invoiced.
8. **A fault in a setup can raise a bill.** With NOTES.md's sessions of 6, 6 and 2 hours, logging a
   one-minute fault replaces the last one's invoice of 8,415.00 with one of 8,430.00.
