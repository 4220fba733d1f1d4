# Notes

The terms are those of README.md.

## Open questions
None.

## Rules that must always hold
1. A session stays free only while each of its required datasets is published or within its
   deadline. A team that keeps its promise isn't charged.
2. The shares of a setup or a calibration add up to exactly its minutes. A team pays at most for its
   own share, and never for that of a session that stays free or is wholly lost.
3. No minute is billed twice, however often the billing is run.
4. Time lost to the facility's own faults is never charged. A session that's wholly lost is never
   left with an open invoice, and no other session pays more for that.
5. When publication follows, however late, the team that was invoiced gets back exactly what it was
   invoiced, once.
6. Publishing a dataset, required or not, never raises what a team pays, and what one session
   withholds never changes another's bill.
7. No session is charged more than its full cost. Withholding every required dataset costs exactly
   that, unless one of them is wholly lost, or another that has `taken` has been published.
8. A minimum never lowers a bill, and a session with no withheld minutes pays nothing.
9. Nothing is issued, for any day, from JSON records that lack one of the five lists, or from any
   records with rates for a beamline with no bookings or a fault of more than 365 times 24 hours.
10. Nothing is issued from a ledger with a line whose amount isn't its charged minutes at its rate,
    rounded down to the cent, or that charges more than its booked minutes less its lost ones.
11. Every ledger that the program wrote still opens, and nothing in one from an earlier version is
    reissued for lack of a part or a minimum.

## Other rules

### Deadlines and days
- A deadline includes its own day. A session is chargeable from the day after, or from the day that
  a required dataset is declared private. One with no required dataset is free, so a team that pays
  from the start needs a dataset that's marked as kept private.
- A declaration or a publication counts from its own date, even if it's entered earlier. Publication
  outranks a declaration, whichever came first. Removing a publication from the records retracts it.
- A booking is over once it has ended by the start of the day being settled, in UTC.
- `issue` refuses a day that hasn't come. It settles a past day as that day stood, even if the team
  has published since, and a run for a later day then refunds it.

### Costs
- A booking is priced at its own beamline's rates, and needs them once it's over even if it stays
  free. All amounts are in one currency, with no tax.
- A rate table without a minimum has none, whatever earlier tables had.
- Shared time may serve sessions on other beamlines, and sessions that are still to come.
- The odd minutes of shared time go to the largest remainders, and then to the session that starts
  first, or has the lower id. So a fault in a setup may move one onto another session's bill.
  Sessions of 6, 6 and 2 hours share 11 minutes as 5, 5 and 1, but 10 as 4, 4 and 2.
- Bookings are in whole minutes. A fault may have seconds, and times are cut to the microsecond.
- Faults change no session's verdict, withheld datasets or deadlines, so one can be chargeable with
  nothing to pay. If even one of its minutes is left, its full cost has its whole shares.

### Invoices and refunds
- A bill lists its beam time, and then its shares by start and id, even those that come to zero.
- A bill shows its part even if it comes to the full cost, and a minimum that added minutes even at
  a rate of zero. The minimum shown is the table's, even if the session pays for fewer minutes.
- An invoice is never amended. If any change alters its lines, its team, or the part or the minimum
  that it shows, it's refunded whole and whatever is due is invoiced afresh. Otherwise it stands,
  even if other datasets are now the withheld ones. A bill for the whole shows no part, so it stands
  if just its taken minutes change.
- If the session is free again, a refund's reason is `published` if any dataset that its invoice
  named has been published. Otherwise it's `waived`, as when a deadline is extended, a declaration
  is withdrawn or a dataset is marked as not required.
- If the session isn't free, the reason is `partly_published` if one of its datasets that the
  invoice named has been published, and was taken in a minute in which no dataset that's now
  withheld, lost or not, was taken. That holds whatever else has changed. If not, it's `corrected`.
- A refund doesn't depend on payment, which isn't recorded.

### Refusals
- Sessions and shared time have one set of ids, datasets another, and publications a third. A
  dataset may be in several publications.
- Besides the causes in README.md, records are refused whole for:
  - an unknown field, or a name that refers to nothing
  - two rate tables that start together on a beamline
  - a minimum that's written with a point or an exponent
  - a deadline or a publication more than a day before its session's date in UTC
  - a stretch that doesn't end after it starts. The rules for `taken` also apply to a dataset that
    isn't required.
- A refusal names a wrong minimum by its field, a stretch outside its session by its dataset, and a
  beamline with no bookings as its rate table spells it.
- A fault's length is measured exactly, and not in the minutes that it touches. Of several that are
  too long, the refusal is for the first in the list.
- A ledger's wrong line is reported ahead of a total that doesn't add up or a document that's out of
  order. A figure that no line could have, such as a negative amount, makes its line wrong too.
- `issue` fails if the ledger is missing, and never creates one.
