# Notes

## Open questions
None.

## Rules that must always hold
1. A session stays free only while each of its required datasets is published or within its
   deadline. A team that keeps its promise isn't charged.
2. The shares of a setup or a calibration add up to exactly its minutes. A team pays at most for its
   own share, and never for that of a session that stays free or is wholly lost.
3. No minute is billed twice, however often the billing is run.
4. Time lost to the facility's own faults is never charged.
5. When publication follows, the team that was invoiced gets back exactly what it was invoiced, once.
6. A session that got no beam because of the facility's faults is never left with an open invoice,
   and no other session pays more for that.
7. No invoice is issued from records that have rates for a beamline with no bookings.
8. Publishing a dataset, required or not, never raises what a team pays, and what one session
   withholds never changes another's bill.
9. No session is charged more than its full cost. Withholding every required dataset costs exactly
   that, unless one of them is wholly lost, or another that has `taken` has been published.
10. Records without `taken` are billed by the whole session, with no part and no `partly_published`
    refund. Ledgers from earlier versions open, and nothing in them is reissued for lack of a part.
11. A minimum never lowers a bill, and a session with no withheld minutes pays nothing.
12. Records with no minimum are billed as they were before there were minimums, and nothing in an
    earlier ledger is reissued for lack of one.
13. Nothing is issued from JSON records that lack one of the five lists.
14. Nothing is issued from records with a fault of more than 365 times 24 hours, whatever its cause
    and the day being settled.
15. Nothing is issued from a ledger with a line whose amount isn't its charged minutes at its rate,
    rounded down to the cent, or that charges more than its booked minutes less its lost ones. Every
    ledger that the program wrote still opens.

## Other rules
- A dataset was taken in the stretches of its `taken`, or else in its whole session. Stretches are
  in whole minutes, may overlap and come in any order.
- Once it's published, a dataset that has `taken` counts as required in its session's part, and on
  the Part line. Otherwise one that isn't required counts for nothing.
- Each minute of a session counts once, lost or not. It's taken if a required dataset was taken in
  it, and otherwise spare. It's withheld if a withheld dataset was, even alongside a published one.
- A dataset is wholly lost if the facility's faults took its every minute. It then adds no withheld
  minutes, but still counts toward the taken ones, and is still listed as withheld.
- A session's part is its withheld minutes over its taken minutes. It pays for the withheld minutes
  that weren't lost, that part of the spare ones that weren't lost, and that part of each share.
  Each is rounded down to a minute, a share is listed even at zero, and the facility bears the rest.
- With no withheld minutes there's nothing to pay, even if the session is chargeable.
- A bill shows its withheld and taken minutes, on its invoice and its refund, unless they're equal.
  That holds even if its total is the full cost.
- A session's minimum is the `minimum_minutes` of the table that prices its beam time. A table
  without one has no minimum, whatever earlier tables had. Any number but a whole one, 0 or more and
  written with no point or exponent, is refused by the field's name.
- If a session has withheld minutes, its beam line is raised to its minimum, or to all its minutes
  that weren't lost if those are fewer. That's once for the session, and its shares aren't raised.
- A bill shows its minimum, on its invoice and its refund, only if that added minutes to its beam
  line, even at a rate of zero. So a bill for the whole never does. It's the table's number, even if
  the session had fewer minutes than that and pays for just those.
- A session's Charge is the total of its open invoice after the run, or 0.00 if it has none. It's
  left out until the session is over.
- A late publication is refunded, however late. Whatever is still withheld is invoiced afresh.
- A session with no required dataset is free. A team that pays from the start needs a dataset that's
  marked as kept private.
- A deadline includes its own day. A session is chargeable from the day after, or from the day that
  a required dataset is declared private.
- A declaration or a publication counts from its own date, even if it's entered earlier.
- Publication outranks a declaration, whichever came first. There are no retractions, but removing a
  publication from the records has the same effect.
- "Today" is the date in UTC. A booking is billed once it has ended by the start of the day being
  settled, in UTC. `issue` refuses a day that hasn't come.
- Issuing for a past day settles that day, even if the team has published since. A run for a later
  day then refunds it.
- Runs of `issue` take turns at a ledger. Each uses the records and the date as of its own turn.
- A day before the ledger's last document is refused, in a preview too.
- Each invoice is for one session, and none is issued for a total of zero.
- An invoice is never amended. If a late fault, a new rate, a later calibration or any other change
  alters its lines, its team, the two numbers of its part or the minimum that it shows, it's
  refunded whole and whatever is due is invoiced afresh. Otherwise it stands, even if other datasets
  are now the withheld ones. A bill for the whole has no such numbers, so it stands if just its
  taken minutes change.
- Extending a deadline, withdrawing a declaration or marking a dataset as not required refunds the
  invoice if that leaves nothing withheld.
- A refund's reason is `published` if the session is free again and any dataset that its invoice
  named has been published, and `waived` if it's free again otherwise.
- If the session isn't free, the reason is `partly_published` if one of its datasets that the
  invoice named has been published, and was taken in a minute in which no dataset that's now
  withheld, lost or not, was taken. That holds whatever else has changed. If not, it's `corrected`.
- A refund doesn't depend on payment, which isn't recorded.
- Records that lack a session with an open invoice are refused. `issue` never creates a ledger.
- A booking is priced at its own beamline's rates when it starts. Every booking that's over needs a
  rate table, even if it stays free. All amounts are in one currency, with no tax.
- Shared time may serve sessions on other beamlines, and sessions that are still to come.
- Shared time is divided by the sessions' booked minutes, in whole minutes. A fault in one session
  therefore doesn't move setup costs to the others.
- The odd minutes of shared time go to the largest remainders, and then to the session that starts
  first, or has the lower id.
- A fault in a setup may move an odd minute onto another session's bill. Sessions of 6, 6 and 2
  hours share 11 minutes as 5, 5 and 1, but if a fault takes one, as 4, 4 and 2.
- A bill lists its beam time, and then its shares by start and id. The order of the records never
  changes a bill.
- Bookings are in whole minutes. A fault may have seconds, and takes every minute that it touches.
  Times are cut to the microsecond. A fault that a team caused is still charged.
- A session is wholly lost if the facility's faults, one or several, take every minute that it
  booked. Its full cost is then 0.00, and its shares stay with the facility. If even one minute is
  left, its full cost has that minute and its whole shares.
- Being wholly lost doesn't change a session's verdict, withheld datasets or deadlines, so it can be
  chargeable with nothing to pay. The next run refunds any invoice that it has open, and it's
  invoiced afresh if the fault is withdrawn.
- A deadline is listed even if its session is already chargeable for another dataset.
- Names are compared exactly. Sessions and shared time have one set of ids, datasets another, and
  publications a third. A dataset may be in several publications.
- Records are refused whole for an unknown field, a repeated id, a name that refers to nothing,
  bookings that overlap on a beamline, two rate tables that start together on one, or a deadline or
  a publication more than a day before its session's date in UTC.
- They're also refused for a rate table whose beamline has no session and no shared time, whatever
  the day and the table's start. A booking that's still to come counts. The refusal names the
  beamline as the table spells it.
- They're refused for an empty `taken`, a stretch that doesn't end after it starts, or one that
  reaches outside its session, even if the dataset isn't required. The last names the dataset.
- A fault's length is measured exactly, and not in the minutes that it touches. The refusal gives
  the dates in UTC of the first one in the list that's too long.
- A ledger's wrong line is reported ahead of a total that doesn't add up or a document that's out of
  order. A figure that no line could have, such as a negative amount, makes its line wrong too.
