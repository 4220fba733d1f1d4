# Notes

## Open questions
SPEC.md is a brief. These are the choices that the facility should confirm.

- **How much of a session does one withheld dataset cost?** All of it, with its shares of setup and
  calibration. The team's other sessions stay free.
- **Does a late publication earn a refund?** Yes, in full and however late, once none of the
  session's required datasets is withheld.
- **Is a session with no required dataset free?** Yes, since it has no promise to break. A team that
  pays from the start needs a dataset that's marked as kept private.
- **How is shared time divided?** By the sessions' booked minutes, in whole minutes. A fault in one
  session therefore doesn't move setup costs to the others.
- **Does a session that was wholly lost to a fault pay for its setup?** Yes, if it's chargeable and
  the setup itself wasn't lost. Marking its datasets as not required waives that.

## Rules that must always hold
1. A session stays free only while each of its required datasets is published or within its
   deadline. A team that keeps its promise isn't charged.
2. The shares of a setup or a calibration add up to exactly its minutes. A team pays for its own
   share, and never for that of a session that stays free.
3. No minute is billed twice, however often the billing is run.
4. Time lost to the facility's own faults is never charged.
5. When publication follows, the team that was invoiced gets back exactly what it was invoiced, once.
