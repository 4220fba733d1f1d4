// The library's entry point. It compares what's due on a day with what the ledger has billed, and
// issues the difference. It reads no file and no clock.
part proofs/billing

import time { Date }
import ./beamlines { beamlines_in }
import ./bill_rules {
  has_beam, has_sound_lines, is_bill_for, minutes_between, minutes_charged, minutes_lost,
  minutes_on,
}
import ./bills { Bill }
import ./charge_rules { is_due, is_part_of, minimum_of, tally_of }
import ./charges { bill_due, is_partly_published }
import ./costs { full_costs }
import ./deadlines { approaching, are_approaching }
import ./documents { Invoice, Refund, RefundReason }
import ./ledger { Ledger }
import ./promises { keeps_promise, published_by, withheld_datasets }
import ./record_rules {
  are_within_a_year, can_be_apportioned, has_stretches_inside, is_booked, is_consistent, is_session,
}
import ./records { Name, Records, Session, SharedTime }
import ./settlement_rules {
  are_all_due, are_all_settled, are_assessments, are_explained, are_invoiced_whole, can_be_settled,
  can_continue, invoices_no_minute_twice, is_explained, is_free_if_promise_kept,
  is_free_if_wholly_lost, is_whole_if_undivided, is_within_full_cost, leaves_out_published_time,
  minutes_invoiced, misses_no_shared_minute, shows_no_cost_if_wholly_lost,
}
import ./statements { Assessment, Statement }
import ./validation { Problem, validate }

pub type LedgerMismatch = already_past(Date) | missing_session(Name)

pub LedgerMismatch is Shown {
  fn text(self) -> Text {
    match self {
      :already_past(last) => "the ledger already has a document from a later day, {last}"
      :missing_session(id) => "session {id} has been invoiced, but isn't in the records"
    }
  }
}

// Adds the invoices and refunds that are due on `day` to the ledger. To see them without issuing
// them, pass a copy of it.
pub fn settle(edit ledger: Ledger, records: Records, day: Date) -> Statement {
  spec published_ids = published_by(records.publications, day)
  spec was_open = (old ledger).open_invoices

  // When a run is refused. Rates for a beamline with no bookings and a fault of more than a year
  // are claimed by themselves too, so that a slip in `is_consistent` can't let them through.
  claim (fails Problem) == not is_consistent(records)
  claim (fails LedgerMismatch)
    == (is_consistent(records) and not can_continue(old ledger, records, day))
  claim if can_be_settled(old ledger, records, day) { succeeds }
  claim if records.rate_tables.any(rates => not is_booked(records, rates.beamline)) { fails }
  claim if not are_within_a_year(records.faults) { fails }

  // What a run does to the ledger.
  claim if fails { identical(ledger, old ledger) }
  claim if succeeds { ledger.documents == old ledger.documents + result.issued }
  claim if succeeds {
    are_explained(result.issued, was_open, records, published_ids, day)
  }

  // What's due is invoiced, nothing else is, and nothing is issued if that was already so.
  claim if succeeds {
    open = ledger.open_invoices
    are_all_settled(open, records.sessions, records, full_costs(records, day), published_ids, day)
  }

  claim if succeeds {
    are_all_due(ledger.open_invoices, records, full_costs(records, day), published_ids, day)
  }

  claim if succeeds and not result.issued.is_empty() {
    full = full_costs(records, day)
    not are_all_settled(was_open, records.sessions, records, full, published_ids, day)
  }

  // The limits on each session's invoice.
  claim if succeeds {
    every it in records.sessions {
      open = ledger.open_invoices.get(it.id)
      cost = full_costs(records, day).get(it.id)
      is_free_if_promise_kept(open, it, published_ids, day)
        and is_free_if_wholly_lost(open, it, records)
        and is_within_full_cost(open, cost)
        and leaves_out_published_time(open, it, records, published_ids, day)
        and is_whole_if_undivided(open, it, cost, records, published_ids, day)
    }
  }

  // How the minutes on all of the invoices add up.
  claim if succeeds { invoices_no_minute_twice(ledger.open_invoices, records) }
  claim if succeeds { misses_no_shared_minute(ledger.open_invoices, records, day) }

  // What the statement says.
  claim if succeeds {
    are_approaching(result.deadlines, records.sessions, published_ids, day)
  }

  claim if succeeds { shows_no_cost_if_wholly_lost(result.sessions, records, day) }
  claim if succeeds {
    open = ledger.open_invoices
    are_assessments(result.sessions, open, records, full_costs(records, day), published_ids, day)
  }

  validate(records)
  check_ledger(ledger, records, day)
  costs = full_costs(records, day)
  beamlines = beamlines_in(records)
  published = published_by(records.publications, day)

  first_new = ledger.documents.size
  for at, session in records.sessions {
    invariant every id, _ in ledger.open_invoices { is_session(records, id) }
    invariant are_all_settled(
      ledger.open_invoices,
      records.sessions[..at],
      records,
      costs,
      published,
      day,
    )
    invariant every it in records.sessions[at..] {
      ledger.open_invoices.get(it.id) == was_open.get(it.id)
    }

    // Each document that this run has added so far gives its true reason.
    invariant are_explained(ledger.documents[first_new..], was_open, records, published, day)

    // This is why a second run issues nothing.
    invariant if are_all_settled(was_open, records.sessions, records, costs, published, day) {
      identical(ledger, old ledger)
    }

    due = if costs.get(session.id) is some(full) {
      bill_due(proof_only(records), full, session, beamlines[session.beamline], published, day)
    } else {
      none
    }

    proof due_is_sound(
      due,
      was_open.get(session.id)?.bill,
      costs.get(session.id),
      session,
      records,
      published,
      day,
    )
    settle_session(edit ledger, session, due, published, day)
  }

  proof settled_invoices_are_sound(ledger.open_invoices, costs, records, published, day)
  proof invoices_add_up(ledger.open_invoices, costs, records, day)

  Statement {
    date: day,
    sessions: records.sessions.map(
      session => assess(
        session,
        costs.get(session.id),
        ledger.open_invoices.get(session.id),
        published,
        day,
      )
    ),
    issued: copy ledger.documents[first_new..],
    deadlines: approaching(records.sessions, published, day),
  }
}

// Settling an earlier day, or from part of the records, would undo charges that are right.
fn check_ledger(ledger: Ledger, records: Records, day: Date) fails LedgerMismatch {
  claim succeeds == can_continue(ledger, records, day)

  if ledger.last_date() is some(last) and day < last { fail :already_past(last) }

  ids = Set.of(records.sessions.map(session => session.id))
  for id, _ in ledger.open_invoices {
    if not ids.has(id) { fail :missing_session(id) }
  }
}

// An invoice is never amended. If it's no longer right, it's refunded whole and replaced.
fn settle_session(
  edit ledger: Ledger,
  session: Session,
  due: Bill?,
  published: Set<Name>,
  day: Date,
) {
  proved require if due is some(bill) {
    bill.session == session.id
      and not keeps_promise(session, published, day)
      and has_sound_lines(bill)
  }

  claim ledger.open_invoices.get(session.id)?.bill == due
  claim every other: Name {
    other == session.id or ledger.open_invoices.get(other) == (old ledger).open_invoices.get(other)
  }

  claim ledger.documents.size >= (old ledger).documents.size
    and ledger.documents[..(old ledger).documents.size] == (old ledger).documents

  claim every document in ledger.documents[(old ledger).documents.size..] {
    is_explained(document, (old ledger).open_invoices.get(session.id), session, published, day)
  }

  // Settling again issues nothing.
  claim if (old ledger).open_invoices.get(session.id)?.bill == due { identical(ledger, old ledger) }

  withheld = withheld_datasets(session, published, day)
  if ledger.open_invoices.get(session.id) is some(open) {
    if due == open.bill { return }
    reason: RefundReason = if withheld.is_empty() {
      why_free(open, published)
    } else if is_partly_published(open.withheld, session, published, day) {
      :partly_published
    } else {
      :corrected
    }

    refund = Refund {
      number: ledger.next_number(),
      date: day,
      invoice: open.number,
      reason,
      bill: open.bill,
    }

    ledger.post(:refund(refund))
  }

  if due is some(bill) {
    ledger.post(:invoice(Invoice { number: ledger.next_number(), date: day, withheld, bill }))
  }
}

fn why_free(invoice: Invoice, published: Set<Name>) -> RefundReason {
  if invoice.withheld.any(it => published.has(it.dataset)) { :published } else { :waived }
}

fn assess(
  session: Session,
  cost: Bill?,
  open: Invoice?,
  published: Set<Name>,
  day: Date,
) -> Assessment {
  withheld = withheld_datasets(session, published, day)
  Assessment {
    session: session.id,
    team: session.team,
    verdict: if cost is none {
      :not_over
    } else if withheld.is_empty() {
      :free
    } else {
      :chargeable
    },
    withheld,
    full_cost: cost?.total,
    charge: if cost is none { none } else { open?.bill.total else 0 },
  }
}
