// The library's entry point. It compares what's due on a day with what the ledger has billed, and
// issues the difference. It reads no file and no clock.
part proofs/billing

import time { Date }
import ./beamlines { beamlines_in }
import ./bill_rules {
  can_be_costed, has_beam, has_ended, has_sound_lines, is_bill_for, is_wholly_lost, minutes_between,
  minutes_charged, minutes_lost, minutes_on, minutes_to_share,
}
import ./bills { Bill }
import ./charge_rules { is_due, is_part_of, minimum_of, tally_of }
import ./charges { bill_due, is_partly_published }
import ./costs { full_costs }
import ./deadlines { approaching, are_approaching }
import ./documents { Invoice, Refund, RefundReason }
import ./ledger { Ledger }
import ./promises { keeps_promise, published_by, withheld_datasets }
import ./record_rules {
  are_within_a_year, can_be_apportioned, has_stretches_inside, is_booked, is_consistent, is_session,
}
import ./records { Name, Records, Session, SharedTime }
import ./settlement_rules {
  are_all_settled, are_invoiced_whole, can_continue, is_assessment, is_explained,
  is_free_if_promise_kept, is_free_if_wholly_lost, is_whole_if_undivided, is_within_full_cost,
  leaves_out_published_time, minutes_invoiced,
}
import ./statements { Assessment, Statement }
import ./validation { Problem, validate }

pub type LedgerMismatch = already_past(Date) | missing_session(Name)

pub LedgerMismatch is Shown {
  fn text(self) -> Text {
    match self {
      :already_past(last) => "the ledger already has a document from a later day, {last}"
      :missing_session(id) => "session {id} has been invoiced, but isn't in the records"
    }
  }
}

// Adds the invoices and refunds that are due on `day` to the ledger. To see them without issuing
// them, pass a copy of it.
pub fn settle(edit ledger: Ledger, records: Records, day: Date) -> Statement {
  spec out = published_by(records.publications, day)
  spec was_open = (old ledger).open_invoices

  claim (fails Problem) == not is_consistent(records)
  claim (fails LedgerMismatch)
    == (is_consistent(records) and not can_continue(old ledger, records, day))

  // There's no other reason to refuse.
  claim if is_consistent(records)
      and can_continue(old ledger, records, day)
      and can_be_costed(records, day) {
    succeeds
  }

  // Nothing is issued from records that have rates for a beamline with no bookings.
  claim if records.rate_tables.any(rates => not is_booked(records, rates.beamline)) {
    fails and identical(ledger, old ledger)
  }

  // Nor from records with a fault of more than a year, on any day.
  claim if not are_within_a_year(records.faults) { fails and identical(ledger, old ledger) }

  claim if fails { identical(ledger, old ledger) }
  claim if succeeds { ledger.documents == old ledger.documents + result.issued }
  claim if succeeds {
    are_all_settled(
      ledger.open_invoices,
      records.sessions,
      records,
      full_costs(records, day),
      out,
      day,
    )
  }

  claim if succeeds
      and are_all_settled(was_open, records.sessions, records, full_costs(records, day), out, day) {
    result.issued.is_empty()
  }

  claim if succeeds {
    every it in records.sessions {
      cost = full_costs(records, day).get(it.id)
      open = ledger.open_invoices.get(it.id)
      is_free_if_promise_kept(open, it, out, day)
        and is_free_if_wholly_lost(open, it, records)
        and is_within_full_cost(open, cost)
        and leaves_out_published_time(open, it, records, out, day)
        and is_whole_if_undivided(open, it, cost, records, out, day)
    }
  }

  // Every open invoice has the right part of the right full cost, for a session that's over and has
  // broken its promise.
  claim if succeeds {
    every id, invoice in ledger.open_invoices {
      any session in records.sessions {
        session.id == id
          and has_ended(session.end, day)
          and not keeps_promise(session, out, day)
          and full_costs(records, day).get(id) is some(full)
          and is_bill_for(full, session, records, day)
          and is_part_of(
            invoice.bill,
            full,
            tally_of(session, records.faults, out, day),
            minimum_of(session, records.rate_tables),
          )
      }
    }
  }

  // A session that got no beam because of the facility's faults has no open invoice and no cost.
  claim if succeeds {
    every i, it in records.sessions {
      if is_wholly_lost(it, records) {
        not ledger.open_invoices.has(it.id)
          and if has_ended(it.end, day) { result.sessions[i].full_cost == 0 }
      }
    }
  }

  // No booking is invoiced for more minutes than it had, less those that faults took.
  claim if succeeds {
    every it in records.sessions {
      minutes_invoiced(ledger.open_invoices, it.id)
        <= minutes_between(it.start, it.end) - minutes_lost(records, it.beamline, it.start, it.end)
    }
  }

  claim if succeeds {
    every it in records.shared_time {
      minutes_invoiced(ledger.open_invoices, it.id) <= minutes_to_share(records, it)
    }
  }

  // No minute of shared time goes missing when all of its sessions are invoiced for the whole.
  claim if succeeds {
    every it in records.shared_time {
      if has_ended(it.end, day) and are_invoiced_whole(ledger.open_invoices, it.sessions) {
        minutes_invoiced(ledger.open_invoices, it.id) == minutes_to_share(records, it)
      }
    }
  }

  claim if succeeds {
    every document in result.issued {
      any it in records.sessions { is_explained(document, was_open.get(it.id), it, out, day) }
    }
  }

  claim if succeeds {
    are_approaching(result.deadlines, records.sessions, out, day)
  }

  claim if succeeds {
    result.sessions.size == records.sessions.size and every i, it in records.sessions {
      cost = full_costs(records, day).get(it.id)
      is_assessment(result.sessions[i], it, cost, ledger.open_invoices.get(it.id), out, day)
    }
  }

  validate(records)
  check_ledger(ledger, records, day)
  costs = full_costs(records, day)
  beamlines = beamlines_in(records)
  published = published_by(records.publications, day)

  first_new = ledger.documents.size
  for at, session in records.sessions {
    invariant every id, _ in ledger.open_invoices { is_session(records, id) }
    invariant are_all_settled(
      ledger.open_invoices,
      records.sessions[..at],
      records,
      costs,
      published,
      day,
    )
    invariant every it in records.sessions[at..] {
      ledger.open_invoices.get(it.id) == was_open.get(it.id)
    }

    invariant ledger.documents.size >= first_new
    invariant every document in ledger.documents[first_new..] {
      any it in records.sessions {
        is_explained(document, was_open.get(it.id), it, published, day)
      }
    }

    invariant if are_all_settled(was_open, records.sessions, records, costs, published, day) {
      identical(ledger, old ledger)
    }

    due = if costs.get(session.id) is some(full) {
      bill_due(records, full, session, beamlines[session.beamline], published, day)
    } else {
      none
    }

    proof due_is_sound(
      due,
      was_open.get(session.id)?.bill,
      costs.get(session.id),
      session,
      records,
      published,
      day,
    )
    settle_session(edit ledger, session, due, published, day)
  }

  proof settled_invoices_are_sound(ledger.open_invoices, costs, records, published, day)
  proof invoices_add_up(ledger.open_invoices, costs, records, day)

  Statement {
    date: day,
    sessions: records.sessions.map(
      session => assess(
        session,
        costs.get(session.id),
        ledger.open_invoices.get(session.id),
        published,
        day,
      )
    ),
    issued: copy ledger.documents[first_new..],
    deadlines: approaching(records.sessions, published, day),
  }
}

// Settling an earlier day, or from part of the records, would undo charges that are right.
fn check_ledger(ledger: Ledger, records: Records, day: Date) fails LedgerMismatch {
  claim succeeds == can_continue(ledger, records, day)

  if ledger.last_date() is some(last) and day < last { fail :already_past(last) }

  ids = Set.of(records.sessions.map(session => session.id))
  for id, _ in ledger.open_invoices {
    if not ids.has(id) { fail :missing_session(id) }
  }
}

// An invoice is never amended. If it's no longer right, it's refunded whole and replaced.
fn settle_session(
  edit ledger: Ledger,
  session: Session,
  due: Bill?,
  published: Set<Name>,
  day: Date,
) {
  proved require if due is some(bill) {
    bill.session == session.id
      and not keeps_promise(session, published, day)
      and has_sound_lines(bill)
  }

  claim ledger.open_invoices.get(session.id)?.bill == due
  claim every other: Name {
    other == session.id or ledger.open_invoices.get(other) == (old ledger).open_invoices.get(other)
  }

  claim ledger.documents.size >= (old ledger).documents.size
    and ledger.documents[..(old ledger).documents.size] == (old ledger).documents

  claim every document in ledger.documents[(old ledger).documents.size..] {
    is_explained(document, (old ledger).open_invoices.get(session.id), session, published, day)
  }

  // Settling again issues nothing.
  claim if (old ledger).open_invoices.get(session.id)?.bill == due { identical(ledger, old ledger) }

  withheld = withheld_datasets(session, published, day)
  if ledger.open_invoices.get(session.id) is some(open) {
    if due == open.bill { return }
    reason: RefundReason = if withheld.is_empty() {
      why_free(open, published)
    } else if is_partly_published(open.withheld, session, published, day) {
      :partly_published
    } else {
      :corrected
    }

    refund = Refund {
      number: ledger.next_number(),
      date: day,
      invoice: open.number,
      reason,
      bill: open.bill,
    }

    ledger.post(:refund(refund))
  }

  if due is some(bill) {
    ledger.post(:invoice(Invoice { number: ledger.next_number(), date: day, withheld, bill }))
  }
}

fn why_free(invoice: Invoice, published: Set<Name>) -> RefundReason {
  if invoice.withheld.any(it => published.has(it.dataset)) { :published } else { :waived }
}

fn assess(
  session: Session,
  cost: Bill?,
  open: Invoice?,
  published: Set<Name>,
  day: Date,
) -> Assessment {
  withheld = withheld_datasets(session, published, day)
  Assessment {
    session: session.id,
    team: session.team,
    verdict: if cost is none {
      :not_over
    } else if withheld.is_empty() {
      :free
    } else {
      :chargeable
    },
    withheld,
    full_cost: cost?.total,
    charge: if cost is none { none } else { open?.bill.total else 0 },
  }
}
