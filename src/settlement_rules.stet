// What has to be true of the ledger and the statement after a run, for the claims on billing. It
// calls none of the code that it judges.
import time { Date }
import ./bill_rules {
  can_be_costed, has_ended, is_bill_for, is_wholly_lost, minutes_between, minutes_charged,
  minutes_lost, minutes_to_share,
}
import ./bills { Bill }
import ./charge_rules {
  has_freed_minute, is_due, is_part_of, minimum_of, minutes_unpublished, tally_of,
  withholds_everything,
}
import ./documents { Document, Invoice }
import ./ledger { Ledger }
import ./promises { keeps_promise, names_breaches }
import ./record_rules { is_consistent, is_session }
import ./records { Name, Records, Session }
import ./statements { Assessment }

// The ledger has nothing from a later day, and no open invoice for a session that the records lack.
pub spec fn can_continue(ledger: Ledger, records: Records, day: Date) -> Bool {
  (if ledger.documents.last() is some(last) { last.date() <= day })
    and every id, _ in ledger.open_invoices { is_session(records, id) }
}

// There's no reason to refuse the run.
pub spec fn can_be_settled(ledger: Ledger, records: Records, day: Date) -> Bool {
  is_consistent(records) and can_continue(ledger, records, day) and can_be_costed(records, day)
}

// The document is for this session, has the day's date, and gives the true reason. `open` is the
// invoice that the session had before.
pub spec fn is_explained(
  document: Document,
  open: Invoice?,
  session: Session,
  published: Set<Name>,
  day: Date,
) -> Bool {
  is_free = keeps_promise(session, published, day)
  document.date() == day and match document {
    :invoice(it) => it.bill.session == session.id
      and not is_free
      and names_breaches(it.withheld, session, published, day)
    :refund(it) => open is some(invoice) and it.invoice == invoice.number and match it.reason {
      :published => is_free and invoice.withheld.any(named => published.has(named.dataset))
      :waived => is_free and invoice.withheld.all(named => not published.has(named.dataset))
      :corrected => not is_free and not has_freed_minute(invoice.withheld, session, published, day)
      :partly_published =>
        not is_free and has_freed_minute(invoice.withheld, session, published, day)
    }
  }
}

pub spec fn are_explained(
  issued: [Document],
  was_open: Map<Name, Invoice>,
  records: Records,
  published: Set<Name>,
  day: Date,
) -> Bool {
  every document in issued {
    any it in records.sessions {
      is_explained(document, was_open.get(it.id), it, published, day)
    }
  }
}

// Each session has an open invoice for what's due, or none if there's nothing to pay.
pub spec fn are_all_settled(
  open: Map<Name, Invoice>,
  sessions: [Session],
  records: Records,
  costs: Map<Name, Bill>,
  published: Set<Name>,
  day: Date,
) -> Bool {
  every it in sessions {
    tally = tally_of(it, records.faults, published, day)
    is_due(open.get(it.id)?.bill, costs.get(it.id), tally, minimum_of(it, records.rate_tables))
  }
}

// Every open invoice has the right part of the right full cost, for a session that's over and has
// broken its promise.
pub spec fn are_all_due(
  open: Map<Name, Invoice>,
  records: Records,
  costs: Map<Name, Bill>,
  published: Set<Name>,
  day: Date,
) -> Bool {
  every id, invoice in open {
    any session in records.sessions {
      tally = tally_of(session, records.faults, published, day)
      session.id == id
        and has_ended(session.end, day)
        and not keeps_promise(session, published, day)
        and costs.get(id) is some(full)
        and is_bill_for(full, session, records, day)
        and is_part_of(invoice.bill, full, tally, minimum_of(session, records.rate_tables))
    }
  }
}

// The next five rule out harm to a team or to the facility, whatever the part and the minimum are.
// In each, `open` is the session's open invoice, and `cost` is its full cost if it's over.

pub spec fn is_free_if_promise_kept(
  open: Invoice?,
  session: Session,
  published: Set<Name>,
  day: Date,
) -> Bool {
  if keeps_promise(session, published, day) { open is none }
}

pub spec fn is_free_if_wholly_lost(open: Invoice?, session: Session, records: Records) -> Bool {
  if is_wholly_lost(session, records) { open is none }
}

pub spec fn is_within_full_cost(open: Invoice?, cost: Bill?) -> Bool {
  if open is some(it) { cost is some(full) and 0 < it.bill.total <= full.total }
}

// Only a minimum can make an invoice charge for the beam time of published data.
pub spec fn leaves_out_published_time(
  open: Invoice?,
  session: Session,
  records: Records,
  published: Set<Name>,
  day: Date,
) -> Bool {
  unpublished = minutes_unpublished(session, records.faults, published, day)
  if open is some(it) and it.bill.minimum_minutes is none {
    it.bill.lines.all(line => line.work != :beam or line.charged_minutes <= unpublished)
  }
}

// This is only about a session that withholds everything, or in which no dataset says when it was
// taken. If it has broken its promise and there's something to pay, it's invoiced for its full
// cost, and otherwise for nothing.
pub spec fn is_whole_if_undivided(
  open: Invoice?,
  session: Session,
  cost: Bill?,
  records: Records,
  published: Set<Name>,
  day: Date,
) -> Bool {
  is_untimed = session.datasets.all(it => it.taken is none)
  if is_untimed or withholds_everything(session, records.faults, published, day) {
    if not keeps_promise(session, published, day) and cost is some(bill) and bill.total > 0 {
      open is some(invoice) and invoice.bill == bill
    } else {
      open is none
    }
  }
}

// The minutes of one booking that all of the open invoices charge for between them.
pub spec fn minutes_invoiced(open: Map<Name, Invoice>, booking: Name) -> Int {
  open.entry_list().sum(it => minutes_charged(it.value.bill.lines, booking))
}

pub spec fn are_invoiced_whole(open: Map<Name, Invoice>, sessions: [Name]) -> Bool {
  every id in sessions { open.get(id) is some(invoice) and invoice.bill.part is none }
}

// No booking is invoiced for more minutes than it had, less those that faults took.
pub spec fn invoices_no_minute_twice(open: Map<Name, Invoice>, records: Records) -> Bool {
  (every it in records.sessions {
    minutes_invoiced(open, it.id)
      <= minutes_between(it.start, it.end) - minutes_lost(records, it.beamline, it.start, it.end)
  })
    and every it in records.shared_time {
      minutes_invoiced(open, it.id) <= minutes_to_share(records, it)
    }
}

// No minute of shared time goes missing when all of its sessions are invoiced for the whole.
pub spec fn misses_no_shared_minute(open: Map<Name, Invoice>, records: Records, day: Date) -> Bool {
  every it in records.shared_time {
    if has_ended(it.end, day) and are_invoiced_whole(open, it.sessions) {
      minutes_invoiced(open, it.id) == minutes_to_share(records, it)
    }
  }
}

spec fn is_assessment(
  it: Assessment,
  session: Session,
  cost: Bill?,
  open: Invoice?,
  published: Set<Name>,
  day: Date,
) -> Bool {
  it.session == session.id
    and it.team == session.team
    and it.full_cost == cost?.total
    and (it.charge is not none) == has_ended(session.end, day)
    and (if it.charge is some(charge) { charge == (open?.bill.total else 0) })
    and names_breaches(it.withheld, session, published, day)
    and match it.verdict {
      :not_over => not has_ended(session.end, day)
      :free => has_ended(session.end, day) and keeps_promise(session, published, day)
      :chargeable => has_ended(session.end, day) and not keeps_promise(session, published, day)
    }
}

// There's a true assessment of each session, in the order of the records.
pub spec fn are_assessments(
  assessments: [Assessment],
  open: Map<Name, Invoice>,
  records: Records,
  costs: Map<Name, Bill>,
  published: Set<Name>,
  day: Date,
) -> Bool {
  assessments.size == records.sessions.size and every i, it in records.sessions {
    is_assessment(assessments[i], it, costs.get(it.id), open.get(it.id), published, day)
  }
}

// A session that got no beam because of the facility's faults has a full cost of zero.
pub spec fn shows_no_cost_if_wholly_lost(
  assessments: [Assessment],
  records: Records,
  day: Date,
) -> Bool {
  assessments.size == records.sessions.size and every i, it in records.sessions {
    if is_wholly_lost(it, records) and has_ended(it.end, day) { assessments[i].full_cost == 0 }
  }
}
