// Why the minutes on the open invoices add up as those on the sessions' bills do, and why a second
// run issues nothing.
part of billing

// Each open invoice has the bill that `costs` has for its session, and that's the right one.
spec fn are_invoices_from(
  open: Map<Name, Invoice>,
  costs: Map<Name, Bill>,
  records: Records,
  day: Date,
) -> Bool {
  every id, invoice in open {
    costs.get(id) == invoice.bill and any session in records.sessions {
      session.id == id and is_bill_for(invoice.bill, session, records, day)
    }
  }
}

// A bill with no beam comes to zero, so it's on no open invoice.
proof fn only_beam_is_invoiced(
  open: Map<Name, Invoice>,
  costs: Map<Name, Bill>,
  records: Records,
  day: Date,
) {
  require are_invoices_from(open, costs, records, day)
  require every _, invoice in open { invoice.bill.total > 0 }

  claim every id, _ in open { has_beam(costs.get(id)) }

  prove every it in records.sessions {
    is_wholly_lost(it, records)
      == (minutes_lost(records, it.beamline, it.start, it.end) == minutes_between(it.start, it.end))
  } by {
    bill_rules.wholly_lost_means_no_minute_is_left(it, records)
  }
}

proof fn invoices_add_up(
  open: Map<Name, Invoice>,
  costs: Map<Name, Bill>,
  records: Records,
  day: Date,
) {
  require can_be_apportioned(records), are_invoices_from(open, costs, records, day)

  claim every it in records.sessions {
    minutes_invoiced(open, it.id)
      <= minutes_between(it.start, it.end) - minutes_lost(records, it.beamline, it.start, it.end)
  } by {
    beam_time_is_invoiced_once(open, costs, records, day, it)
  }

  claim every it in records.shared_time {
    billed = it.sessions.sum(id => minutes_on(costs.get(id), it.id))
    minutes_invoiced(open, it.id) <= billed
      and if it.sessions.all(id => open.has(id)) { minutes_invoiced(open, it.id) == billed }
  } by {
    shared_time_is_invoiced_once(open, costs, records, day, it)
  }
}

proof fn beam_time_is_invoiced_once(
  open: Map<Name, Invoice>,
  costs: Map<Name, Bill>,
  records: Records,
  day: Date,
  it: Session,
) {
  require can_be_apportioned(records), are_invoices_from(open, costs, records, day)
  require records.sessions.has(it)

  claim minutes_invoiced(open, it.id)
    <= minutes_between(it.start, it.end) - minutes_lost(records, it.beamline, it.start, it.end)

  prove every _, invoice in open { invoice.bill.lines[1..].all(line => line.booking != it.id) }
  prove every id, invoice in open {
    minutes_charged(invoice.bill.lines, it.id)
      == if id == it.id { Int(invoice.bill.lines[0].charged_minutes) } else { 0 }
  }

  only_these_count(open, [it.id], it.id)
}

proof fn shared_time_is_invoiced_once(
  open: Map<Name, Invoice>,
  costs: Map<Name, Bill>,
  records: Records,
  day: Date,
  it: SharedTime,
) {
  require can_be_apportioned(records), are_invoices_from(open, costs, records, day)
  require records.shared_time.has(it)

  spec billed = it.sessions.sum(id => minutes_on(costs.get(id), it.id))
  claim minutes_invoiced(open, it.id) <= billed
  claim if it.sessions.all(id => open.has(id)) { minutes_invoiced(open, it.id) == billed }

  only_these_count(open, it.sessions, it.id)
}

spec fn minutes_open(open: Map<Name, Invoice>, id: Name, booking: Name) -> Int {
  if open.get(id) is some(invoice) { minutes_charged(invoice.bill.lines, booking) } else { 0 }
}

// If no other session's invoice charges for a booking, it's enough to add up those of `ids`.
proof fn only_these_count(open: Map<Name, Invoice>, ids: [Name], booking: Name) {
  require ids.all_distinct(id => id)
  require every id, invoice in open {
    ids.has(id) or minutes_charged(invoice.bill.lines, booking) == 0
  }

  claim minutes_invoiced(open, booking) == ids.sum(id => minutes_open(open, id, booking))

  entries = open.entry_list()
  prove every n in 0..=ids.size {
    entries.sum(it => if ids[..n].has(it.key) {
      minutes_charged(it.value.bill.lines, booking)
    } else {
      0
    }) == ids[..n].sum(id => minutes_open(open, id, booking))
  }
}

// Settling the same records on the same day again issues nothing. This is only here to be proved.
fn settling_twice_issues_nothing(edit ledger: Ledger, records: Records, day: Date) -> Bool {
  claim if succeeds { result }

  _ = settle(edit ledger, records, day)
  settle(edit ledger, records, day).issued.is_empty()
}
