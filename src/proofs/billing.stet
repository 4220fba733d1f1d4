// Why the minutes on the open invoices add up as those on the sessions' bills do, and why a second
// run issues nothing.
part of billing

// What `settle` needs to know of the bill that's due. `before` is the one that was open.
proof fn due_is_sound(
  due: Bill?,
  before: Bill?,
  cost: Bill?,
  session: Session,
  records: Records,
  published: Set<Name>,
  day: Date,
) {
  spec tally = tally_of(session, records.faults, published, day)
  spec minimum = minimum_of(session, records.rate_tables)

  require is_due(due, cost, tally, minimum),
    if cost is some(full) { is_bill_for(full, session, records, day) }

  claim if due is some(bill) {
    bill.session == session.id
      and not keeps_promise(session, published, day)
      and has_sound_lines(bill)
  }

  claim if is_due(before, cost, tally, minimum) { before == due }

  if cost is some(full) {
    charge_rules.tally_fits(full, session, records, published, day)
    charge_rules.due_is_within_full(full, tally, minimum)
    charge_rules.a_kept_promise_withholds_nothing(session, records.faults, published, day)
    charge_rules.only_one_bill_is_due(before, due, cost, tally, minimum)
    bill_rules.a_full_cost_has_sound_lines(full, session, records, day)
  }
}

// The bill has the lines of the full cost, with no more minutes, and with all of them if it has no
// part.
spec fn is_within(bill: Bill, full: Bill) -> Bool {
  bill.lines.size == full.lines.size and every i, line in bill.lines {
    line.booking == full.lines[i].booking
      and line.charged_minutes <= full.lines[i].charged_minutes
      and (bill.part is not none or line.charged_minutes == full.lines[i].charged_minutes)
  }
}

proof fn settled_invoice_is_sound(
  open: Invoice?,
  cost: Bill?,
  session: Session,
  records: Records,
  published: Set<Name>,
  day: Date,
) {
  spec tally = tally_of(session, records.faults, published, day)
  spec minimum = minimum_of(session, records.rate_tables)

  require is_due(open?.bill, cost, tally, minimum), has_stretches_inside(session)
  require if cost is some(full) { is_bill_for(full, session, records, day) }

  claim is_free_if_promise_kept(open, session, published, day)
  claim is_free_if_wholly_lost(open, session, records)
  claim is_within_full_cost(open, cost)
  claim leaves_out_published_time(open, session, records, published, day)
  claim is_whole_if_undivided(open, session, cost, records, published, day)
  claim if open is some(invoice) {
    has_beam(cost)
      and cost is some(full)
      and is_within(invoice.bill, full)
      and is_part_of(invoice.bill, full, tally, minimum)
  }

  if cost is some(full) {
    charge_rules.tally_fits(full, session, records, published, day)
    charge_rules.due_is_within_full(full, tally, minimum)
    charge_rules.a_kept_promise_withholds_nothing(session, records.faults, published, day)
    charge_rules.published_minutes_are_free(session, records.faults, published, day)
    charge_rules.withholding_everything_is_the_whole(session, records.faults, published, day)
    charge_rules.untimed_data_is_the_whole(session, records, published, day)
    bill_rules.wholly_lost_means_no_minute_is_left(session, records)
    if open is some(invoice) {
      charge_rules.part_totals_what_is_due(invoice.bill, full, tally, minimum)
    }
  }
}

// Each open invoice is within the bill that `costs` has for its session, and that's the right one.
spec fn are_invoices_from(
  open: Map<Name, Invoice>,
  costs: Map<Name, Bill>,
  records: Records,
  day: Date,
) -> Bool {
  every id, invoice in open {
    costs.get(id) is some(full)
      and is_within(invoice.bill, full)
      and any session in records.sessions {
        session.id == id and is_bill_for(full, session, records, day)
      }
  }
}

proof fn settled_invoices_are_sound(
  open: Map<Name, Invoice>,
  costs: Map<Name, Bill>,
  records: Records,
  published: Set<Name>,
  day: Date,
) {
  require are_all_settled(open, records.sessions, records, costs, published, day)
  require every id, _ in open { is_session(records, id) }
  require every it in records.sessions {
    has_stretches_inside(it)
      and if costs.get(it.id) is some(full) { is_bill_for(full, it, records, day) }
  }

  claim every it in records.sessions {
    is_free_if_promise_kept(open.get(it.id), it, published, day)
      and is_free_if_wholly_lost(open.get(it.id), it, records)
      and is_within_full_cost(open.get(it.id), costs.get(it.id))
      and leaves_out_published_time(open.get(it.id), it, records, published, day)
      and is_whole_if_undivided(open.get(it.id), it, costs.get(it.id), records, published, day)
  } by {
    settled_invoice_is_sound(open.get(it.id), costs.get(it.id), it, records, published, day)
  }

  claim are_invoices_from(open, costs, records, day)
  claim every id, _ in open { has_beam(costs.get(id)) }

  prove every it in records.sessions {
    if open.get(it.id) is some(invoice) {
      has_beam(costs.get(it.id))
        and costs.get(it.id) is some(full)
        and is_within(invoice.bill, full)
    }
  } by {
    settled_invoice_is_sound(open.get(it.id), costs.get(it.id), it, records, published, day)
  }
}

proof fn open_minutes_are_within(
  open: Map<Name, Invoice>,
  costs: Map<Name, Bill>,
  records: Records,
  day: Date,
  booking: Name,
) {
  require are_invoices_from(open, costs, records, day)

  claim every id, invoice in open {
    minutes = minutes_charged(invoice.bill.lines, booking)
    0 <= minutes <= minutes_on(costs.get(id), booking)
      and (invoice.bill.part is not none or minutes == minutes_on(costs.get(id), booking))
  }
}

proof fn invoices_add_up(
  open: Map<Name, Invoice>,
  costs: Map<Name, Bill>,
  records: Records,
  day: Date,
) {
  require can_be_apportioned(records), are_invoices_from(open, costs, records, day)

  claim every it in records.sessions {
    minutes_invoiced(open, it.id)
      <= minutes_between(it.start, it.end) - minutes_lost(records, it.beamline, it.start, it.end)
  } by {
    beam_time_is_invoiced_once(open, costs, records, day, it)
  }

  claim every it in records.shared_time {
    billed = it.sessions.sum(id => minutes_on(costs.get(id), it.id))
    minutes_invoiced(open, it.id) <= billed
      and if are_invoiced_whole(open, it.sessions) { minutes_invoiced(open, it.id) == billed }
  } by {
    shared_time_is_invoiced_once(open, costs, records, day, it)
  }
}

proof fn beam_time_is_invoiced_once(
  open: Map<Name, Invoice>,
  costs: Map<Name, Bill>,
  records: Records,
  day: Date,
  it: Session,
) {
  require can_be_apportioned(records), are_invoices_from(open, costs, records, day)
  require records.sessions.has(it)

  claim minutes_invoiced(open, it.id)
    <= minutes_between(it.start, it.end) - minutes_lost(records, it.beamline, it.start, it.end)

  open_minutes_are_within(open, costs, records, day, it.id)
  prove every id, _ in open { costs[id].lines[1..].all(line => line.booking != it.id) }
  prove every id, _ in open {
    minutes_charged(costs[id].lines, it.id)
      == if id == it.id { Int(costs[id].lines[0].charged_minutes) } else { 0 }
  }

  only_these_count(open, [it.id], it.id)
}

proof fn shared_time_is_invoiced_once(
  open: Map<Name, Invoice>,
  costs: Map<Name, Bill>,
  records: Records,
  day: Date,
  it: SharedTime,
) {
  require can_be_apportioned(records), are_invoices_from(open, costs, records, day)
  require records.shared_time.has(it)

  spec billed = it.sessions.sum(id => minutes_on(costs.get(id), it.id))
  claim minutes_invoiced(open, it.id) <= billed
  claim if are_invoiced_whole(open, it.sessions) { minutes_invoiced(open, it.id) == billed }

  open_minutes_are_within(open, costs, records, day, it.id)
  prove every id, _ in open {
    it.sessions.has(id) or minutes_charged(costs[id].lines, it.id) == 0
  }

  only_these_count(open, it.sessions, it.id)
}

spec fn minutes_open(open: Map<Name, Invoice>, id: Name, booking: Name) -> Int {
  if open.get(id) is some(invoice) { minutes_charged(invoice.bill.lines, booking) } else { 0 }
}

// If no other session's invoice charges for a booking, it's enough to add up those of `ids`.
proof fn only_these_count(open: Map<Name, Invoice>, ids: [Name], booking: Name) {
  require ids.all_distinct(id => id)
  require every id, invoice in open {
    ids.has(id) or minutes_charged(invoice.bill.lines, booking) == 0
  }

  claim minutes_invoiced(open, booking) == ids.sum(id => minutes_open(open, id, booking))

  entries = open.entry_list()
  prove every n in 0..=ids.size {
    entries.sum(it => if ids[..n].has(it.key) {
      minutes_charged(it.value.bill.lines, booking)
    } else {
      0
    }) == ids[..n].sum(id => minutes_open(open, id, booking))
  }
}

// Settling the same records on the same day again issues nothing. This is only here to be proved.
fn settling_twice_issues_nothing(edit ledger: Ledger, records: Records, day: Date) -> Bool {
  claim if succeeds { result }

  _ = settle(edit ledger, records, day)
  settle(edit ledger, records, day).issued.is_empty()
}
