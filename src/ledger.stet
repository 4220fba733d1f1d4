// Every invoice and refund that has been issued, in order.
part saved_ledger

import json { Json }
import time { Date }
import ./bill_rules { has_sound_lines, is_sound_line }
import ./bills { Line }
import ./documents { Document, Invoice }
import ./rates { price }
import ./records { Name }

// An invoice is open until it's refunded. Whether it has been paid isn't recorded here.
pub type Ledger {
  pub readonly documents: List<Document> = [],
  pub readonly open_invoices: Map<Name, Invoice> = Map(),  // By session.
}
  claim every session, invoice in @open_invoices { invoice.bill.session == session }

  // What a team has been charged for a session, less its refunds, is its one open invoice or
  // nothing. So no session is billed twice, and no refund is too large or goes to another team.
  claim every session: Name, team: Name {
    @documents.sum(document => cents_charged(document, session, team))
      == cents_open(@open_invoices.get(session), team)
  }

  // Nothing is invoiced or refunded for more or less than its minutes cost, or for lost time.
  claim every document in @documents { has_sound_lines(document.bill()) }

  // Numbers have no gaps, and dates don't go back.
  claim every i, document in @documents {
    document.number() == i + 1 and (i == 0 or @documents[i - 1].date() <= document.date())
  }

  // A refund repeats the bill of the earlier invoice that it names, and nothing else refunds that.
  claim every i, document in @documents {
    if document is :refund(refund) {
      invoice_numbered(@documents[..i], refund.invoice)?.bill == refund.bill
        and not is_refunded(@documents[..i], refund.invoice)
    }
  }

  // The open invoices are those that no refund names.
  claim every _, open in @open_invoices {
    invoice_numbered(@documents, open.number) == open and not is_refunded(@documents, open.number)
  }

  claim every document in @documents {
    if document is :invoice(it) {
      is_refunded(@documents, it.number) or @open_invoices.get(it.bill.session) == it
    }
  }

spec fn invoice_numbered(documents: [Document], number: Int) -> Invoice? {
  if documents.get(number - 1) is some(:invoice(invoice)) { invoice } else { none }
}

spec fn is_refunded(documents: [Document], number: Int) -> Bool {
  any document in documents { document is :refund(refund) and refund.invoice == number }
}

pub spec fn cents_charged(document: Document, session: Name, team: Name) -> Int {
  match document {
    :invoice(it) => if it.bill.session == session and it.bill.team == team {
      it.bill.total.units
    } else {
      0
    }
    :refund(it) => if it.bill.session == session and it.bill.team == team {
      -it.bill.total.units
    } else {
      0
    }
  }
}

pub spec fn cents_open(invoice: Invoice?, team: Name) -> Int {
  if invoice is some(open) and open.bill.team == team { open.bill.total.units } else { 0 }
}

pub fn Ledger.new() -> Ledger { Ledger {} }

internal fn Ledger.next_number(self) -> Int { @documents.size + 1 }

pub fn Ledger.last_date(self) -> Date? { @documents.last().map(document => document.date()) }

// Whether this document can come next.
internal fn Ledger.accepts(self, document: Document) -> Bool {
  if document.number() != @next_number() { return false }
  if @last_date() is some(last) and document.date() < last { return false }
  match document {
    :invoice(invoice) => not @open_invoices.has(invoice.bill.session)
    :refund(refund) => @open_invoices.get(refund.bill.session) is some(open)
      and open.number == refund.invoice
      and open.bill == refund.bill
  }
}

internal fn Ledger.post(edit self, document: Document) {
  require @accepts(document)
  proved require has_sound_lines(document.bill())

  claim @documents == old @documents + [document]

  match document {
    :invoice(invoice) => @open_invoices[invoice.bill.session] = invoice
    :refund(refund) => _ = @open_invoices.swap_remove(refund.bill.session)
  }

  @documents.push(document)
}
