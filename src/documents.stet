// Invoices and refunds. Each is for one session, and is never changed once it's issued.
import json { Json }
import time { Date }
import ./bills { Bill }
import ./promises { Withheld }

pub type Document = invoice(Invoice) | refund(Refund)

pub Document is Json { tag = :member("type") }

pub data Invoice { number: Int, date: Date, withheld: List<Withheld>, bill: Bill }

// Gives back the whole of an invoice, whose bill it repeats.
pub data Refund { number: Int, date: Date, invoice: Int, reason: RefundReason, bill: Bill }

// In the first two cases the session is free again. In the others, whatever is still due gets a new
// invoice.
pub type RefundReason =
  | published         // Data that was withheld has been published.
  | waived            // There's another reason, such as a deadline that was extended.
  | corrected         // Its cost, its part, its minimum or its team has changed.
  | partly_published  // Data has been published from minutes that are no longer withheld.

pub fn Document.number(self) -> Int {
  match self {
    :invoice(invoice) => invoice.number
    :refund(refund) => refund.number
  }
}

pub fn Document.date(self) -> Date {
  match self {
    :invoice(invoice) => invoice.date
    :refund(refund) => refund.date
  }
}

internal fn Document.bill(self) -> read Bill {
  match self {
    :invoice(invoice) => invoice.bill
    :refund(refund) => refund.bill
  }
}
