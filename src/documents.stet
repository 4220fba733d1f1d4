// Invoices and refunds. Each is for one session, and is never changed once it's issued.
import json { Json }
import time { Date }
import ./bills { Bill }
import ./promises { Withheld }

pub type Document = invoice(Invoice) | refund(Refund)

pub Document is Json { tag = :member("type") }

pub data Invoice { number: Int, date: Date, withheld: List<Withheld>, bill: Bill }

// Gives back the whole of an invoice, whose bill it repeats.
pub data Refund { number: Int, date: Date, invoice: Int, reason: RefundReason, bill: Bill }

pub type RefundReason =
  | published  // The session is free again, since data that was withheld has been published.
  | waived     // It's free again for another reason, such as a deadline that was extended.
  // Its cost, its part or its team has changed. Whatever is still due gets a new invoice.
  | corrected

pub fn Document.number(self) -> Int {
  match self {
    :invoice(invoice) => invoice.number
    :refund(refund) => refund.number
  }
}

pub fn Document.date(self) -> Date {
  match self {
    :invoice(invoice) => invoice.date
    :refund(refund) => refund.date
  }
}
