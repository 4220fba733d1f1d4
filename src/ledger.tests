import ./bills { Bill, Line }
import ./documents { Refund }
import ./promises { Withheld }
import ./records { Amount }
import ./samples { day }

fn bill(team: Str, amount: Amount) -> Bill {
  line = Line {
    booking: "a",
    work: :beam,
    booked_minutes: 60,
    lost_minutes: 0,
    charged_minutes: 60,
    hourly_rate: amount,
    amount,
  }

  Bill.of("a", team, [line]) else panic("one line can't be too large")
}

fn invoice(number: Int) -> Invoice {
  withheld: List<Withheld> = [Withheld { dataset: "a-data", breach: :kept_private }]
  Invoice { number, date: day("2026-05-01"), withheld, bill: bill("ada", 600) }
}

fn refund(number: Int) -> Refund {
  Refund { number, date: day("2026-06-01"), invoice: 1, reason: :published, bill: bill("ada", 600) }
}

fn ledger_of(documents: [Document]) -> Ledger {
  var ledger = Ledger.new()
  for document in documents { ledger.post(document) }
  ledger
}

test "a session is only invoiced again once it has been refunded" {
  expect not ledger_of([:invoice(invoice(1))]).accepts(:invoice(invoice(2)))
  refunded = ledger_of([:invoice(invoice(1)), :refund(refund(2))])
  expect refunded.accepts(:invoice(Invoice { ..invoice(3), date: day("2026-06-01") }))
}

test "a refund has to match an open invoice" {
  expect not Ledger.new().accepts(:refund(refund(1)))
  invoiced = ledger_of([:invoice(invoice(1))])
  expect invoiced.accepts(:refund(refund(2)))
  expect not invoiced.accepts(:refund(Refund { ..refund(2), bill: bill("ada", 601) }))
  expect not invoiced.accepts(:refund(Refund { ..refund(2), bill: bill("bo", 600) }))
  expect not invoiced.accepts(:refund(Refund { ..refund(2), invoice: 7 }))
  expect not ledger_of([:invoice(invoice(1)), :refund(refund(2))]).accepts(:refund(refund(3)))
}

test "numbers have no gaps, and dates don't go back" {
  invoiced = ledger_of([:invoice(invoice(1))])
  expect not invoiced.accepts(:refund(refund(3)))
  expect not invoiced.accepts(:refund(Refund { ..refund(2), date: day("2026-04-30") }))
}

test "a ledger reads back as it was saved" {
  ledger = ledger_of([:invoice(invoice(1)), :refund(refund(2))])
  expect Ledger.from_json(ledger.to_json()) == ledger
  expect Ledger.from_json(Ledger.new().to_json()) == Ledger.new()
}

test "a saved ledger that bills twice, or is empty, is refused" {
  twice = json.encode(SavedLedger { documents: [:invoice(invoice(1)), :invoice(invoice(2))] })
  expect Ledger.from_json(twice) fails Inconsistent { position: 2 }
  expect Ledger.from_json(each("", `{}`)) fails json.Error { .. }
}
