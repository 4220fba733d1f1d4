import random { Rng }
import ./bills { Bill, Line }
import ./documents { Refund }
import ./promises { Withheld }
import ./records { Amount, Money }
import ./samples { beam_hour, day, outcome_of }

fn bill(team: Str, amount: Amount) -> Bill {
  Bill.of("a", team, [beam_hour(amount)]) else panic("one line can't be too large")
}

fn invoice(number: Int) -> Invoice {
  withheld: List<Withheld> = [Withheld { dataset: "a-data", breach: :kept_private }]
  Invoice { number, date: day("2026-05-01"), withheld, bill: bill("ada", 600) }
}

fn refund(number: Int) -> Refund {
  Refund { number, date: day("2026-06-01"), invoice: 1, reason: :published, bill: bill("ada", 600) }
}

fn ledger_of(documents: [Document]) -> Ledger {
  var ledger = Ledger.new()
  for document in documents { ledger.post(document) }
  ledger
}

test "a session is only invoiced again once it has been refunded" {
  expect not ledger_of([:invoice(invoice(1))]).accepts(:invoice(invoice(2)))
  refunded = ledger_of([:invoice(invoice(1)), :refund(refund(2))])
  expect refunded.accepts(:invoice(Invoice { ..invoice(3), date: day("2026-06-01") }))
}

test "a refund has to match an open invoice" {
  expect not Ledger.new().accepts(:refund(refund(1)))
  invoiced = ledger_of([:invoice(invoice(1))])
  expect invoiced.accepts(:refund(refund(2)))
  expect not invoiced.accepts(:refund(Refund { ..refund(2), bill: bill("ada", 601) }))
  expect not invoiced.accepts(:refund(Refund { ..refund(2), bill: bill("bo", 600) }))
  expect not invoiced.accepts(:refund(Refund { ..refund(2), invoice: 7 }))
  expect not ledger_of([:invoice(invoice(1)), :refund(refund(2))]).accepts(:refund(refund(3)))
}

test "numbers have no gaps, and dates don't go back" {
  invoiced = ledger_of([:invoice(invoice(1))])
  expect not invoiced.accepts(:refund(refund(3)))
  expect not invoiced.accepts(:refund(Refund { ..refund(2), date: day("2026-04-30") }))
}

test "a ledger reads back as it was saved" {
  ledger = ledger_of([:invoice(invoice(1)), :refund(refund(2))])
  expect Ledger.from_json(ledger.to_json()) == ledger
  expect Ledger.from_json(Ledger.new().to_json()) == Ledger.new()
}

test "a saved ledger that bills twice, or is empty, is refused" {
  twice = json.encode(SavedLedger { documents: [:invoice(invoice(1)), :invoice(invoice(2))] })
  expect Ledger.from_json(twice) fails Inconsistent { position: 2 }
  expect Ledger.from_json(each("", `{}`)) fails json.Error { .. }
}

fn saved(take documents: List<Document>) -> Text { json.encode(SavedLedger { documents }) }

fn ledger_outcome(source: Str) -> Text { outcome_of(() => Ledger.from_json(source)) }

fn wrong_line_in(number: Int) -> Text {
  "document {number} has a line whose minutes, rate and amount don't agree"
}

// Returns a line that's usually right, and is otherwise a minute or a cent out.
fn draw_line(edit rng: Rng) -> Line {
  booked = rng.below(200)
  lost = rng.below(booked + 1)
  charged = if rng.chance(0.8) {
    rng.below(booked - lost + 1)
  } else {
    booked - lost + rng.below(2)
  }

  cents_per_hour = rng.below(500_000)
  slip = if rng.chance(0.8) { 0 } else { rng.between(-1, 1) }
  Line {
    booking: "a",
    work: rng.choice(records.Work.all) else panic("there are kinds of work"),
    booked_minutes: booked,
    lost_minutes: lost,
    charged_minutes: charged,
    hourly_rate: Money.units(cents_per_hour),
    amount: Money.units(max(charged * cents_per_hour / 60 + slip, 0)),
  }
}

fn is_right(line: Line) -> Bool {
  line.amount.units == line.charged_minutes * line.hourly_rate.units / 60
    and line.charged_minutes + line.lost_minutes <= line.booked_minutes
}

test "a ledger opens just if its lines are right, or else the first document is named" (seed: u64) {
  var rng = random.new(seed)
  invoices = List.filled_by(3, i => {
    lines = List.filled_by(rng.between(1, 3), _ => draw_line(edit rng))
    Invoice { ..invoice(i + 1), bill: Bill.of("s{i}", "ada", lines) else panic("that's small") }
  })

  source = saved(invoices.map(it => Document.invoice(it)))
  if invoices.first_where(it => not it.bill.lines.all(is_right)) is some(wrong) {
    expect ledger_outcome(source) == wrong_line_in(wrong.number)

    // It's named even if no total adds up.
    expect ledger_outcome(source.replace(`"total":`, `"total":1`)) == wrong_line_in(wrong.number)
  } else {
    expect ledger_outcome(source) == "accepted"
  }
}

test "a wrong line is named by its document's number, even on a refund or out of order" {
  sound = bill("ada", 600)
  wrong = Bill.of("a", "ada", [Line { ..sound.lines[0], lost_minutes: each(1, 61) }])
    else panic("one line can't be too large")
  expect ledger_outcome(saved([:invoice(invoice(1)), :refund(Refund { ..refund(2), bill: wrong })]))
    == wrong_line_in(2)
  expect ledger_outcome(saved([
    :invoice(Invoice { ..invoice(1), bill: wrong }),
    :refund(Refund { ..refund(2), bill: wrong }),
  ])) == wrong_line_in(1)
  expect ledger_outcome(saved([
    :invoice(invoice(3)),
    :invoice(Invoice { ..invoice(7), bill: wrong }),
  ])) == wrong_line_in(7)
}

test "a figure that no line could have, or whose price is too large to count, is wrong too" {
  (was, now) = each(
    (`"amount":600.00`, `"amount":-600.00`),
    (`"amount":600.00`, `"amount":600.001`),
    (`"charged_minutes":60`, `"charged_minutes":-60`),
    (`_minutes":60`, `_minutes":72000000000000000`),
  )

  expect ledger_outcome(saved([:invoice(invoice(1))]).replace(was, now)) == wrong_line_in(1)
}

// The figures are taken from what's written, so this covers any that's added to a line later.
test "any number on a line is one of its figures" {
  line = json.parse(json.encode(beam_hour(600))).root().tree()
  figures = line.root().entries().filter(it => it.value.tree() is :number(_)).map(it => "{it.name}")
  expect figures.size >= 5

  source = saved([:invoice(invoice(1))])
  for figure in figures {
    expect ledger_outcome(source.replace("\"{figure}\":", "\"{figure}\":-1")) == wrong_line_in(1)
  }
}

test "a ledger that's damaged in another way isn't blamed on a line's figures" {
  (was, now) = each((`"total":600.00`, `"total":601.00`), (`"beam"`, `"bream"`), ("}]}", ""))
  expect Ledger.from_json(saved([:invoice(invoice(1))]).replace(was, now)) fails json.Error { .. }
}
