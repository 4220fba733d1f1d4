// The ledger's saved form, and the checks that it has to pass to be read back.
part of ledger

data SavedLedger { documents: List<Document> }

SavedLedger is Json { is_saved = true }

// The position, counted from 1, of a saved document that doesn't follow from those before it.
pub data Inconsistent { position: Int }

pub Inconsistent is Shown {
  fn text(self) -> Text { "document {@position} doesn't follow from those before it" }
}

// The number of the first saved document with a line whose amount isn't the price of its charged
// minutes, or that charges more minutes than were booked and weren't lost.
pub data WrongLine { number: Int }

pub WrongLine is Shown {
  fn text(self) -> Text {
    "document {@number} has a line whose minutes, rate and amount don't agree"
  }
}

pub fn Ledger.to_json(self) -> Text {
  json.pretty(json.encode(SavedLedger { documents: @documents })) + "\n"
}

pub fn Ledger.from_json(source: [u8]) -> Ledger fails json.Error | Inconsistent | WrongLine {
  saved = json.decode_saved<SavedLedger>(source) catch e {
    // Editing just a line's amount also spoils its bill's total, so the reader stops at that.
    if find_wrong_line(source) is some(wrong) { fail wrong }
    fail e
  }

  // All of the lines come first, so that a wrong one is named whatever else has been edited.
  for document in saved.documents {
    if not document.bill().lines.all(line => figures_agree(line)) {
      fail WrongLine { number: document.number() }
    }
  }

  var ledger = Ledger.new()
  for document in saved.documents {
    if not ledger.accepts(document) { fail Inconsistent { position: ledger.next_number() } }
    ledger.post(document)
  }

  ledger
}

fn figures_agree(line: Line) -> Bool {
  claim result == is_sound_line(line)

  line.charged_minutes <= line.booked_minutes - line.lost_minutes
    and price(line.charged_minutes, line.hourly_rate) == line.amount
}

// Just enough of a saved ledger to find its lines.
data Outline { documents: List<DocumentOutline> }
data DocumentOutline { number: Int, bill: BillOutline }
data BillOutline { lines: List<json.RawJson> }

Outline is Json

// Looks in a ledger that can't be read whole. A figure that no line could have, such as a negative
// amount or part of a cent, is wrong too.
fn find_wrong_line(source: [u8]) -> WrongLine? {
  figures = ["booked_minutes", "lost_minutes", "charged_minutes", "hourly_rate", "amount"]
  outline = json.decode<Outline>(source) catch _ { return none }
  wrong = try outline.documents.first_where(document => document.bill.lines.any(saved => {
    line = saved.decode<Line>() catch e { return figures.has(e.path) }
    not figures_agree(line)
  }))

  WrongLine { number: wrong.number }
}
