// The ledger's saved form, and the checks that it has to pass to be read back.
part of ledger

data SavedLedger { documents: List<Document> }

SavedLedger is Json { is_saved = true }

// The position, counted from 1, of a saved document that doesn't follow from those before it.
pub data Inconsistent { position: Int }

pub Inconsistent is Shown {
  fn text(self) -> Text { "document {@position} doesn't follow from those before it" }
}

// The number of the first saved document with a line whose amount isn't the price of its charged
// minutes, or that charges more minutes than were booked and weren't lost.
pub data WrongLine { number: Int }

pub WrongLine is Shown {
  fn text(self) -> Text {
    "document {@number} has a line whose minutes, rate and amount don't agree"
  }
}

pub fn Ledger.to_json(self) -> Text {
  json.pretty(json.encode(SavedLedger { documents: @documents })) + "\n"
}

// A wrong line is named whatever else has been edited, so the lines are checked before all else.
pub fn Ledger.from_json(source: [u8]) -> Ledger fails json.Error | Inconsistent | WrongLine {
  saved = json.decode_saved<SavedLedger>(source) catch e {
    // Editing just a line's amount also spoils its bill's total, so the reader stops at that.
    check_lines(outlines_in(source))
    fail e
  }

  check_lines(saved.documents)
  var ledger = Ledger.new()
  for document in saved.documents {
    if not ledger.accepts(document) { fail Inconsistent { position: ledger.next_number() } }
    ledger.post(document)
  }

  ledger
}

// A saved document, whether it was read whole or just in outline.
trait SavedDocument {
  saved_number(self) -> Int
  has_wrong_line(self) -> Bool
}

fn check_lines<T: SavedDocument>(documents: [T]) fails WrongLine {
  if documents.first_where(it => it.has_wrong_line()) is some(wrong) {
    fail WrongLine { number: wrong.saved_number() }
  }
}

fn figures_agree(line: Line) -> Bool {
  claim result == is_sound_line(line)

  line.charged_minutes <= line.booked_minutes - line.lost_minutes
    and price(line.charged_minutes, line.hourly_rate) == line.amount
}

Document is SavedDocument {
  fn saved_number(self) -> Int { @number() }
  fn has_wrong_line(self) -> Bool { not @bill().lines.all(line => figures_agree(line)) }
}

// Just enough of a ledger that can't be read whole to find its lines. Each is left as text, so that
// one that can't be read doesn't hide the others.
data LedgerOutline { documents: List<Outline> }
data Outline { number: Int, bill: BillOutline }
data BillOutline { lines: List<json.RawJson> }

LedgerOutline is Json

// A ledger that's too damaged to have even an outline has no line to blame.
fn outlines_in(source: [u8]) -> List<Outline> {
  ledger = json.decode<LedgerOutline>(source) catch _ { return [] }
  ledger.documents
}

// The fields of a Line that hold numbers.
type Figure = booked_minutes | lost_minutes | charged_minutes | hourly_rate | amount

Outline is SavedDocument {
  fn saved_number(self) -> Int { @number }

  // A figure that no line could have, such as a negative amount or part of a cent, is wrong too.
  fn has_wrong_line(self) -> Bool {
    @bill.lines.any(text => {
      line = text.decode<Line>() catch e { return Figure.from_name(e.path) is not none }
      not figures_agree(line)
    })
  }
}
