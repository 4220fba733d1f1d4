// Statements and documents as text for people.
import printf
import unicode
import ./bills { Bill, Part }
import ./deadlines { Deadline }
import ./documents { Document, RefundReason }
import ./promises { Breach, Withheld }
import ./records { Amount }
import ./statements { Assessment, Statement, Verdict }

pub fn statement_text(statement: Statement) -> Text {
  [
    section("Sessions on {statement.date}", sessions_text(statement.sessions)),
    section("Invoices and refunds", documents_text(statement.issued)),
    section("Approaching deadlines", deadlines_text(statement.deadlines)),
  ].join("\n")
}

pub fn documents_text(documents: [Document]) -> Text {
  if documents.is_empty() { "None.\n" } else { documents.map(document_text).join("\n") }
}

fn section(title: Str, body: Str) -> Text { "== {title} ==\n{body}" }

fn sessions_text(sessions: [Assessment]) -> Text {
  rows: List<List<Text>> = sessions.map(it => [
    it.session,
    it.team,
    it.full_cost.map(money) else "",
    it.charge.map(money) else "",
    verdict_text(it.verdict),
    withheld_text(it.withheld),
  ])

  header = ["Session", "Team", "Full cost", "Charge", "Verdict", "Withheld"]
  table_text(header, rows, [:left, :left, :right, :right])
}

fn deadlines_text(deadlines: [Deadline]) -> Text {
  rows: List<List<Text>> =
    deadlines.map(it => ["{it.date}", "{it.days_left}", it.team, it.session, it.dataset])
  table_text(["Deadline", "Days left", "Team", "Session", "Dataset"], rows, [:left, :right])
}

fn document_text(document: Document) -> Text {
  match document {
    :invoice(it) => bill_text("Invoice {it.number}, {it.date}", withheld_text(it.withheld), it.bill)
    :refund(it) => bill_text(
      "Refund {it.number} of invoice {it.invoice}, {it.date}",
      reason_text(it.reason),
      it.bill,
    )
  }
}

fn bill_text(title: Str, reason: Str, bill: Bill) -> Text {
  var rows: List<List<Text>> = bill.lines.map(line => [
    "{line.work.name} {line.booking}",
    "{line.booked_minutes}",
    "{line.lost_minutes}",
    "{line.charged_minutes}",
    money(line.hourly_rate),
    money(line.amount),
  ])

  rows.push(["Total", "", "", "", "", money(bill.total)])
  header = ["Minutes of", "Booked", "Lost", "Charged", "Per hour", "Amount"]
  one_line("{title}, to {bill.team} for session {bill.session}")
    + one_line("Reason: {reason}")
    + (bill.part.map(part_text) else "")
    + (bill.minimum_minutes.map(minutes => "Minimum: {minutes} minutes of beam time\n") else "")
    + table_text(header, rows, [:left, :right, :right, :right, :right, :right])
}

fn part_text(part: Part) -> Text {
  counts = "{part.withheld_minutes} of the {part.taken_minutes} minutes"
  "Part: {counts} in which required data was taken\n"
}

// A name can't start a line of its own, or send a terminal an escape code.
fn one_line(text: Str) -> Text { printf.replace_control_chars(text.replace("\n", " ")) + "\n" }

fn table_text(header: [Str], rows: [List<Text>], alignments: [unicode.Align]) -> Text {
  if rows.is_empty() { return "None.\n" }
  var all_rows: List<List<Text>> = [header.map(title => "{title}")]
  all_rows.extend(rows)
  unicode.format_table(all_rows, alignments)
}

fn money(amount: Amount) -> Text { amount.text().with_commas() }

fn withheld_text(withheld: [Withheld]) -> Text {
  withheld.map(it => "{it.dataset} {breach_text(it.breach)}").join(", ")
}

table verdict_text(verdict: Verdict) -> Str {
  :not_over   => "not over"
  :free       => "free"
  :chargeable => "chargeable"
}

table breach_text(breach: Breach) -> Str {
  :kept_private    => "is kept private"
  :deadline_missed => "missed its deadline"
}

table reason_text(reason: RefundReason) -> Str {
  :published        => "the data has been published"
  :partly_published => "part of the data has been published"
  :waived           => "the session is no longer chargeable"
  :corrected        => "the invoice has been corrected"
}
