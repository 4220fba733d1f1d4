// What a session costs in full, line by line.
import json { Json }
import ./records { Amount, Money, Name, Work }

// A session's own beam time, or its share of a setup or a calibration.
pub data Line {
  booking: Name,  // The id of the session or the shared time.
  work: Work,
  booked_minutes: Size,  // These two are of the whole booking, even if it's shared.
  lost_minutes: Size,
  charged_minutes: Size,
  hourly_rate: Amount,
  amount: Amount,
}

pub type Bill {
  pub readonly session: Name,
  pub readonly team: Name,
  pub readonly lines: List<Line>,
  pub readonly total: Amount,
}
  claim @total.units == @lines.sum(line => line.amount.units)

pub Bill is Json
pub Bill is Equal

// Returns none if the total is too large for an Amount.
internal fn Bill.of(take session: Name, take team: Name, take lines: List<Line>) -> Bill? {
  claim (result is none) == ((old lines).sum(line => line.amount.units) > Int.max_value())
  claim if result is some(bill) {
    bill.session == old session and bill.team == old team and bill.lines == old lines
  }

  var total: Money = 0
  for line in lines { total = try total.checked_add(line.amount) }
  Bill { session, team, lines, total }
}
