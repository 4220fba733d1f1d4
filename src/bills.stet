// What a session costs, in full or in part, line by line.
import json { Json }
import ./records { Amount, Minutes, Money, Name, Work }

// A session's own beam time, or its share of a setup or a calibration.
pub data Line {
  booking: Name,  // The id of the session or the shared time.
  work: Work,
  booked_minutes: Size,  // These two are of the whole booking, even if it's shared.
  lost_minutes: Size,
  charged_minutes: Size,
  hourly_rate: Amount,
  amount: Amount,
}

// A Bill's JSON covers its lines without this. It lets a line be read by itself, which is how
// saved_ledger.stet finds the wrong one in a ledger that can't be read whole.
pub Line is Json

// How many of a session's taken minutes are withheld, if that's not all of them. A minute is taken
// if it was used for required data, or for published data that says when it was taken.
pub data Part { withheld_minutes: Size, taken_minutes: Size }
  where 0 < withheld_minutes < taken_minutes

pub type Bill {
  pub readonly session: Name,
  pub readonly team: Name,
  pub readonly lines: List<Line>,
  pub readonly total: Amount,
  pub readonly part: Part? = none,                // None on a bill for the whole.
  pub readonly minimum_minutes: Minutes? = none,  // None unless it raised the beam line.
}
  claim @total.units == @lines.sum(line => line.amount.units)

pub Bill is Json
pub Bill is Equal

// Returns none if the total is too large for an Amount.
internal fn Bill.of(
  take session: Name,
  take team: Name,
  take lines: List<Line>,
  part: Part? = none,
  minimum_minutes: Minutes? = none,
) -> Bill? {
  claim (result is none) == ((old lines).sum(line => line.amount.units) > Int.max_value())
  claim if result is some(bill) {
    bill.session == old session
      and bill.team == old team
      and bill.lines == old lines
      and bill.part == part
      and bill.minimum_minutes == minimum_minutes
  }

  var total: Money = 0
  for line in lines { total = try total.checked_add(line.amount) }
  Bill { session, team, lines, total, part, minimum_minutes }
}
