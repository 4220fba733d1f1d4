// Divides a setup or a calibration among the sessions that it served.
import ./bill_rules { is_fair, is_priced }
import ./bills { Line }
import ./rates { price }

type WholeMinutes = Decimal(0)

// Returns a share of `whole` for each weight. The minutes that don't divide evenly go to the shares
// that rounding cut the most, or to the earlier of two that it cut the same.
pub fn divide(whole: Line, weights: [Int]) -> List<Line> {
  require weights.size > 0, weights.all(weight => weight > 0)
  require price(whole.charged_minutes, whole.hourly_rate) == whole.amount

  claim result.size == weights.size
  claim result.sum(share => share.charged_minutes) == whole.charged_minutes

  claim every i, share in result {
    is_fair(share.charged_minutes, whole.charged_minutes, weights[i], weights.sum())
  }

  // A share differs from the whole only in its minutes and their price.
  claim every share in result {
    is_priced(share)
      and whole == Line { ..share, charged_minutes: whole.charged_minutes, amount: whole.amount }
  }

  // Together, the shares never cost more than the minutes do.
  claim result.sum(share => share.amount.units) * 60
    <= whole.charged_minutes * whole.hourly_rate.units

  parts = WholeMinutes.units(whole.charged_minutes).split_by_weights(weights)
    else panic("the weights are positive")
  var shares = List<Line>()
  for at, part in parts {
    invariant shares.size == at
    invariant every i in 0..at { shares[i].charged_minutes == parts[i].units }
    invariant shares.sum(share => share.amount.units) * 60
      <= shares.sum(share => share.charged_minutes) * whole.hourly_rate.units

    amount = price(part.units, whole.hourly_rate) else panic("a share costs no more than the whole")
    shares.push(Line { ..whole, charged_minutes: part.units, amount })
  }

  shares
}
