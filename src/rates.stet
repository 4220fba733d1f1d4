// What a minute of work costs.
import ./records { Amount, Money, RateTable, Work }

// Returns the beamline's latest table that had started by `moment`.
pub fn table_in_force(tables: [RateTable], beamline: Str, moment: Moment) -> RateTable? {
  claim (result is none)
    == every rates in tables { rates.beamline != beamline or moment < rates.from }
  claim if result is some(chosen) {
    tables.has(chosen) and chosen.beamline == beamline and chosen.from <= moment
  }

  claim if result is some(chosen) {
    every rates in tables {
      if rates.beamline == beamline and rates.from <= moment { rates.from <= chosen.from }
    }
  }

  tables
    .filter(rates => rates.from <= moment and rates.beamline == beamline)
    .max_by(rates => rates.from)
}

pub fn hourly_rate(rates: RateTable, work: Work) -> Amount {
  match work {
    :beam => rates.beam
    :setup => rates.setup
    :calibration => rates.calibration
  }
}

// Rounds down to the cent, so that the shares of a setup never cost more than the whole of it.
// Returns none if the price is too large for an Amount.
pub fn price(minutes: Size, per_hour: Amount) -> Amount? {
  claim if result is some(amount) { 0 <= per_hour.units * minutes - amount.units * 60 < 60 }
  claim if per_hour.units * minutes <= Int.max_value() * 60 { result is not none }

  Money.units(try per_hour.units.mul_div(minutes, 60, :floor))
}
