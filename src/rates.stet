// What a minute of work costs.
import ./records { Amount, Money, RateTable, Work }

// One beamline's tables, earliest first.
pub type RateHistory { pub readonly tables: List<RateTable> }
  claim @tables.sorted((a, b) => a.from < b.from)

pub spec fn is_history_of(history: RateHistory, tables: [RateTable], beamline: Str) -> Bool {
  (every rates in history.tables { tables.has(rates) and rates.beamline == beamline })
    and every rates in tables { rates.beamline != beamline or history.tables.has(rates) }
}

pub fn RateHistory.of(tables: [RateTable], beamline: Str) -> RateHistory {
  claim is_history_of(result, tables, beamline)

  RateHistory {
    tables: tables.filter(rates => rates.beamline == beamline).sorted_by(rates => rates.from),
  }
}

// Returns the latest table that had started by `moment`.
pub fn RateHistory.in_force(self, moment: Moment) -> RateTable? {
  claim (result is none) == every rates in @tables { moment < rates.from }
  claim if result is some(chosen) { @tables.has(chosen) and chosen.from <= moment }
  claim if result is some(chosen) {
    every rates in @tables { rates.from <= chosen.from or moment < rates.from }
  }

  @tables[..@tables.partition_point(rates => rates.from <= moment)].last()
}

pub fn hourly_rate(rates: RateTable, work: Work) -> Amount {
  match work {
    :beam => rates.beam
    :setup => rates.setup
    :calibration => rates.calibration
  }
}

// Rounds down to the cent, so that the shares of a setup never cost more than the whole of it.
// Returns none if the price is too large for an Amount.
pub fn price(minutes: Size, per_hour: Amount) -> Amount? {
  claim if result is some(amount) { 0 <= per_hour.units * minutes - amount.units * 60 < 60 }
  claim if per_hour.units * minutes <= Int.max_value() * 60 { result is not none }

  Money.units(try per_hour.units.mul_div(minutes, 60, :floor))
}
