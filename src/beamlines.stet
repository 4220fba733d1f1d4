// Each beamline's rates and outages, sorted once so that no booking has to look through them all.
import ./faults { are_outages_on, outages_on }
import ./periods { MinuteSet }
import ./rates { RateHistory, is_history_of }
import ./records { Name, Records }

pub data Beamline { rates: RateHistory, outages: MinuteSet }

// There's an entry for each beamline that has a rate table.
pub spec fn are_beamlines_of(beamlines: Map<Name, Beamline>, records: Records) -> Bool {
  (every rates in records.rate_tables { beamlines.has(rates.beamline) })
    and every name, it in beamlines {
      is_history_of(it.rates, records.rate_tables, name)
        and are_outages_on(it.outages, records.faults, name)
    }
}

pub fn beamlines_in(records: Records) -> Map<Name, Beamline> {
  claim are_beamlines_of(result, records)

  var beamlines = Map<Name, Beamline>()
  for rates in records.rate_tables {
    if beamlines.has(rates.beamline) { continue }
    beamlines[rates.beamline] = Beamline {
      rates: RateHistory.of(records.rate_tables, rates.beamline),
      outages: outages_on(records.faults, rates.beamline),
    }
  }

  beamlines
}
