// The time that's lost to the facility's own faults.
import ./periods { MinuteSet, is_in, micros_per_minute }
import ./records { Fault }

// Whether a fault of the facility's stopped the beamline for any part of this minute.
pub spec fn is_down(faults: [Fault], beamline: Str, minute: Int) -> Bool {
  any fault in faults {
    fault.cause == :facility
      and (fault.beamline is none or fault.beamline == beamline)
      and fault.start.micros() < (minute + 1) * micros_per_minute
      and minute * micros_per_minute < fault.end.micros()
  }
}

pub spec fn are_outages_on(outages: MinuteSet, faults: [Fault], beamline: Str) -> Bool {
  every minute: Int {
    is_in(minute, outages.periods) == is_down(faults, beamline, minute)
  }
}

pub fn outages_on(faults: [Fault], beamline: Str) -> MinuteSet {
  claim are_outages_on(result, faults, beamline)

  MinuteSet.of(faults.filter(fault => is_outage_of(fault, beamline)).map(fault => fault.period()))
}

fn is_outage_of(fault: Fault, beamline: Str) -> Bool {
  fault.cause == :facility and (fault.beamline is none or fault.beamline == beamline)
}
