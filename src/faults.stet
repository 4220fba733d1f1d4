// The time that's lost to the facility's own faults.
import ./periods { Period, is_lost, micros_per_minute }
import ./records { Fault }

// Whether a fault of the facility's stopped the beamline for any part of this minute.
pub spec fn is_down(faults: [Fault], beamline: Str, minute: Int) -> Bool {
  any fault in faults {
    fault.cause == :facility
      and (fault.beamline is none or fault.beamline == beamline)
      and fault.start.micros() < (minute + 1) * micros_per_minute
      and minute * micros_per_minute < fault.end.micros()
  }
}

pub spec fn count_down(faults: [Fault], beamline: Str, period: Period) -> Int {
  range_list(period.start, period.end).count(minute => is_down(faults, beamline, minute))
}

pub fn minutes_down(faults: [Fault], beamline: Str, period: Period) -> Size {
  claim result == count_down(faults, beamline, period)
  claim result <= period.minutes()

  period.minutes_lost(outages_during(faults, beamline, period))
}

fn outages_during(faults: [Fault], beamline: Str, period: Period) -> List<Period> {
  claim every minute in period.start..period.end {
    is_lost(minute, result) == is_down(faults, beamline, minute)
  }

  faults
    .filter(fault => fault.period().overlaps(period) and is_outage_of(fault, beamline))
    .map(fault => fault.period())
}

fn is_outage_of(fault: Fault, beamline: Str) -> Bool {
  fault.cause == :facility and (fault.beamline is none or fault.beamline == beamline)
}
