// What the facility knows: its sessions, shared time, faults, publications and rates.
import json { Json }
import time { Date }
import ./periods { Period, is_whole_minute }

// Names are compared exactly as they're spelled.
pub type Name = Text where not it.is_blank(), "can't be blank"

pub type Money = Decimal(2)
pub type Amount = Money where it >= 0

pub type Minutes = Int where it >= 0

pub type BookedTime = Moment where is_whole_minute(it), "must be a whole minute"

pub data Records {
  rate_tables: List<RateTable> = [],
  sessions: List<Session> = [],
  shared_time: List<SharedTime> = [],
  faults: List<Fault> = [],
  publications: List<Publication> = [],
}

pub Records is Json

// Code may leave a list out, but JSON may not. Taking a missing list for an empty one would bill
// teams that published, or charge for lost time.
pub data AllLists {
  rate_tables: List<RateTable>,
  sessions: List<Session>,
  shared_time: List<SharedTime>,
  faults: List<Fault>,
  publications: List<Publication>,
}

pub Records is StandIn {
  fn stand_in(self) -> AllLists {
    Records { rate_tables, sessions, shared_time, faults, publications } = self
    AllLists { rate_tables, sessions, shared_time, faults, publications }
  }

  fn from_stand_in(take lists: AllLists) -> Records? {
    AllLists { rate_tables, sessions, shared_time, faults, publications } = take lists
    Records { rate_tables, sessions, shared_time, faults, publications }
  }
}

// The full cost of an hour on a beamline, from a moment until the beamline's next table.
pub data RateTable {
  beamline: Name,
  from: Moment,
  beam: Amount,
  setup: Amount,
  calibration: Amount,
  // A session with withheld minutes pays for at least this much beam time, or for all of its
  // minutes that weren't lost if those are fewer.
  minimum_minutes: Minutes? = none,
}

pub data Session {
  id: Name,
  team: Name,
  beamline: Name,
  start: BookedTime,
  end: BookedTime,
  datasets: List<Dataset>,
} where start < end, "must end after it starts"

pub data Dataset {
  id: Name,
  deadline: Date,  // The last day on which a publication is in time.
  is_required: Bool = true,
  kept_private_on: Date? = none,  // The day on which the team said that it won't publish.
  taken: Stretches? = none,       // A dataset with none took its whole session.
}

// Stretches may overlap, and come in any order.
pub type Stretches = List<Stretch> where it.size > 0, "must have a stretch"

pub data Stretch { start: BookedTime, end: BookedTime }
  where start < end, "must end after it starts"

pub type Work = beam | setup | calibration
pub type SharedWork = Work where it != :beam, "must be setup or calibration"

// A setup or a calibration, and the sessions that it served.
pub data SharedTime {
  id: Name,
  work: SharedWork,
  beamline: Name,
  start: BookedTime,
  end: BookedTime,
  sessions: SessionIds,
} where start < end, "must end after it starts"

pub type SessionIds = List<Name> where it.size > 0, "must name a session"

pub type Cause = facility | team

pub data Fault {
  cause: Cause,
  beamline: Name? = none,  // A fault with no beamline stopped all of them.
  start: Moment,
  end: Moment,
} where start < end, "must end after it starts"

pub data Publication { id: Name, published_on: Date, datasets: List<Name> }

internal fn Session.period(self) -> Period { Period.covering(@start, @end) }
internal fn Stretch.period(self) -> Period { Period.covering(@start, @end) }
internal fn SharedTime.period(self) -> Period { Period.covering(@start, @end) }
internal fn Fault.period(self) -> Period { Period.covering(@start, @end) }

// Unknown fields are refused, since a misspelled optional one would be taken as left out. With
// "takne" for "taken", a team would pay for its whole session.
pub fn Records.from_json(source: [u8]) -> Records fails json.Error {
  json.decode_strict<Records>(source)
}
