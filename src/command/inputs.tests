// The files that the command's tests give it, and ways to change them.
import json

// README.md shows these.
pub const sample: [u8] = embed "../../sample/records.json"
pub const shift: [u8] = embed "../../sample/shift.json"
pub const minimum: [u8] = embed "../../sample/minimum.json"

pub const overlaps: [u8] = embed "../../test/fixtures/overlaps.json"
pub const lost_datasets: [u8] = embed "../../test/fixtures/lost-datasets.json"
pub const minimum_tables: [u8] = embed "../../test/fixtures/minimum-tables.json"
pub const minimum_not_due: [u8] = embed "../../test/fixtures/minimum-not-due.json"
pub const survey: [u8] = embed "../../test/fixtures/survey.json"
pub const not_required: [u8] = embed "../../test/fixtures/not-required.json"
pub const odd_minutes: [u8] = embed "../../test/fixtures/odd-minutes.json"
pub const short_session: [u8] = embed "../../test/fixtures/short-session.json"
pub const two_sessions: [u8] = embed "../../test/fixtures/two-sessions.json"

// The first version of the program wrote this. Don't write it afresh to get a test to pass.
pub const saved_ledger: [u8] = embed "../../test/fixtures/ledger.json"

// A version that still charged a wholly lost session for its shares wrote this, for plasma-1.
pub const lost_session_ledger: [u8] = embed "../../test/fixtures/ledger-lost-session.json"

// Just five minutes of the shift are private.
pub fn one_good_shot() -> List<u8> { shift.replace("T14:30", "T13:05") }

// Returns the records with more entries at the start of one of their top-level lists.
pub fn adding(source: [u8], list: Str, entries: [Str]) -> List<u8> {
  var records = json.parse(source).root().tree()
  var items = entries.map(entry => json.parse(entry).root().tree())
  items.extend(records.list_at(list) else panic("the records have no {list}"))
  _ = records.put(list, :list(items))
  json.encode(records).into_bytes()
}

// Returns the records with this minimum in their first rate table.
pub fn setting_minimum(source: [u8], minutes: Int) -> List<u8> {
  var records = json.parse(source).root().tree()
  number = json.parse("{minutes}").root().tree()
  expect records.put_at(["rate_tables", "0", "minimum_minutes"], number)
  json.encode(records).into_bytes()
}

pub fn rates_json(beamline: Str, from: Str, beam: Int) -> Text {
  """
    \{"beamline": "{beamline}", "from": "{from}T00:00:00Z",
    "beam": {beam}, "setup": 900, "calibration": 1200}
    """
}

// Returns a fault on the north beamline, between two times on the day of the sample's sessions.
pub fn fault_json(cause: Str, start: Str, end: Str) -> Text {
  """
    \{"cause": "{cause}", "beamline": "north",
    "start": "2026-03-02T{start}Z", "end": "2026-03-02T{end}Z"}
    """
}

// Returns such a fault for every beamline.
pub fn everywhere(fault: Str) -> Text { fault.replace(`"beamline": "north",`, "") }
