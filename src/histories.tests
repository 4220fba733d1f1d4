// Plays generated histories through the library, and compares every statement with the model's.
import time { Date }
import ./billing { settle }
import ./ledger { Ledger }
import ./model { Model, cents_due }
import ./records { Cause, Dataset, Fault, Money, Publication, Records, Session, SharedTime, Work }
import ./samples { at, dataset, day, rates }

type Index = Int where 0 <= it <= 2
type Length = Int where 1 <= it <= 30
type Offset = Int where 0 <= it <= 150
type Cents = Int where 0 <= it <= 99_999

type Step =
  | wait(Length)
  | publish(session: Index, dataset: Bool)
  | keep_private(session: Index, dataset: Bool)
  | extend(session: Index, dataset: Bool)
  | log_fault(Cause, beamline: Index, start: Offset, Length)
  | change_rate(south: Bool, Work, Cents)
  | change_length(session: Index, Length)
  | stop_sharing(calibration: Bool, session: Index)

const teams = ["ada", "bo", "ada"]

fn minute(offset: Int) -> Moment { at("09:00") + 1m * offset }

fn after(date: Date, days: Int) -> Date { date.plus_days(days) else panic("that's a near date") }

// A setup, three sessions and a calibration, each in its own half hour.
fn starting_records() -> Records {
  sessions = List.filled_by(3, i => Session {
    id: "s{i}",
    team: teams[i],
    beamline: if i == 2 { "south" } else { "north" },
    start: minute(30 + 30 * i),
    end: minute(50 + 30 * i),
    datasets: [
      Dataset { ..dataset("s{i}-0"), deadline: day("2026-03-04") },
      Dataset { ..dataset("s{i}-1"), deadline: day("2026-03-20"), is_required: i != 1 },
    ],
  })

  setup = SharedTime {
    id: "setup",
    work: :setup,
    beamline: "north",
    start: minute(1),
    end: minute(30),
    sessions: ["s2", "s0", "s1"],
  }

  calibration = SharedTime {
    ..setup,
    id: "check",
    work: :calibration,
    beamline: "south",
    start: minute(120),
    end: minute(145),
  }

  Records {
    rate_tables: [rates(), records.RateTable { ..rates(), beamline: "south", beam: 333.33 }],
    sessions,
    shared_time: [setup, calibration],
  }
}

fn apply(edit world: Records, edit today: Date, step: Step) {
  match step {
    :wait(days) => today = after(today, days)
    :publish(i, second) => world.publications.push(Publication {
      id: "paper {world.publications.size}",
      published_on: after(today, i),
      datasets: ["s{i}-{Int(second)}"],
    })
    :keep_private(i, second) =>
      world.sessions[i].datasets[Int(second)].kept_private_on = after(today, i)
    :extend(i, second) => world.sessions[i].datasets[Int(second)].deadline = after(today, 5)
    :log_fault(cause, beamline, start, length) => world.faults.push(Fault {
      cause,
      beamline: if beamline == 2 { none } else if beamline == 1 { "south" } else { "north" },
      start: minute(start),
      end: minute(start + length),
    })
    :change_rate(south, :beam, cents) => world.rate_tables[Int(south)].beam = Money.units(cents)
    :change_rate(south, :setup, cents) => world.rate_tables[Int(south)].setup = Money.units(cents)
    :change_rate(south, :calibration, cents) =>
      world.rate_tables[Int(south)].calibration = Money.units(cents)
    :change_length(i, length) => world.sessions[i].end = world.sessions[i].start + 1m * length
    :stop_sharing(calibration, i) => {
      edit shared = world.shared_time[Int(calibration)]
      if shared.sessions.size > 1 { shared.sessions = shared.sessions.filter(id => id != "s{i}") }
    }
  }
}

fn reversed(world: Records) -> Records {
  Records {
    rate_tables: world.rate_tables.reversed(),
    sessions: world.sessions.reversed(),
    shared_time: world.shared_time.reversed()
      .map(it => SharedTime { ..it, sessions: it.sessions.reversed() }),
    faults: world.faults.reversed(),
    publications: world.publications.reversed(),
  }
}

test "each statement and each team's balance match the model's after every step" (
  steps: List<Step>,
  starts_late: Bool,
) {
  var world = starting_records(), ledger = Ledger.new(), model = Model {}
  var balances = Map<Text, Int>()
  var today = day(if starts_late { "2026-03-05" } else { "2026-03-03" })
  for step in steps {
    apply(edit world, edit today, step)
    statement = settle(edit ledger, world, today)
    expect statement == model.settle(world, today)

    for document in statement.issued {
      match document {
        :invoice(it) => balances.get_or_insert(it.bill.team, 0) += it.bill.total.units
        :refund(it) => balances.get_or_insert(it.bill.team, 0) -= it.bill.total.units
      }
    }

    for team in ["ada", "bo"] {
      expect (balances.get(team) else 0) == cents_due(world, team, today)
    }

    // Running it again issues nothing, even with the records in another order.
    expect settle(edit ledger, reversed(world), today).issued == []
  }

  expect Ledger.from_json(ledger.to_json()).documents == ledger.documents
}
