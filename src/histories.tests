// Plays generated histories through the library, and compares every statement with the model's.
import random { Rng }
import time { Date }
import ./billing { settle }
import ./bills { Bill }
import ./costs { full_costs }
import ./ledger { Ledger }
import ./model { Model, cents_due, has_bookings, is_dataset_lost }
import ./records {
  Amount, Dataset, Fault, Minutes, Money, Name, Publication, RateTable, Records, Session,
  SharedTime, Stretch, Stretches,
}
import ./samples { day, paper }
import ./statements { Statement }
import ./validation { Problem }

const teams = ["ada", "bo", "cy"]
const beamlines = ["north", "south"]

fn pick<T: Copy>(edit rng: Rng, items: [T]) -> T {
  rng.choice(items) else panic("there's a choice")
}

fn after(date: Date, days: Int) -> Date { date.plus_days(days) else panic("that's a near date") }

fn first_day() -> Date { day("2026-03-02") }

// Bookings go in slots of 20 minutes around three midnights, so that they often start together, end
// at midnight or, in the second night, run over it.
fn slot_starts() -> List<Moment> {
  List.filled_by(12, i => {
    night = i / 4
    after(first_day(), night + 1).start_of_day() + 20m * (i % 4 - 2) + 10m * Int(night == 1)
  })
}

// Returns a time in or near a slot, which is often at its very start or a second from that.
fn draw_moment(edit rng: Rng) -> Moment {
  seconds = pick(edit rng, [0, 0, 1, -1, 60 * rng.below(20), rng.below(1200)])
  pick(edit rng, slot_starts()) + 1s * seconds
}

// Equal lengths are common, since the odd minutes of shared time then depend on a tie.
fn draw_length(edit rng: Rng) -> Duration { 1m * pick(edit rng, [20, 20, 10, rng.between(1, 20)]) }

fn draw_rate(edit rng: Rng) -> Amount {
  Money.units(pick(edit rng, [0, 1, 60_000, rng.below(99_999), rng.below(99_999)]))
}

// Sessions have at most 20 minutes, so a minimum is often more than one had.
fn draw_minimum(edit rng: Rng) -> Minutes? {
  if rng.chance(0.4) { none } else { pick(edit rng, [0, 5, 10, 20, rng.below(30), rng.below(30)]) }
}

fn draw_rates(edit rng: Rng, beamline: Str, from: Moment) -> RateTable {
  RateTable {
    beamline,
    from,
    beam: draw_rate(edit rng),
    setup: draw_rate(edit rng),
    calibration: draw_rate(edit rng),
    minimum_minutes: draw_minimum(edit rng),
  }
}

// Returns a beamline and a start that nothing is booked for, or none if the one it tried is taken.
fn draw_slot(edit rng: Rng, world: Records) -> (Name, Moment)? {
  beamline: Name = pick(edit rng, beamlines)
  start = pick(edit rng, slot_starts())
  if world.sessions.any(it => it.beamline == beamline and it.start == start) { return none }
  if world.shared_time.any(it => it.beamline == beamline and it.start == start) { return none }
  (beamline, start)
}

// An id starts with a random digit, so ids sort in neither the records' order nor that of time.
fn draw_id(edit rng: Rng, world: Records) -> Name {
  "{rng.below(10)}-{world.sessions.size + world.shared_time.size}"
}

fn draw_served(edit rng: Rng, world: Records) -> records.SessionIds {
  rng.sample(world.sessions.map(it => it.id), rng.between(1, world.sessions.size))
}

// Returns a day that's late enough to be any dataset's deadline or publication, and is often today.
fn draw_day(edit rng: Rng, today: Date) -> Date {
  max(after(today, rng.between(-1, 2)), after(first_day(), 2))
}

// Stretches are often on a grid of five minutes, so that they touch, repeat or have equal lengths.
fn draw_taken(edit rng: Rng, start: Moment, end: Moment) -> Stretches? {
  minutes = (end - start).seconds() / 60
  grid = pick(edit rng, [1, 5])
  Stretches.of(List.filled_by(pick(edit rng, [0, 1, 1, 1, 2, 3]), _ => {
    from = start + 1m * (rng.below(minutes) / grid * grid)
    Stretch { start: from, end: min(from + 1m * (grid * rng.between(1, 10 / grid)), end) }
  }))
}

// Draws afresh when each dataset was taken, as has to be done if its session has moved.
fn retime(edit rng: Rng, edit session: Session) {
  for edit it in session.datasets { it.taken = draw_taken(edit rng, session.start, session.end) }
}

fn book_session(edit rng: Rng, edit world: Records, today: Date) {
  (beamline, start) = draw_slot(edit rng, world) else return
  id = draw_id(edit rng, world)
  end = start + draw_length(edit rng)
  has_times = rng.chance(0.75)
  datasets = List.filled_by(pick(edit rng, [0, 1, 1, 2, 2, 3]), i => Dataset {
    id: "{id}/{i}",
    deadline: draw_day(edit rng, today),
    is_required: rng.chance(0.75),
    kept_private_on: if rng.chance(0.4) { after(today, rng.between(-1, 3)) } else { none },
    taken: if has_times { draw_taken(edit rng, start, end) } else { none },
  })

  world.sessions.push(Session { id, team: pick(edit rng, teams), beamline, start, end, datasets })
}

fn book_shared_time(edit rng: Rng, edit world: Records) {
  (beamline, start) = draw_slot(edit rng, world) else return
  world.shared_time.push(SharedTime {
    id: draw_id(edit rng, world),
    work: if rng.chance(0.5) { :setup } else { :calibration },
    beamline,
    start,
    end: start + draw_length(edit rng),
    sessions: draw_served(edit rng, world),
  })
}

fn fault_over(session: Session) -> Fault {
  Fault { cause: :facility, beamline: session.beamline, start: session.start, end: session.end }
}

type Step =
  | wait_a_day
  | wait_a_while
  | book_session
  | book_shared_time
  | log_fault
  | lose_session
  | lose_dataset
  | withdraw_fault
  | set_rates
  | change_minimums
  | publish
  | retract
  | keep_private
  | extend
  | toggle_required
  | change_taken
  | change_length
  | change_team
  | move_session
  | change_sharing

// Makes a change that leaves the records valid, except that a beamline may have no bookings. They
// have to have a session already.
fn apply(edit rng: Rng, edit world: Records, edit today: Date, step: Step) {
  at = rng.below(world.sessions.size)
  dataset = rng.below(3)
  has_dataset = dataset < world.sessions[at].datasets.size
  match step {
    :wait_a_day => today = after(today, 1)
    :wait_a_while => today = after(today, rng.between(2, 30))
    :book_session => book_session(edit rng, edit world, today)
    :book_shared_time => book_shared_time(edit rng, edit world)
    :log_fault => {
      start = draw_moment(edit rng)
      world.faults.push(Fault {
        cause: if rng.chance(0.75) { :facility } else { :team },
        beamline: if rng.chance(0.3) { none } else { pick(edit rng, beamlines) },
        start,
        end: start + 1s * pick(edit rng, [1, 60 * rng.between(1, 30), rng.between(1, 1800)]),
      })
    }
    :lose_session => {
      // This takes all of the session, or leaves it its first minute.
      lost = fault_over(world.sessions[at])
      start = lost.start + 1s * pick(edit rng, [0, 0, 59, 60])
      if start < lost.end { world.faults.push(Fault { ..lost, start }) }
    }
    :lose_dataset => if has_dataset and world.sessions[at].datasets[dataset].taken is some(taken) {
      lost = fault_over(world.sessions[at])
      world.faults.extend(taken.map(it => Fault { ..lost, start: it.start, end: it.end }))
    }
    :withdraw_fault => _ = world.faults.pop()
    :set_rates => {
      from = if rng.chance(0.3) { first_day().start_of_day() } else { draw_moment(edit rng) }
      rates = draw_rates(edit rng, pick(edit rng, beamlines), from)
      world.rate_tables.retain(it => it.beamline != rates.beamline or it.from != from)
      world.rate_tables.push(rates)
    }
    :change_minimums => for edit it in world.rate_tables {
      it.minimum_minutes = draw_minimum(edit rng)
    }
    :publish => world.publications.push(Publication {
      id: "paper {rng.next()}",
      published_on: draw_day(edit rng, today),
      datasets: world.sessions
        .flat_map(it => it.datasets.map(each => each.id))
        .filter(_ => rng.chance(0.3)),
    })
    :retract => _ = world.publications.pop()
    :keep_private => if has_dataset {
      world.sessions[at].datasets[dataset].kept_private_on = if rng.chance(0.7) {
        draw_day(edit rng, today)
      } else {
        none
      }
    }
    :extend => for edit it in world.sessions[at].datasets {
      it.deadline = draw_day(edit rng, after(today, 1))
    }
    :toggle_required => if has_dataset {
      edit it = world.sessions[at].datasets[dataset]
      it.is_required = not it.is_required
    }
    :change_taken => if has_dataset {
      edit session = world.sessions[at]
      session.datasets[dataset].taken = draw_taken(edit rng, session.start, session.end)
    }
    :change_length => {
      edit session = world.sessions[at]
      session.end = session.start + draw_length(edit rng)
      retime(edit rng, edit session)
    }
    :change_team => world.sessions[at].team = pick(edit rng, teams)
    :move_session => if draw_slot(edit rng, world) is some((beamline, start)) {
      world.sessions[at] = Session { ..world.sessions[at], beamline, start, end: start + 20m }
      retime(edit rng, edit world.sessions[at])
    }
    :change_sharing => if not world.shared_time.is_empty() {
      served = draw_served(edit rng, world)
      world.shared_time[rng.below(world.shared_time.size)].sessions = served
    }
  }
}

fn draw_records(edit rng: Rng, edit today: Date) -> Records {
  var world = Records {
    rate_tables: beamlines.map(name => draw_rates(edit rng, name, first_day().start_of_day())),
  }

  for _ in 0..rng.between(1, 6) { book_session(edit rng, edit world, today) }
  for step in [Step.book_shared_time, :log_fault, :set_rates] {
    for _ in 0..rng.below(6) { apply(edit rng, edit world, edit today, step) }
  }

  world
}

fn shuffled(edit rng: Rng, take world: Records) -> Records {
  rng.shuffle(edit world.rate_tables)
  rng.shuffle(edit world.sessions)
  rng.shuffle(edit world.shared_time)
  rng.shuffle(edit world.faults)
  rng.shuffle(edit world.publications)
  for edit it in world.sessions {
    rng.shuffle(edit it.datasets)
    for edit dataset in it.datasets {
      if dataset.taken is some(taken) { dataset.taken = rng.sample(taken, taken.size) }
    }
  }

  for edit it in world.shared_time { it.sessions = rng.sample(it.sessions, it.sessions.size) }
  world
}

fn without_beamline(take world: Records, beamline: Name) -> Records {
  world.rate_tables.retain(it => it.beamline != beamline)
  world.faults.retain(it => it.beamline != beamline)
  world
}

fn play(edit rng: Rng, steps: [Step]) {
  var today = after(first_day(), rng.below(4))
  var world = draw_records(edit rng, edit today), ledger = Ledger.new(), model = Model {}
  var balances = Map<Text, Int>()
  for step in steps {
    apply(edit rng, edit world, edit today, step)

    // Rates for a beamline with no bookings are refused. Leaving it out changes no bill.
    var accepted = world
    for beamline in beamlines {
      if has_bookings(world, beamline) { continue }
      expect settle(edit ledger, accepted, today) fails Problem.unbooked_beamline(beamline)
      accepted = without_beamline(accepted, beamline)
    }

    statement = settle(edit ledger, accepted, today)
    expect statement == model.settle(world, today)

    for document in statement.issued {
      match document {
        :invoice(it) => balances.get_or_insert(it.bill.team, 0) += it.bill.total.units
        :refund(it) => balances.get_or_insert(it.bill.team, 0) -= it.bill.total.units
      }
    }

    for team in teams {
      expect (balances.get(team) else 0) == cents_due(world, team, today)
    }

    // Running it again issues nothing, even with the records in another order.
    expect settle(edit ledger, shuffled(edit rng, accepted), today).issued == []
  }

  expect Ledger.from_json(ledger.to_json()) == ledger
}

test "each statement and each team's balance match the model's after every step" (
  seed: u64,
  steps: List<Step>,
) {
  var rng = random.new(seed)
  play(edit rng, steps)
}

// Generated lists of steps tend to be short, and a refund takes several.
test "they match through long histories too" {
  var rng = random.new(each(0..50))
  steps = List.filled_by(30, _ => pick(edit rng, Step.all))
  play(edit rng, steps)
}

test "a session that's lost costs nothing, and no other bill changes" (seed: u64) {
  var rng = random.new(seed), today = after(first_day(), 4)
  var world = draw_records(edit rng, edit today)
  before = full_costs(world, today)
  lost = pick(edit rng, world.sessions)
  world.faults.push(fault_over(lost))
  costs = full_costs(world, today)
  expect costs[lost.id].total == 0
  for id, bill in before { expect id == lost.id or costs[id] == bill }
}

// Returns valid records that may have lost datasets. Their deadlines are all in March.
fn draw_past(edit rng: Rng) -> Records {
  var today = first_day()
  var world = draw_records(edit rng, edit today)
  apply(edit rng, edit world, edit today, :lose_dataset)
  for beamline in beamlines {
    if not has_bookings(world, beamline) { world = without_beamline(world, beamline) }
  }

  world
}

fn first_statement(world: Records) -> Statement {
  var ledger = Ledger.new()
  settle(edit ledger, world, day("2026-04-01"))
}

fn bills_of_others(statement: Statement, session: Session) -> List<Bill> {
  statement.issued.filter_map(document => {
    if document is :invoice(it) and it.bill.session != session.id { it.bill } else { none }
  })
}

test "withholding less never raises a session's charge, and changes no other bill" (seed: u64) {
  var rng = random.new(seed)
  var world = draw_past(edit rng)
  at = rng.below(world.sessions.size)
  session = world.sessions[at]
  by_publishing = each(true, false)
  for i, dataset in session.datasets {
    before = first_statement(world)
    if by_publishing {
      world.publications.push(paper(dataset.id, "2026-04-01"))
    } else {
      world.sessions[at].datasets[i] = Dataset {
        ..dataset,
        deadline: day("2026-04-01"),
        kept_private_on: none,
      }
    }

    after = first_statement(world)
    expect after.sessions[at].charge is some(now)
      and before.sessions[at].charge is some(was)
      and now <= was
    expect bills_of_others(after, session) == bills_of_others(before, session)
  }

  expect first_statement(world).sessions[at].charge == 0
}

test "once data with times is published, no bill depends on whether it's required" (seed: u64) {
  var rng = random.new(seed)
  var world = draw_past(edit rng)
  var toggled = copy world
  for edit session in toggled.sessions {
    for edit it in session.datasets {
      if it.taken is none or rng.chance(0.5) { continue }
      world.publications.push(paper(it.id, "2026-04-01"))
      it.is_required = not it.is_required
    }
  }

  toggled.publications = world.publications
  expect first_statement(toggled) == first_statement(world)
}

test "withholding everything costs the full cost, or no more if some was lost" (seed: u64) {
  var rng = random.new(seed)
  world = draw_past(edit rng)
  for at, it in first_statement(world).sessions {
    session = world.sessions[at]
    required = session.datasets.filter(dataset => dataset.is_required)
    expect it.charge is some(charge) and it.full_cost is some(full) and charge <= full
    if required.size > 0 and not required.any(dataset => is_dataset_lost(world, session, dataset)) {
      expect it.charge == it.full_cost
    }
  }
}

test "a minimum lowers no bill, and adds only beam time that the session had" (seed: u64) {
  var rng = random.new(seed)
  var world = draw_past(edit rng)
  for it in world.sessions.flat_map(session => session.datasets) {
    if rng.chance(0.5) { world.publications.push(paper(it.id, "2026-04-01")) }
  }

  var with_minimums = Ledger.new(), without = Ledger.new()
  _ = settle(edit with_minimums, world, day("2026-04-01"))
  for edit it in world.rate_tables { it.minimum_minutes = none }
  _ = settle(edit without, world, day("2026-04-01"))

  for id, invoice in without.open_invoices {
    was = invoice.bill
    now = with_minimums.open_invoices[id].bill
    beam = now.lines[0]
    expect now.total >= was.total and now.lines[1..] == was.lines[1..] and now.part == was.part
    expect beam.charged_minutes <= beam.booked_minutes - beam.lost_minutes
    expect (now.minimum_minutes is none) == (beam == was.lines[0])
  }
}
