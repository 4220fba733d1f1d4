// The publication deadlines that are still to come.
import time { Date }
import ./promises { status }
import ./records { Dataset, Name, Session }

pub data Deadline { date: Date, days_left: Int, team: Name, session: Name, dataset: Name }

spec fn is_awaited(dataset: Dataset, published: Set<Name>, day: Date) -> Bool {
  dataset.is_required
    and not published.has(dataset.id)
    and day <= dataset.deadline
    and not (dataset.kept_private_on is some(on) and on <= day)
}

spec fn deadlines_of(
  session: Session,
  datasets: [Dataset],
  published: Set<Name>,
  day: Date,
) -> List<Deadline> {
  datasets.filter(it => is_awaited(it, published, day)).map(it => Deadline {
    date: it.deadline,
    days_left: time.days_between(day, it.deadline),
    team: session.team,
    session: session.id,
    dataset: it.id,
  })
}

spec fn all_deadlines(sessions: [Session], published: Set<Name>, day: Date) -> List<Deadline> {
  sessions.flat_map(it => deadlines_of(it, it.datasets, published, day))
}

// The list has each dataset that's awaited once and nothing else, soonest first.
pub spec fn are_approaching(
  deadlines: [Deadline],
  sessions: [Session],
  published: Set<Name>,
  day: Date,
) -> Bool {
  is_permutation(deadlines, all_deadlines(sessions, published, day))
    and deadlines.sorted((a, b) => a.days_left < b.days_left)
}

// Lists each dataset that's still awaited, soonest first. It does so even if the session is already
// chargeable, since the team can still get it back to free.
pub fn approaching(sessions: [Session], published: Set<Name>, day: Date) -> List<Deadline> {
  claim are_approaching(result, sessions, published, day)

  var deadlines = List<Deadline>()
  for at, session in sessions {
    invariant deadlines == all_deadlines(sessions[..at], published, day)

    for i, dataset in session.datasets {
      invariant deadlines
        == all_deadlines(sessions[..at], published, day)
          + deadlines_of(session, session.datasets[..i], published, day)

      if status(dataset, published, day) != :awaited { continue }
      deadlines.push(Deadline {
        date: dataset.deadline,
        days_left: time.days_between(day, dataset.deadline),
        team: session.team,
        session: session.id,
        dataset: dataset.id,
      })
    }
  }

  deadlines.sorted_by(deadline => deadline.days_left)
}
