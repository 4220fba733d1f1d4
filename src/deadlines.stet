// The publication deadlines that are still to come.
import time { Date }
import ./promises { status }
import ./records { Name, Session }

pub data Deadline { date: Date, days_left: Int, team: Name, session: Name, dataset: Name }

// Lists each dataset that's still awaited, soonest first. It does so even if the session is already
// chargeable, since the team can still get it back to free.
pub fn approaching(sessions: [Session], published: Set<Name>, day: Date) -> List<Deadline> {
  claim every session in sessions {
    every dataset in session.datasets {
      if status(dataset, published, day) == :awaited {
        result.any(it => it.dataset == dataset.id and it.date == dataset.deadline)
      }
    }
  }

  var deadlines = List<Deadline>()
  for session in sessions {
    for dataset in session.datasets {
      if status(dataset, published, day) != :awaited { continue }
      deadlines.push(Deadline {
        date: dataset.deadline,
        days_left: time.days_between(day, dataset.deadline),
        team: session.team,
        session: session.id,
        dataset: dataset.id,
      })
    }
  }

  deadlines.sorted_by(deadline => deadline.days_left)
}
