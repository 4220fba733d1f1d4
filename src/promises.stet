// Whether a team has kept its promise to publish, as of a given day.
import time { Date }
import ./records { Dataset, Name, Publication, Session }

pub type Status = not_required | published | awaited | withheld(Breach)
pub type Breach = kept_private | deadline_missed

// A dataset that makes its session chargeable.
pub data Withheld { dataset: Name, breach: Breach }

// Returns the datasets that are in a publication that has come out by `day`.
pub fn published_by(publications: [Publication], day: Date) -> Set<Name> {
  claim every dataset: Name {
    result.has(dataset) == any publication in publications {
      publication.published_on <= day and publication.datasets.has(dataset)
    }
  }

  var published = Set<Name>()
  for publication in publications {
    if publication.published_on <= day { published.extend(publication.datasets) }
  }

  published
}

// Publication outranks a missed deadline and a choice to keep the data private, whichever came
// first. That's what reverses a charge.
pub fn status(dataset: Dataset, published: Set<Name>, day: Date) -> Status {
  if not dataset.is_required { return :not_required }
  if published.has(dataset.id) { return :published }
  if dataset.kept_private_on is some(declared) and declared <= day {
    return :withheld(:kept_private)
  }

  if dataset.deadline < day { :withheld(:deadline_missed) } else { :awaited }
}

pub fn is_withheld(dataset: Dataset, published: Set<Name>, day: Date) -> Bool {
  status(dataset, published, day) is :withheld(_)
}

pub spec fn keeps_promise(session: Session, published: Set<Name>, day: Date) -> Bool {
  every dataset in session.datasets {
    not dataset.is_required
      or published.has(dataset.id)
      or (day <= dataset.deadline and not (dataset.kept_private_on is some(on) and on <= day))
  }
}

// Whether the team has broken its promise for this dataset, and in this way.
pub spec fn is_breach(breach: Breach, dataset: Dataset, published: Set<Name>, day: Date) -> Bool {
  is_private = dataset.kept_private_on is some(on) and on <= day
  dataset.is_required and not published.has(dataset.id) and match breach {
    :kept_private => is_private
    :deadline_missed => not is_private and dataset.deadline < day
  }
}

// The list names each of the session's datasets that's withheld, with its breach, and no other.
pub spec fn names_breaches(
  withheld: [Withheld],
  session: Session,
  published: Set<Name>,
  day: Date,
) -> Bool {
  (every it in withheld {
    any dataset in session.datasets {
      dataset.id == it.dataset and is_breach(it.breach, dataset, published, day)
    }
  })
    and every dataset in session.datasets {
      every breach: Breach {
        if is_breach(breach, dataset, published, day) {
          withheld.has(Withheld { dataset: dataset.id, breach })
        }
      }
    }
}

// A session is free exactly when this is empty.
pub fn withheld_datasets(session: Session, published: Set<Name>, day: Date) -> List<Withheld> {
  claim result.is_empty() == keeps_promise(session, published, day)
  claim names_breaches(result, session, published, day)

  session.datasets.filter_map(dataset => {
    :withheld(breach) = status(dataset, published, day) else return none
    Withheld { dataset: dataset.id, breach }
  })
}

// Publishing more never makes a free session chargeable.
pub proof fn publishing_keeps_a_session_free(
  session: Session,
  before: Set<Name>,
  after: Set<Name>,
  day: Date,
) {
  require every dataset in before { after.has(dataset) }

  claim if withheld_datasets(session, before, day).is_empty() {
    withheld_datasets(session, after, day).is_empty()
  }
}

// Without a new publication, a chargeable session never turns free just because time passes.
pub proof fn waiting_never_frees(session: Session, published: Set<Name>, day: Date, later: Date) {
  require day <= later

  claim if withheld_datasets(session, published, later).is_empty() {
    withheld_datasets(session, published, day).is_empty()
  }
}
