// Why the shares that are handed out add up to the shared time's minutes, and why no cost depends
// on what's published.
part of costs

// Handing out the shares of one booking adds their minutes to it, and none to any other.
proof fn only_its_minutes_grow(
  before: Map<Name, List<Line>>,
  after: Map<Name, List<Line>>,
  shared: SharedTime,
  served: [Name],
  lines: [Line],
) {
  require is_permutation(served, shared.sessions), lines.size == served.size
  require every line in lines { line.booking == shared.id }
  require every i, id in served { lines_of(after, id) == lines_of(before, id) + [lines[i]] }
  require every id: Name {
    served.has(id) or lines_of(after, id) == lines_of(before, id)
  }

  claim minutes_handed_out(after, shared)
    == minutes_handed_out(before, shared) + lines.sum(line => line.charged_minutes)
  claim every other: SharedTime {
    other.id == shared.id or minutes_handed_out(after, other) == minutes_handed_out(before, other)
  }

  prove every id: Name, booking: Name {
    booking == shared.id
      or minutes_charged(lines_of(after, id), booking)
        == minutes_charged(lines_of(before, id), booking)
  }

  prove every i, id in served {
    minutes_charged(lines_of(after, id), shared.id)
      == minutes_charged(lines_of(before, id), shared.id) + lines[i].charged_minutes
  }

  permutation_sum(served, shared.sessions, id => minutes_charged(lines_of(after, id), shared.id))
}

// So a publication can only change a bill through its own session's withheld minutes.
pub proof fn publications_change_no_cost(records: Records, others: List<Publication>, day: Date) {
  require can_be_apportioned(records)

  claim if full_costs(records, day) returns costs
      and full_costs(Records { ..records, publications: others }, day) returns again {
    identical(costs, again)
  }
}
