// Why counting the sets of minutes, alone and with the outages, gives a session's tally.
part of charges

spec fn as_tally(minutes: PartialMinutes) -> Tally {
  Tally {
    taken: minutes.part.taken_minutes,
    withheld: minutes.part.withheld_minutes,
    withheld_left: minutes.withheld_left,
    spare_left: minutes.spare_left,
  }
}

proof fn counts_give_the_tally(
  session: Session,
  faults: [Fault],
  published: Set<Name>,
  day: Date,
  withheld: MinuteSet,
  taken: MinuteSet,
  outages: MinuteSet,
) {
  require are_outages_on(outages, faults, session.beamline)
  require every minute: Int {
    is_in(minute, taken.periods) == is_taken_minute(minute, session, published)
  }

  require every minute: Int {
    is_in(minute, withheld.periods) == is_withheld_minute(minute, session, faults, published, day)
  }

  spec minutes = range_list(minute_of(session.start), minute_of(session.end))
  spec tally = tally_of(session, faults, published, day)
  claim tally.withheld == minutes.count(it => is_in(it, withheld.periods))
  claim tally.taken == minutes.count(it => is_in(it, taken.periods))
  claim tally.withheld_left
    == minutes.count(it => is_in(it, withheld.periods) or is_in(it, outages.periods))
      - minutes.count(it => is_in(it, outages.periods))
  claim tally.spare_left
    == minutes.size - minutes.count(it => is_in(it, taken.periods) or is_in(it, outages.periods))
}
