part of guide

// If her file and the lines that she kept have gone the long way so far, they have after `leg` too.
proof fn leg_goes_the_long_way(
  file: [Line],
  stations: [Station],
  have: Int,
  legs: [Leg],
  leg: Leg,
) {
  require 0 <= have <= leg.from < leg.to < stations.size
  require every earlier in legs { earlier.to <= leg.from }
  require leg.before
    == replayed(file, stations, have, leg.from) + kept_until(legs, stations, leg.from)
  require leg.after == replayed(leg.before, stations, leg.from, leg.to) + leg.kept_lines

  claim leg.after
    == replayed(file, stations, have, leg.to) + kept_until(legs + [leg], stations, leg.to)

  replays_join(file, stations, have, leg.from, leg.to)
  kept_lines_carry_on(legs, stations, leg.from, leg.to)
  lines_are_independent(
    replayed(file, stations, have, leg.from),
    kept_until(legs, stations, leg.from),
    history_between(stations, leg.from, leg.to),
  )
}

proof fn kept_lines_carry_on(legs: [Leg], stations: [Station], from: Int, to: Int) {
  require 0 <= from <= to < stations.size and every leg in legs { leg.to <= from }

  claim replayed(kept_until(legs, stations, from), stations, from, to)
    == kept_until(legs, stations, to)

  history = history_between(stations, from, to)
  if legs.last() is some(last) {
    earlier = legs[..legs.size - 1]
    kept_lines_carry_on(earlier, stations, from, to)
    replays_join(last.kept_lines, stations, last.to, from, to)
    lines_are_independent(
      kept_until(earlier, stations, from),
      replayed(last.kept_lines, stations, last.to, from),
      history,
    )
  } else {
    lines_are_independent([], [], history)
  }
}
