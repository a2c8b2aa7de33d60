part of verdicts

// The planner follows a name through the stations' edits, and the verdicts through the notes.
proof fn names_go_the_same_way(
  stations: [Station],
  releases: [Release],
  chosen: [Text],
  from: Int,
  since: Int,
  to: Int,
) {
  require follows_releases(stations, releases, chosen) and 0 <= from <= since <= to < stations.size

  spec notes = notes_after(dated_notes(releases, from, to), since)
  claim every name: Text {
    heirs_in_turn(history_between(stations, since, to), name)
      == becomes_in_turn(notes, chosen, name)
  }

  stations_follow_notes(stations, releases, chosen, from, since, to)
  edits_follow_notes(history_between(stations, since, to), notes, chosen)
}

proof fn stations_follow_notes(
  stations: [Station],
  releases: [Release],
  chosen: [Text],
  from: Int,
  since: Int,
  to: Int,
) {
  require follows_releases(stations, releases, chosen) and 0 <= from <= since <= to < stations.size
  decreases to

  spec notes = notes_after(dated_notes(releases, from, to), since)
  claim follows_notes(history_between(stations, since, to), notes, chosen)

  if since < to {
    stations_follow_notes(stations, releases, chosen, from, since, to - 1)
    prove notes == notes_after(dated_notes(releases, from, to - 1), since) + releases[to].notes
  }
}

proof fn notes_split(notes: [Dated], place: Int, since: Int) {
  require 0 <= place <= notes.size and every it in notes[place..] { it.at > since }

  claim notes_after(notes, since)
    == notes_after(notes[..place], since) + notes[place..].map(it => it.note)
}

proof fn names_join(
  first: [Note],
  second: [Note],
  chosen: [Text],
  name: Text,
  between: Text,
  heir: Text,
) {
  require becomes_in_turn(first, chosen, name).has(between)
  require becomes_in_turn(second, chosen, between).has(heir)

  claim becomes_in_turn(first + second, chosen, name).has(heir)

  if second.last() is some(last) {
    earlier = second[..second.size - 1]
    prove (first + second)[..first.size + second.size - 1] == first + earlier
    names = becomes_in_turn(earlier, chosen, between)
    if names.first_where(it => becomes(last.change, chosen, it).has(heir)) is some(before) {
      names_join(first, earlier, chosen, name, between, before)
    }
  }
}

proof fn every_move_is_in_a_step(leg: Leg, notes: [Dated], place: Int, chosen: [Text]) {
  spec moves = leg.steps.flat_map(step => step.moves)
  claim (any move in moves { concerns(notes, place, move.from, leg.from, chosen) })
    == any step in leg.steps {
      any move in step.moves { concerns(notes, place, move.from, leg.from, chosen) }
    }
}
