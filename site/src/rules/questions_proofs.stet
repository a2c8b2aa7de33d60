part of questions

spec fn has_her_names(current: [Line], file: [Line], passed: [Note], chosen: [Text]) -> Bool {
  current.map(line => line.name)
    == file.flat_map(line => becomes_in_turn(passed, chosen, line.name))
}

proof fn names_pass_a_note(
  current: [Line],
  file: [Line],
  passed: [Note],
  chosen: [Text],
  note: Note,
  moves: [Move],
) {
  require has_her_names(current, file, passed, chosen)
  require every name: Text { heirs(moves, name) == becomes(note.change, chosen, name) }

  claim has_her_names(edited(current, moves), file, passed + [note], chosen)

  lines_take_their_new_names(current, chosen, note, moves)
  last_note_applies_to_all(file, passed, chosen, note)
}

proof fn lines_take_their_new_names(file: [Line], chosen: [Text], note: Note, moves: [Move]) {
  require every name: Text { heirs(moves, name) == becomes(note.change, chosen, name) }

  claim edited(file, moves).map(line => line.name)
    == file.map(line => line.name).flat_map(name => becomes(note.change, chosen, name))

  if file.size > 0 {
    lines_take_their_new_names(file[..file.size - 1], chosen, note, moves)
  }
}

proof fn last_note_applies_to_all(file: [Line], passed: [Note], chosen: [Text], note: Note) {
  claim file.flat_map(line => becomes_in_turn(passed + [note], chosen, line.name))
    == file
      .flat_map(line => becomes_in_turn(passed, chosen, line.name))
      .flat_map(name => becomes(note.change, chosen, name))

  if file.size > 0 {
    last_note_applies_to_all(file[..file.size - 1], passed, chosen, note)
  }
}

proof fn mentions_what_she_uses(
  current: [Line],
  file: [Line],
  passed: [Note],
  chosen: [Text],
  change: Change,
) {
  require has_her_names(current, file, passed, chosen)

  claim if change is :fork(fork) {
    lines.mentions(current, fork.feature) == uses_by_then(file, passed, chosen, fork.feature)
  }
}
