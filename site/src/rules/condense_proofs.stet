part of condense

// One edit does the work of a whole history if it gives each line the same names.
proof fn same_names_same_file(file: [Line], history: [Edit], moves: [Move]) {
  require every line in file { heirs(moves, line.name) == heirs_in_turn(history, line.name) }

  claim edited(file, moves) == edited_in_turn(file, history)

  if file.last() is some(last) {
    earlier = file[..file.size - 1]
    same_names_same_file(earlier, history, moves)
    lines_are_independent(earlier, [last], history)
    line_follows_its_name(last, history)
    prove file == earlier + [last]
  }
}

pub proof fn lines_are_independent(top: [Line], bottom: [Line], history: [Edit]) {
  claim edited_in_turn(top + bottom, history)
    == edited_in_turn(top, history) + edited_in_turn(bottom, history)

  if history.size > 0 {
    lines_are_independent(top, bottom, history[..history.size - 1])
  }
}

spec fn copies(line: Line, names: [Text]) -> [Line] { names.map(name => Line { ..line, name }) }

proof fn line_follows_its_name(line: Line, history: [Edit]) {
  claim edited_in_turn([line], history) == copies(line, heirs_in_turn(history, line.name))

  if history.last() is some(last) {
    earlier = history[..history.size - 1]
    line_follows_its_name(line, earlier)
    copies_follow_their_names(line, heirs_in_turn(earlier, line.name), last.moves)
  }
}

proof fn copies_follow_their_names(line: Line, names: [Text], moves: [Move]) {
  claim edited(copies(line, names), moves)
    == copies(line, names.flat_map(name => heirs(moves, name)))

  if names.last() is some(last) {
    earlier = names[..names.size - 1]
    copies_follow_their_names(line, earlier, moves)
  }
}

// Making the free moves and then the others is the same as making them all at once.
proof fn free_moves_can_go_first(
  file: [Line],
  waiting: [Move],
  names: Set<Text>,
  next: List<Move>,
  later: List<Move>,
) {
  require next == waiting.filter(move => names.has(move.from))
  require later == waiting.filter(move => not names.has(move.from))
  require are_free(next, later)

  claim edited(edited(file, next), later) == edited(file, waiting)

  if file.last() is some(last) {
    earlier = file[..file.size - 1]
    free_moves_can_go_first(earlier, waiting, names, next, later)
    copies_follow_their_names(last, heirs(next, last.name), later)
    each_keeps_its_heirs(waiting, names, last.name)

    // No later move touches a name that a free one makes, so the last line gets the same names.
    prove heirs(next, last.name).flat_map(name => heirs(later, name)) == heirs(waiting, last.name)
  }
}

proof fn each_keeps_its_heirs(moves: [Move], names: Set<Text>, name: Text) {
  claim heirs(moves, name)
    == if names.has(name) {
      heirs(moves.filter(move => names.has(move.from)), name)
    } else {
      heirs(moves.filter(move => not names.has(move.from)), name)
    }

  if moves.size > 0 { each_keeps_its_heirs(moves[..moves.size - 1], names, name) }
}

// A move only adds lines with the names that it makes, and if it's free, those last to the end.
proof fn free_moves_make_no_clash(file: [Line], next: [Move], later: [Move], start: [Line]) {
  require are_free(next, later)
  require has_no_new_clash(file, start, edited(edited(file, next), later))

  claim has_no_new_clash(edited(file, next), start, edited(edited(file, next), later))

  moved = edited(file, next)
  prove every name: Text {
    times_named(moved, name)
      <= max(times_named(file, name), times_named(edited(moved, later), name))
  } by {
    if next.any(move => move.to.has(name)) {
      unmoved_name_loses_no_lines(moved, later, name)
    } else {
      unmade_name_gains_no_lines(file, next, name)
    }
  }
}

proof fn unmoved_name_loses_no_lines(file: [Line], moves: [Move], name: Text) {
  require every move in moves { move.from != name }

  claim times_named(edited(file, moves), name) >= times_named(file, name)

  if file.size > 0 {
    unmoved_name_loses_no_lines(file[..file.size - 1], moves, name)
  }
}

proof fn unmade_name_gains_no_lines(file: [Line], moves: [Move], name: Text) {
  require every move in moves { not move.to.has(name) }

  claim times_named(edited(file, moves), name) <= times_named(file, name)

  if file.size > 0 {
    unmade_name_gains_no_lines(file[..file.size - 1], moves, name)
  }
}
