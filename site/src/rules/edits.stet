// An edit says what becomes of some names in a settings file. A release's renames, splits and
// removals are edits, and so are the steps of a guide, which lets the two be compared.
import ./lines { Line }

// The line called `from` is replaced by a copy for each name in `to`. So one name is a rename,
// several are a split, and none is a removal.
pub data Move { from: Text, to: List<Text> }

// An edit's moves are all made at once, so it can swap two names.
pub data Edit { moves: List<Move> }

pub fn moving(from: Str, to: List<Text>) -> Edit { Edit { moves: [Move { from, to }] } }

// These four say what edits mean. The claims are written in their terms.

pub spec fn heirs(moves: [Move], name: Text) -> [Text] {
  if moves.first_where(move => move.from == name) is some(move) { move.to } else { [name] }
}

pub spec fn heirs_in_turn(edits: [Edit], name: Text) -> [Text] {
  last = edits.last() else return [name]
  heirs_in_turn(edits[..edits.size - 1], name).flat_map(heir => heirs(last.moves, heir))
}

pub spec fn edited(file: [Line], moves: [Move]) -> [Line] {
  file.flat_map(line => heirs(moves, line.name).map(name => Line { ..line, name }))
}

pub spec fn edited_in_turn(file: [Line], edits: [Edit]) -> [Line] {
  last = edits.last() else return file
  edited(edited_in_turn(file, edits[..edits.size - 1]), last.moves)
}

// The names that `name` goes by after this edit.
pub fn Edit.follow(self, name: Text) -> List<Text> {
  claim result == heirs(@moves, name)

  if @moves.first_where(move => move.from == name) is some(move) { move.to } else { [name] }
}

// The names that `name` goes by after each of the edits in turn.
pub fn follow(edits: [Edit], name: Text) -> List<Text> {
  claim result == heirs_in_turn(edits, name)

  var names: List<Text> = [name]
  for i, next in edits {
    invariant names == heirs_in_turn(edits[..i], name)

    if next.moves.any(move => names.has(move.from)) {
      names = names.flat_map(heir => next.follow(heir))
    } else {
      proof unmoved_names_stay(names, next.moves)
    }
  }

  names
}

pub fn apply(file: [Line], edits: [Edit]) -> List<Line> {
  claim result == edited_in_turn(file, edits)

  var current: List<Line> = file
  for next in edits {
    if not next.moves.any(move => lines.mentions(current, move.from)) { continue }
    current = current.flat_map(line => next.follow(line.name).map(name => Line { ..line, name }))
  }

  current
}

proof fn unmoved_names_stay(names: [Text], moves: [Move]) {
  require every name in names { heirs(moves, name) == [name] }

  claim names.flat_map(name => heirs(moves, name)) == names

  if names.size > 0 { unmoved_names_stay(names[..names.size - 1], moves) }
}
