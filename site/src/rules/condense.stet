// Turns a long run of edits into the few that one file needs.
import ./edits { Edit, Move, edited, edited_in_turn, heirs, heirs_in_turn }
import ./lines { Line, times_named }

part condense_proofs

// Whether `move` takes a name that's in the file straight to where `history` leaves it, and that's
// somewhere new.
pub spec fn is_needed(move: Move, file: [Line], history: [Edit]) -> Bool {
  file.any(line => line.name == move.from)
    and move.to == heirs_in_turn(history, move.from)
    and move.to != [move.from]
}

pub spec fn is_moved(name: Text, steps: [Edit]) -> Bool {
  any step in steps { step.moves.any(move => move.from == name) }
}

// After each step, no name is on more lines than it is at the start or at the `end`. So a step only
// gives two lines one name if they began that way, or the long way leaves them so.
pub spec fn never_clashes(file: [Line], steps: [Edit], end: [Line]) -> Bool {
  every done in 0..steps.size + 1 {
    has_no_new_clash(edited_in_turn(file, steps[..done]), file, end)
  }
}

spec fn has_no_new_clash(file: [Line], start: [Line], end: [Line]) -> Bool {
  every name: Text {
    times_named(file, name) <= max(times_named(start, name), times_named(end, name))
  }
}

pub fn condense(file: [Line], history: [Edit]) -> List<Edit> {
  // The steps, made one after another, give exactly the file that the whole history does.
  claim edited_in_turn(file, result) == edited_in_turn(file, history)

  // A name that ends up where it began has no step.
  claim every step in result {
    every move in step.moves { is_needed(move, file, history) }
  }

  // Every other name in the file has one.
  claim every line in file {
    heirs_in_turn(history, line.name) == [line.name] or is_moved(line.name, result)
  }

  claim never_clashes(file, result, edited_in_turn(file, history))

  var steps = List<Edit>(), waiting = net_moves(file, history)
  proof same_names_same_file(file, history, waiting)

  while not waiting.is_empty() {
    invariant edited(edited_in_turn(file, steps), waiting) == edited_in_turn(file, history)
    invariant every move in waiting { is_needed(move, file, history) }
    invariant every line in file {
      heirs_in_turn(history, line.name) == [line.name]
        or is_moved(line.name, steps)
        or waiting.any(move => move.from == line.name)
    }

    invariant never_clashes(file, steps, edited_in_turn(file, history))

    names = next_names(waiting)
    next = waiting.filter(move => names.has(move.from))
    later = waiting.filter(move => not names.has(move.from))
    proof free_moves_can_go_first(edited_in_turn(file, steps), waiting, names, next, later)
    prove steps[..steps.size] == steps
    prove has_no_new_clash(
      edited_in_turn(file, steps[..steps.size]),
      file,
      edited_in_turn(file, history),
    )
    proof free_moves_make_no_clash(edited_in_turn(file, steps), next, later, file)
    steps.push(Edit { moves: next })
    waiting = later
  }

  steps
}

// A move for each name in the file that the history leaves changed.
fn net_moves(file: [Line], history: [Edit]) -> List<Move> {
  claim every line in file {
    heirs(result, line.name) == heirs_in_turn(history, line.name)
  }

  claim every move in result { is_needed(move, file, history) }

  file
    .map(line => Move { from: line.name, to: edits.follow(history, line.name) })
    .filter(move => move.to != [move.from])
}

// A reader makes one change at a time, so a name has to be free before another line takes it.
spec fn are_free(next: [Move], later: [Move]) -> Bool {
  every move in next {
    every other in later { not move.to.has(other.from) }
  }
}

// The names to change next. That's just one, unless they all wait for each other, as in a swap.
// Then it's the first, with only those that it's waiting for.
fn next_names(waiting: [Move]) -> Set<Text> {
  require not waiting.is_empty()

  claim every move in waiting {
    every other in waiting {
      if result.has(move.from) and move.to.has(other.from) { result.has(other.from) }
    }
  }

  held = Set.of(waiting.map(move => move.from))
  free = waiting.find_where(move => move.to.all(name => name == move.from or not held.has(name)))
  var names = Set.of([waiting[free else 0].from])
  while awaited_by(names, waiting, held) is some(name) { names.add(name) }

  names
}

// A name that one of the `names` is to take, and that's `held` by a line that isn't among them.
fn awaited_by(names: Set<Text>, waiting: [Move], held: Set<Text>) -> Text? {
  claim if result is none {
    every move in waiting {
      every name in move.to {
        if names.has(move.from) and held.has(name) { names.has(name) }
      }
    }
  }

  for move in waiting {
    if not names.has(move.from) { continue }
    if move.to.first_where(it => held.has(it) and not names.has(it)) is some(name) { return name }
  }

  none
}
