// Follows one name through the change notes, to say where a step came from.
import ./history { Note, Release }

// A note, with the position of its release.
pub data Dated { at: Size, note: Note }

// The notes of the releases after `from`, up to and including `to`.
pub fn notes_between(releases: [Release], from: Size, to: Size) -> List<Dated> {
  var notes = List<Dated>()
  for at in from + 1..=to {
    notes.append(releases[at].notes.map(note => Dated { at, note }))
  }

  notes
}

// The notes that move `name` or change its default, whatever it's called by then.
pub fn trail_of(name: Text, notes: [Dated], chosen: [Text]) -> List<Dated> {
  var names: List<Text> = [name], trail = List<Dated>()
  for dated in notes {
    change = dated.note.change
    if names.any(it => change.touches(it)) { trail.push(dated) }
    moves = change.as_edit(chosen)
    names = names.flat_map(it => moves.follow(it))
  }

  trail
}
