// Follows one name through the change notes, to say where a step came from.
import ./edits { heirs }
import ./history { Change, Note, Release, Setting, becomes, becomes_in_turn, is_about }

// A note, with the position of its release.
pub data Dated { at: Size, note: Note }

// The notes of the releases after `from`, up to and including `to`.
pub spec fn dated_notes(releases: [Release], from: Int, to: Int) -> [Dated] {
  decreases to

  claim every it in result { from < it.at <= to }
  claim every later in 0..result.size {
    every earlier in 0..later { result[earlier].at <= result[later].at }
  }

  if not (0 <= from < to < releases.size) { return [] }
  dated_notes(releases, from, to - 1) + releases[to].notes.map(note => Dated { at: to, note })
}

pub spec fn notes_after(notes: [Dated], since: Int) -> [Note] {
  notes.filter(it => it.at > since).map(it => it.note)
}

// Whether the note at `place` is about something that was called `name` in the release at `since`.
pub spec fn concerns(notes: [Dated], place: Int, name: Text, since: Int, chosen: [Text]) -> Bool {
  dated = notes.get(place) else return false
  names = becomes_in_turn(notes_after(notes[..place], since), chosen, name)
  dated.at > since and names.any(it => is_about(dated.note.change, it))
}

pub fn notes_between(releases: [Release], from: Size, to: Size) -> List<Dated> {
  require from <= to < releases.size

  claim result == dated_notes(releases, from, to)

  var notes = List<Dated>()
  for at in from + 1..to + 1 {
    notes.append(releases[at].notes.map(note => Dated { at, note }))
  }

  notes
}

// The notes that move any of the `names` or change its default, whatever it's called by then.
pub fn trail_of(names: [Text], notes: [Dated], chosen: [Text]) -> List<Dated> {
  places = Set.of(names.flat_map(name => places_of(name, 0, notes, chosen)))
  places.keys().sorted().map(place => notes[place])
}

// `cause` is the last note that led to a name that's left, if any is. `removed` has each name that
// a `remove` took on the way, with its reason.
pub data Fate { cause: Note?, removed: List<(Text, Text)> }

// What a trail does to the lines with these `names`.
pub fn fate_of(names: [Text], trail: [Dated], chosen: [Text]) -> Fate {
  // Each name, with the place of the last note that led to it.
  var left: List<(Text, Size?)> = names.map(name => (name, none)), removed = List<(Text, Text)>()
  for place, dated in trail {
    change = dated.note.change
    if change is :remove(gone) {
      hers = gone.filter(name => left.any(it => it.0 == name))
      removed.append(hers.map(name => (name, dated.note.why)))
    }

    moves = change.as_edit(chosen)
    left = left.flat_map(((name, last)) => {
      moves.follow(name).map(heir => (heir, if change.touches(name) { some(place) } else { last }))
    })
  }

  Fate { cause: left.filter_map(it => it.1).max().map(place => trail[place].note), removed }
}

// What a setting has become, and the last note that gave it another default, if any did.
pub data Heir { name: Text, first_default: Text, default: Text, cause: Dated? = none }

// Follows a setting from the release at `since`. Once it has split, each part goes its own way.
pub fn heirs_of(setting: Setting, since: Size, notes: [Dated], chosen: [Text]) -> List<Heir> {
  var found: List<Heir> = [
    Heir { name: setting.name, first_default: setting.default, default: setting.default },
  ]
  for place in places_of(setting.name, since, notes, chosen) {
    dated = notes[place]
    if dated.note.change is :new_default(name, default) {
      for edit it in found {
        if it.name == name and it.default != default { it = Heir { ..it, default, cause: dated } }
      }
    } else {
      moves = dated.note.change.as_edit(chosen)
      found = found.flat_map(it => moves.follow(it.name).map(name => Heir { ..it, name }))
    }
  }

  found
}

// Where the notes of a trail are in `notes`, for a name that's followed from the release at
// `since`.
pub fn places_of(name: Text, since: Size, notes: [Dated], chosen: [Text]) -> List<Size> {
  claim every place: Size {
    result.has(place) == concerns(notes, place, name, since, chosen)
  }

  var names: List<Text> = [name], places = List<Size>()
  for place, dated in notes {
    invariant names == becomes_in_turn(notes_after(notes[..place], since), chosen, name)
    invariant every it: Size {
      places.has(it) == (it < place and concerns(notes, it, name, since, chosen))
    }

    if dated.at <= since { continue }
    change = dated.note.change
    prove notes_after(notes[..place + 1], since)
      == notes_after(notes[..place], since) + [dated.note]
    is_touched = names.any(it => change.touches(it))
    if is_touched { places.push(place) }
    if not is_touched or change is :new_default(_, _) {
      proof names_stay(names, change, chosen)
      continue
    }

    moves = change.as_edit(chosen)
    proof flat_map_same(
      names,
      it => heirs(moves.moves, it),
      names,
      it => becomes(change, chosen, it),
    )
    names = names.flat_map(it => moves.follow(it))
  }

  places
}

proof fn names_stay(names: [Text], change: Change, chosen: [Text]) {
  require every name in names { becomes(change, chosen, name) == [name] }

  claim names.flat_map(name => becomes(change, chosen, name)) == names

  if names.size > 0 { names_stay(names[..names.size - 1], change, chosen) }
}
