// The interview's follow-ups. There's one for each fork that a feature of the reader's runs into.
import ./edits { Move, edited, heirs }
import ./history { Change, Fork, Note, Release, becomes, becomes_in_turn }
import ./lines { Line }

part questions_proofs

pub data Question { version: Text, fork: Fork, why: Text }

// Whether her file has this name once the `passed` notes have been applied, with her answers.
spec fn uses_by_then(file: [Line], passed: [Note], chosen: [Text], name: Text) -> Bool {
  any line in file { becomes_in_turn(passed, chosen, line.name).has(name) }
}

// The notes that come before the one at `place` in the release at `at`.
spec fn notes_before(ahead: [Release], at: Int, place: Int) -> [Note] {
  require 0 <= at < ahead.size and 0 <= place <= ahead[at].notes.size

  ahead[..at].flat_map(it => it.notes) + ahead[at].notes[..place]
}

// A note calls for a question if it forks a feature that she uses when she gets there.
spec fn called_for(
  file: [Line],
  ahead: [Release],
  chosen: [Text],
  at: Int,
  place: Int,
) -> [Question] {
  release = ahead.get(at) else return []
  note = release.notes.get(place) else return []
  :fork(fork) = note.change else return []
  if not uses_by_then(file, notes_before(ahead, at, place), chosen, fork.feature) { return [] }
  [Question { version: release.version, fork, why: note.why }]
}

spec fn called_for_in(file: [Line], ahead: [Release], chosen: [Text], at: Int) -> [Question] {
  release = ahead.get(at) else return []
  range_list(0, release.notes.size).flat_map(place => called_for(file, ahead, chosen, at, place))
}

// `ahead` is the releases that she's about to pass. An answer can lead to a branch that forks
// again, so the list grows as `chosen` does.
pub fn to_ask(file: [Line], ahead: [Release], chosen: [Text]) -> List<Question> {
  // Each fork that she runs into is asked about once, in order, and nothing else is.
  claim result == range_list(0, ahead.size).flat_map(at => called_for_in(file, ahead, chosen, at))

  var questions = List<Question>(), current: List<Line> = copy file
  for at, release in ahead {
    // `current` is her file as this release begins.
    invariant has_her_names(current, file, ahead[..at].flat_map(it => it.notes), chosen)

    spec earlier = questions
    for place, note in release.notes {
      invariant questions
        == earlier + range_list(0, place).flat_map(it => called_for(file, ahead, chosen, at, it))
      invariant has_her_names(current, file, notes_before(ahead, at, place), chosen)

      spec passed = notes_before(ahead, at, place)
      proof mentions_what_she_uses(current, file, passed, chosen, note.change)
      if note.change is :fork(fork) and lines.mentions(current, fork.feature) {
        questions.push(Question { version: release.version, fork, why: note.why })
      }

      next = note.change.as_edit(chosen)
      proof names_pass_a_note(current, file, passed, chosen, note, next.moves)
      current = edits.apply(current, [next])
    }
  }

  questions
}

pub fn Question.is_answered(self, chosen: [Text]) -> Bool {
  claim result == any branch in @fork.branches { chosen.has(branch.name) }

  // Once she has answered, the fork can't leave her without the feature.
  claim if result { not becomes(:fork(@fork), chosen, @fork.feature).is_empty() }

  @fork.branches.any(branch => chosen.has(branch.name))
}
