// The interview's follow-ups. There's one for each fork that a feature of the reader's runs into.
import ./edits
import ./history { Fork, Release }
import ./lines { Line }

pub data Question { version: Text, fork: Fork, why: Text }

// `ahead` is the releases that she's about to pass. An answer can lead to a branch that forks
// again, so the list grows as `chosen` does.
pub fn to_ask(file: [Line], ahead: [Release], chosen: [Text]) -> List<Question> {
  var questions = List<Question>(), current: List<Line> = copy file
  for release in ahead {
    for note in release.notes {
      if note.change is :fork(fork) and lines.mentions(current, fork.feature) {
        questions.push(Question { version: release.version, fork, why: note.why })
      }

      current = edits.apply(current, [note.change.as_edit(chosen)])
    }
  }

  questions
}

pub fn Question.is_answered(self, chosen: [Text]) -> Bool {
  @fork.branches.any(branch => chosen.has(branch.name))
}
