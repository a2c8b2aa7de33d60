// A product's releases and their change notes.
import ./edits { Edit, Move, moving }

pub data Feature { key name: Text, about: Text }

// A setting with no `feature` is one that every installation has.
pub data Setting { key name: Text, about: Text, default: Text, feature: Text? = none }

// One of the settings that a split makes. It starts with the value and the default of the whole.
pub data Part { name: Text, about: Text }

// A feature that became several. Only the reader knows which of them she needs.
pub data Fork { feature: Text, question: Text, branches: List<Branch> }

// `takes` has the old and the new name of each setting that goes on in this branch.
pub data Branch { key name: Text, about: Text, takes: List<(Text, Text)> }

pub type Change =
  | new_feature(Feature)
  | new_setting(Setting)
  | rename(from: Text, to: Text)
  | split(from: Text, parts: List<Part>)
  | fork(Fork)
  | remove(names: List<Text>)
  | new_default(name: Text, value: Text)

pub data Note { change: Change, why: Text }

// A command that only this release can run, so that nobody can skip it. If there's a `feature`,
// that goes only for those who use it.
pub data Stopover { command: Text, why: Text, feature: Text? = none }

pub data Release {
  key version: Text,
  date: Text,
  headline: Text,
  stopover: Stopover? = none,
  notes: List<Note>,
}

// What a change does to a settings file. `chosen` names the branches that the reader needs.
pub fn Change.as_edit(self, chosen: [Text]) -> Edit {
  match self {
    :rename(from, to) => moving(from, [to])
    :split(from, parts) => moving(from, parts.map(it => it.name))
    :fork(fork) => fork.as_edit(chosen)
    :remove(names) => Edit { moves: names.map(from => Move { from, to: [] }) }
    :new_feature(_) | :new_setting(_) | :new_default(_, _) => Edit { moves: [] }
  }
}

// A setting that none of the chosen branches takes is removed.
fn Fork.as_edit(self, chosen: [Text]) -> Edit {
  var heirs = Map<Text, List<Text>>()
  for branch in @branches {
    for (from, to) in [(@feature, branch.name)] + branch.takes {
      edit names = heirs.get_or_insert(from, [])
      if chosen.has(branch.name) { names.push(to) }
    }
  }

  Edit { moves: heirs.map((from, to) => Move { from, to }) }
}

pub fn Change.touches(self, name: Str) -> Bool {
  if self is :new_default(changed, _) { return changed == name }
  @as_edit([]).moves.any(move => move.from == name)
}
