// A product's releases and their change notes.
import ./edits { Edit, Move, heirs, heirs_in_turn, moving }

pub data Feature { key name: Text, about: Text }

// A setting with no `feature` is one that every installation has.
pub data Setting { key name: Text, about: Text, default: Text, feature: Text? = none }

// One of the settings that a split makes. It starts with the value and the default of the whole.
pub data Part { name: Text, about: Text }

// A feature that became several. Only the reader knows which of them she needs.
pub data Fork { feature: Text, question: Text, branches: List<Branch> }

// `takes` has the old and the new name of each setting that goes on in this branch.
pub data Branch { key name: Text, about: Text, takes: List<(Text, Text)> }

pub type Change =
  | new_feature(Feature)
  | new_setting(Setting)
  | rename(from: Text, to: Text)
  | split(from: Text, parts: List<Part>)
  | fork(Fork)
  | remove(names: List<Text>)
  | new_default(name: Text, value: Text)

pub data Note { change: Change, why: Text }

// A command that only this release can run, so that nobody can skip it. If there's a `feature`,
// that goes only for those who use it.
pub data Stopover { command: Text, why: Text, feature: Text? = none }

// A release that was taken down is `withdrawn`, with a reason that may be empty. Its notes still
// apply, since later releases have its changes.
pub data Release {
  key version: Text,
  date: Text,
  headline: Text,
  stopover: Stopover? = none,
  withdrawn: Text? = none,
  notes: List<Note>,
}

pub fn Release.is_withdrawn(self) -> Bool { @withdrawn is not none }

// Its releases go oldest first.
pub data Product { name: Text, file_name: Text, releases: List<Release> }

pub fn Product.can_want(self, at: Size) -> Bool {
  at < @releases.size and not @releases[at].is_withdrawn()
}

pub fn Product.can_have(self, at: Size) -> Bool {
  claim result == any later in at + 1..@releases.size { @can_want(later) }

  at < @releases.size and @releases[at + 1..].any(it => not it.is_withdrawn())
}

// The position of the latest release that isn't withdrawn.
pub fn Product.latest(self) -> Size {
  require @can_have(0)

  claim result > 0 and @can_want(result)
  claim every later in result + 1..@releases.size { @releases[later].is_withdrawn() }

  @releases.find_last_where(it => not it.is_withdrawn()) else panic("there's one to want")
}

// These say what the notes mean, without using the edits that are made from them. `chosen` names
// the branches that the reader needs.

pub spec fn is_about(change: Change, name: Text) -> Bool {
  match change {
    :rename(from, _) | :split(from, _) | :new_default(from, _) => name == from
    :fork(fork) => fork.branches.any(branch => not names_in(branch, fork, name).is_empty())
    :remove(names) => names.has(name)
    :new_feature(_) | :new_setting(_) => false
  }
}

pub spec fn becomes(change: Change, chosen: [Text], name: Text) -> [Text] {
  if not is_about(change, name) { return [name] }
  match change {
    :rename(_, to) => [to]
    :split(_, parts) => parts.map(it => it.name)
    :fork(fork) => names_in_chosen(fork.branches, fork, chosen, name)
    :remove(_) => []
    else => [name]
  }
}

pub spec fn becomes_in_turn(notes: [Note], chosen: [Text], name: Text) -> [Text] {
  last = notes.last() else return [name]
  becomes_in_turn(notes[..notes.size - 1], chosen, name)
    .flat_map(it => becomes(last.change, chosen, it))
}

// Whether there's an edit for each note, which does what that note says.
pub spec fn follows_notes(history: [Edit], notes: [Note], chosen: [Text]) -> Bool {
  history.size == notes.size and every i, note in notes {
    every name: Text {
      heirs(history[i].moves, name) == becomes(note.change, chosen, name)
    }
  }
}

spec fn names_in_chosen(branches: [Branch], fork: Fork, chosen: [Text], name: Text) -> [Text] {
  branches.filter(it => chosen.has(it.name)).flat_map(branch => names_in(branch, fork, name))
}

// What a branch calls the feature that forked, or one of its settings.
spec fn names_in(branch: Branch, fork: Fork, name: Text) -> [Text] {
  paired_with([(fork.feature, branch.name)] + branch.takes, name)
}

spec fn paired_with(pairs: [(Text, Text)], name: Text) -> [Text] {
  pairs.filter(it => it.0 == name).map(it => it.1)
}

// What a change does to a settings file.
pub fn Change.as_edit(self, chosen: [Text]) -> Edit {
  claim every name: Text { heirs(result.moves, name) == becomes(self, chosen, name) }

  match self {
    :rename(from, to) => moving(from, [to])
    :split(from, parts) => moving(from, parts.map(it => it.name))
    :fork(fork) => fork.as_edit(chosen)
    :remove(names) => Edit { moves: names.map(from => Move { from, to: [] }) }
    :new_feature(_) | :new_setting(_) | :new_default(_, _) => Edit { moves: [] }
  }
}

// A setting that none of the chosen branches takes is removed.
fn Fork.as_edit(self, chosen: [Text]) -> Edit {
  claim every name: Text {
    result.moves.any(it => it.from == name) == is_about(:fork(self), name)
  }

  claim every move in result.moves {
    move.to == names_in_chosen(@branches, self, chosen, move.from)
  }

  var new_names = Map<Text, List<Text>>()
  for i, branch in @branches {
    invariant every name: Text {
      new_names.has(name) == @branches[..i].any(it => not names_in(it, self, name).is_empty())
    }

    invariant every name: Text {
      (new_names.get(name) else []) == names_in_chosen(@branches[..i], self, chosen, name)
    }

    pairs = [(@feature, branch.name)] + branch.takes
    for j, (from, to) in pairs {
      invariant every name: Text {
        new_names.has(name)
          == (@branches[..i].any(it => not names_in(it, self, name).is_empty())
            or not paired_with(pairs[..j], name).is_empty())
      }

      invariant every name: Text {
        (new_names.get(name) else [])
          == names_in_chosen(@branches[..i], self, chosen, name)
            + if chosen.has(branch.name) { paired_with(pairs[..j], name) } else { [] }
      }

      edit names = new_names.get_or_insert(from, [])
      if chosen.has(branch.name) { names.push(to) }
    }
  }

  Edit { moves: new_names.map((from, to) => Move { from, to }) }
}

pub fn Change.branch_names(self) -> List<Text> {
  if self is :fork(fork) { fork.branches.map(it => it.name) } else { [] }
}

pub fn every_branch(releases: [Release]) -> List<Text> {
  releases.flat_map(release => release.notes.flat_map(note => note.change.branch_names()))
}

pub fn Change.touches(self, name: Str) -> Bool {
  claim result == is_about(self, name)

  match self {
    :rename(from, _) | :split(from, _) | :new_default(from, _) => from == name
    :fork(fork) =>
      fork.branches.any(it => name == fork.feature or it.takes.any(pair => pair.0 == name))
    :remove(names) => names.any(it => it == name)
    :new_feature(_) | :new_setting(_) => false
  }
}

// A name ends up in the same place whether it's followed through the notes or through their edits.
pub proof fn edits_follow_notes(history: [Edit], notes: [Note], chosen: [Text]) {
  require follows_notes(history, notes, chosen)

  claim every name: Text {
    heirs_in_turn(history, name) == becomes_in_turn(notes, chosen, name)
  }

  if notes.size > 0 {
    edits_follow_notes(history[..notes.size - 1], notes[..notes.size - 1], chosen)
  }
}
