// Puts a planned upgrade into words. In these sentences, `backticks` mark code.
import ./defaults { ChangedDefault }
import ./edits { Edit }
import ./godwit { releases }
import ./guide { Leg }
import ./phrases { as_code, in_words }
import ./stations { Station }
import ./trail { Dated, notes_between, trail_of }
import ./verdicts { Judged, judge }

pub type Task =
  | install
  | change(is_temporary: Bool)
  | review(default: ChangedDefault, is_kept: Bool)
  | run

// `sources` is the releases whose notes it stands for. `removed` and `added` are lines of her file.
pub data Instruction {
  key title: Text,
  task: Task,
  reason: Text,
  sources: List<Text> = [],
  removed: List<Text> = [],
  added: List<Text> = [],
}

pub data Chapter {
  key title: Text,
  leg: Leg,
  is_stopover: Bool,
  instructions: List<Instruction>,
  remarks: List<Text>,
}

pub fn write_chapters(legs: [Leg], stations: [Station], chosen: [Text]) -> List<Chapter> {
  want = legs.last()?.to else return []
  legs.map(leg => {
    (version, is_stopover) = (releases[leg.to].version, leg.to < want)
    title = if is_stopover { "Stop over at {version}" } else { "Arrive at {version}" }
    work = file_changes(leg, want, chosen) + leg.raised.map(it => review(it, leg, chosen))
    instructions =
      [install(leg, has_work: not work.is_empty())] + work + commands(leg, stations[leg.to])
    Chapter { title, leg, is_stopover, instructions, remarks: undone_defaults(judge(leg, chosen)) }
  })
}

// An instruction that comes to ask for something else gets another id, and so loses its tick.
pub fn Chapter.id_of(self, instruction: Instruction) -> Text {
  "{@leg.to} {instruction.title} {instruction.added.join(" ")}"
}

fn install(leg: Leg, has_work: Bool) -> Instruction {
  skipped = releases[leg.from + 1..leg.to].map(it => it.version)
  var advice = List<Text>()
  if not skipped.is_empty() { advice.push("You can skip {in_words(skipped)}.") }
  if has_work { advice.push("Don't start it until your settings are ready.") }
  Instruction {
    title: "Install Godwit {releases[leg.to].version}",
    task: :install,
    reason: advice.join(" "),
  }
}

fn file_changes(leg: Leg, want: Size, chosen: [Text]) -> List<Instruction> {
  notes =
    notes_between(releases, leg.from, leg.to).filter(it => it.note.change is not :new_default(_, _))
  whole_way = notes_between(releases, leg.from, want).map(it => it.note.change.as_edit(chosen))
  leg.steps.map(step => {
    names = step.moves.map(move => move.from)
    trail = names.flat_map(name => trail_of(name, notes, chosen)).sorted_by(it => it.at)
    touched = leg.before.filter(line => names.has(line.name))
    Instruction {
      title: step_title(step),
      task: :change(names.all(name => edits.follow(whole_way, name) == [name])),
      reason: if names.size > 1 {
        "They've traded names, so change them together."
      } else {
        step_reason(trail, chosen)
      },
      sources: trail.map(it => releases[it.at].version),
      removed: touched.map(line => line.text()),
      added: edits.apply(touched, [step]).map(line => line.text()),
    }
  })
}

fn step_title(step: Edit) -> Text {
  [move] = step.moves else return "Swap {as_code(step.moves.map(it => it.from))}"
  others = as_code(move.to.filter(name => name != move.from))
  if move.to.has(move.from) { return "Copy `{move.from}` to {others}" }
  match move.to.size {
    0 => "Remove `{move.from}`"
    1 => "Rename `{move.from}` to {others}"
    else => "Split `{move.from}` into {others}"
  }
}

fn step_reason(trail: [Dated], chosen: [Text]) -> Text {
  last = trail.last() else panic("a step comes from at least one note")
  :fork(fork) = last.note.change else return last.note.why
  taken = fork.branches.map(it => it.name).filter(name => chosen.has(name))
  "`{fork.feature}` forked, and you chose {as_code(taken)}."
}

fn review(default: ChangedDefault, leg: Leg, chosen: [Text]) -> Instruction {
  (was, now) = (default.was, default.now)
  trail = trail_of(was.name, notes_between(releases, default.since, leg.to), chosen)
  cause = trail.last_where(it => it.note.change is :new_default(_, value) and value == now.default)
    else panic("a changed default comes from a note")
  knew_another_name = default.since == leg.from and was.name != now.name
  old_name = if knew_another_name { " You knew this as `{was.name}`." } else { "" }
  added = leg.kept.filter(line => line.name == now.name).map(line => line.text())
  Instruction {
    title: "`{now.name}` now defaults to `{now.default}`, not `{was.default}`",
    task: :review(default, not added.is_empty()),
    reason: cause.note.why + old_name,
    sources: [releases[cause.at].version],
    added,
  }
}

fn commands(leg: Leg, station: Station) -> List<Instruction> {
  stopover = station.stopover else return []
  if not station.must_stop(leg.after) { return [] }
  [Instruction { title: "Run `{stopover.command}`", task: :run, reason: stopover.why }]
}

// A default that changed and changed back needs no step, but she's still told if she relies on it.
fn undone_defaults(judged: [Judged]) -> List<Text> {
  var restored = Map<Text, Text>()
  for it in judged {
    if it.verdict == :undone and it.dated.note.change is :new_default(name, value) {
      restored[name] = value
    }
  }

  restored.map(
    (name, value) => "The default of `{name}` changed on the way, but is `{value}` again."
  )
}
