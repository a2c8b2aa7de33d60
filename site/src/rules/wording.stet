// Puts a planned upgrade into words. In these sentences, `backticks` mark code.
import ./defaults { ChangedDefault }
import ./edits { Edit, edited }
import ./guide { Leg, keeps_the_rules, stops_rightly }
import ./history { Product, Release }
import ./lines { Line }
import ./phrases { as_code, as_sentence, code_list, in_turn, in_words }
import ./reasons { Reason }
import ./stations { Station, edits_between, is_required }
import ./trail { Dated, Heir, heirs_of, notes_between, trail_of }
import ./warnings

pub const temporary_mark = "Only for the stopover. You'll undo it later."

pub type Task =
  | install
  | change(is_temporary: Bool)
  | review(default: ChangedDefault, is_kept: Bool)
  | run

// `sources` is the releases whose notes it stands for. `removed` and `added` are lines of her file.
pub data Instruction {
  key title: Text,
  task: Task,
  reason: Reason,
  warnings: List<Text> = [],
  sources: List<Text> = [],
  removed: List<Text> = [],
  added: List<Text> = [],
}

// `file_warnings` stand beside her new file, so only the last chapter has any.
pub data Chapter {
  key title: Text,
  leg: Leg,
  is_stopover: Bool,
  instructions: List<Instruction>,
  remarks: List<Text>,
  file_warnings: List<Text>,
}

// A chapter has her install the release, make each step, review each raised default and then run
// the release's command if she has to. It has those in that order, and nothing else.
pub spec fn words_its_leg(chapter: Chapter, stations: [Station], product: Product) -> Bool {
  (leg, said) = (chapter.leg, chapter.instructions)
  station = stations.get(leg.to) else return false
  release = product.releases.get(leg.to) else return false
  first_review = 1 + leg.steps.size
  command_at = first_review + leg.raised.size
  has_command = is_required(station, leg.after)

  said.size == command_at + (if has_command { 1 } else { 0 })
    and said[0].task == :install
    and said[0].title == "Install {product.name} {release.version}"
    and warns_of_withdrawals(said[0].warnings, leg, product.releases)
    and (every i, step in leg.steps { words_step(said[1 + i], step, leg.before) })
    and (every i, it in leg.raised { words_default(said[first_review + i], it, leg.kept_lines) })
    and (if has_command { words_command(said[command_at], station) })
}

// An install warns of each withdrawn release that she leaves or passes over, oldest first, with its
// reason, and of nothing else.
spec fn warns_of_withdrawals(said: [Text], leg: Leg, releases: [Release]) -> Bool {
  if not (leg.from < leg.to < releases.size) { return false }
  had = releases[leg.from]
  passed = releases[leg.from + 1..leg.to].filter(it => it.withdrawn is not none)
  first = if had.withdrawn is none { 0 } else { 1 }

  said.size == first + passed.size
    and (if first == 1 { words_withdrawal(said[0], "You have", had) })
    and every i, it in passed { words_withdrawal(said[first + i], "Don't install", it) }
}

spec fn words_withdrawal(said: Text, opening: Str, release: Release) -> Bool {
  why = release.withdrawn else return false
  if why.is_empty() {
    return said == "{opening} {release.version}, which was withdrawn."
  }

  said == "{opening} {release.version}, which was withdrawn. {why}"
}

// It names the step, and shows the lines that the step touches and what they become.
spec fn words_step(said: Instruction, step: Edit, file: [Line]) -> Bool {
  touched = file.filter(line => step.moves.any(move => move.from == line.name))
  said.task is :change(_)
    and is_title_of(said.title, step)
    and shows(said.removed, touched)
    and shows(said.added, edited(touched, step.moves))
}

spec fn is_title_of(title: Str, step: Edit) -> Bool {
  [move] = step.moves else return title == "Swap {code_list(step.moves.map(it => it.from))}"
  if move.to.has(move.from) {
    return title == "Copy `{move.from}` to {code_list(move.to.filter(it => it != move.from))}"
  }

  match move.to {
    [] => title == "Remove `{move.from}`"
    [to] => title == "Rename `{move.from}` to `{to}`"
    else => title == "Split `{move.from}` into {code_list(move.to)}"
  }
}

// It gives both values. Its switch is on, and it shows a line, exactly if the leg adds that line.
spec fn words_default(said: Instruction, default: ChangedDefault, kept_lines: [Line]) -> Bool {
  (was, now) = (default.was, default.now)
  said.title == "`{now.name}` now defaults to `{now.default}`, not `{was.default}`"
    and said.task == :review(default, kept_lines.any(line => line.name == now.name))
    and said.removed.is_empty()
    and shows(said.added, kept_lines.filter(line => line.name == now.name))
}

spec fn words_command(said: Instruction, station: Station) -> Bool {
  station.stopover is some(stopover)
    and said.task == :run
    and said.title == "Run `{stopover.command}`"
}

spec fn shows(texts: [Text], file: [Line]) -> Bool {
  texts.size == file.size
    and every i, line in file { texts[i] == "{line.lead}{line.name}{line.rest}" }
}

pub fn write_chapters(
  legs: [Leg],
  stations: [Station],
  product: Product,
  chosen: [Text],
) -> List<Chapter> {
  claim result.size == legs.size
  claim every i, chapter in result {
    chapter.leg == legs[i] and words_its_leg(chapter, stations, product)
  }

  claim every chapter in result {
    chapter.is_stopover == (chapter.leg.to < legs[legs.size - 1].to)
  }

  legs.map(leg => write_chapter(leg, legs, stations, product, chosen))
}

// Wherever the planner makes her stop short of `want`, the chapter ends with that release's
// command.
pub proof fn no_stopover_lacks_its_command(
  chapter: Chapter,
  stations: [Station],
  product: Product,
  want: Size,
) {
  require keeps_the_rules(chapter.leg, stations) and stops_rightly(chapter.leg, stations, want)
  require words_its_leg(chapter, stations, product) and chapter.leg.to < want

  claim chapter.instructions.last() is some(last) and words_command(last, stations[chapter.leg.to])
}

fn write_chapter(
  leg: Leg,
  legs: [Leg],
  stations: [Station],
  product: Product,
  chosen: [Text],
) -> Chapter {
  require not legs.is_empty()

  claim result.leg == leg and words_its_leg(result, stations, product)
  claim result.is_stopover == (leg.to < legs[legs.size - 1].to)

  (releases, want) = (product.releases, legs[legs.size - 1].to)
  (version, is_stopover) = (releases[leg.to].version, leg.to < want)
  title = if is_stopover { "Stop over at {version}" } else { "Arrive at {version}" }
  notes = notes_between(releases, leg.from, leg.to)
  heirs = leg.relied.flat_map(it => heirs_of(it.setting, it.since, notes, chosen))
  whole_way = edits_between(stations, leg.from, want)
  changes = file_changes(leg, notes, whole_way, stations[leg.to], releases, chosen)
  work = changes + leg.raised.map(it => review(it, leg, heirs, releases))
  reminder = if leg.from == legs[0].from {
    reminder_of_command(leg, stations[leg.from], releases[leg.from].version)
  } else {
    none
  }

  first = install(leg, product, reminder, has_work: not work.is_empty())
  instructions = [first] + work + commands(leg, stations[leg.to])
  remarks = undone_defaults(heirs)
  file_warnings = if is_stopover { [] } else { warnings.for_file(legs, stations) }

  Chapter { title, leg, is_stopover, instructions, remarks, file_warnings }
}

// An instruction that comes to ask for something else gets another id, and so loses its tick.
pub fn Chapter.id_of(self, instruction: Instruction) -> Text {
  "{@leg.to} {instruction.title} {instruction.added.join(" ")}"
}

// She may have installed the release that she has without running its command, and this is her last
// chance to.
fn reminder_of_command(leg: Leg, station: Station, version: Str) -> Text? {
  stopover = try station.stopover
  if not station.must_stop(leg.before) { return none }
  reminder = "If you upgraded to {version} and haven't run `{stopover.command}`, do that first."
  in_turn(reminder, as_sentence(stopover.why))
}

fn install(leg: Leg, product: Product, reminder: Text?, has_work: Bool) -> Instruction {
  (had, passed) = (product.releases[leg.from], product.releases[leg.from + 1..leg.to])
  skipped = passed.filter(it => not it.is_withdrawn()).map(it => it.version)
  var advice = List<Text>()
  if reminder is some(text) { advice.push(text) }
  if not skipped.is_empty() { advice.push("You can skip {in_words(skipped)}.") }
  if has_work { advice.push("Don't start it until your settings are ready.") }
  Instruction {
    title: "Install {product.name} {product.releases[leg.to].version}",
    task: :install,
    reason: Reason(advice.join(" ")),
    warnings: withdrawals("You have", [had]) + withdrawals("Don't install", passed),
  }
}

// A sentence for each of the `releases` that was withdrawn, followed by its reason.
pub fn withdrawals(opening: Str, releases: [Release]) -> List<Text> {
  releases.filter(it => it.is_withdrawn()).map(it => {
    sentence = "{opening} {it.version}, which was withdrawn."
    if it.withdrawn is some(why) and not why.is_empty() { "{sentence} {why}" } else { sentence }
  })
}

// `notes` are the leg's, and `whole_way` goes from its start to the release that she wants.
fn file_changes(
  leg: Leg,
  notes: [Dated],
  whole_way: [Edit],
  station: Station,
  releases: [Release],
  chosen: [Text],
) -> List<Instruction> {
  claim result.size == leg.steps.size
  claim every i, step in leg.steps { words_step(result[i], step, leg.before) }

  name_notes = notes.filter(it => it.note.change is not :new_default(_, _))
  leg.steps.map(step => {
    names = step.moves.map(move => move.from)
    trail = trail_of(names, name_notes, chosen)
    touched = leg.before.filter(line => step.moves.any(move => move.from == line.name))
    Instruction {
      title: step_title(step),
      task: :change(names.all(name => edits.follow(whole_way, name) == [name])),
      reason: Reason.of_step(names, trail, chosen, leg.after),
      warnings: warnings.for_moves(step.moves, station),
      sources: Set.of(trail.map(it => releases[it.at].version)).keys(),
      removed: touched.map(line => line.text()),
      added: edits.apply(touched, [step]).map(line => line.text()),
    }
  })
}

fn step_title(step: Edit) -> Text {
  claim is_title_of(result, step)

  [move] = step.moves else return "Swap {as_code(step.moves.map(it => it.from))}"
  others = as_code(move.to.filter(name => name != move.from))
  if move.to.has(move.from) { return "Copy `{move.from}` to {others}" }
  match move.to.size {
    0 => "Remove `{move.from}`"
    1 => "Rename `{move.from}` to {others}"
    else => "Split `{move.from}` into {others}"
  }
}

fn review(default: ChangedDefault, leg: Leg, heirs: [Heir], releases: [Release]) -> Instruction {
  claim words_default(result, default, leg.kept_lines)

  (was, now) = (default.was, default.now)
  cause = heirs.first_where(it => it.name == now.name)?.cause
    else panic("a changed default comes from a note")
  knew_another_name = default.since == leg.from and was.name != now.name
  old_name = if knew_another_name { "You knew this as `{was.name}`." } else { "" }
  added = leg.kept_lines.filter(line => line.name == now.name).map(line => line.text())
  Instruction {
    title: "`{now.name}` now defaults to `{now.default}`, not `{was.default}`",
    task: :review(default, not added.is_empty()),
    reason: Reason(in_turn(cause.note.why, old_name)),
    sources: [releases[cause.at].version],
    added,
  }
}

fn commands(leg: Leg, station: Station) -> List<Instruction> {
  stopover = station.stopover else return []
  if not station.must_stop(leg.after) { return [] }
  [Instruction { title: "Run `{stopover.command}`", task: :run, reason: Reason(stopover.why) }]
}

// A default that changed and changed back needs no step, but she's still told if she relies on it.
fn undone_defaults(heirs: [Heir]) -> List<Text> {
  heirs
    .filter(it => it.cause is not none and it.default == it.first_default)
    .map(it => "The default of `{it.name}` changed on the way, but is `{it.default}` again.")
}
