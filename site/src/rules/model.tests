// Compares whole guides with a slow model that installs every release. The model reads the notes
// for itself, so it also checks the unproved code that turns them into edits and catalogs. It's
// tried on Godwit's history and on made-up ones.
import sim
import ./catalog { Catalog }
import ./defaults { ChangedDefault }
import ./edits
import ./godwit
import ./guide
import ./helpers { whole_guide }
import ./history { Change, Fork, Note, Product, Release }
import ./interview { Interview, Span }
import ./lines { Line }
import ./made_up { made_up_product, made_up_text }
import ./markdown
import ./phrases { as_code, in_words }
import ./problems
import ./questions
import ./reading
import ./stations { Switch, is_consistent, stations_of }
import ./tracks
import ./verdicts { Verdict }
import ./wording

// Something that's in force. A default remembers the value that she relied on, which is the one in
// the last release that she ran, or the one that it arrived with since. `causes` is the notes that
// have changed it after that. A setting is `arriving` until the end of the release that brings it.
type Held =
  | feature
  | set(Text)
  | arriving(Text)
  | default(now: Text, relied: Text, causes: List<Note>)

type Machine { held: Map<Text, Held> = Map() }

fn Machine.pass_on(edit self, pairs: [(Text, Text)], gone: [Text]) {
  before = copy @held
  @held.retain((name, _) => not gone.has(name))
  for (from, to) in pairs {
    if before.get(from) is some(held) { @held[to] = held }
  }
}

fn Machine.install(edit self, release: Release, chosen: [Text]) {
  for note in release.notes { @follow(note, chosen) }
  @finish_release()
}

fn Machine.finish_release(edit self) {
  for name in @held.keys() {
    if copy @held[name] is :arriving(value) { @held[name] = :default(value, value, []) }
  }
}

fn Machine.follow(edit self, note: Note, chosen: [Text]) {
  match note.change {
    :new_feature(_) => {}
    :new_setting(added) => if added.feature.map(name => @held.has(name)) else true {
      @held[added.name] = :arriving(added.default)
    }
    :rename(from, to) => @pass_on([(from, to)], [from])
    :split(from, parts) => @pass_on(parts.map(it => (from, it.name)), [from])
    :remove(names) => @pass_on([], names)
    :new_default(name, value) => match copy @held.get(name) {
      some(:arriving(_)) => @held[name] = :arriving(value)
      some(:default(now, relied, causes)) if value != now =>
        @held[name] = :default(value, relied, causes + [note])
      else => {}
    }
    :fork(fork) => {
      taken = fork.branches.filter(it => chosen.has(it.name))
      gone = fork.branches.flat_map(branch => branch.takes.map(it => it.0)) + [fork.feature]
      @pass_on(taken.flat_map(it => it.takes + [(fork.feature, it.name)]), gone)
    }
  }
}

fn Machine.file(self) -> List<Line> {
  var file = List<Line>()
  for name, held in @held {
    if held is :feature { file.push(Line.feature(name)) }
    if held is :set(value) { file.push(Line.setting(name, value)) }
  }

  file.sorted_by(line => line.name[..])
}

// Runs the release that's installed, and lists the defaults that she'd notice had changed.
fn Machine.run(edit self) -> List<Text> {
  var surprises = List<Text>()
  for name in @held.keys() {
    :default(now, relied, _) = copy @held[name] else continue
    if relied != now { surprises.push("{name} {relied}>{now}") }
    @held[name] = :default(now, now, [])
  }

  surprises.sorted()
}

// Gives each setting whose default has changed under her the value that she relied on.
fn Machine.keep_old_defaults(edit self) {
  for name in @held.keys() {
    :default(now, relied, _) = copy @held[name] else continue
    if relied != now { @held[name] = :set(relied) }
  }
}

// A machine that has release `have`, with random features on and random settings set.
fn random_machine(releases: [Release], have: Size) -> Machine {
  var machine = Machine {}
  for note in releases[..have + 1].flat_map(it => it.notes) {
    machine.follow(note, random_answers(releases))
    if note.change is :new_feature(added) and Sim.below(2) == 0 {
      machine.held[added.name] = :feature
    }
  }

  machine.finish_release()
  for name in machine.held.keys() {
    if machine.held[name] != :feature and Sim.below(2) == 0 {
      machine.held[name] = :set("my {name}")
    }
  }

  _ = machine.run()
  machine
}

// At least one branch of each fork.
fn random_answers(releases: [Release]) -> List<Text> {
  var chosen = List<Text>()
  for note in releases.flat_map(it => it.notes) {
    :fork(fork) = note.change else continue
    sure = Sim.below(fork.branches.size)
    for i, branch in fork.branches {
      if i == sure or Sim.below(3) == 0 { chosen.push(branch.name) }
    }
  }

  chosen
}

// For each setting of each release, the switches that keep it at any value that's ever a default.
fn switches_of_each_setting(releases: [Release]) -> List<List<Switch>> {
  catalogs = Catalog.of_each(releases)
  values = Set.of(catalogs.flat_map(catalog => catalog.settings.map(it => it.default))).keys()
  var switches = List<List<Switch>>()
  for at, catalog in catalogs {
    for it in catalog.settings {
      switches.push(values.map(value => Switch { at, name: it.name, value }))
    }
  }

  switches
}

fn every_switch(releases: [Release]) -> List<Switch> {
  switches_of_each_setting(releases).flat_map(it => it)
}

fn random_switches(releases: [Release]) -> List<Switch> {
  switches_of_each_setting(releases).filter(_ => Sim.below(2) == 0).flat_map(it => it)
}

fn each_product() -> Product {
  if each(false, true) { made_up_product() } else { godwit.product }
}

fn span_for(releases: [Release], start: Size, distance: Size) -> (Size, Size) {
  latest = releases.size - 1
  have = start % latest
  (have, latest - distance % (latest - have))
}

test "a guide agrees with installing every release" (start: u8, distance: u8) {
  product = each_product()
  releases = product.releases
  (have, want) = span_for(releases, start, distance)
  chosen = random_answers(releases)
  var machine = random_machine(releases, have), file = machine.file()
  var legs = guide.plan(file, stations_of(releases, chosen, []), have, want)

  for at in have + 1..=want {
    machine.install(releases[at], chosen)
    is_stopover = releases[at].stopover is some(stopover)
      and (stopover.feature.map(name => machine.held.has(name)) else true)
    if at < want and not is_stopover { continue }

    leg = legs.remove(0)
    expect leg.to == at
    for step in leg.steps {
      file = edits.apply(file, [step])
      expect Set.of(file.map(line => line.name)).size == file.size
    }

    expect file.sorted_by(line => line.name[..]) == machine.file()
    expect leg.raised.map(it => "{it.now.name} {it.was.default}>{it.now.default}").sorted()
      == machine.run()
  }

  expect legs.is_empty()
}

test "she's asked about the forks that she runs into, and no other answer changes her guide" (
  start: u8,
  distance: u8,
) {
  product = each_product()
  releases = product.releases
  (have, want) = span_for(releases, start, distance)
  chosen = random_answers(releases)
  var machine = random_machine(releases, have), forks = List<Fork>()
  (file, ahead) = (machine.file(), releases[have + 1..want + 1])
  for note in ahead.flat_map(it => it.notes) {
    if note.change is :fork(fork) and machine.held.has(fork.feature) { forks.push(fork) }
    machine.follow(note, chosen)
  }

  expect questions.to_ask(file, ahead, chosen).map(it => it.fork) == forks

  // An answer stays saved after its question has gone.
  needed = chosen.filter(name => forks.any(fork => fork.branches.any(it => it.name == name)))
  expect whole_guide(product, file, have, want, chosen: needed).markdown
    == whole_guide(product, file, have, want, chosen: chosen).markdown
}

test "if she keeps every default that's raised, none changes under her" (start: u8, distance: u8) {
  product = each_product()
  releases = product.releases
  (have, want) = span_for(releases, start, distance)
  chosen = random_answers(releases)
  route = stations_of(releases, chosen, every_switch(releases))
  var machine = random_machine(releases, have)
  for leg in guide.plan(machine.file(), route, have, want) {
    for release in releases[leg.from + 1..leg.to + 1] { machine.install(release, chosen) }

    machine.keep_old_defaults()
    expect leg.after.sorted_by(line => line.name[..]) == machine.file()
  }
}

test "each changed default that's in force at a stop is in the table, the map and the Markdown" (
  start: u8,
  distance: u8,
) {
  product = each_product()
  releases = product.releases
  (have, want) = span_for(releases, start, distance)
  chosen = random_answers(releases)
  var machine = random_machine(releases, have)
  whole = whole_guide(product, machine.file(), have, want, chosen: chosen)
  marks = tracks.lay(whole.legs, releases, chosen).flat_map(track => track.marks)

  for chapter in whole.chapters {
    for release in releases[chapter.leg.from + 1..chapter.leg.to + 1] {
      machine.install(release, chosen)
    }

    rows = verdicts.judge(chapter.leg, releases, chosen)
    text = markdown.write([chapter], product, [])
    for name, held in machine.held {
      :default(now, relied, causes) = held else continue
      cause = causes.last() else continue
      row = rows.last_where(it => it.dated.note == cause) else panic("a note has no row")

      // A note from before a split stands for all of the parts.
      is_felt =
        machine.held.any((_, it) => it is :default(a, b, notes) and a != b and notes.has(cause))
      verdict: Verdict = if is_felt { :raised } else { :undone }
      expect row.verdict == verdict
      expect marks.has(tracks.Mark { at: row.dated.at, happening: :defaults_to(now), verdict })
      expect text.contains(
        if now == relied {
          "`{name}` changed on the way, but is `{now}` again"
        } else {
          "`{name}` now defaults to `{now}`, not `{relied}`. {cause.why}"
        }
      )
    }

    // No other default gets a remark.
    expect chapter.remarks.size
      == machine.held.count((_, it) => it is :default(now, relied, [_, ..]) and now == relied)
    _ = machine.run()
  }
}

test "whatever she keeps, each file suits its release, and the words and the map agree with it" (
  start: u8,
  distance: u8,
) {
  product = each_product()
  releases = product.releases
  (have, want) = span_for(releases, start, distance)
  chosen = random_answers(releases)
  file = random_machine(releases, have).file()
  whole = whole_guide(product, file, have, want, chosen, random_switches(releases))
  legs = whole.legs
  var by_hand = legs[0].before.map(line => line.text()), ids = Set<Text>()
  for chapter in whole.chapters {
    for step in chapter.instructions {
      expect not ids.has(chapter.id_of(step))  // Or else one tick would mark two steps as done.
      ids.add(chapter.id_of(step))
      expect step.removed.all(line => by_hand.has(line))
      by_hand = by_hand.filter(line => not step.removed.has(line)) + step.added
    }

    expect by_hand.sorted() == chapter.leg.after.map(line => line.text()).sorted()
    expect problems.find(chapter.leg.after, releases, chapter.leg.to).is_empty()
  }

  for track in tracks.lay(legs, releases, chosen) {
    // Nothing of Godwit's changes twice in one release.
    expect product.name != "Godwit"
      or Set.of(track.marks.map(mark => mark.at)).size == track.marks.size
    if track.written_from is not none and track.removed_at is none {
      expect lines.mentions(legs[legs.size - 1].after, track.name)
    }
  }
}

// Each "Keep it" switch in a guide, with the release where it's offered and whether it's on.
fn switches(
  releases: [Release],
  reader: Interview,
  file: [Line],
  have: Size,
  want: Size,
) -> List<(Size, ChangedDefault, Bool)> {
  moved = Interview { ..reader, span: Span { have, want }, text: lines.print(file) }
  route = stations_of(releases, reader.chosen, moved.switched_on(releases))
  legs = guide.plan(file, route, have, want)
  legs.flat_map(leg => leg.raised.map(it => (leg.to, it, lines.mentions(leg.kept, it.now.name))))
}

// A setting's description stays the same when it's renamed.
fn is_same_change(first: ChangedDefault, second: ChangedDefault) -> Bool {
  first.now.about == second.now.about
    and first.was.default == second.was.default
    and first.now.default == second.now.default
}

test "what she keeps stays kept on any route, and nothing else is, until she switches it off" (
  start: u8,
  distance: u8,
) {
  releases = godwit.releases
  (have, want) = span_for(releases, start, distance)
  var reader = Interview { span: Span { have, want }, chosen: random_answers(releases) }
  file = random_machine(releases, have).file()
  reader.set_file(file)
  offered = switches(releases, reader, file, have, want)
  if offered.is_empty() { return }
  (at, kept, _) = sim.one_of(offered)
  reader.keep(releases, kept.switch_at(at), true)

  reader.chosen = random_answers(releases)
  other_file = random_machine(releases, have).file()
  for other_want in have + 1..releases.size {
    for (other_at, it, is_on) in switches(releases, reader, other_file, have, other_want) {
      expect is_on == is_same_change(it, kept)
      if not is_on { continue }

      var second_thoughts = copy reader
      second_thoughts.keep(releases, it.switch_at(other_at), false)
      expect switches(releases, second_thoughts, file, have, want).all(switch => not switch.2)
    }
  }
}

test "keeping one default switches on no other" (start: u8, distance: u8) {
  releases = made_up_product().releases
  (have, want) = span_for(releases, start, distance)
  var reader = Interview { span: Span { have, want }, chosen: random_answers(releases) }
  file = random_machine(releases, have).file()
  reader.set_file(file)
  offered = switches(releases, reader, file, have, want)
  if offered.is_empty() { return }
  (at, kept, _) = sim.one_of(offered)
  reader.keep(releases, kept.switch_at(at), true)
  expect switches(releases, reader, file, have, want).filter(it => it.2) == [(at, kept, true)]
}

test "she never leaves or skips a release that has a command for her without being told of it" (
  start: u8,
  distance: u8,
) {
  product = each_product()
  releases = product.releases
  (have, want) = span_for(releases, start, distance)
  chosen = random_answers(releases)
  var machine = random_machine(releases, have)
  text = whole_guide(product, machine.file(), have, want, chosen: chosen).markdown

  for at in have..want {
    if releases[at].stopover is some(stopover) {
      is_needed = stopover.feature.map(name => machine.held.has(name)) else true
      expect text.split_text(stopover.command).list().size - 1 == if is_needed { 1 } else { 0 }
    }

    machine.install(releases[at + 1], chosen)
  }
}

test "no guide installs a withdrawn release or skips a stopover, and each withdrawal is told once" (
  start: u8,
  distance: u8,
) {
  // The model goes by the history as it was, whose versions are its releases' positions.
  var text = made_up_text()
  releases = reading.read(text).releases
  (have, want) = span_for(releases, start, distance)
  is_withdrawn = List.filled_by(releases.size, at => at != want and Sim.below(2) == 0)
  for at in 0..releases.size {
    if is_withdrawn[at] {
      text = text.replace("release {at}\n", "release {at}\nwithdrawn | Fault {at}.\n")
    }
  }

  (product, chosen) = (reading.read(text), random_answers(releases))
  var machine = random_machine(releases, have)
  file = machine.file()
  outcome = guide.offer(file, stations_of(product.releases, chosen, []), product, have, want)

  // Each install's title and what she can skip, with its warnings after it.
  var expected = List<Text>(), skipped = List<Text>(), warnings = List<Text>()
  if is_withdrawn[have] {
    warnings.push("You have {have}, which was withdrawn. Fault {have}.")
  }

  for at in have + 1..=want {
    machine.install(releases[at], chosen)
    is_stopover = releases[at].stopover is some(stopover)
      and (stopover.feature.map(name => machine.held.has(name)) else true)
    if is_withdrawn[at] and is_stopover {
      expect outcome == :blocked(at)
      return
    } else if is_withdrawn[at] {
      warnings.push("Don't install {at}, which was withdrawn. Fault {at}.")
    } else if is_stopover or at == want {
      expected.push("Install Egret {at}.")
      if not skipped.is_empty() { expected.push("You can skip {in_words(skipped)}.") }
      expected.extend(warnings)
      (skipped, warnings) = ([], [])
    } else {
      skipped.push("{at}")
    }
  }

  whole = whole_guide(product, file, have, want, chosen: chosen)
  expect outcome == :legs(whole.legs)
  expect whole.legs[whole.legs.size - 1].after.sorted_by(line => line.name[..]) == machine.file()
  expect ["Install ", "You can skip ", "withdrawn"].sum(it => whole.markdown.count(it))
    == expected.size
  var rest: Str = whole.markdown
  for sentence in expected {
    rest = rest.cut_text(sentence).1 else panic("this is missing or out of order: {sentence}")
  }
}

// The warning that a line calls for, if it starts at the release at `from` and `end` is her file at
// `to`. Each copy of its value is marked with the branches that it goes down.
fn warning_for(
  releases: [Release],
  line: Line,
  from: Size,
  to: Size,
  end: [Line],
  chosen: [Text],
) -> Text? {
  if line.meaning() is not :setting(_) { return none }
  var machine = Machine {}
  machine.held[line.name] = :set("")
  for note in releases[from + 1..to + 1].flat_map(it => it.notes) {
    before = copy machine.held
    machine.follow(note, chosen)
    :fork(fork) = note.change else continue
    for branch in fork.branches.filter(it => chosen.has(it.name)) {
      for (was, now) in branch.takes {
        if before.get(was) is some(:set(way)) { machine.held[now] = :set("{way} {branch.name}") }
      }
    }
  }

  copies = end.map(it => it.name).filter(name => machine.held.get(name) is some(:set(_)))
  if copies.all(name => machine.held[name] == machine.held[copies[0]]) { return none }
  "Check {as_code(copies)}: each has the value of your `{line.name}`."
}

test "she's warned of each value that goes to several branches, at its step and at her new file" (
  start: u8,
  distance: u8,
) {
  product = each_product()
  releases = product.releases
  (have, want) = span_for(releases, start, distance)
  chosen = random_answers(releases)
  file = random_machine(releases, have).file()
  whole = whole_guide(product, file, have, want, chosen, random_switches(releases))
  chapters = whole.chapters

  // Each instruction's title, with its warnings after it.
  var expected = List<Text>()
  for chapter in chapters {
    leg = chapter.leg
    for said in chapter.instructions {
      touched = leg.before.filter(line => said.removed.has(line.text()))
      expected.push(said.title)
      expected.append(
        touched.filter_map(it => warning_for(releases, it, leg.from, leg.to, leg.after, chosen))
      )
    }
  }

  end = chapters[chapters.size - 1].leg.after
  expected.append(file.filter_map(it => warning_for(releases, it, have, want, end, chosen)))
  for leg in chapters.map(it => it.leg) {
    expected.append(leg.kept.filter_map(it => warning_for(releases, it, leg.to, want, end, chosen)))
  }

  rows = whole.markdown.lines()
    .filter(row => row.starts_with("- [") or row.contains("each has the value"))
  expect rows.size == expected.size
  for i, row in rows { expect row.contains(expected[i]) }
}

// What's said of a line that passes these notes. Each copy of it holds the place in `reasons` of
// the last note that it came through.
fn reason_for(name: Text, notes: [Note], chosen: [Text], end: [Line]) -> Text {
  var machine = Machine {}, reasons = List<Text>(), removals = List<Text>()
  machine.held[name] = :set("")
  for note in notes {
    before = copy machine.held
    var why = copy note.why, made = List<Text>()
    match note.change {
      :rename(from, to) => if before.has(from) { made = [to] }
      :split(from, parts) => if before.has(from) { made = parts.map(it => it.name) }
      :remove(names) => for it in names.filter(it => before.has(it)) {
        if end.any(line => line.name == it) { removals.push("An earlier") }
        removals.extend(["`{it}` was removed.", why])
      }
      :fork(fork) => {
        taken = fork.branches.filter(it => chosen.has(it.name))
        pairs = taken.flat_map(it => it.takes + [(fork.feature, it.name)])
        made = pairs.filter(it => before.has(it.0)).map(it => it.1)
        why = "`{fork.feature}` forked, and you chose {as_code(taken.map(it => it.name))}."
      }
      else => continue
    }

    machine.follow(note, chosen)
    if machine.held.is_empty() { return why }
    for it in made { machine.held[it] = :set("{reasons.size}") }
    reasons.push(why)
  }

  last = List
      .filled_by(reasons.size, it => it)
      .last_where(it => machine.held.values().has(:set("{it}")))
    else panic("no note moved it")
  ([reasons[last]] + removals).filter(it => it != "").join(" ")
}

test "a step's reason is about a line that she's left with, and a removal's follows its name" (
  start: u8,
  distance: u8,
) {
  product = each_product()
  releases = product.releases
  (have, want) = span_for(releases, start, distance)
  chosen = random_answers(releases)
  file = random_machine(releases, have).file()
  for chapter in whole_guide(product, file, have, want, chosen: chosen).chapters {
    notes = releases[chapter.leg.from + 1..chapter.leg.to + 1].flat_map(it => it.notes)
    rows = markdown.write([chapter], product, []).lines().filter(it => it.starts_with("- ["))
    for i, step in chapter.leg.steps {
      [move] = step.moves else continue
      reason = reason_for(move.from, notes, chosen, chapter.leg.after)
      said = "- [ ] {chapter.instructions[1 + i].title}. {reason}"
      expect rows[1 + i].replace(wording.temporary_mark, "").trim() == said.trim()
    }
  }
}

test "a history that's accepted is consistent, whichever branches she chooses" (_: u8) {
  releases = made_up_product().releases
  chosen = random_answers(releases).filter(_ => Sim.below(4) > 0)
  claim is_consistent(stations_of(releases, chosen, []))
}
