// Compares what generated readers are told with the model.
import sim
import ./guide
import ./history { Note, Release }
import ./lines { Line }
import ./made_up { made_up_text }
import ./markdown
import ./model { Machine }
import ./phrases { as_code, in_words }
import ./problems
import ./reading
import ./stations { stations_of }
import ./tracks
import ./trips { Draw, Trip, each_trip, random_trip }
import ./verdicts { Verdict }
import ./wording

test "each changed default that's in force at a stop is in the table, the map and the Markdown" (
  draw: Draw,
) {
  trip = each_trip(draw)
  releases = trip.product.releases
  var machine = copy trip.machine
  whole = trip.guide()
  marks = tracks.lay(whole.legs, releases, trip.chosen).flat_map(track => track.marks)

  for chapter in whole.chapters {
    for release in releases[chapter.leg.from + 1..chapter.leg.to + 1] {
      machine.install(release, trip.chosen)
    }

    rows = verdicts.judge(chapter.leg, releases, trip.chosen)
    text = markdown.write([chapter], trip.product, [])
    for name, held in machine.held {
      :default(now, relied, causes) = held else continue
      cause = causes.last() else continue
      row = rows.last_where(it => it.dated.note == cause) else panic("a note has no row")

      // A note from before a split stands for all of the parts.
      is_felt =
        machine.held.any((_, it) => it is :default(a, b, notes) and a != b and notes.has(cause))
      verdict: Verdict = if is_felt { :raised } else { :undone }
      expect row.verdict == verdict
      expect marks.has(tracks.Mark { at: row.dated.at, happening: :defaults_to(now), verdict })
      expect text.contains(
        if now == relied {
          "`{name}` changed on the way, but is `{now}` again"
        } else {
          "`{name}` now defaults to `{now}`, not `{relied}`. {cause.why}"
        }
      )
    }

    // No other default gets a remark.
    expect chapter.remarks.size
      == machine.held.count((_, it) => it is :default(now, relied, [_, ..]) and now == relied)
    _ = machine.run()
  }
}

test "whatever she keeps, each file suits its release, and the words and the map agree with it" (
  draw: Draw,
) {
  trip = each_trip(draw)
  releases = trip.product.releases
  whole = trip.guide(trip.random_switches())
  legs = whole.legs
  var by_hand = legs[0].before.map(line => line.text()), ids = Set<Text>()
  for chapter in whole.chapters {
    for step in chapter.instructions {
      expect not ids.has(chapter.id_of(step))  // Or else one tick would mark two steps as done.
      ids.add(chapter.id_of(step))
      expect step.removed.all(line => by_hand.has(line))
      by_hand = by_hand.filter(line => not step.removed.has(line)) + step.added
    }

    expect by_hand.sorted() == chapter.leg.after.map(line => line.text()).sorted()
    expect problems.find(chapter.leg.after, releases, chapter.leg.to).is_empty()
  }

  for track in tracks.lay(legs, releases, trip.chosen) {
    // Nothing of Godwit's changes twice in one release.
    expect trip.product.name != "Godwit"
      or Set.of(track.marks.map(mark => mark.at)).size == track.marks.size
    if track.written_from is not none and track.removed_at is none {
      expect lines.mentions(legs[legs.size - 1].after, track.name)
    }
  }
}

test "she never leaves or skips a release that has a command for her without being told of it" (
  draw: Draw,
) {
  trip = each_trip(draw)
  releases = trip.product.releases
  var machine = copy trip.machine
  text = trip.guide().markdown

  for at in trip.have..trip.want {
    if releases[at].stopover is some(stopover) {
      is_needed = machine.must_stop_at(releases[at])
      expect text.split_text(stopover.command).list().size - 1 == if is_needed { 1 } else { 0 }
    }

    machine.install(releases[at + 1], trip.chosen)
  }
}

test "no guide installs a withdrawn release or skips a stopover, and each withdrawal is told once" (
  draw: Draw,
) {
  // The model goes by the history as it was, whose versions are its releases' positions.
  var text = made_up_text()
  trip = random_trip(reading.read(text), draw)
  (releases, have, want) = (trip.product.releases, trip.have, trip.want)
  is_withdrawn = List.filled_by(releases.size, at => at != want and Sim.below(2) == 0)
  for at in 0..releases.size {
    if is_withdrawn[at] {
      text = text.replace("release {at}\n", "release {at}\nwithdrawn | Fault {at}.\n")
    }
  }

  product = reading.read(text)
  var machine = copy trip.machine
  route = stations_of(product.releases, trip.chosen, [])
  outcome = guide.offer(trip.file, route, product, have, want)

  // Each install's title and what she can skip, with its warnings after it.
  var expected = List<Text>(), skipped = List<Text>(), warnings = List<Text>()
  if is_withdrawn[have] {
    warnings.push("You have {have}, which was withdrawn. Fault {have}.")
  }

  for at in have + 1..=want {
    machine.install(releases[at], trip.chosen)
    is_stopover = machine.must_stop_at(releases[at])
    if is_withdrawn[at] and is_stopover {
      expect outcome == :blocked(at)
      return
    } else if is_withdrawn[at] {
      warnings.push("Don't install {at}, which was withdrawn. Fault {at}.")
    } else if is_stopover or at == want {
      expected.push("Install Egret {at}.")
      if not skipped.is_empty() { expected.push("You can skip {in_words(skipped)}.") }
      expected.extend(warnings)
      (skipped, warnings) = ([], [])
    } else {
      skipped.push("{at}")
    }
  }

  whole = Trip { ..trip, product }.guide()
  expect outcome == :legs(whole.legs)
  expect whole.legs[whole.legs.size - 1].after.sorted_by(line => line.name[..]) == machine.file()
  expect ["Install ", "You can skip ", "withdrawn"].sum(it => whole.markdown.count(it))
    == expected.size
  var rest: Str = whole.markdown
  for sentence in expected {
    rest = rest.cut_text(sentence).1 else panic("this is missing or out of order: {sentence}")
  }
}

// The warning that a line calls for, if it starts at the release at `from` and `end` is her file at
// `to`. Each copy of its value is marked with the branches that it goes down.
fn warning_for(
  releases: [Release],
  line: Line,
  from: Size,
  to: Size,
  end: [Line],
  chosen: [Text],
) -> Text? {
  if line.meaning() is not :setting(_) { return none }
  var machine = Machine {}
  machine.held[line.name] = :set("")
  for note in releases[from + 1..to + 1].flat_map(it => it.notes) {
    before = copy machine.held
    machine.follow(note, chosen)
    :fork(fork) = note.change else continue
    for branch in fork.branches.filter(it => chosen.has(it.name)) {
      for (was, now) in branch.takes {
        if before.get(was) is some(:set(way)) { machine.held[now] = :set("{way} {branch.name}") }
      }
    }
  }

  copies = end.map(it => it.name).filter(name => machine.held.get(name) is some(:set(_)))
  if copies.all(name => machine.held[name] == machine.held[copies[0]]) { return none }
  "Check {as_code(copies)}: each has the value of your `{line.name}`."
}

test "she's warned of each value that goes to several branches, at its step and at her new file" (
  draw: Draw,
) {
  trip = each_trip(draw)
  (releases, want, chosen) = (trip.product.releases, trip.want, trip.chosen)
  whole = trip.guide(trip.random_switches())
  chapters = whole.chapters

  // Each instruction's title, with its warnings after it.
  var expected = List<Text>()
  for chapter in chapters {
    leg = chapter.leg
    for said in chapter.instructions {
      touched = leg.before.filter(line => said.removed.has(line.text()))
      expected.push(said.title)
      expected.append(
        touched.filter_map(it => warning_for(releases, it, leg.from, leg.to, leg.after, chosen))
      )
    }
  }

  end = chapters[chapters.size - 1].leg.after
  expected.append(
    trip.file.filter_map(it => warning_for(releases, it, trip.have, want, end, chosen))
  )
  for leg in chapters.map(it => it.leg) {
    expected.append(
      leg.kept_lines.filter_map(it => warning_for(releases, it, leg.to, want, end, chosen))
    )
  }

  rows = whole.markdown.lines()
    .filter(row => row.starts_with("- [") or row.contains("each has the value"))
  expect rows.size == expected.size
  for i, row in rows { expect row.contains(expected[i]) }
}

// What's said of a line that passes these notes. Each copy of it holds the place in `reasons` of
// the last note that it came through.
fn reason_for(name: Text, notes: [Note], chosen: [Text], end: [Line]) -> Text {
  var machine = Machine {}, reasons = List<Text>(), removals = List<Text>()
  machine.held[name] = :set("")
  for note in notes {
    before = copy machine.held
    var why = copy note.why, made = List<Text>()
    match note.change {
      :rename(from, to) => if before.has(from) { made = [to] }
      :split(from, parts) => if before.has(from) { made = parts.map(it => it.name) }
      :remove(names) => for it in names.filter(it => before.has(it)) {
        if end.any(line => line.name == it) { removals.push("An earlier") }
        removals.extend(["`{it}` was removed.", why])
      }
      :fork(fork) => {
        taken = fork.branches.filter(it => chosen.has(it.name))
        pairs = taken.flat_map(it => it.takes + [(fork.feature, it.name)])
        made = pairs.filter(it => before.has(it.0)).map(it => it.1)
        why = "`{fork.feature}` forked, and you chose {as_code(taken.map(it => it.name))}."
      }
      else => continue
    }

    machine.follow(note, chosen)
    if machine.held.is_empty() { return why }
    for it in made { machine.held[it] = :set("{reasons.size}") }
    reasons.push(why)
  }

  last = List
      .filled_by(reasons.size, it => it)
      .last_where(it => machine.held.values().has(:set("{it}")))
    else panic("no note moved it")
  ([reasons[last]] + removals).filter(it => it != "").join(" ")
}

test "a step's reason is about a line that she's left with, and a removal's follows its name" (
  draw: Draw,
) {
  trip = each_trip(draw)
  for chapter in trip.guide().chapters {
    notes = trip.product.releases[chapter.leg.from + 1..chapter.leg.to + 1].flat_map(it => it.notes)
    rows = markdown.write([chapter], trip.product, []).lines().filter(it => it.starts_with("- ["))
    for i, step in chapter.leg.steps {
      [move] = step.moves else continue
      reason = reason_for(move.from, notes, trip.chosen, chapter.leg.after)
      said = "- [ ] {chapter.instructions[1 + i].title}. {reason}"
      expect rows[1 + i].replace(wording.temporary_mark, "").trim() == said.trim()
    }
  }
}
