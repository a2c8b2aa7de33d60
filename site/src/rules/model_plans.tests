// Compares the plans of generated readers with the model.
import sim
import ./defaults { ChangedDefault }
import ./edits
import ./godwit
import ./guide
import ./history { Fork, Release }
import ./interview { Interview, Span }
import ./lines { Line }
import ./made_up { made_up_product }
import ./questions
import ./stations { is_consistent, stations_of }
import ./trips { Draw, Trip, each_trip, random_answers, random_machine, random_trip }

test "a guide agrees with installing every release" (draw: Draw) {
  trip = each_trip(draw)
  releases = trip.product.releases
  var machine = copy trip.machine, file = copy trip.file
  var legs = trip.plan()

  for at in trip.have + 1..=trip.want {
    machine.install(releases[at], trip.chosen)
    if at < trip.want and not machine.must_stop_at(releases[at]) { continue }

    leg = legs.remove(0)
    expect leg.to == at
    for step in leg.steps {
      file = edits.apply(file, [step])
      expect Set.of(file.map(line => line.name)).size == file.size
    }

    expect file.sorted_by(line => line.name[..]) == machine.file()
    expect leg.raised.map(it => "{it.now.name} {it.was.default}>{it.now.default}").sorted()
      == machine.run()
  }

  expect legs.is_empty()
}

test "she's asked about the forks that she runs into, and no other answer changes her guide" (
  draw: Draw,
) {
  trip = each_trip(draw)
  var machine = copy trip.machine, forks = List<Fork>()
  ahead = trip.product.releases[trip.have + 1..trip.want + 1]
  for note in ahead.flat_map(it => it.notes) {
    if note.change is :fork(fork) and machine.held.has(fork.feature) { forks.push(fork) }
    machine.follow(note, trip.chosen)
  }

  expect questions.to_ask(trip.file, ahead, trip.chosen).map(it => it.fork) == forks

  // An answer stays saved after its question has gone.
  needed = trip.chosen.filter(name => forks.any(fork => fork.branches.any(it => it.name == name)))
  expect Trip { ..trip, chosen: needed }.guide().markdown == trip.guide().markdown
}

test "if she keeps every default that's raised, none changes under her" (draw: Draw) {
  trip = each_trip(draw)
  releases = trip.product.releases
  var machine = copy trip.machine
  for leg in trip.plan(trip.every_switch()) {
    for release in releases[leg.from + 1..leg.to + 1] { machine.install(release, trip.chosen) }

    machine.keep_old_defaults()
    expect leg.after.sorted_by(line => line.name[..]) == machine.file()
  }
}

// Each "Keep it" switch in a guide, with the release where it's offered and whether it's on.
fn switches(
  releases: [Release],
  reader: Interview,
  file: [Line],
  have: Size,
  want: Size,
) -> List<(Size, ChangedDefault, Bool)> {
  moved = Interview { ..reader, span: Span { have, want }, text: lines.print(file) }
  route = stations_of(releases, reader.chosen, moved.switched_on(releases))
  legs = guide.plan(file, route, have, want)
  legs.flat_map(leg => leg.raised.map(it => (leg.to, it, lines.mentions(leg.kept, it.now.name))))
}

// A setting's description stays the same when it's renamed.
fn is_same_change(first: ChangedDefault, second: ChangedDefault) -> Bool {
  first.now.about == second.now.about
    and first.was.default == second.was.default
    and first.now.default == second.now.default
}

test "what she keeps stays kept on any route, and nothing else is, until she switches it off" (
  draw: Draw,
) {
  trip = random_trip(godwit.product, draw)
  (releases, file, have, want) = (trip.product.releases, trip.file, trip.have, trip.want)
  var reader = Interview { span: Span { have, want }, chosen: trip.chosen }
  reader.set_file(file)
  offered = switches(releases, reader, file, have, want)
  if offered.is_empty() { return }
  (at, kept, _) = sim.one_of(offered)
  reader.keep(releases, kept.switch_at(at), true)

  reader.chosen = random_answers(releases)
  other_file = random_machine(releases, have).file()
  for other_want in have + 1..releases.size {
    for (other_at, it, is_on) in switches(releases, reader, other_file, have, other_want) {
      expect is_on == is_same_change(it, kept)
      if not is_on { continue }

      var second_thoughts = copy reader
      second_thoughts.keep(releases, it.switch_at(other_at), false)
      expect switches(releases, second_thoughts, file, have, want).all(switch => not switch.2)
    }
  }
}

test "keeping one default switches on no other" (draw: Draw) {
  trip = random_trip(made_up_product(), draw)
  (releases, file, have, want) = (trip.product.releases, trip.file, trip.have, trip.want)
  var reader = Interview { span: Span { have, want }, chosen: trip.chosen }
  reader.set_file(file)
  offered = switches(releases, reader, file, have, want)
  if offered.is_empty() { return }
  (at, kept, _) = sim.one_of(offered)
  reader.keep(releases, kept.switch_at(at), true)
  expect switches(releases, reader, file, have, want).filter(it => it.2) == [(at, kept, true)]
}

test "a history that's accepted is consistent, whichever branches she chooses" (_: u8) {
  releases = made_up_product().releases
  chosen = random_answers(releases).filter(_ => Sim.below(4) > 0)
  claim is_consistent(stations_of(releases, chosen, []))
}
