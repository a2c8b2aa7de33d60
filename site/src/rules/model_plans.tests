// Compares the plans of generated readers with the model.
import sim
import ./edits
import ./history { Fork }
import ./made_up { made_up_product }
import ./questions
import ./stations { is_consistent, stations_of }
import ./trips { Draw, Trip, each_trip, random_answers }

test "a guide agrees with installing every release" (draw: Draw) {
  trip = each_trip(draw)
  releases = trip.product.releases
  var machine = copy trip.machine, file = copy trip.file
  var legs = trip.plan()

  for at in trip.have + 1..=trip.want {
    machine.install(releases[at], trip.chosen)
    if at < trip.want and not machine.must_stop_at(releases[at]) { continue }

    leg = legs.remove(0)
    expect leg.to == at
    for step in leg.steps {
      file = edits.apply(file, [step])
      expect Set.of(file.map(line => line.name)).size == file.size
    }

    expect file.sorted_by(line => line.name[..]) == machine.file()
    expect leg.raised.map(it => "{it.now.name} {it.was.default}>{it.now.default}").sorted()
      == machine.run()
  }

  expect legs.is_empty()
}

test "she's asked about the forks that she runs into, and no other answer changes her guide" (
  draw: Draw,
) {
  trip = each_trip(draw)
  var machine = copy trip.machine, forks = List<Fork>()
  ahead = trip.product.releases[trip.have + 1..trip.want + 1]
  for note in ahead.flat_map(it => it.notes) {
    if note.change is :fork(fork) and machine.held.has(fork.feature) { forks.push(fork) }
    machine.follow(note, trip.chosen)
  }

  expect questions.to_ask(trip.file, ahead, trip.chosen).map(it => it.fork) == forks

  // An answer stays saved after its question has gone.
  needed = trip.chosen.filter(name => forks.any(fork => fork.branches.any(it => it.name == name)))
  expect Trip { ..trip, chosen: needed }.guide().markdown == trip.guide().markdown
}

test "if she keeps every default that's raised, none changes under her" (draw: Draw) {
  trip = each_trip(draw)
  releases = trip.product.releases
  var machine = copy trip.machine
  for leg in trip.plan(trip.every_switch()) {
    for release in releases[leg.from + 1..leg.to + 1] { machine.install(release, trip.chosen) }

    machine.keep_old_defaults()
    expect leg.after.sorted_by(line => line.name[..]) == machine.file()
  }
}

test "a history that's accepted is consistent, whichever branches she chooses" (_: u8) {
  releases = made_up_product().releases
  chosen = random_answers(releases).filter(_ => Sim.below(4) > 0)
  claim is_consistent(stations_of(releases, chosen, []))
}
