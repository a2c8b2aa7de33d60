// Makes up readers and their upgrades, on Godwit's history and on made-up ones.
import sim
import ./catalog { Catalog }
import ./godwit
import ./guide { Leg }
import ./helpers { WholeGuide, whole_guide }
import ./history { Product, Release }
import ./lines { Line }
import ./made_up { made_up_product }
import ./model { Machine }
import ./stations { Switch, stations_of }

// A test's parameter, which picks two releases of any history.
pub data Draw { start: u8, distance: u8 }

// One reader's upgrade. `machine` is the model of what she has as she sets out, with this `file`.
pub data Trip {
  product: Product,
  have: Size,
  want: Size,
  chosen: List<Text>,
  machine: Machine,
  file: List<Line>,
}

// Tries both Godwit and a made-up product.
pub fn each_trip(draw: Draw) -> Trip {
  random_trip(if each(false, true) { made_up_product() } else { godwit.product }, draw)
}

pub fn random_trip(product: Product, draw: Draw) -> Trip {
  latest = product.releases.size - 1
  have = Int(draw.start) % latest
  want = latest - Int(draw.distance) % (latest - have)
  (chosen, machine) = (random_answers(product.releases), random_machine(product.releases, have))
  Trip { product, have, want, chosen, machine, file: machine.file() }
}

pub fn Trip.plan(self, switched_on: [Switch] = []) -> List<Leg> {
  guide.plan(@file, stations_of(@product.releases, @chosen, switched_on), @have, @want)
}

pub fn Trip.guide(self, switched_on: [Switch] = []) -> WholeGuide {
  whole_guide(@product, @file, @have, @want, @chosen, switched_on)
}

// A machine that has release `have`, with random features on and random settings set.
pub fn random_machine(releases: [Release], have: Size) -> Machine {
  var machine = Machine {}
  for note in releases[..have + 1].flat_map(it => it.notes) {
    machine.follow(note, random_answers(releases))
    if note.change is :new_feature(added) and Sim.below(2) == 0 {
      machine.held[added.name] = :feature
    }
  }

  machine.finish_release()
  for name in machine.held.keys() {
    if machine.held[name] != :feature and Sim.below(2) == 0 {
      machine.held[name] = :set("my {name}")
    }
  }

  _ = machine.run()
  machine
}

// At least one branch of each fork.
pub fn random_answers(releases: [Release]) -> List<Text> {
  var chosen = List<Text>()
  for note in releases.flat_map(it => it.notes) {
    :fork(fork) = note.change else continue
    sure = Sim.below(fork.branches.size)
    for i, branch in fork.branches {
      if i == sure or Sim.below(3) == 0 { chosen.push(branch.name) }
    }
  }

  chosen
}

// For each setting of each release where a leg can end, the switches that keep it at any default
// that any setting has had by then.
fn Trip.switches_by_setting(self) -> List<List<Switch>> {
  var values = Set<Text>(), switches = List<List<Switch>>()
  for at, catalog in Catalog.of_each(@product.releases[..@want + 1]) {
    for it in catalog.settings { values.add(it.default) }
    can_end_leg = at == @want or (at > @have and @product.releases[at].stopover is not none)
    if not can_end_leg { continue }
    for it in catalog.settings {
      switches.push(values.keys().map(value => Switch { at, name: it.name, value }))
    }
  }

  switches
}

pub fn Trip.every_switch(self) -> List<Switch> { @switches_by_setting().flat_map(it => it) }

pub fn Trip.random_switches(self) -> List<Switch> {
  @switches_by_setting().filter(_ => Sim.below(2) == 0).flat_map(it => it)
}
