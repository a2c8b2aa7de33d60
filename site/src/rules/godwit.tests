import ./catalog { Catalog }
import ./lines { Line }
import ./stations { is_consistent, stations_of }

fn names_in(catalog: Catalog) -> List<Text> {
  (catalog.features.map(it => it.name) + catalog.settings.map(it => it.name)).sorted()
}

test "each note fits the catalog that it changes" {
  var catalog = Catalog {}
  for note in releases.flat_map(it => it.notes) {
    every_branch = if note.change is :fork(fork) { fork.branches.map(it => it.name) } else { [] }
    change = note.change.as_edit(every_branch)
    expect change.moves.all(move => catalog.has(move.from))

    var expected = names_in(catalog).flat_map(name => change.follow(name))
    if note.change is :new_feature(added) { expected.push(added.name) }
    if note.change is :new_setting(added) { expected.push(added.name) }
    catalog.apply(note.change)

    // A file that had every name still does, no name has two meanings, and no setting is orphaned.
    expect names_in(catalog) == expected.sorted()
    expect Set.of(expected).size == expected.size
    expect catalog.settings.filter_map(it => it.feature).all(name => catalog.has_feature(name))
  }
}

test "a stopover names a feature that its release has" {
  for at, release in releases {
    stopover = release.stopover else continue
    name = stopover.feature else continue
    expect Catalog.after(releases[..at + 1]).has_feature(name)
  }
}

test "no two branches share a name, since an answer is saved as one" {
  var seen = Set<Text>()
  for note in releases.flat_map(it => it.notes) {
    :fork(fork) = note.change else continue
    for branch in fork.branches {
      expect not seen.has(branch.name)
      seen.add(branch.name)
    }
  }
}

test "every default can be kept, since a line that sets it reads back as that value" {
  for at in 0..releases.size {
    for it in Catalog.after(releases[..at + 1]).settings {
      file = lines.parse(lines.print([Line.setting(it.name, it.default)]))
      expect file.map(line => (line.name, line.meaning())) == [(it.name, :setting(it.default))]
    }
  }
}

test "the history is consistent, whichever branches she chooses" {
  var chosen = List<Text>()
  for note in releases.flat_map(it => it.notes) {
    :fork(fork) = note.change else continue
    for branch in fork.branches {
      if each(false, true) { chosen.push(branch.name) }
    }
  }

  claim is_consistent(stations_of(releases, chosen, []))
}
