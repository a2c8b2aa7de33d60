// The features and settings that one release has.
import ./history { Change, Feature, Fork, Part, Release, Setting }

pub data Catalog { features: List<Feature> = [], settings: List<Setting> = [] }

// The catalog of the last of `releases`, which begin with the product's first.
pub fn Catalog.after(releases: [Release]) -> Catalog {
  var catalog = Catalog {}
  for release in releases {
    for note in release.notes { catalog.apply(note.change) }
  }

  catalog
}

pub fn Catalog.of_each(releases: [Release]) -> List<Catalog> {
  var catalog = Catalog {}, catalogs = List<Catalog>()
  for release in releases {
    for note in release.notes { catalog.apply(note.change) }
    catalogs.push(catalog)
  }

  catalogs
}

pub fn Catalog.has_feature(self, name: Str) -> Bool { @features.any(it => it.name == name) }

pub fn Catalog.setting(self, name: Str) -> Setting? { @settings.first_where(it => it.name == name) }

pub fn Catalog.has(self, name: Str) -> Bool { @has_feature(name) or @setting(name) is not none }

pub fn Catalog.names(self) -> Set<Text> {
  Set.of(@features.map(it => it.name) + @settings.map(it => it.name))
}

pub fn Catalog.settings_of(self, feature: Text?) -> List<Setting> {
  @settings.filter(it => it.feature == feature)
}

pub fn Catalog.apply(edit self, change: Change) {
  match change {
    :new_feature(feature) => @features.push(feature)
    :new_setting(setting) => @settings.push(setting)
    :rename(from, to) => @rename(from, to)
    :split(from, parts) => @split(from, parts)
    :fork(fork) => @fork(fork)
    :remove(names) => @remove(names)
    :new_default(name, value) => @settings[@position_of(name)].default = value
  }
}

fn Catalog.position_of(self, name: Str) -> Size {
  @settings.find_where(it => it.name == name) else panic("a note names an unknown setting")
}

fn Catalog.rename(edit self, from: Text, to: Text) {
  for edit feature in @features {
    if feature.name == from { feature.name = to }
  }

  for edit setting in @settings {
    if setting.name == from { setting.name = to }
    if setting.feature == from { setting.feature = to }
  }
}

fn Catalog.split(edit self, from: Str, parts: [Part]) {
  at = @position_of(from)
  whole = @settings.remove(at)
  for i, piece in parts {
    about = if piece.about.is_empty() { whole.about } else { piece.about }
    @settings.insert(at + i, Setting { ..whole, name: piece.name, about })
  }
}

fn Catalog.fork(edit self, fork: Fork) {
  var taken = List<Setting>()
  for branch in fork.branches {
    for (from, name) in branch.takes {
      taken.push(Setting { ..@settings[@position_of(from)], name, feature: branch.name })
    }
  }

  // The old ones go first, since a branch may keep their names.
  @features.retain(it => it.name != fork.feature)
  @settings.retain(it => it.feature != fork.feature)
  @features.append(fork.branches.map(it => Feature { name: it.name, about: it.about }))
  @settings.append(taken)
}

fn Catalog.remove(edit self, names: [Text]) {
  @features.retain(it => not names.has(it.name))
  @settings.retain(it => not names.has(it.name))
}
