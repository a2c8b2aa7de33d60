// Finds the defaults that change under a reader, although her file doesn't mention them.
import ./edits { Edit, heirs_in_turn }
import ./history { Setting }
import ./lines { Line }
import ./stations {
  Station, Switch, carries_on, edits_between, has_setting, history_between, is_consistent, is_new,
  replayed,
}

part defaults_proofs

// A setting whose default she relies on in a leg, as it is in the release at `since`.
pub data Reliance { since: Size, setting: Setting }

// One setting, as it is in the release at `since` and at the end of the leg. It may have been
// renamed on the way.
pub data ChangedDefault { since: Size, was: Setting, now: Setting }

// She relies on a setting's default if she uses its feature and gives it no value.
pub spec fn is_relied_on(setting: Setting, file: [Line]) -> Bool {
  (every line in file { line.name != setting.name })
    and (setting.feature is none or any line in file { setting.feature == line.name })
}

// She starts a leg relying on the settings of the release at `from`, and comes to rely on a new one
// where it arrives, although she skips that release.
pub spec fn starts_relying(
  setting: Setting,
  since: Int,
  file: [Line],
  stations: [Station],
  from: Int,
) -> Bool {
  require 0 <= from <= since < stations.size

  stations[since].settings.has(setting)
    and (since == from or is_new(setting, stations[since - 1], stations[since]))
    and is_relied_on(setting, replayed(file, stations, from, since))
}

// Whether `was` becomes `now` by the release at `to`, and has another default there.
pub spec fn differs_at(change: ChangedDefault, stations: [Station], to: Int) -> Bool {
  require change.since <= to < stations.size

  stations[to].settings.has(change.now)
    and heirs_in_turn(history_between(stations, change.since, to), change.was.name)
      .has(change.now.name)
    and change.was.default != change.now.default
}

// A default is raised at `to` if it isn't what it was when she started to rely on it.
pub spec fn must_raise(
  change: ChangedDefault,
  file: [Line],
  stations: [Station],
  from: Int,
  to: Int,
) -> Bool {
  require 0 <= from <= to < stations.size

  from <= change.since < to
    and starts_relying(change.was, change.since, file, stations, from)
    and differs_at(change, stations, to)
}

pub fn relied_on(file: [Line], stations: [Station], from: Size, to: Size) -> List<Reliance> {
  require from <= to < stations.size

  claim every it: Reliance {
    result.has(it)
      == (from <= it.since < to and starts_relying(it.setting, it.since, file, stations, from))
  }

  claim if is_consistent(stations) { result.all_distinct(it => it) }

  var relied = List<Reliance>()
  for since in from..to {
    invariant every it: Reliance {
      relied.has(it)
        == (from <= it.since < since and starts_relying(it.setting, it.since, file, stations, from))
    }

    station = stations[since]
    met = if since == from { station.settings } else { station.new_settings(stations[since - 1]) }
    if met.is_empty() { continue }

    // A feature that she uses may have another name by now.
    current = edits.apply(file, edits_between(stations, from, since))
    unset = met.filter(setting => relies_on(current, setting))
    relied.append(unset.map(setting => Reliance { since, setting }))
  }

  relied
}

fn relies_on(file: [Line], setting: Setting) -> Bool {
  claim result == is_relied_on(setting, file)

  if lines.mentions(file, setting.name) { return false }
  feature = setting.feature else return true
  lines.mentions(file, feature)
}

pub fn changed(relied: [Reliance], stations: [Station], to: Size) -> List<ChangedDefault> {
  require to < stations.size and relied.all(it => it.since <= to)

  claim every change: ChangedDefault {
    result.has(change)
      == (relied.has(Reliance { since: change.since, setting: change.was })
        and differs_at(change, stations, to))
  }

  spec has_no_repeats =
    relied.all_distinct(it => it) and stations[to].settings.all_distinct(it => it.name)
  claim if has_no_repeats { result.all_distinct(it => it) }

  var raised = List<ChangedDefault>()
  for i, reliance in relied {
    (since, was) = (reliance.since, reliance.setting)
    heirs = edits.follow(edits_between(stations, since, to), was.name)
    for j, now in stations[to].settings {
      invariant every it in raised {
        relied[..i].has(Reliance { since: it.since, setting: it.was })
          or (it.since == since and it.was == was and stations[to].settings[..j].has(it.now))
      }

      if heirs.has(now.name) and now.default != was.default {
        raised.push(ChangedDefault { since, was, now })
      }
    }
  }

  raised
}

// The line that makes the new release behave as the old one did.
pub fn ChangedDefault.keeping_line(self) -> Line { Line.setting(@now.name, @was.default) }

// The switch that adds that line, in a leg that ends at `at`.
pub fn ChangedDefault.switch_at(self, at: Size) -> Switch {
  Switch { at, name: @now.name, value: @was.default }
}
