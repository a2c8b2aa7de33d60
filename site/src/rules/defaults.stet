// Finds the defaults that change under a reader, although her file doesn't mention them.
import ./edits { Edit, heirs_in_turn }
import ./history { Setting }
import ./lines { Line }
import ./stations { Station, history_between, is_new, replayed }

// One setting, as it is before an upgrade and after it. It may have been renamed on the way.
pub data ChangedDefault { was: Setting, now: Setting }

// She relies on a setting's default if she uses its feature and gives it no value.
pub spec fn is_relied_on(setting: Setting, file: [Line]) -> Bool {
  (every line in file { line.name != setting.name })
    and (setting.feature is none or any line in file { setting.feature == line.name })
}

// Whether a reader who leaves `from` with `file` relies on `setting` from the release `since`. That
// goes for the settings that she starts with, and for each new one where it arrives.
pub spec fn starts_relying(
  setting: Setting,
  since: Int,
  file: [Line],
  stations: [Station],
  from: Int,
) -> Bool {
  require 0 <= from <= since < stations.size

  stations[since].settings.has(setting)
    and (since == from or is_new(setting, stations[since - 1], stations[since]))
    and is_relied_on(setting, replayed(file, stations, from, since))
}

// A default is raised at `to` if it isn't what it was when she started to rely on it.
pub spec fn must_raise(
  change: ChangedDefault,
  file: [Line],
  stations: [Station],
  from: Int,
  to: Int,
) -> Bool {
  require 0 <= from <= to < stations.size

  (was, now) = (change.was, change.now)
  stations[to].settings.has(now) and was.default != now.default and any since in from..to {
    starts_relying(was, since, file, stations, from)
      and heirs_in_turn(history_between(stations, since, to), was.name).has(now.name)
  }
}

pub fn relies_on(file: [Line], setting: Setting) -> Bool {
  claim result == is_relied_on(setting, file)

  if lines.mentions(file, setting.name) { return false }
  feature = setting.feature else return true
  lines.mentions(file, feature)
}

pub fn changed(
  file: [Line],
  before: [Setting],
  history: [Edit],
  after: [Setting],
) -> List<ChangedDefault> {
  claim every change: ChangedDefault {
    result.has(change)
      == (before.has(change.was)
        and after.has(change.now)
        and is_relied_on(change.was, file)
        and heirs_in_turn(history, change.was.name).has(change.now.name)
        and change.was.default != change.now.default)
  }

  var raised = List<ChangedDefault>()
  for was in before {
    if not relies_on(file, was) { continue }
    heirs = edits.follow(history, was.name)
    for now in after {
      if heirs.has(now.name) and now.default != was.default {
        raised.push(ChangedDefault { was, now })
      }
    }
  }

  raised
}

// The line that makes the new release behave as the old one did.
pub fn ChangedDefault.keeping_line(self) -> Line { Line.setting(@now.name, @was.default) }
