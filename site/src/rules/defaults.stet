// Finds the defaults that change under a reader, although her file doesn't mention them.
import ./edits { Edit, heirs_in_turn }
import ./history { Setting }
import ./lines { Line }

// One setting, as it is before an upgrade and after it. It may have been renamed on the way.
pub data ChangedDefault { was: Setting, now: Setting }

// She relies on a setting's default if she uses its feature and gives it no value.
pub fn relies_on(file: [Line], setting: Setting) -> Bool {
  claim result
    == ((every line in file { line.name != setting.name })
      and (setting.feature is none or any line in file { setting.feature == line.name }))

  if lines.mentions(file, setting.name) { return false }
  feature = setting.feature else return true
  lines.mentions(file, feature)
}

pub spec fn must_raise(was: Setting, now: Setting, file: [Line], history: [Edit]) -> Bool {
  relies_on(file, was)
    and heirs_in_turn(history, was.name).has(now.name)
    and was.default != now.default
}

// Whether `raised` has every changed default that the file relies on, and no others.
pub spec fn raises_exactly(
  raised: [ChangedDefault],
  file: [Line],
  before: [Setting],
  history: [Edit],
  after: [Setting],
) -> Bool {
  is_complete = every was in before {
    every now in after {
      if must_raise(was, now, file, history) { raised.has(ChangedDefault { was, now }) }
    }
  }

  is_complete and every change in raised {
    before.has(change.was)
      and after.has(change.now)
      and must_raise(change.was, change.now, file, history)
  }
}

pub fn changed(
  file: [Line],
  before: [Setting],
  history: [Edit],
  after: [Setting],
) -> List<ChangedDefault> {
  claim raises_exactly(result, file, before, history, after)

  var raised = List<ChangedDefault>()
  for was in before {
    if not relies_on(file, was) { continue }
    heirs = edits.follow(history, was.name)
    for now in after {
      if heirs.has(now.name) and now.default != was.default {
        raised.push(ChangedDefault { was, now })
      }
    }
  }

  raised
}

// The line that makes the new release behave as the old one did.
pub fn ChangedDefault.keeping_line(self) -> Line { Line.setting(@now.name, @was.default) }
