// Accounts for every change note, so that the reader can see what her guide left out, and why.
import ./edits
import ./godwit { releases }
import ./guide { Leg }
import ./history { Change }
import ./phrases { as_code }
import ./trail { Dated, notes_between, trail_of }

pub table Verdict | label: Str {
  step            | "In your steps"
  raised          | "A default you rely on"
  undone          | "Canceled out"
  overridden      | "You set your own"
  unused          | "Misses you"
  news            | "New and optional"
}

pub data Judged { dated: Dated, verdict: Verdict }

// A verdict on each of the leg's notes, in order.
pub fn judge(leg: Leg, chosen: [Text]) -> List<Judged> {
  notes = notes_between(releases, leg.from, leg.to)
  history = notes.map(it => it.note.change.as_edit(chosen))
  moved = leg.steps.flat_map(step => step.moves).flat_map(it => trail_of(it.from, notes, chosen))
  named = leg.before.filter(line => not line.name.is_empty())
  written = named.flat_map(line => trail_of(line.name, notes, chosen))
  relied = leg.relied.flat_map(
    it => trail_of(it.setting.name, notes_between(releases, it.since, leg.to), chosen)
  )

  var judged = List<Judged>()
  for i, dated in notes {
    verdict: Verdict = match dated.note.change {
      :new_feature(_) | :new_setting(_) => :news
      :new_default(name, _) if relied.has(dated) =>
        default_verdict(edits.follow(history[i..], name), leg)
      _ if not written.has(dated) => :unused
      :new_default(_, _) => :overridden
      else => if moved.has(dated) { :step } else { :undone }
    }

    judged.push(Judged { dated, verdict })
  }

  judged
}

// `heirs` is what the setting is called at the end of the leg.
fn default_verdict(heirs: [Text], leg: Leg) -> Verdict {
  if heirs.is_empty() { return :unused }
  if leg.raised.any(it => heirs.has(it.now.name)) { :raised } else { :undone }
}

pub fn describe(change: Change) -> Text {
  match change {
    :new_feature(feature) => "New feature `{feature.name}`"
    :new_setting(setting) => "New setting `{setting.name}`"
    :rename(from, to) => "`{from}` becomes `{to}`"
    :split(from, parts) => "`{from}` splits into {as_code(parts.map(it => it.name))}"
    :fork(fork) => "`{fork.feature}` forks into {as_code(fork.branches.map(it => it.name))}"
    :remove(names) => "No more {as_code(names)}"
    :new_default(name, value) => "`{name}` defaults to `{value}`"
  }
}
