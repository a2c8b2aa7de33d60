// Accounts for every change note, so that the reader can see what her guide left out, and why.
import ./edits
import ./godwit { releases }
import ./guide { Leg }
import ./history { Change, becomes_in_turn, edits_follow_notes, follows_notes }
import ./phrases { as_code }
import ./trail { Dated, concerns, dated_notes, notes_between, places_of }

pub table Verdict | label: Str {
  step            | "In your steps"
  raised          | "A default you rely on"
  undone          | "Canceled out"
  overridden      | "You set your own"
  unused          | "Misses you"
  news            | "New and optional"
}

pub data Judged { dated: Dated, verdict: Verdict }

// What the note at `place` comes to for her.
pub spec fn verdict_on(notes: [Dated], place: Int, leg: Leg, chosen: [Text]) -> Verdict {
  require 0 <= place < notes.size

  is_written = any line in leg.before {
    line.name != "" and concerns(notes, place, line.name, leg.from, chosen)
  }

  is_relied_on = any it in leg.relied { concerns(notes, place, it.setting.name, it.since, chosen) }
  has_step = any step in leg.steps {
    any move in step.moves { concerns(notes, place, move.from, leg.from, chosen) }
  }

  match notes[place].note.change {
    :new_feature(_) | :new_setting(_) => :news
    :new_default(name, _) if is_relied_on => {
      heirs = becomes_in_turn(notes[place..].map(it => it.note), chosen, name)
      is_raised = any it in leg.raised { heirs.has(it.now.name) }
      if is_raised { :raised } else if heirs.is_empty() { :unused } else { :undone }
    }
    :new_default(_, _) => if is_written { :overridden } else { :unused }
    else => if not is_written { :unused } else if has_step { :step } else { :undone }
  }
}

// A verdict on each of the leg's notes, in order.
pub fn judge(leg: Leg, chosen: [Text]) -> List<Judged> {
  spec passed = dated_notes(releases, leg.from, leg.to)
  claim result.size == passed.size and every place, it in result {
    it.dated == passed[place] and it.verdict == verdict_on(passed, place, leg, chosen)
  }

  notes = notes_between(releases, leg.from, leg.to)
  history = notes.map(it => it.note.change.as_edit(chosen))
  moves = leg.steps.flat_map(step => step.moves)
  moved = moves.flat_map(move => places_of(move.from, leg.from, notes, chosen))
  named = leg.before.filter(line => not line.name.is_empty())
  written = named.flat_map(line => places_of(line.name, leg.from, notes, chosen))
  relied = leg.relied.flat_map(it => places_of(it.setting.name, it.since, notes, chosen))

  var judged = List<Judged>()
  for place, dated in notes {
    invariant judged.size == place and every i, it in judged {
      it.dated == notes[i] and it.verdict == verdict_on(notes, i, leg, chosen)
    }

    proof edits_follow_notes(history[place..], notes[place..].map(it => it.note), chosen)
    prove written.has(place) == any line in leg.before {
      line.name != "" and concerns(notes, place, line.name, leg.from, chosen)
    }

    prove relied.has(place)
      == any it in leg.relied { concerns(notes, place, it.setting.name, it.since, chosen) }
    prove moved.has(place) == any step in leg.steps {
      any move in step.moves { concerns(notes, place, move.from, leg.from, chosen) }
    }

    verdict: Verdict = match dated.note.change {
      :new_feature(_) | :new_setting(_) => :news
      :new_default(name, _) if relied.has(place) =>
        default_verdict(edits.follow(history[place..], name), leg)
      _ if not written.has(place) => :unused
      :new_default(_, _) => :overridden
      else => if moved.has(place) { :step } else { :undone }
    }

    prove verdict == verdict_on(notes, place, leg, chosen)
    judged.push(Judged { dated, verdict })
  }

  judged
}

// `heirs` is what the setting is called at the end of the leg.
fn default_verdict(heirs: [Text], leg: Leg) -> Verdict {
  if heirs.is_empty() { return :unused }
  if leg.raised.any(it => heirs.has(it.now.name)) { :raised } else { :undone }
}

pub fn describe(change: Change) -> Text {
  match change {
    :new_feature(feature) => "New feature `{feature.name}`"
    :new_setting(setting) => "New setting `{setting.name}`"
    :rename(from, to) => "`{from}` becomes `{to}`"
    :split(from, parts) => "`{from}` splits into {as_code(parts.map(it => it.name))}"
    :fork(fork) => "`{fork.feature}` forks into {as_code(fork.branches.map(it => it.name))}"
    :remove(names) => "No more {as_code(names)}"
    :new_default(name, value) => "`{name}` defaults to `{value}`"
  }
}
