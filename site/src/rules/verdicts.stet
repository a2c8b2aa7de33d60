// Accounts for every change note, so that the reader can see what her guide left out, and why.
import ./condense { is_moved }
import ./defaults { ChangedDefault, Reliance, starts_relying }
import ./edits { heirs_in_turn }
import ./guide { Leg, keeps_the_rules, lists_what_she_relies_on }
import ./history {
  Change, Note, Release, Setting, becomes, becomes_in_turn, edits_follow_notes, follows_notes,
}
import ./phrases { as_code }
import ./stations { Station, follows_releases, history_between }
import ./trail { Dated, concerns, dated_notes, notes_after, notes_between, places_of }

part verdicts_proofs

pub table Verdict | label: Str {
  step            | "In your steps"
  raised          | "A default you rely on"
  undone          | "Canceled out"
  overridden      | "You set your own"
  unused          | "Misses you"
  news            | "New and optional"
}

pub data Judged { dated: Dated, verdict: Verdict }

// What the note at `place` comes to for her.
pub spec fn verdict_on(notes: [Dated], place: Int, leg: Leg, chosen: [Text]) -> Verdict {
  require 0 <= place < notes.size

  is_written = any line in leg.before {
    line.name != "" and concerns(notes, place, line.name, leg.from, chosen)
  }

  is_relied_on = any it in leg.relied { concerns(notes, place, it.setting.name, it.since, chosen) }
  has_step = any step in leg.steps {
    any move in step.moves { concerns(notes, place, move.from, leg.from, chosen) }
  }

  match notes[place].note.change {
    :new_feature(_) | :new_setting(_) => :news
    :new_default(name, _) if is_relied_on => {
      heirs = becomes_in_turn(notes[place..].map(it => it.note), chosen, name)
      is_raised = any it in leg.raised { heirs.has(it.now.name) }
      if is_raised { :raised } else if heirs.is_empty() { :unused } else { :undone }
    }
    :new_default(_, _) => if is_written { :overridden } else { :unused }
    else => if not is_written { :unused } else if has_step { :step } else { :undone }
  }
}

// A verdict on each of the leg's notes, in order.
pub fn judge(leg: Leg, releases: [Release], chosen: [Text]) -> List<Judged> {
  spec passed = dated_notes(releases, leg.from, leg.to)
  claim result.size == passed.size and every place, it in result {
    it.dated == passed[place] and it.verdict == verdict_on(passed, place, leg, chosen)
  }

  notes = notes_between(releases, leg.from, leg.to)
  history = notes.map(it => it.note.change.as_edit(chosen))
  moves = leg.steps.flat_map(step => step.moves)
  moved = moves.flat_map(move => places_of(move.from, leg.from, notes, chosen))
  named = leg.before.filter(line => not line.name.is_empty())
  written = named.flat_map(line => places_of(line.name, leg.from, notes, chosen))
  relied = leg.relied.flat_map(it => places_of(it.setting.name, it.since, notes, chosen))

  var judged = List<Judged>()
  for place, dated in notes {
    // The notes so far have been judged by the rule.
    invariant judged.size == place and every i, it in judged {
      it.dated == notes[i] and it.verdict == verdict_on(notes, i, leg, chosen)
    }

    proof edits_follow_notes(history[place..], notes[place..].map(it => it.note), chosen)
    prove written.has(place) == any line in leg.before {
      line.name != "" and concerns(notes, place, line.name, leg.from, chosen)
    }

    prove relied.has(place)
      == any it in leg.relied { concerns(notes, place, it.setting.name, it.since, chosen) }

    // Going by way of `moves` saves the next step a long search.
    prove moved.has(place)
      == any move in moves { concerns(notes, place, move.from, leg.from, chosen) }
    proof every_move_is_in_a_step(leg, notes, place, chosen)

    // The rule speaks of her steps, and not of their moves.
    prove moved.has(place) == any step in leg.steps {
      any move in step.moves { concerns(notes, place, move.from, leg.from, chosen) }
    }

    verdict: Verdict = match dated.note.change {
      :new_feature(_) | :new_setting(_) => :news
      :new_default(name, _) if relied.has(place) =>
        default_verdict(edits.follow(history[place..], name), leg)
      _ if not written.has(place) => :unused
      :new_default(_, _) => :overridden
      else => if moved.has(place) { :step } else { :undone }
    }

    judged.push(Judged { dated, verdict })
  }

  judged
}

// `heirs` is what the setting is called at the end of the leg.
fn default_verdict(heirs: [Text], leg: Leg) -> Verdict {
  if heirs.is_empty() { return :unused }
  if leg.raised.any(it => heirs.has(it.now.name)) { :raised } else { :undone }
}

// In a leg that the planner made, a note that moves one of her lines never misses her. It's in her
// steps if such a line ends the leg changed, and is canceled out only if none does.
pub proof fn moves_are_judged_truly(
  leg: Leg,
  stations: [Station],
  releases: [Release],
  chosen: [Text],
  place: Size,
) {
  spec notes = dated_notes(releases, leg.from, leg.to)
  spec hers = leg.before.filter(line => concerns(notes, place, line.name, leg.from, chosen))

  require follows_releases(stations, releases, chosen) and keeps_the_rules(leg, stations)
  require place < notes.size and notes[place].note.change is not :new_default(_, _)
  require hers.any(line => line.name != "")

  spec all_come_back = every line in hers {
    becomes_in_turn(notes_after(notes, leg.from), chosen, line.name) == [line.name]
  }

  claim verdict_on(notes, place, leg, chosen) == if all_come_back { Verdict.undone } else { :step }

  names_go_the_same_way(stations, releases, chosen, leg.from, leg.from, leg.to)
}

// Nor does a note that changes a default that she relies on, if the setting lasts until she
// arrives, as `now`. And it isn't said to be canceled out unless `now` has the default that she
// relied on.
pub proof fn defaults_are_judged_truly(
  leg: Leg,
  stations: [Station],
  releases: [Release],
  chosen: [Text],
  place: Size,
  relied: Reliance,
  now: Setting,
) {
  spec notes = dated_notes(releases, leg.from, leg.to)

  require follows_releases(stations, releases, chosen)
  require keeps_the_rules(leg, stations) and lists_what_she_relies_on(leg, stations)
  require leg.from <= relied.since < leg.to
  require starts_relying(relied.setting, relied.since, leg.before, stations, leg.from)
  require concerns(notes, place, relied.setting.name, relied.since, chosen)
  require notes[place].note.change is :new_default(name, _)
    and becomes_in_turn(notes[place..].map(it => it.note), chosen, name).has(now.name)
  require stations[leg.to].settings.has(now)

  spec verdict = verdict_on(notes, place, leg, chosen)
  claim verdict == :raised or (verdict == :undone and now.default == relied.setting.default)

  if notes[place].note.change is :new_default(changed, _) {
    notes_split(notes, place, relied.since)
    names_join(
      notes_after(notes[..place], relied.since),
      notes[place..].map(it => it.note),
      chosen,
      relied.setting.name,
      changed,
      now.name,
    )
    names_go_the_same_way(stations, releases, chosen, leg.from, relied.since, leg.to)
    change = ChangedDefault { since: relied.since, was: relied.setting, now }
    prove now.default == relied.setting.default or leg.raised.has(change)
  }
}

pub fn describe(change: Change) -> Text {
  match change {
    :new_feature(feature) => "New feature `{feature.name}`"
    :new_setting(setting) => "New setting `{setting.name}`"
    :rename(from, to) => "`{from}` becomes `{to}`"
    :split(from, parts) => "`{from}` splits into {as_code(parts.map(it => it.name))}"
    :fork(fork) => "`{fork.feature}` forks into {as_code(fork.branches.map(it => it.name))}"
    :remove(names) => "No more {as_code(names)}"
    :new_default(name, value) => "`{name}` defaults to `{value}`"
  }
}
