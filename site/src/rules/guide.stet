// Plans an upgrade. The stopovers cut it into legs, and each leg is condensed by itself, since the
// reader's file has to work in every release that she runs.
import ./condense { condense, is_moved, is_needed, lines_are_independent, never_clashes }
import ./defaults { ChangedDefault, Reliance, must_raise, raised_once, starts_relying }
import ./edits { Edit, edited_in_turn, heirs_in_turn }
import ./history { Product }
import ./lines { Line, sets }
import ./stations {
  Station, Switch, edits_between, history_between, is_consistent, is_required, replayed,
  replays_join,
}

part guide_proofs

// One jump, from a release that the reader runs to the next. `from` and `to` are their positions.
// `before` is her file at the start. She makes the `steps` and then adds the `kept_lines`.
// `relied` has each default that she relies on along the way, and `raised` those that change.
pub data Leg {
  key from: Size,
  to: Size,
  before: List<Line>,
  steps: List<Edit>,
  relied: List<Reliance>,
  raised: List<ChangedDefault>,
  kept_lines: List<Line>,
  after: List<Line>,
}

// She can neither skip a stopover nor install a withdrawn release, so one that's both blocks her.
pub type Outcome = legs(List<Leg>) | blocked(at: Size)

// The page's three rules, for one leg.
pub spec fn keeps_the_rules(leg: Leg, stations: [Station]) -> Bool {
  if not (leg.from < leg.to < stations.size) { return false }
  history = history_between(stations, leg.from, leg.to)
  stepped = edited_in_turn(leg.before, leg.steps)

  stepped == replayed(leg.before, stations, leg.from, leg.to)
    and leg.after == stepped + leg.kept_lines
    and never_clashes(leg.before, leg.steps, stepped)
    and (every step in leg.steps {
      every move in step.moves { is_needed(move, leg.before, history) }
    })
    and (every line in leg.before {
      heirs_in_turn(history, line.name) == [line.name] or is_moved(line.name, leg.steps)
    })
    and every change: ChangedDefault {
      leg.raised.has(change) == must_raise(change, leg.before, stations, leg.from, leg.to)
    }
}

// The list that the table and the map read has each default that she relies on, and no other.
pub spec fn lists_what_she_relies_on(leg: Leg, stations: [Station]) -> Bool {
  leg.to < stations.size and every it: Reliance {
    leg.relied.has(it)
      == (leg.from <= it.since < leg.to
        and starts_relying(it.setting, it.since, leg.before, stations, leg.from))
  }
}

// No default is listed twice, no setting is raised twice, and none is kept twice.
pub spec fn has_no_repeats(leg: Leg) -> Bool {
  leg.relied.all_distinct(it => it)
    and leg.raised.all_distinct(it => it.now.name)
    and leg.kept_lines.all_distinct(line => line.name)
}

// A leg adds one line for each raised default that she asked to keep, and no others. The line gives
// the setting's new name the value that she relied on, which is the one that she asked for.
pub spec fn keeps_as_asked(leg: Leg, stations: [Station]) -> Bool {
  if leg.to >= stations.size { return false }
  switched_on = stations[leg.to].switched_on
  asked = leg.raised.filter(it => switched_on.has(Switch {
    at: leg.to,
    name: it.now.name,
    value: it.was.default,
  }))

  leg.kept_lines.size == asked.size
    and (every i, line in leg.kept_lines { sets(line, asked[i].now.name, asked[i].was.default) })
    and every line in leg.kept_lines {
      any switch in switched_on { sets(line, switch.name, switch.value) }
    }
}

// The lines that she keeps on these legs, each taken the long way from its own release to `to`.
pub spec fn kept_until(legs: [Leg], stations: [Station], to: Int) -> [Line] {
  require to < stations.size and every leg in legs { leg.to <= to }

  last = legs.last() else return []
  kept_until(legs[..legs.size - 1], stations, to) + replayed(last.kept_lines, stations, last.to, to)
}

// A leg skips no release that the reader has to stop at, and ends early for no other.
pub spec fn stops_rightly(leg: Leg, stations: [Station], want: Int) -> Bool {
  if not (leg.from < leg.to <= want < stations.size) { return false }
  skips_none = every at in leg.from + 1..leg.to {
    not is_required(stations[at], replayed(leg.before, stations, leg.from, at))
  }

  skips_none
    and (leg.to == want
      or is_required(stations[leg.to], replayed(leg.before, stations, leg.from, leg.to)))
}

// The plan, if it's safe to give her.
pub fn offer(
  file: [Line],
  stations: [Station],
  product: Product,
  have: Size,
  want: Size,
) -> Outcome {
  require have < want < stations.size == product.releases.size and product.can_want(want)

  // No leg takes her to a withdrawn release.
  claim if result is :legs(legs) {
    legs == plan(file, stations, have, want)
      and every leg in legs { product.releases[leg.to].withdrawn is none }
  }

  // She only goes without a guide if there's a withdrawn release on the way that she has to stop
  // at.
  claim if result is :blocked(at) {
    have < at < want
      and product.releases[at].withdrawn is not none
      and any leg in plan(file, stations, have, want) {
        leg.to == at and is_required(stations[at], replayed(leg.before, stations, leg.from, at))
      }
  }

  planned = plan(file, stations, have, want)
  stop = planned.first_where(leg => product.releases[leg.to].is_withdrawn())?.to
    else return :legs(planned)
  :blocked(stop)
}

pub fn plan(file: [Line], stations: [Station], have: Size, want: Size) -> List<Leg> {
  require have < want < stations.size

  claim every leg in result {
    keeps_the_rules(leg, stations) and stops_rightly(leg, stations, want)
  }

  claim every leg in result { keeps_as_asked(leg, stations) }
  claim every leg in result { lists_what_she_relies_on(leg, stations) }
  claim if is_consistent(stations) {
    every leg in result { has_no_repeats(leg) }
  }

  // The legs join up, from the release and the file that she has to the release that she wants.
  claim result.first() is some(first) and first.from == have and first.before == file
  claim every i in 1..result.size {
    result[i].from == result[i - 1].to and result[i].before == result[i - 1].after
  }

  claim result.last() is some(last) and last.to == want

  // Unless she adds lines to keep old defaults, the whole guide ends where the long way does.
  claim if result.all(leg => leg.kept_lines.is_empty()) {
    result.last() is some(last) and last.after == replayed(file, stations, have, want)
  }

  // If she does, those lines follow hers, and have gone the long way from where they were added.
  claim result.last() is some(last)
    and last.after == replayed(file, stations, have, want) + kept_until(result, stations, want)

  var legs = List<Leg>(), at = have, current: List<Line> = copy file
  while at < want {
    invariant if legs.all(leg => leg.kept_lines.is_empty()) {
      current == replayed(file, stations, have, at)
    }

    invariant current == replayed(file, stations, have, at) + kept_until(legs, stations, at)
    invariant if legs.last() is some(last) {
      last.to == at and last.after == current
    } else {
      at == have and current == file
    }

    leg = next_leg(current, stations, at, want)
    proof replays_join(file, stations, have, at, leg.to)
    proof leg_goes_the_long_way(file, stations, have, legs, leg)
    (at, current) = (leg.to, leg.after)
    legs.push(leg)
  }

  legs
}

fn next_leg(before: [Line], stations: [Station], from: Size, want: Size) -> Leg {
  require from < want < stations.size

  claim result.from == from and result.before == before
  claim keeps_the_rules(result, stations)
  claim stops_rightly(result, stations, want)
  claim keeps_as_asked(result, stations)
  claim lists_what_she_relies_on(result, stations)
  claim if is_consistent(stations) { has_no_repeats(result) }

  to = next_stop(before, stations, from, want)
  steps = condense(before, edits_between(stations, from, to))
  relied = defaults.relied_on(before, stations, from, to)
  raised = defaults.changed(relied, stations, to)
  proof raised_once(raised, before, stations, from, to)
  kept_lines =
    raised.filter(it => stations[to].switched_on.has(it.switch_at(to))).map(it => it.keeping_line())
  after = edits.apply(before, steps) + kept_lines
  Leg { from, to, before, steps, relied, raised, kept_lines, after }
}

fn next_stop(file: [Line], stations: [Station], from: Size, want: Size) -> Size {
  require from < want < stations.size

  claim from < result <= want
  claim every at in from + 1..result {
    not is_required(stations[at], replayed(file, stations, from, at))
  }

  claim result == want or is_required(stations[result], replayed(file, stations, from, result))

  for at in from + 1..want {
    if stations[at].stopover is none { continue }  // Replaying a long file is slow.
    if stations[at].must_stop(edits.apply(file, edits_between(stations, from, at))) { return at }
  }

  want
}
