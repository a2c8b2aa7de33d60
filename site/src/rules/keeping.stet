// "Keep it" is a choice of a setting and a value. Her stops decide where it's offered and what the
// setting is called there, so this works out which switches her choices turn on.
import json { Json }
import ./history { Change, Release, every_branch }
import ./lines { Line }
import ./stations { Switch }

// A switch that she turned on, when her legs ended at `stops`, or else a part that was left on.
pub data Choice { switch: Switch, stops: List<Size> }

pub Choice is Json

// A part that stays kept when she has kept the whole, and switches off another part. Its `switch`
// is where the part began. She never flipped that in any guide, so it's saved with no stops, while
// a guide always has at least one.
fn Choice.part_left_on(switch: Switch) -> Choice { Choice { switch, stops: [] } }

fn Choice.is_part_left_on(self) -> Bool { @stops.is_empty() }

// What each release calls one setting: the whole that it came from, and then its parts in every
// branch. `branches` are those that it went down to get its name.
pub data Lineage { names: List<List<Text>>, branches: List<Text> }

pub fn lineage_of(releases: [Release], at: Size, name: Text) -> Lineage {
  require at < releases.size

  claim result.names.size == releases.size and result.names[at] == [name]

  var names = List.filled(releases.size, List<Text>()), branches = List<Text>()
  names[at] = [name]
  every_way = every_branch(releases)
  for later in at + 1..releases.size {
    names[later] = names_after(releases[later], every_way, names[later - 1])
  }

  for earlier in reverse 0..at {
    var current = names[earlier + 1].first()
    for _, note in reverse releases[earlier + 1].notes {
      current = name_before(note.change, current else break, edit branches)
    }

    if current is some(it) { names[earlier] = [it] }
  }

  Lineage { names, branches }
}

// What becomes of the `names` in a release.
pub fn names_after(release: Release, chosen: [Text], names: [Text]) -> List<Text> {
  var current: List<Text> = copy names
  for note in release.notes {
    if not current.any(it => note.change.touches(it)) { continue }
    moves = note.change.as_edit(chosen)
    current = current.flat_map(it => moves.follow(it))
  }

  current
}

// What a setting was called before a change, unless that brought it. Notes any branch that took it.
fn name_before(change: Change, name: Text, edit branches: List<Text>) -> Text? {
  match change {
    :new_setting(setting) if setting.name == name => none
    :rename(from, to) if to == name => from
    :split(from, parts) if parts.any(it => it.name == name) => from
    :fork(fork) => {
      for branch in fork.branches {
        (from, _) = branch.takes.first_where(it => it.1 == name) else continue
        branches.push(branch.name)
        return from
      }

      name
    }
    else => name
  }
}

// Where her legs end. The planner finds the same stops, but it has to be told which switches are
// on, and that depends on the stops. They can be found first, since only her features decide them,
// and "Keep it" adds none. `seen_by`, in the tests, checks that the two agree.
pub fn stops_of(
  file: [Line],
  releases: [Release],
  chosen: [Text],
  have: Size,
  want: Size,
) -> List<Size> {
  var features = file.filter(it => it.meaning() is :feature).map(it => it.name)
  var stops = List<Size>()
  for at in have + 1..want {
    features = names_after(releases[at], chosen, features)
    stopover = releases[at].stopover else continue
    if stopover.feature.map(it => features.has(it)) else true { stops.push(at) }
  }

  stops + [want]
}

// Whether the switch has the choice's value, and its setting, a part of that or the whole of it.
pub fn Choice.is_about(self, switch: Switch, releases: [Release]) -> Bool {
  @switch.value == switch.value
    and switch.at < releases.size
    and lineage_of(releases, @switch.at, @switch.name).names[switch.at].has(switch.name)
}

// The branches that she passed over, at the forks that she has answered in the releases `ahead`.
pub fn declined_in(ahead: [Release], chosen: [Text]) -> List<Text> {
  ahead
    .flat_map(release => release.notes.map(note => note.change.branch_names()))
    .filter(names => names.any(it => chosen.has(it)))
    .flat_map(names => names.filter(it => not chosen.has(it)))
}

// The switches that are on, should a guide with these `stops` offer them.
pub fn switched_on(
  choices: [Choice],
  releases: [Release],
  declined: [Text],
  stops: [Size],
) -> List<Switch> {
  // None is on for another setting or another value than one that she chose.
  claim every switch in result { choices.any(it => it.is_about(switch, releases)) }

  // Once her stops move back, a switch is on as she left it.
  claim every choice in choices { choice.stops != stops or result.has(choice.switch) }

  choices.flat_map(it => it.switches(releases, declined, stops))
}

fn Choice.switches(self, releases: [Release], declined: [Text], stops: [Size]) -> List<Switch> {
  claim every switch in result { @is_about(switch, releases) }
  claim @stops != stops or result.has(@switch)

  // A default that comes back can be offered twice at one value, and she picked which.
  lineage = lineage_of(releases, @switch.at, @switch.name)
  if @stops == stops { return [@switch] }

  // A part that she'll never have mustn't keep the whole, or she couldn't switch that off.
  next_stop = stops.first_where(it => it >= @switch.at)
  is_gone = @is_part_left_on() and next_stop is some(at) and lineage.names[at].is_empty()
  if is_gone or lineage.branches.any(it => declined.has(it)) { return [] }
  stops.flat_map(at => lineage.names[at].map(name => Switch { at, name, value: @switch.value }))
}

// Her choices once she has switched this off. If she had kept the whole, its other parts stay kept.
pub fn without(choices: [Choice], switch: Switch, releases: [Release]) -> List<Choice> {
  claim every choice in result { not choice.is_about(switch, releases) }
  claim every choice in choices { choice.is_about(switch, releases) or result.has(choice) }
  claim every choice in result { choices.any(it => it.switch.value == choice.switch.value) }

  since = choices.filter(it => it.is_about(switch, releases)).map(it => it.switch.at).min()
    else return choices
  (names, every_way) = (lineage_of(releases, switch.at, switch.name).names, every_branch(releases))
  var parts = List<Choice>()
  for at in since + 1..switch.at + 1 {
    for name in names_after(releases[at], every_way, names[at - 1]) {
      if names[at].has(name) { continue }
      parts.push(Choice.part_left_on(Switch { at, name, value: switch.value }))
    }
  }

  (choices + parts).filter(it => not it.is_about(switch, releases))
}
