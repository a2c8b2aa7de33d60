// A reader flips switches and moves her stops at random. A model that reads the notes for itself
// says which switches must then be on, and which must be off.
import sim
import ./catalog { Catalog }
import ./godwit
import ./guide
import ./interview { Interview, Span }
import ./made_up { made_up_product, made_up_text }
import ./reading
import ./samples { tern, tern_with_split }
import ./stations { stations_of }
import ./trips { Draw, Trip, random_answers, random_machine, random_trip }

// A made-up history in which defaults often change, and a feature adds a stop at any release.
pub fn restless_history() -> Text fails reading.Mistake {
  plain = made_up_text().lines().filter(it => not it.starts_with("stopover")).join("\n")
  catalogs = Catalog.of_each(reading.read(plain).releases)
  var text = "product Egret\nfile egret.conf\n"
  for at, release in plain.split_text("\nrelease ").list()[1..] {
    text.add("release {release}\n")
    if at == 0 {
      text.add(List.filled_by(catalogs.size, it => "feature stop{it}\n").join(""))
    }

    text.add("stopover for stop{at}: run\n")
    for it in catalogs[at].settings {
      if Sim.below(2) == 0 { text.add("default {it.name} = {Sim.below(3)}\n") }
    }
  }

  text
}

// A setting's path stays the same when it's renamed, and grows when it's split or taken by a
// branch. So a part's path begins with that of its whole.
fn paths_in(releases: [Release]) -> List<Map<Text, List<Text>>> {
  var paths = Map<Text, List<Text>>(), each_release = List<Map<Text, List<Text>>>()
  for at, release in releases {
    for place, note in release.notes {
      var moves = List<(Text, Text, List<Text>)>()
      match note.change {
        :new_setting(it) => paths[it.name] = ["note {at} {place}"]
        :rename(from, to) => moves.push((from, to, []))
        :split(from, parts) => for it in parts { moves.push((from, it.name, ["part {it.name}"])) }
        :fork(fork) => for branch in fork.branches {
          for (from, to) in branch.takes { moves.push((from, to, [branch.name, "as {to}"])) }
        }
        :remove(names) => paths.retain((name, _) => not names.has(name))
        :new_feature(_) | :new_default(_, _) => {}
      }

      before = copy paths
      paths.retain((name, _) => not moves.any(it => it.0 == name))
      for (from, to, step) in moves {
        if before.get(from) is some(path) { paths[to] = path + step }
      }
    }

    each_release.push(paths)
  }

  each_release
}

fn is_part_of(path: [Text], whole: [Text]) -> Bool {
  whole.size <= path.size and path[..whole.size] == whole
}

fn are_related(a: [Text], b: [Text]) -> Bool { is_part_of(a, b) or is_part_of(b, a) }

// A switch as she sees it, in a guide with these `stops`. Its setting is described by `about`, and
// now has the `default`.
data Seen { switch: Switch, is_on: Bool, about: Text, default: Text, stops: List<Size> }

fn seen_by(reader: Interview, releases: [Release]) -> List<Seen> {
  route = stations_of(releases, reader.chosen, reader.switched_on(releases))
  legs = guide.plan(reader.file(), route, reader.span.have, reader.span.want)
  stops = legs.map(it => it.to)
  expect reader.stops(releases) == stops
  legs.flat_map(leg => leg.raised.map(it => {
    is_on = leg.kept_lines.has(Line.setting(it.now.name, it.was.default))
    expect is_on == lines.mentions(leg.kept_lines, it.now.name)
    switch = Switch { at: leg.to, name: it.now.name, value: it.was.default }
    Seen { switch, is_on, about: it.now.about, default: it.now.default, stops }
  }))
}

// A switch as she left it, with its setting's path.
data Flip { seen: Seen, path: List<Text> }

// The flips that kept the setting at `path` at `value`, and that she hasn't gone back on.
fn keeping(flips: [Flip], path: [Text], value: Text) -> List<Flip> {
  var standing = List<Flip>()
  for flip in flips.filter(it => it.seen.switch.value == value and are_related(it.path, path)) {
    if flip.seen.is_on {
      standing.push(flip)
    } else {
      standing.retain(it => not are_related(it.path, flip.path))
    }
  }

  standing
}

pub fn move_stops(edit reader: Interview, releases: [Release]) {
  have = reader.span.have
  reader.span = Span { have, want: releases.size - 1 - Sim.below(releases.size - 1 - have) / 2 }
  features = Catalog.after(releases[..have + 1]).features.map(it => it.name)
  used = features.filter(it => not it.starts_with("stop") or Sim.below(2) == 0)
  reader.set_file(used.map(it => Line.feature(it)))
  if not (reader.chosen.is_empty() or Sim.below(4) == 0) { return }
  forks = releases.flat_map(it => it.notes.map(note => note.change.branch_names()))
  reader.chosen = forks.flat_map(names => {
    skipped = Sim.below(names.size + 1)
    names.filter(it => names.find(it) != skipped)
  })
}

test "wherever her stops move, a switch is on if she kept its setting at its value, and only then" (
  _: u8,
) {
  set_time_limit(120s)
  releases = reading.read(restless_history()).releases
  paths = paths_in(releases)
  var reader = Interview { span: Span { have: Sim.below(releases.size) / 3, want: releases.size } }
  var flips = List<Flip>()
  for _ in 0..20 {
    move_stops(edit reader, releases)
    unchosen =
      every_branch(releases[reader.span.have + 1..]).filter(it => not reader.chosen.has(it))
    for seen in seen_by(reader, releases) {
      own_path = paths[seen.switch.at][seen.switch.name]
      reasons = paths
        .flat_map(it => it.values())
        .filter(path => is_part_of(path, own_path) and not path.any(it => unchosen.has(it)))
        .flat_map(path => keeping(flips, path, seen.switch.value).map(flip => (path, flip)))
        .filter(((_, flip)) => not flip.path.any(it => unchosen.has(it)))
      expect not seen.is_on or not reasons.is_empty()

      // It's on if she kept this setting, or a part that she ends up with. But while her stops are
      // as they were, that only goes for the switch that she flipped.
      is_owed = reasons.any(((path, flip)) => {
        (path == own_path or paths[reader.span.want].values().has(path))
          and (flip.seen.stops != seen.stops or flip.seen.switch == seen.switch)
      })

      expect seen.is_on or not is_owed
    }

    for _ in 0..Sim.below(3) {
      before = seen_by(reader, releases)
      if before.is_empty() { break }
      picked = sim.one_of(before)
      flipped = Seen { ..picked, is_on: not picked.is_on }
      reader.keep(releases, picked.switch, flipped.is_on)
      flips.push(Flip { seen: flipped, path: paths[picked.switch.at][picked.switch.name] })

      // That switch flips, and no other.
      after = seen_by(reader, releases)
      expect after.has(flipped)
      expect after.all(it => it == flipped or not before.has(Seen { ..it, is_on: not it.is_on }))
    }
  }
}

// Her interview once she has turned on one switch, and that switch as it was, if there's any.
fn keeping_one(trip: Trip) -> (Interview, Seen)? {
  var reader = Interview { span: Span { have: trip.have, want: trip.want }, chosen: trip.chosen }
  reader.set_file(trip.file)
  offered = seen_by(reader, trip.product.releases)
  if offered.is_empty() { return none }
  picked = sim.one_of(offered)
  reader.keep(trip.product.releases, picked.switch, true)
  (reader, picked)
}

test "keeping one default switches on no other" (draw: Draw) {
  trip = random_trip(made_up_product(), draw)
  (reader, picked) = keeping_one(trip) else return
  expect seen_by(reader, trip.product.releases).filter(it => it.is_on)
    == [Seen { ..picked, is_on: true }]
}

// A setting's description stays the same when it's renamed.
fn is_same_change(a: Seen, b: Seen) -> Bool {
  a.about == b.about and a.switch.value == b.switch.value and a.default == b.default
}

test "what she keeps stays kept on any route, and nothing else is, until she switches it off" (
  draw: Draw,
) {
  (trip, releases) = (random_trip(godwit.product, draw), godwit.releases)
  (reader, picked) = keeping_one(trip) else return
  text = lines.print(random_machine(releases, trip.have).file())
  var moved = Interview { ..reader, text, chosen: random_answers(releases) }
  for want in trip.have + 1..releases.size {
    moved.span = Span { have: trip.have, want }
    for seen in seen_by(moved, releases) {
      expect seen.is_on == is_same_change(seen, picked)
      if not seen.is_on { continue }

      var second_thoughts = Interview { ..reader, chosen: moved.chosen }
      second_thoughts.keep(releases, seen.switch, false)
      expect seen_by(second_thoughts, releases).all(it => not it.is_on)
    }
  }
}

// A reader of a history that goes on from Tern's, who wants its last release.
pub fn tern_reader(history: Str, file: Str) -> (Interview, List<Release>) fails reading.Mistake {
  product = reading.read(history)
  (Interview { ..Interview.blank(history, product), text: file }, product.releases)
}

pub fn states(reader: Interview, releases: [Release]) -> List<Text> {
  seen_by(reader, releases)
    .map(it => "{it.switch.name} {it.switch.value} {if it.is_on { "on" } else { "off" }}")
}

test "a part that she'll never have doesn't keep the whole, though it's still kept itself" {
  (before, releases) = tern_reader("{tern_with_split}release 4.0\nremove keep_logs", "use vault")
  var reader = copy before
  reader.keep(releases, Switch { at: 1, name: "keep_days", value: "90" }, true)
  reader.text = ""
  reader.keep(releases, Switch { at: 3, name: "keep_files", value: "90" }, false)
  expect states(Interview { ..reader, span: Span { have: 0, want: 2 } }, releases)
    == ["keep_files 90 off", "keep_logs 90 on"]
  reader.text = "use vault"
  expect states(reader, releases) == ["keep_days 90 off"]
}

test "of two switches for one value, she gets the one that she picks until her stops move" {
  rest = "stopover go\ndefault keep_days = 90\nrelease 4.0\ndefault keep_days = 7"
  (before, releases) = tern_reader(tern.replace("default keep_days = 7", rest), "use vault")
  var reader = copy before
  reader.keep(releases, Switch { at: 3, name: "keep_days", value: "90" }, true)
  expect states(reader, releases) == ["keep_days 90 off", "keep_days 30 off", "keep_days 90 on"]
  reader.span = Span { have: 0, want: 1 }
  expect states(reader, releases) == ["keep_days 90 on"]
}

const v3_2 = godwit.position_of("3.2")
const v4_1 = godwit.position_of("4.1")

test "an answer to a fork that's behind her has no say in what's kept" {
  var reader = Interview {
    span: Span { have: v3_2, want: v4_1 },
    text: "use chat",
    chosen: ["email"],
  }

  reader.keep(godwit.releases, Switch { at: v4_1, name: "chat_on", value: "failure" }, true)
  reader.set_want(v4_1 - 1, godwit.product)
  expect states(reader, godwit.releases).has("chat_on failure on")
}
