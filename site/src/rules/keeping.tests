// A reader flips switches and moves her stops at random. A model that reads the notes for itself
// says which switches must then be on, and which must be off.
import json
import sim
import ./catalog { Catalog }
import ./godwit
import ./guide
import ./interview { Interview, Span }
import ./made_up { made_up_text }
import ./reading
import ./samples { tern, tern_with_split }
import ./stations { stations_of }

// A made-up history in which defaults often change, and a feature adds a stop at any release.
fn restless_history() -> Text fails reading.Mistake {
  plain = made_up_text().lines().filter(it => not it.starts_with("stopover")).join("\n")
  catalogs = Catalog.of_each(reading.read(plain).releases)
  var text = "product Egret\nfile egret.conf\n"
  for at, release in plain.split_text("\nrelease ").list()[1..] {
    text.add("release {release}\n")
    if at == 0 {
      text.add(List.filled_by(catalogs.size, it => "feature stop{it}\n").join(""))
    }

    text.add("stopover for stop{at}: run\n")
    for it in catalogs[at].settings {
      if Sim.below(2) == 0 { text.add("default {it.name} = {Sim.below(3)}\n") }
    }
  }

  text
}

// A setting's path stays the same when it's renamed, and grows when it's split or taken by a
// branch. So a part's path begins with that of its whole.
fn paths_in(releases: [Release]) -> List<Map<Text, List<Text>>> {
  var paths = Map<Text, List<Text>>(), each_release = List<Map<Text, List<Text>>>()
  for at, release in releases {
    for place, note in release.notes {
      var moves = List<(Text, Text, List<Text>)>()
      match note.change {
        :new_setting(it) => paths[it.name] = ["note {at} {place}"]
        :rename(from, to) => moves.push((from, to, []))
        :split(from, parts) => for it in parts { moves.push((from, it.name, ["part {it.name}"])) }
        :fork(fork) => for branch in fork.branches {
          for (from, to) in branch.takes { moves.push((from, to, [branch.name, "as {to}"])) }
        }
        :remove(names) => paths.retain((name, _) => not names.has(name))
        :new_feature(_) | :new_default(_, _) => {}
      }

      before = copy paths
      paths.retain((name, _) => not moves.any(it => it.0 == name))
      for (from, to, step) in moves {
        if before.get(from) is some(path) { paths[to] = path + step }
      }
    }

    each_release.push(paths)
  }

  each_release
}

fn is_part_of(path: [Text], whole: [Text]) -> Bool {
  whole.size <= path.size and path[..whole.size] == whole
}

fn are_related(a: [Text], b: [Text]) -> Bool { is_part_of(a, b) or is_part_of(b, a) }

// A switch as she sees it, in a guide with these `stops`.
data Seen { at: Size, name: Text, value: Text, is_on: Bool, path: List<Text>, stops: List<Size> }

fn seen_by(reader: Interview, releases: [Release]) -> List<Seen> {
  route = stations_of(releases, reader.chosen, reader.switched_on(releases))
  legs = guide.plan(reader.file(), route, reader.span.have, reader.span.want)
  expect reader.stops(releases) == legs.map(it => it.to)
  paths = paths_in(releases)
  legs.flat_map(leg => leg.raised.map(it => Seen {
    at: leg.to,
    name: it.now.name,
    value: it.was.default,
    is_on: leg.kept.has(Line.setting(it.now.name, it.was.default)),
    path: paths[leg.to][it.now.name],
    stops: legs.map(other => other.to),
  }))
}

// The flips that kept the setting at `path` at `value`, and that she hasn't gone back on.
fn keeping(flips: [Seen], path: [Text], value: Text) -> List<Seen> {
  var standing = List<Seen>()
  for flip in flips.filter(it => it.value == value and are_related(it.path, path)) {
    if flip.is_on {
      standing.push(flip)
    } else {
      standing.retain(it => not are_related(it.path, flip.path))
    }
  }

  standing
}

fn move_stops(edit reader: Interview, releases: [Release]) {
  have = reader.span.have
  reader.span = Span { have, want: releases.size - 1 - Sim.below(releases.size - 1 - have) / 2 }
  features = Catalog.after(releases[..have + 1]).features.map(it => it.name)
  used = features.filter(it => not it.starts_with("stop") or Sim.below(2) == 0)
  reader.set_file(used.map(it => Line.feature(it)))
  if not (reader.chosen.is_empty() or Sim.below(4) == 0) { return }
  forks = releases.flat_map(it => it.notes.map(note => note.change.branch_names()))
  reader.chosen = forks.flat_map(names => {
    skipped = Sim.below(names.size + 1)
    names.filter(it => names.find(it) != skipped)
  })
}

test "wherever her stops move, a switch is on if she kept its setting at its value, and only then" (
  _: u8,
) {
  set_time_limit(120s)
  releases = reading.read(restless_history()).releases
  paths = paths_in(releases)
  var reader = Interview { span: Span { have: Sim.below(releases.size) / 3, want: releases.size } }
  var flips = List<Seen>()
  for _ in 0..20 {
    move_stops(edit reader, releases)
    unchosen =
      every_branch(releases[reader.span.have + 1..]).filter(it => not reader.chosen.has(it))
    for switch in seen_by(reader, releases) {
      reasons = paths
        .flat_map(it => it.values())
        .filter(path => is_part_of(path, switch.path) and not path.any(it => unchosen.has(it)))
        .flat_map(path => keeping(flips, path, switch.value).map(flip => (path, flip)))
        .filter(((_, flip)) => not flip.path.any(it => unchosen.has(it)))
      expect not switch.is_on or not reasons.is_empty()

      // It's on if she kept this setting, or a part that she ends up with. But while her stops are
      // as they were, that only goes for the switch that she flipped.
      is_owed = reasons.any(((path, flip)) => {
        (path == switch.path or paths[reader.span.want].values().has(path))
          and (flip.stops != switch.stops or (flip.at, flip.name) == (switch.at, switch.name))
      })

      expect switch.is_on or not is_owed
    }

    for _ in 0..Sim.below(3) {
      before = seen_by(reader, releases)
      if before.is_empty() { break }
      picked = sim.one_of(before)
      flip = Seen { ..picked, is_on: not picked.is_on }
      reader.keep(releases, Switch { at: flip.at, name: flip.name, value: flip.value }, flip.is_on)
      flips.push(flip)

      // That switch flips, and no other.
      after = seen_by(reader, releases)
      expect after.has(flip)
      expect after.all(it => it == flip or not before.has(Seen { ..it, is_on: not it.is_on }))
    }
  }
}

// A reader of a history that goes on from Tern's, who wants its last release.
fn tern_reader(history: Str, file: Str) -> (Interview, List<Release>) fails reading.Mistake {
  product = reading.read(history)
  (Interview { ..Interview.blank(history, product), text: file }, product.releases)
}

fn states(reader: Interview, releases: [Release]) -> List<Text> {
  seen_by(reader, releases).map(it => "{it.name} {it.value} {if it.is_on { "on" } else { "off" }}")
}

test "a part that she'll never have doesn't keep the whole, though it's still kept itself" {
  (before, releases) = tern_reader("{tern_with_split}release 4.0\nremove keep_logs", "use vault")
  var reader = copy before
  reader.keep(releases, Switch { at: 1, name: "keep_days", value: "90" }, true)
  reader.text = ""
  reader.keep(releases, Switch { at: 3, name: "keep_files", value: "90" }, false)
  expect states(Interview { ..reader, span: Span { have: 0, want: 2 } }, releases)
    == ["keep_files 90 off", "keep_logs 90 on"]
  reader.text = "use vault"
  expect states(reader, releases) == ["keep_days 90 off"]
}

test "of two switches for one value, she gets the one that she picks until her stops move" {
  rest = "stopover go\ndefault keep_days = 90\nrelease 4.0\ndefault keep_days = 7"
  (before, releases) = tern_reader(tern.replace("default keep_days = 7", rest), "use vault")
  var reader = copy before
  reader.keep(releases, Switch { at: 3, name: "keep_days", value: "90" }, true)
  expect states(reader, releases) == ["keep_days 90 off", "keep_days 30 off", "keep_days 90 on"]
  reader.span = Span { have: 0, want: 1 }
  expect states(reader, releases) == ["keep_days 90 on"]
}

fn opened_from_marks(reader: Interview, marks: List<(Size, Text)>) -> Interview {
  text = json.encode(reader).replace(`"choices":[]`, `"kept":` + json.encode(marks))
  interview.read_saved(text) else panic("it was set aside")
}

test "an older save opens with just the switches that were on" (_: u8) {
  set_time_limit(120s)
  history = restless_history()
  releases = reading.read(history).releases
  var reader = Interview { history, span: Span { have: 0, want: 1 } }
  move_stops(edit reader, releases)

  // A mark kept its setting at whichever value was offered.
  var marks = List<(Size, Text)>(), route = stations_of(releases, reader.chosen, [])
  for at, edit station in route {
    for it in station.settings.filter(_ => Sim.below(3) == 0) {
      marks.push((at, it.name))
      for value in 0..3 { station.kept.push((it.name, "{value}")) }
    }
  }

  opened = opened_from_marks(reader, marks)
  expect Interview { ..opened, kept: [] } == reader
  expect interview.read_saved(json.encode(opened)) == opened
  now = stations_of(releases, reader.chosen, opened.switched_on(releases))
  expect guide.plan(reader.file(), now, 0, reader.span.want)
    == guide.plan(reader.file(), route, 0, reader.span.want)
}

// Her switches, if she had this file when the marks were saved, and now has just `use vault`.
fn states_with_vault(file: Str, marks: List<(Size, Text)>) -> List<Text> fails reading.Mistake {
  (reader, releases) = tern_reader(tern, file)
  states(Interview { ..opened_from_marks(reader, marks), text: "use vault" }, releases)
}

test "an older save's choice follows her stops, unless it wasn't showing and its value is in doubt" {
  expect states_with_vault("", [(2, "keep_days")]) == ["keep_days 90 on"]
  expect states_with_vault(each("", "use vault\nkeep_days = 1"), [(1, "keep_days")])
    == ["keep_days 90 on"]
  expect states_with_vault("keep_days = 1", [(2, "keep_days"), (2, "junk"), (9, "keep_days")])
    == ["keep_days 90 off", "keep_days 30 off"]
}

const v3_2 = godwit.position_of("3.2")
const v4_1 = godwit.position_of("4.1")

test "an answer to a fork that's behind her has no say in what's kept" {
  var reader = Interview {
    span: Span { have: v3_2, want: v4_1 },
    text: "use chat",
    chosen: ["email"],
  }

  reader.keep(godwit.releases, Switch { at: v4_1, name: "chat_on", value: "failure" }, true)
  reader.set_want(v4_1 - 1, godwit.product)
  expect states(reader, godwit.releases).has("chat_on failure on")
}
