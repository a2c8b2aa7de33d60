import ./godwit { position_of, releases }
import ./lines
import ./stations { Switch, stations_of }

fn legs_for(
  text: Str,
  have: Str,
  want: Str,
  chosen: [Text] = [],
  switched_on: [Switch] = [],
) -> List<Leg> {
  plan(
    lines.parse(text),
    stations_of(releases, chosen, switched_on),
    position_of(have),
    position_of(want),
  )
}

// Each leg's release, followed by its moves.
fn outline(legs: [Leg]) -> List<Text> {
  legs.map(leg => {
    moves = leg.steps.flat_map(step => step.moves).map(it => " {it.from}>{it.to.join("+")}")
    "{releases[leg.to].version}{moves.join("")}"
  })
}

fn raisings(legs: [Leg], name: Str) -> List<Text> {
  legs.flat_map(leg => {
    raised = leg.raised.filter(it => it.now.name == name)
    raised.map(it => "{releases[leg.to].version} {it.was.default}>{it.now.default}")
  })
}

test "a setting that's renamed and renamed back has no step" {
  expect outline(legs_for("exclude = *.tmp", "1.0", "2.3")) == ["2.3"]
}

test "it has two steps if a stopover falls between the renames" {
  expect outline(legs_for("exclude = *.tmp\nuse encryption", "1.0", "2.3"))
    == ["2.1 exclude>ignore", "2.3 ignore>exclude"]
}

test "a stopover that's at either end adds no leg" {
  expect outline(legs_for("", "2.3", "3.1")) == ["3.0", "3.1"]
  expect outline(legs_for("", "2.3", "3.0")) == ["3.0"]
  expect outline(legs_for("", "3.0", "3.1")) == ["3.1"]
}

test "an answer at a fork can call for a stopover" {
  expect outline(legs_for("use bucket", "3.0", "4.1", chosen: ["cloud"])) == ["4.1 bucket>cloud"]
  expect outline(legs_for("use bucket", "3.0", "4.1", chosen: ["archive"]))
    == ["4.0 bucket>archive", "4.1"]
}

test "a default that changes and changes back is raised only if she runs a release between" {
  legs = legs_for("", "1.0", "4.1")
  expect raisings(legs, "follow_links").is_empty()
  expect raisings(legs_for("", "1.0", "1.2"), "follow_links") == ["1.2 no>yes"]
  expect raisings(legs_for("", "2.0", "4.1"), "verify") == ["3.0 never>weekly", "4.1 weekly>never"]
}

test "a default is raised under its new name" {
  expect raisings(legs_for("", "1.0", "4.1"), "jobs") == ["3.0 2>4", "4.1 4>auto"]
}

test "a default that she keeps at a stopover is carried on like any other line" {
  legs = legs_for("", "2.3", "4.1", switched_on: [
    Switch { at: position_of("3.0"), name: "keep_days", value: "90" },
    Switch { at: position_of("3.0"), name: "source", value: "~" },
  ])
  expect legs.map(leg => lines.print(leg.after))
    == ["keep_days = 90\n", "keep_files = 90\nkeep_logs = 90\n"]
  expect raisings(legs, "keep_logs").is_empty()
}
