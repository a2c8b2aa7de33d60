import sim
import ./interview { Span }
import ./keeping { move_stops, restless_history, states, tern_reader }
import ./loading { at_work }
import ./samples { heron, heron_with, stint, tern }

test "a saved interview is read only if its history is, and has its releases" {
  expect read_saved(json.encode(at_work)) == at_work
  damaged = each(
    Interview { ..at_work, span: Span { have: 1, want: 3 } },
    Interview { ..at_work, history: "product Heron" },
    Interview {
      ..at_work,
      span: Span { have: 0, want: 1 },
      history: heron.cut_text("release 3").0,
    },
    Interview { history: stint, span: Span { have: 0, want: 1 } },
  )
  expect read_saved(json.encode(damaged)) is none
}

test "a saved history that would now be refused for its | still opens, and reads as it did" {
  (line, default, about) = each(
    (`"C:\" | The "root"`, `"C:\"`, `The "root"`),
    ("x\" | `Code` and \"", "x\"", "`Code` and \""),
  )
  text = heron_with([(4, "setting port = {line}")])
  saved = Interview { ..at_work, history: text }
  expect read_saved(json.encode(saved)) == saved
  expect reading.read(text) fails reading.Mistake { line: 4, .. }
  expect product_of(text)?.releases.first()?.notes.first()?.change
    == :new_setting(history.Setting { name: "port", default, about })
}

fn opened_from_marks(reader: Interview, marks: List<(Size, Text)>) -> Interview {
  text = json.encode(reader).replace(`"choices":[]`, `"kept":` + json.encode(marks))
  read_saved(text) else panic("it was set aside")
}

test "an older save opens with just the switches that were on" (_: u8) {
  set_time_limit(120s)
  history = restless_history()
  releases = reading.read(history).releases
  var reader = Interview { history, span: Span { have: 0, want: 1 } }
  move_stops(edit reader, releases)

  // A mark kept its setting at whichever value was offered.
  var marks = List<(Size, Text)>(), route = stations_of(releases, reader.chosen, [])
  for at, edit station in route {
    for it in station.settings.filter(_ => Sim.below(3) == 0) {
      marks.push((at, it.name))
      for value in 0..3 {
        station.switched_on.push(Switch { at, name: it.name, value: "{value}" })
      }
    }
  }

  opened = opened_from_marks(reader, marks)
  expect Interview { ..opened, choices: [] } == reader
  expect read_saved(json.encode(opened)) == opened
  now = stations_of(releases, reader.chosen, opened.switched_on(releases))
  expect guide.plan(reader.file(), now, 0, reader.span.want)
    == guide.plan(reader.file(), route, 0, reader.span.want)
}

// Her switches, if she had this file when the marks were saved, and now has just `use vault`.
fn states_with_vault(file: Str, marks: List<(Size, Text)>) -> List<Text> fails reading.Mistake {
  (reader, releases) = tern_reader(tern, file)
  states(Interview { ..opened_from_marks(reader, marks), text: "use vault" }, releases)
}

test "an older save's choice follows her stops, unless it wasn't showing and its value is in doubt" {
  expect states_with_vault("", [(2, "keep_days")]) == ["keep_days 90 on"]
  expect states_with_vault(each("", "use vault\nkeep_days = 1"), [(1, "keep_days")])
    == ["keep_days 90 on"]
  expect states_with_vault("keep_days = 1", [(2, "keep_days"), (2, "junk"), (9, "keep_days")])
    == ["keep_days 90 off", "keep_days 30 off"]
}
