// People have saved and printed Godwit's guides, so these are pinned to what the page gave before
// it could load other histories. If you mean to change a guide, change its digest too.
import codec
import sha256
import ./catalog { Catalog }
import ./godwit { product, releases }
import ./helpers { whole_guide }
import ./lines { Line }
import ./problems
import ./tracks
import ./verdicts

fn digest(text: Str) -> Text {
  var hash = sha256.Sha256()
  hash.add(text)
  codec.hex(hash.digest()[..8])
}

// The Markdown, and what only the page has: each step's sources, the table and the map.
fn all_that_she_sees(file: [Line], chosen: [Text], have: Size, want: Size) -> Text {
  whole = whole_guide(product, file, have, want, chosen: chosen)
  var text = copy whole.markdown
  for chapter in whole.chapters {
    for step in chapter.instructions { text.add("{step.sources.join(" ")}\n") }
    for it in verdicts.judge(chapter.leg, releases, chosen) {
      text.add("{verdicts.describe(it.dated.note.change)} {it.dated.note.why} {it.verdict.name}\n")
    }
  }

  for track in tracks.lay(whole.legs, releases, chosen) {
    marks = track.marks.map(it => "{it.at} {it.verdict.name}")
    detours = track.detours(whole.legs).map(it => "{it.0}-{it.1}")
    text.add(
      "{track.first_name} {track.start} {marks.join(" ")} {detours.join(" ")} {track.name}\n"
    )
  }

  text
}

test "Godwit's guides stay as they are, between any two releases" {
  set_time_limit(120s)
  var text = ""
  for have in 0..releases.size - 1 {
    catalog = Catalog.after(releases[..have + 1])
    features = catalog.features.map(it => Line.feature(it.name))
    settings = catalog.settings.map(it => Line.setting(it.name, "my {it.name}"))
    general = catalog.settings_of(none).map(it => Line.setting(it.name, "1"))
    for want in have + 1..releases.size {
      text.add(all_that_she_sees(general, [], have, want))
      text.add(all_that_she_sees(features, ["ssh", "archive", "chat"], have, want))
      text.add(all_that_she_sees(features + settings, ["bucket", "cloud", "email"], have, want))
      every_branch: List<Text> = ["bucket", "ssh", "cloud", "archive", "email", "chat"]
      text.add(all_that_she_sees(features + settings, every_branch, have, want))
    }
  }

  expect digest(text) == "e1671665d996fa15"
}

test "so do its checklists, and what's said of a name from another release" {
  catalogs = List.filled_by(releases.size, at => Catalog.after(releases[..at + 1]))
  names = catalogs.flat_map(it => it.features.map(f => f.name) + it.settings.map(s => s.name))
  var text = ""
  for at, catalog in catalogs {
    text.add("{releases[at].version} {releases[at].headline} {releases[at].date}\n")
    for it in catalog.features { text.add("{it.name} {it.about}\n") }
    for it in catalog.settings {
      text.add("{it.name} {it.feature else ""} {it.default} {it.about}\n")
    }

    for name in Set.of(names) {
      for it in problems.find([Line.setting(name, "1")], releases, at) {
        text.add("{it.message}\n")
      }
    }
  }

  expect digest(text) == "4b1900cc0cc2a668"
}
