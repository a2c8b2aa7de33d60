// Lays out the map of an upgrade: a track for each of the reader's names, running through the
// releases.
import ./guide { Leg }
import ./history { Release }
import ./verdicts { Judged, Verdict, judge }

pub type Happening = named(Text) | defaults_to(Text) | removed

pub data Mark { at: Size, happening: Happening, verdict: Verdict }

// A split starts a track for each further name, whose `parent` is the track that it leaves.
pub data Track {
  key id: Size,
  root: Size,
  parent: Size? = none,
  start: Size,
  first_name: Text,
  name: Text,
  // Until this release the name isn't in her file, and she relies on its default.
  written_from: Size? = none,
  removed_at: Size? = none,
  marks: List<Mark> = [],
}

// The tracks from top to bottom. A name is left out if nothing that happens to it concerns her.
pub fn lay(legs: [Leg], releases: [Release], chosen: [Text]) -> List<Track> {
  var tracks = List<Track>()
  for leg in legs {
    notes = judge(leg, releases, chosen)
    board_file(edit tracks, leg)
    for at in leg.from..leg.to {
      for relied in leg.relied {
        if relied.since == at { _ = board(edit tracks, relied.setting.name, at) }
      }

      for judged in notes.filter(it => it.dated.at == at + 1) {
        // Going upward, the tracks that a split inserts below aren't visited.
        for row in reverse 0..tracks.size { pass(edit tracks, row, judged, chosen) }
      }
    }
  }

  eventful = tracks.filter(track => track.marks.any(mark => mark.verdict != :unused))
  tracks.filter(track => eventful.any(it => it.root == track.root))
}

// The releases at which its name, or its default, first changed on a leg and was at last put back.
pub fn Track.detours(self, legs: [Leg]) -> List<(Size, Size)> {
  @marks
    .filter(mark => mark.verdict == :undone)
    .group_by(mark => (legs.count(leg => leg.to < mark.at), mark.happening is :defaults_to(_)))
    .map((_, marks) => (marks[0].at, marks[marks.size - 1].at))
    .filter(it => it.0 < it.1)
}

// Gives a track to each name that's in her file as a leg begins.
fn board_file(edit tracks: List<Track>, leg: Leg) {
  for line in leg.before {
    if line.name.is_empty() { continue }
    row = board(edit tracks, line.name, leg.from)
    if tracks[row].written_from is none { tracks[row].written_from = leg.from }
  }
}

// Returns the row of the name's track, which begins at `start` unless it has one already.
fn board(edit tracks: List<Track>, name: Text, start: Size) -> Size {
  row = tracks.find_where(it => it.name == name and it.removed_at is none) else tracks.size
  if row == tracks.size {
    tracks.push(Track { id: row, root: row, start, first_name: name, name })
  }

  row
}

// Takes one track past one note.
fn pass(edit tracks: List<Track>, row: Size, judged: Judged, chosen: [Text]) {
  (at, change) = (judged.dated.at, judged.dated.note.change)
  if tracks[row].removed_at is not none or not change.touches(tracks[row].name) { return }

  if change is :new_default(_, value) {
    mark = Mark { at, happening: :defaults_to(value), verdict: judged.verdict }
    if mark.verdict != :overridden { tracks[row].add(mark) }
    return
  }

  track = copy tracks[row]

  // A note can move several names, and is a step only for those that are in her file.
  verdict = if track.written_from is none { Verdict.unused } else { judged.verdict }
  heirs = change.as_edit(chosen).follow(track.name)
  if heirs == [track.name] { return }
  if heirs.is_empty() { tracks[row].add(Mark { at, happening: :removed, verdict }) }
  for i, heir in heirs {
    branch = Track { ..track, id: tracks.size, parent: track.id, start: at, marks: [] }
    if i > 0 { tracks.insert(row + i, branch) }
    tracks[row + i].add(Mark { at, happening: :named(heir), verdict })
  }
}

fn Track.add(edit self, mark: Mark) {
  if mark.happening is :named(name) { @name = name }
  if mark.happening is :removed { @removed_at = mark.at }
  @marks.push(mark)
}
