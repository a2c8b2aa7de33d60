// Where the map puts each release and each track, in pixels, so that no two labels overlap.
import ./tracks { Mark, Track }

const least_margin = 120
const usual_tracks_width = 880
const least_column_width = 80
const most_usual_column_width = 220
const row_height = 38

// The room that a byte of text may need, with some to spare, in the fonts of route_map.css.
// Counting bytes leaves more for the characters that come from another font.
const name_byte_width = 8
const label_byte_width = 7
const version_byte_width = 18

// The heading has the versions, and the first track leaves room below it for a label.
pub const heading_height = 46
const first_track_y = heading_height + 28

// How far a track's first and last names are from its ends.
pub const name_gap = 14

// When a track has several marks in one release, their signs stand in a row up to it, under their
// labels.
pub const sign_width = 16
pub const label_height = 15

// `xs` has a place for each release from the one that she has, and `ys` has one for each track.
pub data Layout { xs: List<Int>, ys: List<Int>, width: Int, height: Int }

pub fn label_of(mark: Mark) -> Text {
  match mark.happening {
    :named(name) => name
    :defaults_to(value) => "= {value}"
    :removed => "removed"
  }
}

// `versions` runs from the release at `have` to the one that she wants.
pub fn lay_out(tracks: [Track], versions: [Text], have: Size) -> Layout {
  require versions.size >= 2

  // The width of the widest thing that's centered on each release.
  var widths: List<Int> = versions.map(it => it.size * version_byte_width)
  var ys = List<Int>(), y = first_track_y, left = least_margin, right = least_margin
  for track in tracks {
    var tallest = 1
    for marks in track.marks.chunks_by(it => it.at) {
      edit width = widths[marks[0].at - have]
      width = max(width, 2 * marks.size * sign_width)
      for mark in marks { width = max(width, label_of(mark).size * label_byte_width) }
      tallest = max(tallest, marks.size)
    }

    ys.push(y + (tallest - 1) * label_height)
    y += row_height + (tallest - 1) * label_height
    left = max(left, name_gap + track.first_name.size * name_byte_width)
    right = max(right, name_gap + track.name.size * name_byte_width)
  }

  usual =
    (usual_tracks_width / (versions.size - 1)).clamp(least_column_width, most_usual_column_width)
  var xs: List<Int> = [max(left, widths[0] / 2)]
  for i in 1..widths.size {
    xs.push(xs[i - 1] + max(usual, (widths[i - 1] + widths[i]) / 2))
  }

  last = widths.size - 1
  Layout { xs, ys, width: xs[last] + max(right, widths[last] / 2), height: y - row_height / 3 }
}
