// Draws the reader's settings as railway lines, with the releases as stations.
import ../rules/map_layout { heading_height, label_height, label_of, name_gap, sign_width }
import ../rules/tracks { Mark, Track }
import ../session

// A map that's wider than this would be too small to read if it shrank, and one that's taller would
// bury the steps. Either scrolls in a box, under its heading.
const most_shrinking_width = 1400
const most_unboxed_height = 2000

// Paper doesn't scroll, and nobody could read a wider map once it had shrunk to fit.
const most_printed_width = 2000

live layout = map_layout.lay_out(
  session.map_tracks,
  session.releases[session.have..session.want + 1].map(it => it.version),
  session.have,
)

fn x_of(at: Int) -> Int { @layout.xs[at - session.have] }

fn is_stopover(at: Int) -> Bool { at < session.want and session.legs.any(leg => leg.to == at) }

pub view RouteMap() {
  live (width, height) = (@layout.width, @layout.height)
  live is_wide = @width > most_shrinking_width

  if @width > most_printed_width {
    <p class="print-only muted">"The map is too wide for paper, and is only on the screen."</p>
  }
  <figure class="card map" class.no-print={@width > most_printed_width}>
    <div
      class="scroller"
      class.boxed={@is_wide or @height > most_unboxed_height}
      tabindex="0"
      role="img"
      aria-label="A map of your settings' changes, which the notes below give in words"
    >
      <div
        class="sheet"
        style.max-width="{@width}px"
        style.min-width="{if @is_wide { @width } else { @width * 4 / 5 }}px"
      >
        <svg class="versions" viewBox="0 0 {@width} {heading_height}">
          for at in session.have..=session.want { <ReleaseHeading at={at}/> }
        </svg>
        <svg viewBox="0 {heading_height} {@width} {@height - heading_height}">
          for at in session.have..=session.want {
            <g class="column" class.stopover={is_stopover(at)}>
              <line x1={x_of(at)} x2={x_of(at)} y1={heading_height} y2={@height}/>
            </g>
          }
          for row, track in session.map_tracks { <TrackRow track={track} y={@layout.ys[row]}/> }
        </svg>
      </div>
    </div>
    <figcaption>
      <span class="step">"● A line to change"</span>
      <span class="raised">"◆ A default you rely on"</span>
      <span class="undone">"○ Undone before you'd see it"</span>
      <span>"Dotted: not in your file"</span>
      <span class="muted" class.narrow-only={not @is_wide}>"Scroll sideways for the rest"</span>
    </figcaption>
  </figure>
}

view ReleaseHeading(at: Size) {
  live x = x_of(at)
  live role = if at == session.have {
    "you have"
  } else if at == session.want {
    "you want"
  } else if is_stopover(at) {
    "stopover"
  } else {
    ""
  }

  <g class="column" class.stop={@role != ""} class.stopover={is_stopover(at)}>
    <text class="role" x={@x} y="13">{@role}</text>
    <text class="version" x={@x} y="33">{session.version_at(at)}</text>
  </g>
}

view TrackRow(track: Track, y: Int) {
  live start = x_of(track.start)
  live end = x_of(track.removed_at else session.want)
  live written = if track.written_from is some(at) { max(@start, x_of(at)) } else { @end }

  <g class="track">
    if session.map_tracks.find_where(it => track.parent == it.id) is some(row) {
      drop = y - @layout.ys[row]
      <path
        class={
          if @written == @start and track.written_from is not none { "written" } else { "relied" }
        }
        d="M {@start - 56} {@layout.ys[row]} c 26 0 -4 {drop} 26 {drop} H {@start}"
      />
    } else {
      <text class="first-name" x={@start - name_gap} y={y}>{track.first_name}</text>
    }
    if @start < @written {
      <line class="relied" x1={@start} x2={@written} y1={y} y2={y}/>
    }
    if @written < @end {
      <line class="written" x1={@written} x2={@end} y1={y} y2={y}/>
    }
    for i, (from, to) in track.detours(session.legs) key i {
      <path class="detour" d="M {x_of(from)} {y} q 4 13 22 13 H {x_of(to) - 22} q 18 0 22 -13"/>
    }
    for marks in track.marks.chunks_by(it => it.at) key marks[0].at {
      for place, mark in marks key place {
        <MarkSign mark={mark} x={x_of(mark.at)} y={y} place={place} count={marks.size}/>
      }
    }
    if track.removed_at is none {
      <text class="last-name" x={@end + name_gap} y={y}>{track.name}</text>
    }
  </g>
}

// It's at `place` among the `count` marks that its track has in this release.
view MarkSign(mark: Mark, x: Int, y: Int, place: Int, count: Int) {
  <g class="mark {mark.verdict.name}" transform="translate({x} {y})">
    <g transform="translate({(place + 1 - count) * sign_width} 0)">
      match mark.happening {
        :named(_) => <circle r={if mark.verdict == :unused { 3 } else { 6 }}/>
        :defaults_to(_) => <path d="M 0 -7 L 7 0 L 0 7 L -7 0 Z"/>
        :removed => <path class="cross" d="M -5 -5 L 5 5 M -5 5 L 5 -5"/>
      }
    </g>
    <text y={-12 - (count - 1 - place) * label_height}>{label_of(mark)}</text>
  </g>
}
