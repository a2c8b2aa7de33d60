// Draws the reader's settings as railway lines, with the releases as stations.
import ../rules/tracks { Mark, Track }
import ../session

const name_width = 120
const tracks_width = 880
const max_column_width = 220
const heading_height = 74
const row_height = 38

live column_width = min(max_column_width, tracks_width / session.ahead.size)
live width = 2 * name_width + session.ahead.size * @column_width
live height = y_of(session.map_tracks.size) - row_height / 3

fn x_of(at: Int) -> Int { name_width + (at - session.have) * @column_width }

fn y_of(row: Int) -> Int { heading_height + row * row_height }

pub view RouteMap() {
  <figure class="card map">
    <div
      class="scroller"
      tabindex="0"
      role="img"
      aria-label="A map of your settings' changes, which the notes below give in words"
    >
      <svg
        viewBox="0 0 {@width} {@height}"
        style.max-width="{@width}px"
        style.min-width="{@width * 4 / 5}px"
      >
        for at in session.have..=session.want { <ReleaseColumn at={at}/> }
        for row, track in session.map_tracks { <TrackRow track={track} y={y_of(row)}/> }
      </svg>
    </div>
    <figcaption>
      <span class="step">"● A line to change"</span>
      <span class="raised">"◆ A default you rely on"</span>
      <span class="undone">"○ Undone before you'd see it"</span>
      <span>"Dotted: not in your file"</span>
      <span class="muted narrow-only">"Scroll sideways for the rest"</span>
    </figcaption>
  </figure>
}

view ReleaseColumn(at: Size) {
  live x = x_of(at)
  live is_stopover = at < session.want and session.legs.any(leg => leg.to == at)
  live role = if at == session.have {
    "you have"
  } else if at == session.want {
    "you want"
  } else if @is_stopover {
    "stopover"
  } else {
    ""
  }

  <g class="column" class.stop={@role != ""} class.stopover={@is_stopover}>
    <line x1={@x} x2={@x} y1="46" y2={@height}/>
    <text class="role" x={@x} y="13">{@role}</text>
    <text class="version" x={@x} y="33">{session.version_at(at)}</text>
  </g>
}

view TrackRow(track: Track, y: Int) {
  live start = x_of(track.start)
  live end = x_of(track.removed_at else session.want)
  live written = if track.written_from is some(at) { max(@start, x_of(at)) } else { @end }

  <g class="track">
    if session.map_tracks.find_where(it => track.parent == it.id) is some(row) {
      drop = y - y_of(row)
      <path
        class={
          if @written == @start and track.written_from is not none { "written" } else { "relied" }
        }
        d="M {@start - 56} {y_of(row)} c 26 0 -4 {drop} 26 {drop} H {@start}"
      />
    } else {
      <text class="first-name" x={@start - 14} y={y}>{track.first_name}</text>
    }
    if @start < @written {
      <line class="relied" x1={@start} x2={@written} y1={y} y2={y}/>
    }
    if @written < @end {
      <line class="written" x1={@written} x2={@end} y1={y} y2={y}/>
    }
    for (from, to) in track.detours() key from {
      <path class="detour" d="M {x_of(from)} {y} q 4 13 22 13 H {x_of(to) - 22} q 18 0 22 -13"/>
    }
    for mark in track.marks { <MarkSign mark={mark} x={x_of(mark.at)} y={y}/> }
    if track.removed_at is none {
      <text class="last-name" x={@end + 14} y={y}>{track.name}</text>
    }
  </g>
}

view MarkSign(mark: Mark, x: Int, y: Int) {
  <g class="mark {mark.verdict.name}" transform="translate({x} {y})">
    match mark.happening {
      :named(name) => {
        <circle r={if mark.verdict == :unused { 3 } else { 6 }}/>
        <text y="-11">{name}</text>
      }
      :defaults_to(value) => {
        <path d="M 0 -7 L 7 0 L 0 7 L -7 0 Z"/>
        <text y="-11">"= {value}"</text>
      }
      :removed => {
        <path class="cross" d="M -5 -5 L 5 5 M -5 5 L 5 -5"/>
        <text y="-11">"removed"</text>
      }
    }
  </g>
}
