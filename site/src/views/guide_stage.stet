// The guide itself.
import ../rules/godwit { releases }
import ../rules/phrases { in_words }
import ../session
import ./all_notes { AllNotes }
import ./new_file { NewFile }
import ./parts { Intro }
import ./route_map { RouteMap }
import ./steps { Steps }

pub view GuideStage() {
  <Intro title="Your guide from {releases[session.have].version} to {releases[session.want].version}">
    {@summary}
  </Intro>
  if not session.map_tracks.is_empty() { <RouteMap/> }
  <div class="with-file">
    <Steps/>
    <NewFile/>
  </div>
  <AllNotes/>
}

live summary = {
  notes = session.ahead.sum(it => it.notes.size)
  steps = session.chapters.sum(it => it.instructions.size).with_noun("step", "steps")
  stops = session.chapters.filter(it => it.is_stopover).map(it => releases[it.leg.to].version)
  route = match stops.size {
    0 => "no stopover"
    1 => "a stopover at {stops[0]}"
    else => "stopovers at {in_words(stops)}"
  }

  "For you, {notes} change notes come down to {steps}, with {route}."
}
