// The guide itself.
import icons { Icon }
import widgets/toasts
import ../rules/markdown
import ../rules/phrases { in_words }
import ../rules/wording { withdrawals }
import ../session
import ./all_notes { AllNotes }
import ./new_file { NewFile }
import ./parts { Intro, Warnings }
import ./route_map { RouteMap }
import ./steps { Steps }

live journey = "from {session.version_at(session.have)} to {session.version_at(session.want)}"

pub view GuideStage() {
  if session.outcome is :blocked(at) { <NoGuide at={at}/> } else { <Guide/> }
}

view NoGuide(at: Size) {
  <Intro title="There's no guide {@journey}">
    "For you, {session.version_at(at)} is a stopover that can't be skipped, but it has been taken "
    "down. Ask the makers of {session.product.name} for another way."
  </Intro>
  <Warnings sentences={withdrawals("Don't install", [session.releases[at]])}/>
}

view Guide() {
  <div class="guide-heading">
    <Intro title="Your guide {@journey}">{@summary}</Intro>
    <div class="row no-print">
      <button on.click={Window.scroll_to("steps")}>
        <Icon name={icons.arrow_down}/>"Go to the steps"
      </button>
      <button on.click={copy_guide()}><Icon name={icons.clipboard_list}/>"Copy as Markdown"</button>
      <button on.click={Window.print()}><Icon name={icons.printer}/>"Print"</button>
    </div>
  </div>
  if not session.map_tracks.is_empty() { <RouteMap/> }
  <div class="with-file">
    <Steps/>
    <NewFile/>
  </div>
  <AllNotes/>
}

live summary = {
  notes = session.ahead.sum(it => it.notes.size)
  steps = session.chapters.sum(it => it.instructions.size).with_noun("step", "steps")
  stops = session.chapters.filter(it => it.is_stopover).map(it => session.version_at(it.leg.to))
  route = match stops.size {
    0 => "no stopover"
    1 => "a stopover at {stops[0]}"
    else => "stopovers at {in_words(stops)}"
  }

  verb = if notes == 1 { "comes" } else { "come" }
  "For you, {notes.with_noun("change note")} {verb} down to {steps}, with {route}."
}

action copy_guide() {
  skip if running

  if await Clipboard.write(markdown.write(session.chapters, session.product, session.done)) {
    toasts.show("Your guide is on the clipboard.", kind: :success)
  } else {
    toasts.show("This browser wouldn't copy it.", kind: :error)
  }
}
