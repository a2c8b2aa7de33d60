// The first question: which release she has, and which she wants.
import icons { Icon }
import ../rules/history { Release }
import ../session
import ./discarding { agrees_to_discard }
import ./fresh_starts { Examples }
import ./own_history { HistoryButtons, HistoryEditor }
import ./parts { NextButton, Prose }

pub view ReleasesStage() {
  live release_count = session.ahead.size.with_noun("release", "releases")
  live note_count = session.ahead.sum(it => it.notes.size).with_noun("change note")

  <HistoryEditor/>
  <div class="opening">
    <div class="pitch">
      <h1 id="title" tabindex="-1">"Skip the releases. " <em>"Skip their notes too."</em></h1>
      <p class="lede">
        if session.history is none {
          "Godwit is a made-up backup tool that has changed its mind a lot. Tell us what you use, "
        } else {
          "Tell us which release of {session.product.name} you have and what you use, "
        }
        "and we'll write one short guide, without the changes that miss you or were later undone."
      </p>
    </div>
    <section class="card timetable" aria-label="Releases">
      <div class="release heading" aria-hidden="true">
        <span>"I have"</span><span>"I want"</span><span></span><span>"Release"</span>
      </div>
      for at, release in session.releases { <ReleaseRow at={at} release={release}/> }
      <footer>
        <p role="status">"That's {@release_count} and {@note_count}."</p>
        <NextButton to={:setup}>"Next: what you use"</NextButton>
      </footer>
    </section>
    <div class="stack examples">
      if session.history is none { <Examples/> }
      <HistoryButtons/>
    </div>
  </div>
}

action pick_have(at: Size) {
  skip if running

  seen = session.history
  if session.has_progress {
    is_sure = await agrees_to_discard(
      "Start from {session.version_at(at)} instead?",
      "The steps that you've ticked and the defaults that you've kept will be cleared.",
    )

    // Another tab may have loaded a history while she was deciding.
    if not is_sure or session.history != seen { return }
  }

  session.set_have(at)
}

view ReleaseRow(at: Size, release: Release) {
  <div
    class="release"
    class.on-route={session.have <= at <= session.want}
    class.first={at == session.have}
    class.last={at == session.want}
  >
    <label>
      <input
        type="radio"
        name="have"
        aria-label="I have {release.version}"
        checked={at == session.have}
        disabled={not session.product.can_have(at)}
        on.change={pick_have(at)}
      />
    </label>
    <label>
      <input
        type="radio"
        name="want"
        aria-label="I want {release.version}"
        checked={at == session.want}
        disabled={at <= session.have or not session.product.can_want(at)}
        on.change={session.set_want(at)}
      />
    </label>
    <span class="rail"></span>
    <span class="about">
      <b>{release.version}</b>
      <span><Prose text={release.headline}/></span>
      if release.stopover is some(stopover) {
        <span class="badge warning">
          <Icon name={icons.map_pin}/>
          if stopover.feature is some(name) { "Stopover with {name}" } else { "Stopover for all" }
        </span>
      }
      if release.withdrawn is some(why) {
        <span class="withdrawal">
          <span class="badge danger"><Icon name={icons.ban}/>"Withdrawn"</span>
          " "
          <Prose text={why}/>
        </span>
      }
    </span>
    <small class="muted wide-only"><Prose text={release.date}/></small>
  </div>
}
