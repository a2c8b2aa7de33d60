// Starts the interview afresh, from an example or from a blank one.
import icons { Icon }
import ../navigation { Stage }
import ../rules/examples { examples }
import ../rules/interview { Interview }
import ../session
import ./discarding { agrees_to_discard, replace_all }

action start_from(answers: Interview, stage: Stage) {
  skip if running

  seen = session.answers
  if session.has_own_work {
    detail = "Your settings, answers and ticks will be lost."
    if not await agrees_to_discard("Discard your answers?", detail) { return }
  }

  if replace_all(seen, answers) { navigation.go(stage) }
}

pub view Examples() {
  <section class="stack">
    <h2>"Or see someone else's guide"</h2>
    for example in examples {
      span = example.answers.span
      <button
        class="plain example"
        aria-label={example.title}
        on.click={start_from(example.answers, :guide)}
      >
        <b>{example.title}</b>
        <span class="span">
          "{session.version_at(span.have)} → {session.version_at(span.want)}"
        </span>
        <span class="muted">{example.about}</span>
      </button>
    }
  </section>
}

pub view StartOver() {
  <button
    class="ghost no-print"
    aria-label="Start over"
    on.click={start_from(Interview.blank(session.history, session.product), :releases)}
  >
    <Icon name={icons.rotate_ccw}/>
    <span class="wide-only">"Start over"</span>
  </button>
}
