// The two ways to replace the whole interview: with an example, or with a blank one.
import icons { Icon }
import widgets/dialog
import widgets/toasts
import ../navigation { Stage }
import ../rules/examples { examples }
import ../rules/interview { Interview }
import ../session

action start_from(answers: Interview, stage: Stage) {
  skip if running

  seen = session.answers
  if session.has_own_work {
    detail = "Your settings, answers and ticks will be lost."
    is_sure = await dialog.confirm(
      "Discard your answers?",
      detail: detail,
      accept: "Discard",
      is_destructive: true,
    )
    if not is_sure { return }
  }

  if replace_all(seen, answers) { navigation.go(stage) }
}

// Returns whether it was done, and tells her if it wasn't.
pub fn replace_all(seen: Interview, next: Interview) -> Bool {
  is_done = session.replace_all(seen, next)
  if not is_done {
    toasts.show("Another tab has just changed this interview. Try again.", kind: :error)
  }

  is_done
}

pub view Examples() {
  <section class="stack">
    <h2>"Or see someone else's guide"</h2>
    for example in examples {
      span = example.answers.span
      <button
        class="plain example"
        aria-label={example.title}
        on.click={start_from(example.answers, :guide)}
      >
        <b>{example.title}</b>
        <span class="span">
          "{session.version_at(span.have)} → {session.version_at(span.want)}"
        </span>
        <span class="muted">{example.about}</span>
      </button>
    }
  </section>
}

pub view StartOver() {
  <button
    class="ghost no-print"
    aria-label="Start over"
    on.click={start_from(Interview.blank(session.history, session.product), :releases)}
  >
    <Icon name={icons.rotate_ccw}/>
    <span class="wide-only">"Start over"</span>
  </button>
}
