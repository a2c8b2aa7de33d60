// Loads a history, once she has agreed to lose whatever that would discard.
import ../rules/godwit
import ../rules/history { Product }
import ../rules/loading { Losses }
import ../rules/reading
import ../session
import ./discarding { agrees_to_discard, replace_all }
import ./history_draft

// What to say of the `history` that she last loaded in this tab. A toast would cover "Next".
data Loaded { history: Text?, news: Text }

var loaded: Loaded? = none

pub live news: Text? = if @loaded is some(it) and it.history == session.history {
  it.news
} else {
  none
}

pub action load(text: Text) {
  skip if running

  history_draft.clear_mistake()
  @loaded = none
  next = reading.read(text) catch found {
    history_draft.show_mistake(found)
    return
  }

  (seen, current) = (session.answers, session.product)
  losses = loading.losses(seen, current, next)
  if losses.are_any() and not await agrees_to(losses, current, next) { return }
  if not replace_all(seen, loading.load(seen, current, next, text)) { return }

  history_draft.hide_editor()
  @loaded = Loaded { history: session.history, news: news_of(current, next) }
}

fn news_of(current: Product, next: Product) -> Text {
  if next == current { return "That's the history that was already in use." }
  "Loaded {next.name}, with {next.releases.size} releases."
}

fn agrees_to(losses: Losses, current: Product, next: Product) -> Bool {
  var detail = List<Text>()
  if losses.history {
    detail.push("Your history of {current.name} will be lost, unless you have a copy.")
  }

  if losses.interview {
    detail.push("Your settings, answers and ticks will be lost.")
  } else if losses.answers {
    detail.push("Your answers, ticks and kept defaults will be cleared. Your settings file stays.")
  }

  title = if next == godwit.product {
    "Return to Godwit?"
  } else if next.name == current.name {
    "Load the changed history?"
  } else {
    "Switch to {next.name}?"
  }

  await agrees_to_discard(title, detail.join(" "))
}
