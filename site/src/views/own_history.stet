// Where she writes, opens, loads and downloads a history.
import browser
import icons { Icon }
import storage
import uploads
import extra/code_view { CodeField, Mark }
import widgets/toasts
import ../rules/entries { Keyword, feature_setting_form, feature_stopover_form }
import ../rules/godwit
import ../rules/history { Product }
import ../rules/loading { Losses }
import ../rules/reading { Mistake }
import ../session
import ./discarding { agrees_to_discard, replace_all }
import ./parts { Prose, TabHint }

// Edits that she hasn't loaded are this tab's alone, and outlast a reload.
live unloaded = storage.slot<Text?>("unloaded history", none, area: :session)

var draft: Text = @unloaded.value else session.history_text
var is_editing = false
var mistake: Mistake? = none

// The history that she last loaded here, and what to say of it. A toast would cover "Next".
var loaded: (Text?, Text)? = none

// The history that was in use when the draft was last compared with it.
var followed = session.history_text

live has_edits = @draft != session.history_text

task follow_history {
  restart on @draft, session.history_text

  if @draft == @followed { @draft = session.history_text }
  @followed = session.history_text
  edits: Text? = if @has_edits { @draft } else { none }
  if edits != @unloaded.value { @unloaded.set(edits) }
}

fn show_editor() {
  @is_editing = true
  Window.focus("history")
}

fn hide_editor() {
  @is_editing = false
  Window.focus("title")
}

// A field scrolls to its caret as it gets the focus.
fn go_to_line(number: Int) {
  field = document.get_element_by_id("history")?.as<HTMLTextAreaElement>() else return
  at = @draft.lines().first_items(number - 1).sum(line => line.utf16_size() + 1)
  field.set_selection_range(at, at)
  field.focus()
}

action load(text: Text) {
  skip if running

  (@mistake, @loaded) = (none, none)
  next = reading.read(text) catch found {
    @mistake = found
    go_to_line(found.line)
    return
  }

  (seen, current) = (session.answers, session.product)
  losses = loading.losses(seen, current, next)
  if losses.are_any() and not await agrees_to(losses, current, next) { return }
  if not replace_all(seen, loading.load(seen, current, next, text)) { return }

  hide_editor()
  news = if next == current {
    "That's the history that was already in use."
  } else {
    "Loaded {next.name}, with {next.releases.size} releases."
  }

  @loaded = (session.history, news)
}

fn agrees_to(losses: Losses, current: Product, next: Product) -> Bool {
  var detail = List<Text>()
  if losses.history {
    detail.push("Your history of {current.name} will be lost, unless you have a copy.")
  }

  if losses.interview {
    detail.push("Your settings, answers and ticks will be lost.")
  } else if losses.answers {
    detail.push("Your answers, ticks and kept defaults will be cleared. Your settings file stays.")
  }

  title = if next == godwit.product {
    "Return to Godwit?"
  } else if next.name == current.name {
    "Load the changed history?"
  } else {
    "Switch to {next.name}?"
  }

  await agrees_to_discard(title, detail.join(" "))
}

action replace_draft(text: Text) {
  skip if running

  if @has_edits and text != @draft {
    detail = "The text in the history field hasn't been loaded, and will be lost."
    if not await agrees_to_discard("Discard your edits?", detail) { return }
  }

  @draft = text
  @mistake = none
  show_editor()
}

action open_file(file: File) {
  skip if running

  if Files.size(file) > reading.max_bytes {
    toasts.show(reading.size_rule, kind: :error)
  } else if await Files.read_text(file) is some(text) {
    // The field would change any other line ending by itself.
    replace_draft(text.replace("\r\n", "\n").replace("\r", "\n"))
  } else {
    toasts.show("That file couldn't be read as UTF-8 text.", kind: :error)
  }
}

fn download() {
  Files.download(File([session.history_text], "{session.product.name} history.txt"))
}

pub view HistoryButtons() {
  <section class="stack">
    <h2>
      if session.history is none { "Or use your own product" } else { "Your own history" }
    </h2>
    <p class="muted">"Write a product's history once, and hand the file to its users."</p>
    <div class="news" role="status">
      if @loaded is some((text, news)) and text == session.history { <p>{news}</p> }
      if @has_edits { <p>"You have edits that aren't loaded."</p> }
    </div>
    <div class="row">
      <button on.click={show_editor()}><Icon name={icons.pencil}/>"Paste or edit a history"</button>
      <uploads.FileButton multiple={false} on.files={for file in value { open_file(file) }}>
        <Icon name={icons.folder_open}/>"Open a history"
      </uploads.FileButton>
      <button on.click={download()}>
        <Icon name={icons.download}/>"Download the history in use"
      </button>
      if session.history is not none {
        <button on.click={load(godwit.text)}><Icon name={icons.undo_2}/>"Return to Godwit"</button>
      }
    </div>
  </section>
}

pub view HistoryEditor() {
  live marks: List<Mark> = if @mistake is some(found)
      and @draft.lines().get(found.line - 1) is some(line) {
    [Mark { line: found.line, start: 0, end: line.size }]
  } else {
    []
  }

  if @is_editing {
    <section class="card editor" aria-label="History editor">
      <div class="stack">
        <h2>"Your product's history"</h2>
        <CodeField
          id="history"
          aria-label="History"
          aria-describedby="history-hint"
          marks={@marks}
          value={edit @draft}
        />
        <TabHint id="history-hint"/>
        if @mistake is some(found) {
          <p class="alert danger" role="alert">
            <Icon name={icons.circle_alert}/>
            <span><b>"Line {found.line}: "</b><Prose text={found.message}/></span>
          </p>
        }
        <div class="row">
          <button class="primary" on.click={load(@draft)}>"Load this history"</button>
          <button disabled={not @has_edits} on.click={replace_draft(session.history_text)}>
            "Undo my edits"
          </button>
          <button class="ghost" on.click={hide_editor()}>"Close"</button>
        </div>
      </div>
      <TheForm/>
    </section>
  }
}

const form_rules: List<Text> = [
  "`product` and `file` come first, once each. Releases go oldest first, and their notes apply in "
    + "order. Branches follow their fork, and `takes` is optional.",
  "The texts after `|` are optional too. Backticks mark code. A `|` is just a character between "
    + "them, or between double quotes in a default or a command. Indentation, blank lines and lines "
    + "that begin with `#` mean nothing.",
  "A name has letters, digits, `_`, `-` and `.`, and features and settings share one set of names. "
    + "A freed name may be used again, and a split or fork may keep an old one.",
  "A stopover is a release that can't be skipped. It names its feature as its release leaves it.",
  "`withdrawn` goes under a release that you've taken down. Nobody is told to install it, but its "
    + "notes still apply. Anyone who would have to stop over at it gets no guide.",
]

view TheForm() {
  <div class="stack form">
    <h3>"One entry a line"</h3>
    <ul>
      for keyword in Keyword.all {
        <li>{keyword.form}</li>
        if keyword == :setting { <li>{feature_setting_form}</li> }
        if keyword == :stopover { <li>{feature_stopover_form}</li> }
      }
    </ul>
    for rule in form_rules { <p class="muted"><Prose text={rule}/></p> }
  </div>
}
