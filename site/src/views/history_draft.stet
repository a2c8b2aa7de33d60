// The history field: her draft, whether it's showing, and any mistake that was found in it.
import browser
import storage
import extra/code_view { CodeField, Mark }
import widgets/toasts
import ../rules/reading { Mistake }
import ../session
import ./discarding { agrees_to_discard }
import ./parts { TabHint }

// Edits that she hasn't loaded are this tab's alone, and outlast a reload.
live unloaded = storage.slot<Text?>("unloaded history", none, area: :session)

pub var draft: Text = @unloaded.value else session.history_text
pub var is_editing = false
pub var mistake: Mistake? = none

pub live has_edits = @draft != session.history_text

// Once another history has been loaded, in any tab, `has_edits` compares the draft with that one.
// So it takes the one before to tell whether she had left the draft alone.
var previous_history = session.history_text

task keep_draft {
  restart on @draft, session.history_text

  follow_history_unless_edited()
  save_edits()
}

fn follow_history_unless_edited() {
  if @draft == @previous_history { @draft = session.history_text }
  @previous_history = session.history_text
}

fn save_edits() {
  edits: Text? = if @has_edits { @draft } else { none }
  if edits != @unloaded.value { @unloaded.set(edits) }
}

pub fn show_editor() {
  @is_editing = true
  Window.focus("history")
}

pub fn hide_editor() {
  @is_editing = false
  Window.focus("title")
}

pub fn show_mistake(found: Mistake) {
  @mistake = found
  go_to_line(found.line)
}

pub fn clear_mistake() { @mistake = none }

// A field scrolls to its caret as it gets the focus.
fn go_to_line(number: Int) {
  field = document.get_element_by_id("history")?.as<HTMLTextAreaElement>() else return
  at = @draft.lines().first_items(number - 1).sum(line => line.utf16_size() + 1)
  field.set_selection_range(at, at)
  field.focus()
}

pub action replace_draft(text: Text) {
  skip if running

  if @has_edits and text != @draft {
    detail = "The text in the history field hasn't been loaded, and will be lost."
    if not await agrees_to_discard("Discard your edits?", detail) { return }
  }

  @draft = text
  @mistake = none
  show_editor()
}

pub action open_file(file: File) {
  skip if running

  if Files.size(file) > reading.max_bytes {
    toasts.show(reading.size_rule, kind: :error)
  } else if await Files.read_text(file) is some(text) {
    // The field would change any other line ending by itself.
    replace_draft(text.replace("\r\n", "\n").replace("\r", "\n"))
  } else {
    toasts.show("That file couldn't be read as UTF-8 text.", kind: :error)
  }
}

pub view DraftField() {
  live marks: List<Mark> = if @mistake is some(found)
      and @draft.lines().get(found.line - 1) is some(line) {
    [Mark { line: found.line, start: 0, end: line.size }]
  } else {
    []
  }

  <CodeField
    id="history"
    aria-label="History"
    aria-describedby="history-hint"
    marks={@marks}
    value={edit @draft}
  />
  <TabHint id="history-hint"/>
}
