// The buttons and the editor for a history of her own.
import browser
import icons { Icon }
import uploads
import ../rules/godwit
import ../session
import ./history_draft { DraftField, hide_editor, show_editor }
import ./history_form { HistoryForm }
import ./history_loading
import ./parts { Prose }

fn download() {
  Files.download(File([session.history_text], "{session.product.name} history.txt"))
}

pub view HistoryButtons() {
  <section class="stack">
    <h2>
      if session.history is none { "Or use your own product" } else { "Your own history" }
    </h2>
    <p class="muted">"Write a product's history once, and hand the file to its users."</p>
    <div class="news" role="status">
      if history_loading.news is some(news) { <p>{news}</p> }
      if history_draft.has_edits { <p>"You have edits that aren't loaded."</p> }
    </div>
    <div class="row">
      <button on.click={show_editor()}><Icon name={icons.pencil}/>"Paste or edit a history"</button>
      <uploads.FileButton
        multiple={false}
        on.files={for file in value { history_draft.open_file(file) }}
      >
        <Icon name={icons.folder_open}/>"Open a history"
      </uploads.FileButton>
      <button on.click={download()}>
        <Icon name={icons.download}/>"Download the history in use"
      </button>
      if session.history is not none {
        <button on.click={history_loading.load(godwit.text)}>
          <Icon name={icons.undo_2}/>"Return to Godwit"
        </button>
      }
    </div>
  </section>
}

pub view HistoryEditor() {
  if history_draft.is_editing {
    <section class="card editor" aria-label="History editor">
      <div class="stack">
        <h2>"Your product's history"</h2>
        <DraftField/>
        if history_draft.mistake is some(found) {
          <p class="alert danger" role="alert">
            <Icon name={icons.circle_alert}/>
            <span><b>"Line {found.line}: "</b><Prose text={found.message}/></span>
          </p>
        }
        <div class="row">
          <button class="primary" on.click={history_loading.load(history_draft.draft)}>
            "Load this history"
          </button>
          <button
            disabled={not history_draft.has_edits}
            on.click={history_draft.replace_draft(session.history_text)}
          >
            "Undo my edits"
          </button>
          <button class="ghost" on.click={hide_editor()}>"Close"</button>
        </div>
      </div>
      <HistoryForm/>
    </section>
  }
}
