// What's said when some of her work is to be discarded.
import widgets/dialog
import widgets/toasts
import ../rules/interview { Interview }
import ../session

pub fn agrees_to_discard(title: Text, detail: Text) -> Bool {
  await dialog.confirm(title, detail: detail, accept: "Discard", is_destructive: true)
}

// Returns whether it was done, and tells her if it wasn't.
pub fn replace_all(seen: Interview, next: Interview) -> Bool {
  is_done = session.replace_all(seen, next)
  if not is_done {
    toasts.show("Another tab has just changed this interview. Try again.", kind: :error)
  }

  is_done
}
