// Why she's asked to do something.
import ./history { Note }
import ./lines { Line }
import ./phrases { as_code, as_sentence, in_turn }
import ./trail { Dated, fate_of }

// Its passages are read one after another. They're apart so that, on the page, a stray backtick in
// one can't pair up with a backtick in the next.
pub type Reason { pub readonly passages: List<Text> }

pub fn Reason.new(text: Text) -> Reason { Reason.of_passages([text]) }

// Empty passages are left out, and one that's followed by another ends as a sentence does.
fn Reason.of_passages(texts: [Text]) -> Reason {
  var passages = texts.filter(it => not it.is_empty())
  for i in 1..passages.size { passages[i - 1] = as_sentence(passages[i - 1]) }

  Reason { passages }
}

pub fn Reason.text(self) -> Text { @passages.join(" ") }

// For a step that moves the `names` along their `trail`, in a leg that leaves her the file `after`.
// If she's left with any of them, it goes on to name each part that was removed.
pub fn Reason.of_step(names: [Text], trail: [Dated], chosen: [Text], after: [Line]) -> Reason {
  last = trail.last() else panic("a step comes from at least one note")
  fate = fate_of(names, trail, chosen)
  cause = fate.cause else return Reason(why_of(last.note, chosen))
  opening = if names.size > 1 {
    "They've traded names, so change them together."
  } else {
    why_of(cause, chosen)
  }

  Reason.of_passages([opening] + fate.removed.map(((name, why)) => removal(name, why, after)))
}

fn why_of(note: Note, chosen: [Text]) -> Text {
  :fork(fork) = note.change else return note.why
  taken = fork.branches.map(it => it.name).filter(name => chosen.has(name))
  "`{fork.feature}` forked, and you chose {as_code(taken)}."
}

// A freed name may have gone to a line that she needs.
fn removal(name: Str, why: Str, after: [Line]) -> Text {
  which = if lines.mentions(after, name) { "An earlier " } else { "" }
  in_turn("{which}`{name}` was removed.", why)
}
