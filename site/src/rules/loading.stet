// What becomes of the interview when she loads a history.
import ./godwit
import ./history { Product }
import ./interview { Interview, Span }

// What a load would discard, which she has to agree to. `answers` is her answers, ticks and kept
// defaults, `interview` is her file too, and `history` is a history of her own.
pub data Losses { answers: Bool, interview: Bool, history: Bool }

pub fn Losses.are_any(self) -> Bool { @answers or @interview or @history }

spec fn has_no_answers(interview: Interview) -> Bool {
  interview.chosen.is_empty() and interview.choices.is_empty() and interview.done.is_empty()
}

spec fn has_same_versions(
  span: Span,
  current: Product,
  have: Int,
  want: Int,
  next: Product,
) -> Bool {
  current.releases.get(span.have)?.version == next.releases.get(have)?.version
    and current.releases.get(span.want)?.version == next.releases.get(want)?.version
}

// The interview after `text` is loaded. That reads as `next`, and her history until now as
// `current`.
pub fn load(interview: Interview, current: Product, next: Product, text: Str) -> Interview {
  require current.can_want(interview.span.want) and next.can_have(0)

  // No answer, tick or kept default outlasts the history that it was given under.
  claim next == current or has_no_answers(result)

  // Only a history's comments and spacing can change without its meaning.
  claim if next == current { result == Interview { ..interview, history: result.history } }
  claim result.history == if next == godwit.product { none } else { some(Text(text)) }
  claim result.text == if next.name == current.name { interview.text } else { "" }

  // She never wants a release that's gone or withdrawn.
  claim result.span.want < next.releases.size and next.releases[result.span.want].withdrawn is none

  // She keeps her two releases if she can.
  spec can_keep_span = next.name == current.name and any want in 0..next.releases.size {
    next.can_want(want)
      and any have in 0..want { has_same_versions(interview.span, current, have, want, next) }
  }

  claim if can_keep_span and next.releases.all_distinct(it => it.version) {
    has_same_versions(interview.span, current, result.span.have, result.span.want, next)
  }

  // Otherwise she wants the latest, and has the first. But if the one that she wanted was
  // withdrawn, she keeps the one that she has if it's earlier.
  spec had = current.releases[interview.span.have].version
  spec wanted = current.releases[interview.span.want].version
  spec can_keep_have = next.name == current.name
    and next.releases.any(it => it.version == wanted and it.is_withdrawn())
    and any have in 0..next.latest() { next.releases[have].version == had }

  claim can_keep_span or result.span.want == next.latest()
  claim can_keep_span or can_keep_have or result.span.have == 0
  claim if can_keep_have and next.releases.all_distinct(it => it.version) {
    next.releases[result.span.have].version == had
  }

  history: Text? = if next == godwit.product { none } else { text }
  if next == current { return Interview { ..interview, history } }
  blank = Interview.blank(history, next)
  if next.name != current.name { return blank }
  Interview {
    ..blank,
    text: interview.text,
    span: same_span(interview.span, current, next) else blank.span,
  }
}

// Her two releases, by version, if both remain in order. The latest takes the place of one that she
// wanted and that's now withdrawn.
fn same_span(span: Span, current: Product, next: Product) -> Span? {
  require span.want < current.releases.size

  have = try next.releases.find_where(it => it.version == current.releases[span.have].version)
  wanted = try next.releases.find_where(it => it.version == current.releases[span.want].version)
  want = if next.can_want(wanted) { wanted } else { next.latest() }
  if have < want { Span { have, want } } else { none }
}

pub fn losses(interview: Interview, current: Product, next: Product) -> Losses {
  is_other = next.name != current.name
  has_work = next != current and interview.has_own_work()
  Losses {
    answers: has_work and (interview.has_progress() or not interview.chosen.is_empty()),
    interview: has_work and is_other,
    history: interview.history is not none and (is_other or next == godwit.product),
  }
}

// Unless she's asked, nothing that she has done is lost.
pub proof fn nothing_is_lost_unasked(
  interview: Interview,
  current: Product,
  next: Product,
  text: Text,
) {
  require current.can_want(interview.span.want) and next.can_have(0)
  require not losses(interview, current, next).are_any()

  spec after = load(interview, current, next, text)
  claim if interview.has_own_work() {
    after == Interview { ..interview, span: after.span, history: after.history }
  }

  claim if interview.history is not none { after.history is not none and next.name == current.name }
}
