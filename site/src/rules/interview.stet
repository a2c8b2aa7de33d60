// All that the reader has told us. The rest of the page is worked out from this.
import json { Json }
import ./examples { examples }
import ./godwit
import ./history { Product, Release }
import ./keeping { Choice }
import ./lines { Line }
import ./stations { Switch }

// The positions of the release that she has and the one that she wants.
pub data Span { have: Size, want: Size } where have < want

pub data Interview {
  span: Span = Span { have: 0, want: godwit.product.latest() },
  // Her settings file. The checklist reads and edits this too, so the two can't disagree.
  text: Text = "",
  // The branches that she needs, where features forked.
  chosen: List<Text> = [],
  // What she has said with "Keep it". Her stops decide which switches these turn on.
  choices: List<Choice> = [],
  // The instructions that she has ticked off.
  done: List<Text> = [],
  // The text of the history that all of this was said under, unless that's Godwit's. They're saved
  // as one value, so that neither can be replaced without the other.
  history: Text? = none,
}

// What was once saved as "kept" isn't lost, since saves.stet reads it as an OldSave.
pub Interview is Json { removed = ["kept"] }

pub fn Interview.blank(history: Text?, product: Product) -> Interview {
  require product.can_have(0)

  claim product.can_want(result.span.want)

  Interview { history, span: Span { have: 0, want: product.latest() } }
}

// If she picks the release that she wanted, or a later one, she's taken to want the latest.
pub fn Interview.set_have(edit self, have: Size, product: Product) {
  require product.can_have(have) and product.can_want(@span.want)

  claim @span.have == have and product.can_want(@span.want)
  claim @span.want == if have < old @span.want { old @span.want } else { product.latest() }

  @span = Span { have, want: if have < @span.want { @span.want } else { product.latest() } }
  @choices.clear()
  @done.clear()
}

pub fn Interview.has_progress(self) -> Bool { not (@choices.is_empty() and @done.is_empty()) }

// Whether anything but the two releases differs from a blank interview and from every example.
pub fn Interview.has_own_work(self) -> Bool {
  starts = examples.map(it => it.answers) + [Interview { history: @history }]
  starts.all(start => Interview { ..start, span: @span } != self)
}

pub fn Interview.set_want(edit self, want: Size, product: Product) {
  require product.can_want(want)

  claim @span.want == want and product.can_want(@span.want)

  @span = Span { have: @span.have, want }
}

pub fn Interview.file(self) -> List<Line> { lines.parse(@text) }

// An example's answers are someone else's, so once she changes its file she's asked for her own.
pub fn Interview.set_text(edit self, text: Str) {
  is_example = @history is none
    and examples.any(it => it.answers.text == @text and it.answers.chosen == @chosen)
  if is_example and text != @text { @chosen.clear() }
  @text = text
}

pub fn Interview.set_file(edit self, file: [Line]) { @set_text(lines.print(file)) }

pub fn Interview.set_value(edit self, name: Str, typed: Str) {
  require not typed.is_blank()

  var file = @file()
  if file.find_where(line => line.name == name) is some(at) {
    file[at] = file[at].with_value(typed)
  } else {
    file.push(Line.setting(name, "").with_value(typed))
  }

  @set_file(file)
}

pub fn Interview.use_feature(edit self, name: Str) {
  file = @file()
  if not lines.mentions(file, name) { @set_file(file + [Line.feature(name)]) }
}

pub fn Interview.choose(edit self, branch: Text, is_chosen: Bool) {
  claim is_ticked_as(@chosen, old @chosen, branch, is_chosen)
  claim identical(self, Interview { ..old self, chosen: @chosen })

  tick(edit @chosen, branch, is_chosen)
}

pub fn Interview.stops(self, releases: [Release]) -> List<Size> {
  keeping.stops_of(@file(), releases, @chosen, @span.have, @span.want)
}

pub fn Interview.switched_on(self, releases: [Release]) -> List<Switch> {
  claim every switch in result { @choices.any(it => it.is_about(switch, releases)) }
  claim every choice in @choices {
    choice.stops != @stops(releases) or result.has(choice.switch)
  }

  if @choices.is_empty() { return [] }
  declined = keeping.declined_in(releases[@span.have + 1..], @chosen)
  keeping.switched_on(@choices, releases, declined, @stops(releases))
}

pub fn Interview.keep(edit self, releases: [Release], switch: Switch, is_kept: Bool) {
  // So by the claims of `switched_on`, the switch is now as she asked.
  claim if is_kept {
    @choices.any(it => it.switch == switch and it.stops == @stops(releases))
  } else {
    not @choices.any(it => it.is_about(switch, releases))
  }

  claim identical(self, Interview { ..old self, choices: @choices })

  // Her other choices stand, and no other value comes to be kept.
  claim every choice in old @choices { choice.is_about(switch, releases) or @choices.has(choice) }
  claim every choice in @choices {
    (is_kept and choice.switch == switch)
      or (old @choices).any(it => it.switch.value == choice.switch.value)
  }

  if is_kept {
    @choices.push(Choice { switch, stops: @stops(releases) })
  } else {
    @choices = keeping.without(@choices, switch, releases)
  }
}

pub fn Interview.mark_done(edit self, id: Text, is_done: Bool) { tick(edit @done, id, is_done) }

// Whether the `item` is now ticked or not as she asked, and every other is as it was.
spec fn is_ticked_as(now: [Text], was: [Text], item: Text, is_ticked: Bool) -> Bool {
  every it: Text {
    now.has(it) == if it == item { is_ticked } else { was.has(it) }
  }
}

fn tick(edit ticked: List<Text>, item: Text, is_ticked: Bool) {
  ticked.retain(other => other != item)
  if is_ticked { ticked.push(item) }
}
