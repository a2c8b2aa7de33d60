// The page's state: the interview, which is saved in the browser, and what follows from it.
import storage
import ./rules/catalog { Catalog }
import ./rules/godwit
import ./rules/guide { Leg, Outcome }
import ./rules/history { Product }
import ./rules/interview { Interview }
import ./rules/lines
import ./rules/problems { Fix, Problem }
import ./rules/questions
import ./rules/removed_lines { RemovedLine }
import ./rules/saves
import ./rules/stations { Switch, stations_of }
import ./rules/tracks
import ./rules/verdicts
import ./rules/wording

live saved = storage.slot("interview", Interview {}, from_text: saves.read_saved)

pub live answers = @saved.value
pub live history = @saved.value.history
pub live history_text: Text = @history else godwit.text
pub live product: Product = saves.product_of(@history) else panic("it was read as it was saved")
pub live releases = @product.releases

pub live have = @saved.value.span.have
pub live want = @saved.value.span.want

// The releases that she's about to pass, ending with the one that she wants.
pub live ahead = @releases[@have + 1..@want + 1]

pub live text = @saved.value.text
pub live file = lines.parse(@text)
pub live installed = Catalog.after(@releases[..@have + 1])
pub live file_problems = problems.find(@file, @releases, @have)

pub live chosen = @saved.value.chosen
pub live follow_ups = questions.to_ask(@file, @ahead, @chosen)
pub live is_all_answered = @follow_ups.all(it => it.is_answered(@chosen))

live switched_on = @saved.value.switched_on(@releases)
live route = stations_of(@releases, @chosen, @switched_on)
live is_finished = @file_problems.is_empty() and @is_all_answered

// There are no legs until the interview is finished, or if a withdrawn stopover blocks her way.
pub live outcome: Outcome = if @is_finished {
  guide.offer(@file, @route, @product, @have, @want)
} else {
  :legs([])
}

pub live legs: List<Leg> = if @outcome is :legs(offered) { offered } else { [] }
pub live chapters = wording.write_chapters(@legs, @route, @product, @chosen)
pub live judged = @legs.flat_map(leg => verdicts.judge(leg, @releases, @chosen))
pub live map_tracks = tracks.lay(@legs, @releases, @chosen)
pub live new_text = lines.print(@legs.last()?.after else [])
pub live new_file_warnings: List<Text> = @chapters.last()?.file_warnings else []
pub live done = @saved.value.done

pub live has_progress = @saved.value.has_progress()
pub live has_own_work = @saved.value.has_own_work()

pub fn version_at(at: Size) -> Text { @releases[at].version }

// Another tab may have loaded a history that this one hasn't heard of yet. What she does here was
// meant for the one that she sees, so then it's dropped.
fn change<R: Owned>(make: pure fn(edit Interview) -> R) -> ignorable R? {
  seen = @history
  @saved.change(it => if it.history == seen { some(make(edit it)) } else { none })
}

pub fn set_have(at: Size) {
  known = @product
  change(it => it.set_have(at, known))
}

pub fn set_want(at: Size) {
  known = @product
  change(it => it.set_want(at, known))
}

pub fn set_text(typed: Str) { change(it => it.set_text(typed)) }

pub fn set_value(name: Str, typed: Str) { change(it => it.set_value(name, typed)) }

pub fn use_feature(name: Str) { change(it => it.use_feature(name)) }

pub fn set_aside(removed: [RemovedLine], names: [Text], is_out: Bool) -> List<RemovedLine> {
  change(it => removed_lines.set_aside(edit it, removed, names, is_out)) else removed
}

pub fn mend(problem: Problem, fix: Fix) {
  var mended = copy @file
  problem.mend(fix, edit mended)
  set_text(lines.print(mended))
}

pub fn choose(branch: Text, is_chosen: Bool) { change(it => it.choose(branch, is_chosen)) }

pub fn keep(switch: Switch, is_kept: Bool) {
  known = @releases
  change(it => it.keep(known, switch, is_kept))
}

pub fn mark_done(id: Text, is_done: Bool) { change(it => it.mark_done(id, is_done)) }

// She agreed to lose what she had `seen`, so if another tab has changed that, this returns false.
pub fn replace_all(seen: Interview, next: Interview) -> Bool {
  @saved.change(it => {
    is_as_seen = it == seen
    if is_as_seen { it = next }
    is_as_seen
  })
}
