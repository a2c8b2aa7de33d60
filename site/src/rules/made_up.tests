// Makes up histories. It proposes lines at random and keeps whichever are accepted, so a test that
// uses them also finds out if too much is accepted. With so few names, they're often used again.
import sim
import ./catalog { Catalog }
import ./history { Product }
import ./reading

const names: List<Text> = ["a", "b", "c", "d", "e", "f", "g", "h", "i", "j", "k", "l"]

// Most lines are accepted only if they use one of the `likely` names.
fn name_among(likely: [Text]) -> Text {
  if likely.is_empty() or Sim.below(8) == 0 { sim.one_of(names) } else { sim.one_of(likely) }
}

fn branch(own: [Text], spare: [Text]) -> Text {
  taken = own.filter(_ => Sim.below(4) > 0) + if Sim.below(8) == 0 { [name_among(own)] } else { [] }
  pairs = taken.map(it => "{it} as {if Sim.below(3) == 0 { it } else { name_among(spare) }}")
  takes = if pairs.is_empty() { "" } else { " takes {pairs.join(", ")}" }
  "\nbranch {name_among(spare)}{takes}"
}

// Each reason and each description has its line's `number`, so a test can tell them apart.
fn proposal(catalog: Catalog, number: Int) -> Text {
  (features, settings) = (catalog.features.map(it => it.name), catalog.settings.map(it => it.name))
  (feature, setting) = (name_among(features), name_among(settings))
  free = names.filter(it => not catalog.has(it))
  (new, other) = (name_among(free), name_among(settings))
  own = catalog.settings_of(feature).map(it => it.name)
  why = "Note {number}."
  match Sim.below(if settings.size < 2 { 4 } else { 20 }) {
    0 => "feature {new} | {why}"
    1 => "setting {new} = {Sim.below(2)} | {why}"
    2 | 3 => "setting {new} of {feature} = {Sim.below(2)} | {why}"
    4..=6 => "rename {name_among(features + settings)} to {new} | {why}"
    7 => "rename {setting} to {new}\nrename {other} to {setting}\nrename {new} to {other}"
    8 | 9 => "split {setting} into {name_among(free + [setting])}, {new} | {why}"
    10 => "remove {setting} | {why}"
    11 => "remove {([feature] + own.filter(_ => Sim.below(8) > 0)).join(", ")} | {why}"
    12..=15 => "default {setting} = {Sim.below(3)} | {why}"
    else => {
      spare = free + own + [feature, "new{number}", "other{number}", "third{number}"]
      branches = List.filled_by(2 + Sim.below(4) / 3, _ => branch(own, spare))
      "fork {feature} | Which? | {why}{branches.join("")}"
    }
  }
}

// With one more release, since a history needs two.
fn accepted(text: Str) -> Product? {
  reading.read("{text}release last") catch _ { none }
}

pub fn made_up_text() -> Text {
  var text = "product Egret\nfile egret.conf\n", catalog = Catalog {}
  for at in 0..2 + Sim.below(5) {
    text.add("release {at}\n")
    count = Sim.below(10) + if at == 0 { 4 } else { 0 }
    for step in 0..=count {
      line = match (step == count, Sim.below(4)) {
        (false, _) => proposal(catalog, text.count("\n"))
        (true, 0) => "stopover run {at} now"
        (true, 1) => "stopover for {name_among(catalog.features.map(it => it.name))}: run {at} now"
        else => ""
      }

      product = accepted("{text}{line}\n") else continue
      text.add("{line}\n")
      catalog = Catalog.after(product.releases)
    }
  }

  text
}

pub fn made_up_product() -> Product {
  reading.read(made_up_text()) catch mistake { panic("{mistake.message}") }
}

test "made-up histories have every kind of line" {
  text = List.filled_by(30, _ => made_up_text()).join("")
  for word in ["split", "remove", "default", "fork", "stopover run", "stopover for"] {
    expect text.count("\n{word} ") >= 10
  }

  expect text.count(" takes ") >= 10
}
