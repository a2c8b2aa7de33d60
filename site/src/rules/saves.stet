// Opens a saved interview. All that's only here for the sake of older saves is in this file too.
import json { Json }
import unicode
import ./entries { Entry }
import ./faults { Fault }
import ./godwit
import ./guide
import ./history { Product, Release, every_branch }
import ./interview { Interview }
import ./keeping { Choice, lineage_of, names_after }
import ./lines { Line }
import ./reading
import ./stations { Station, Switch, stations_of }

// What's saved may have been written by hand, or by another version of the page.
pub fn read_saved(text: Str) -> Interview? {
  claim if result is some(it) {
    product_of(it.history) is some(its_product) and its_product.can_want(it.span.want)
  }

  saved = try json.try_decode<Interview>(text)
  product = try product_of(saved.history)
  if not product.can_want(saved.span.want) { return none }
  if saved.choices.any(it => it.switch.at >= product.releases.size) { return none }
  older = try json.try_decode<OldSave>(text)
  Interview { ..saved, choices: saved.choices + older.choices(saved, product.releases) }
}

// A history that was saved before a stray mark could be refused is read as it was then.
pub fn product_of(history: Text?) -> Product? {
  text = history else return godwit.product
  reading.read(text) catch _ {
    reading.read(text, read_entry: read_older_entry) catch _ { none }
  }
}

fn read_older_entry(line: Str) -> Entry fails Fault {
  entries.read_cut_by(line, it => older_fields_of(it))
}

// Which | counted then. This shares nothing with fields.stet, so that it stays as it was.
fn older_fields_of(line: Str) -> List<Text> {
  var fields = List<Text>(), start = 0, at = 0
  while at <= line.size {
    byte = line.get(at) else '|'
    if byte == '`' or (byte == '"' and fields.is_empty()) {
      at = older_end_of_pair(line, at) else at
    } else if byte == '|' {
      fields.push(unicode.trim(line[start..at]))
      start = at + 1
    }

    at += 1
  }

  fields
}

fn older_end_of_pair(line: Str, at: Size) -> Size? {
  follows_word = at > 0 and line[at - 1] is 'a'..='z' | 'A'..='Z' | '0'..='9'
  if follows_word or line[at..].starts_with("` ") { return none }
  at + 1 + try line.bytes[at + 1..].find(line[at])
}

// An older save's file may have a # that was read as a value then, and is a problem now.
pub fn must_reopen_at_setup(file: [Line]) -> Bool {
  file.any(line => line.meaning() is :value_or_comment(_))
}

// An older save has no value for a kept default. It has a mark for each release of the run that
// shares the new default, with what that release calls the setting.
data OldSave { marks: List<(Size, Text)> = [] }

OldSave is Json { marks as "kept" }

// Choices that turn on just the switches that were on. A mark that isn't in her guide now is a
// choice too, if there's only one value that she can have kept.
fn OldSave.choices(self, reader: Interview, releases: [Release]) -> List<Choice> {
  if @marks.is_empty() { return [] }
  (marks, every_way) = (Set.of(@marks), every_branch(releases))
  route = stations_of(releases, reader.chosen, [])
  var switches = List<Switch>(), written = List<Text>()
  for leg in guide.plan(reader.file(), route, reader.span.have, reader.span.want) {
    for release in releases[leg.from + 1..leg.to + 1] {
      written = names_after(release, every_way, written)
    }

    for it in leg.raised {
      if not marks.has((leg.to, it.now.name)) or written.has(it.now.name) { continue }
      switches.push(it.switch_at(leg.to))
      written.push(it.now.name)
    }
  }

  for (at, name) in @marks.filter(((at, _)) => at < releases.size) {
    // Only the end of a run says which parts of a split she kept.
    is_run_on = releases.get(at + 1) is some(next)
      and names_after(next, every_way, [name]).any(it => marks.has((at + 1, it)))
    if is_run_on { continue }
    [value] = values_offered(at, name, reader.span.have, releases, route) else continue
    switches.push(Switch { at, name, value })
  }

  stops = reader.stops(releases)
  switches.map(switch => Choice { switch, stops })
}

// The values that "Keep it" can have offered in place of the default that `name` has at `at`. Each
// is the default where a leg can begin, or where the setting arrived.
fn values_offered(
  at: Size,
  name: Text,
  have: Size,
  releases: [Release],
  route: [Station],
) -> List<Text> {
  names = lineage_of(releases, at, name).names
  now = route[at].settings.first_where(it => it.name == name)?.default else return []
  var values = Set<Text>(), has_changed = false
  for earlier in reverse have..at {
    was = route[earlier].settings.first_where(it => names[earlier].has(it.name))?.default else break
    has_changed = has_changed or was != now
    stopover = route[earlier].stopover
    is_first = earlier == have or names[earlier - 1].is_empty()
    if was != now and (is_first or stopover is not none) { values.add(was) }
    if has_changed and stopover is some(it) and it.feature is none { break }
  }

  values.keys()
}
