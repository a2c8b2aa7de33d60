// Checks a settings file against the release that the reader says she has. No guide is written for
// a file with a problem, since a stray line could collide with a name that a later release brings
// in.
import ./catalog { Catalog }
import ./history { Change, Release }
import ./lines { Line }

pub type Fix = remove_line | rename(to: Text) | turn_on(feature: Text) | quote(value: Text)

// `at` is the line's position in the file, from 0.
pub data Problem { key at: Size, message: Text, fixes: List<Fix> = [:remove_line] }

spec fn has_no_name_twice(file: [Line]) -> Bool {
  every at, line in file {
    line.name == "" or every earlier in 0..at { file[earlier].name != line.name }
  }
}

pub fn find(file: [Line], releases: [Release], have: Size) -> List<Problem> {
  // The steps keep names apart only if they start that way.
  claim if result.is_empty() { has_no_name_twice(file) }

  // The planner takes any line that names a setting to give it a value, and so raises no default.
  claim if result.is_empty() {
    every line in file { line.meaning() is :nothing | :feature | :setting(_) }
  }

  catalog = Catalog.after(releases[..have + 1])
  var problems = List<Problem>(), seen = Set<Text>()
  for at, line in file {
    invariant if problems.is_empty() {
      has_no_name_twice(file[..at])
        and every it in file[..at] { it.name == "" or seen.has(it.name) }
    }

    if line.meaning() is :nothing { continue }

    if line.meaning() is :unreadable {
      problems.push(Problem { at, message: "Write `use feature` or `setting = value`." })
      continue
    }

    if line.meaning() is :value_or_comment(text) {
      message = "What follows `{line.name} =` begins with `#`, so it could be a value or a comment."
      problems.push(Problem { at, message, fixes: [:quote(text), :remove_line] })
      continue
    }

    // Only a line that the release can read makes a later one a repeat.
    if not catalog.has(line.name) {
      problems.push(unknown_name(file, at, releases, have))
    } else if wrong_kind(line, catalog) is some(message) {
      problems.push(Problem { at, message })
    } else if seen.has(line.name) {
      problems.push(Problem { at, message: "`{line.name}` is already in the file." })
    } else {
      seen.add(line.name)
      if missing_feature(file, at, catalog) is some(problem) { problems.push(problem) }
    }
  }

  problems
}

pub fn Problem.mend(self, fix: Fix, edit file: List<Line>) {
  match fix {
    :remove_line => _ = file.remove(@at)
    :rename(to) => file[@at].name = to
    :turn_on(feature) => file.insert(@at, Line.feature(feature))
    :quote(value) => file[@at] = file[@at].with_value(value)
  }
}

fn wrong_kind(line: Line, catalog: Catalog) -> Text? {
  (name, is_use_line) = (line.name, line.meaning() is :feature)
  if is_use_line == catalog.has_feature(name) { return none }
  if is_use_line { return "`{name}` is a setting, so give it a value." }
  "`{name}` is a feature, so write `use {name}`."
}

fn missing_feature(file: [Line], at: Size, catalog: Catalog) -> Problem? {
  name = file[at].name
  feature = try catalog.setting(name)?.feature
  if lines.mentions(file, feature) { return none }
  Problem { at, message: "`{name}` needs the `{feature}` feature.", fixes: [:turn_on(feature)] }
}

fn unknown_name(file: [Line], at: Size, releases: [Release], have: Size) -> Problem {
  (name, version) = (file[at].name, releases[have].version)
  known = name_in(have, name, releases)
    else return Problem { at, message: "Release {version} has nothing called `{name}`." }

  called = "In release {version}, `{name}` is called `{known}`"
  if lines.mentions(file, known) {
    return Problem { at, message: "{called}, which is already in the file." }
  }

  Problem { at, message: "{called}.", fixes: [:rename(known)] }
}

// What release `have` calls the thing that an earlier or a later release calls `name`. A freed name
// can go to something else, so the search ends wherever that thing does.
fn name_in(have: Size, name: Text, releases: [Release]) -> Text? {
  var newer: Text? = none, older: Text? = none
  for release in releases[..have + 1] {
    for note in release.notes {
      if note.change is :rename(from, to) and (from == name or from == newer) {
        newer = to
      } else if newer is some(it) and frees(note.change, it) {
        newer = none
      }
    }
  }

  for release in reverse releases[have + 1..] {
    for note in reverse release.notes {
      if note.change is :rename(from, to) and (to == name or to == older) {
        older = from
      } else if older is some(it) and brings(note.change, it) {
        older = none
      }
    }
  }

  if newer is none { older } else { newer }
}

fn frees(change: Change, name: Text) -> Bool {
  change.touches(name) and not change.as_edit(change.branch_names()).follow(name).has(name)
}

fn brings(change: Change, name: Text) -> Bool {
  match change {
    :new_feature(feature) => feature.name == name
    :new_setting(setting) => setting.name == name
    :remove(_) | :new_default(_, _) => false
    else =>
      change.as_edit(change.branch_names()).moves.any(it => it.from != name and it.to.has(name))
  }
}
