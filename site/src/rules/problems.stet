// Checks a settings file against the release that the reader says she has. No guide is written for
// a file with a problem, since a stray line could collide with a name that a later release brings
// in.
import ./catalog { Catalog }
import ./history { Release }
import ./lines { Line }

pub type Fix = remove_line | rename(to: Text) | turn_on(feature: Text)

// `at` is the line's position in the file, from 0.
pub data Problem { key at: Size, message: Text, fix: Fix = :remove_line }

spec fn has_no_name_twice(file: [Line]) -> Bool {
  every at, line in file {
    line.name == "" or every earlier in 0..at { file[earlier].name != line.name }
  }
}

pub fn find(file: [Line], releases: [Release], have: Size) -> List<Problem> {
  // The steps keep names apart only if they start that way.
  claim if result.is_empty() { has_no_name_twice(file) }

  catalog = Catalog.after(releases[..have + 1])
  var problems = List<Problem>(), seen = Set<Text>()
  for at, line in file {
    invariant if problems.is_empty() {
      has_no_name_twice(file[..at])
        and every it in file[..at] { it.name == "" or seen.has(it.name) }
    }

    if line.meaning() is :nothing { continue }

    if line.meaning() is :unreadable {
      problems.push(Problem { at, message: "Write `use feature` or `setting = value`." })
      continue
    }

    if seen.has(line.name) {
      problems.push(Problem { at, message: "`{line.name}` is already in the file." })
    } else if not catalog.has(line.name) {
      problems.push(unknown_name(at, line.name, releases, have))
    } else if misuse(file, at, catalog) is some(problem) {
      problems.push(problem)
    }

    seen.add(line.name)
  }

  problems
}

pub fn Problem.mend(self, edit file: List<Line>) {
  match @fix {
    :remove_line => _ = file.remove(@at)
    :rename(to) => file[@at].name = to
    :turn_on(feature) => file.insert(@at, Line.feature(feature))
  }
}

fn misuse(file: [Line], at: Size, catalog: Catalog) -> Problem? {
  (name, is_use_line) = (file[at].name, file[at].meaning() is :feature)
  setting = catalog.setting(name) else {
    if is_use_line { return none }
    return Problem { at, message: "`{name}` is a feature, so write `use {name}`." }
  }

  if is_use_line {
    return Problem { at, message: "`{name}` is a setting, so give it a value." }
  }

  feature = try setting.feature
  if lines.mentions(file, feature) { return none }
  Problem { at, message: "`{name}` needs the `{feature}` feature.", fix: :turn_on(feature) }
}

fn unknown_name(at: Size, name: Text, releases: [Release], have: Size) -> Problem {
  version = releases[have].version
  known = name_in(have, name, releases)
    else return Problem { at, message: "Release {version} has nothing called `{name}`." }

  Problem {
    at,
    message: "In release {version}, `{name}` is called `{known}`.",
    fix: :rename(known),
  }
}

// What release `have` calls the thing that an earlier or a later release calls `name`.
fn name_in(have: Size, name: Text, releases: [Release]) -> Text? {
  catalog = Catalog.after(releases[..have + 1])
  var newer = copy name, older = copy name
  for note in releases[..have + 1].flat_map(it => it.notes) {
    if note.change is :rename(from, to) and from == newer { newer = to }
  }

  for note in releases[have + 1..].flat_map(it => it.notes).reversed() {
    if note.change is :rename(from, to) and to == older { older = from }
  }

  [newer, older].first_where(it => catalog.has(it))
}
