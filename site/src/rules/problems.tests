import sim
import ./godwit { position_of, releases }
import ./lines { Pieces, spelled }
import ./reading

const v2_0 = position_of("2.0")

fn messages(text: Str) -> List<Text> {
  find(lines.parse(text), releases, v2_0).map(it => "{it.at}: {it.message}")
}

fn mended(text: Str) -> Text {
  var file = lines.parse(text)
  while find(file, releases, v2_0).first() is some(problem) {
    problem.mend(problem.fixes[0], edit file)
  }

  lines.print(file)
}

test "a good file has no problems" {
  expect messages("# mine\n\nssh_host = attic\nuse ssh\nworkers = 3").is_empty()
}

test "each kind of mistake is explained" {
  expect messages("[main]\nlog = a\nlog = b\ntape = on\nuse workers\ncipher = x\ncolor = red") == [
    "0: Write `use feature` or `setting = value`.",
    "2: `log` is already in the file.",
    "3: `tape` is a feature, so write `use tape`.",
    "4: `workers` is a setting, so give it a value.",
    "5: `cipher` needs the `encryption` feature.",
    "6: Release 2.0 has nothing called `color`.",
  ]
}

test "a name from an earlier or a later release is recognized" {
  name = each("threads", "jobs")
  expect messages("{name} = 3") == ["0: In release 2.0, `{name}` is called `workers`."]
}

test "taking each fix in turn leaves a good file" {
  expect mended("threads = 3 # fast\njobs = 4\ncipher = x\n???")
    == "workers = 3 # fast\nuse encryption\ncipher = x\n"
}

test "the fixes don't put a stray line in the place of the one that's in force" {
  expect mended("jobs = 4\nworkers = 3") == "workers = 3\n"
  expect mended("use workers\nworkers = 3") == "workers = 3\n"
  expect messages("use workers\nworkers = 3") == ["0: `workers` is a setting, so give it a value."]
}

// Lines that release 2.0 accepts, and lines that it doesn't but that could be taken for them.
table Sample  | text: Str         | is_good: Bool {
  workers     | "workers = 3"     | true
  browse      | "use browse"      | true
  browse_dir  | "browse_dir = a"  | true
  old_name    | "threads = 4"     | false
  new_name    | "jobs = 5"        | false
  as_feature  | "use workers"     | false
  no_value    | "workers ="       | false
  new_feature | "use mount"       | false
  as_setting  | "browse = on"     | false
  new_dir     | "mount_point = b" | false
}

test "taking the fixes in any order never loses a line that her release accepts" (
  samples: List<Sample>,
) {
  var file = samples.flat_map(it => lines.parse("{it.text} # {it.name}"))
  good = samples.filter(it => it.is_good).map(it => "{it.text} # {it.name}")
  loop {
    found = find(file, releases, v2_0)
    if found.is_empty() { break }
    problem = sim.one_of(found)
    problem.mend(sim.one_of(problem.fixes), edit file)
  }

  expect good.all(text => file.any(line => line.text() == text))
}

// Someone could take any # for the start of a comment, and she can't see what kind of space is
// before it.
test "a setting is accepted exactly if it has a value that no comment could account for" (
  pieces: Pieces,
) {
  written = each("", "\u{a0}") + spelled(pieces) + each("", "#x")
  if not written.has('#') { return }
  has_value = not written.cut('#').0.replace("\u{a0}", " ").is_blank()
  expect messages("workers ={written}").is_empty() == has_value
}

test "quotes make a value of whatever begins with #, and the comment after it stays" (
  pieces: Pieces,
) {
  value = "#x{spelled(pieces).replace("#", "x#")}".trim()
  comment = each("", "  # night shift")
  expect mended("  log = {value}{comment}") == "  log = \"{value.replace("\"", "'")}\"{comment}\n"
}

// What's said of `x = 1` in release 2.
fn message_about_x(earlier: Str, later: Str) -> Text {
  text = "product a\nfile b\nrelease 1\n{earlier}\nrelease 2\nrelease 3\n{later}"
  product = reading.read(text.replace(";", "\n")) catch mistake { panic("{mistake.message}") }
  find(lines.parse("x = 1"), product.releases, 1)[0].message
}

test "she isn't told to rename a line to a name that has gone to something else" {
  (earlier, later) = each(
    ("setting x = 1; rename x to y; remove y; setting y = 2", ""),
    ("setting x = 1; rename x to y; split y into v, w; rename v to y", ""),
    ("setting y = 1", "remove y; setting y = 2; rename y to x"),
    ("setting y = 1; setting z = 2", "rename y to w; split z into y, v; rename y to x"),
  )
  expect message_about_x(earlier, later) == "Release 2 has nothing called `x`."
}

test "a name is still recognized through a split that keeps it" {
  (earlier, later) = each(
    ("setting x = 1; rename x to y; split y into v, y", ""),
    ("setting y = 1", "split y into v, y; rename y to x"),
  )
  expect message_about_x(earlier, later) == "In release 2, `x` is called `y`."
}
