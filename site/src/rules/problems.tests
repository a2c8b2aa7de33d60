import ./godwit { position_of, releases }
import ./lines

const v2_0 = position_of("2.0")

fn messages(text: Str) -> List<Text> {
  find(lines.parse(text), releases, v2_0).map(it => "{it.at}: {it.message}")
}

fn mended(text: Str) -> Text {
  var file = lines.parse(text)
  while find(file, releases, v2_0).first() is some(problem) { problem.mend(edit file) }
  lines.print(file)
}

test "a good file has no problems" {
  expect messages("# mine\n\nssh_host = attic\nuse ssh\nworkers = 3").is_empty()
}

test "each kind of mistake is explained" {
  expect messages("[main]\nlog = a\nlog = b\ntape = on\nuse workers\ncipher = x\ncolor = red") == [
    "0: Write `use feature` or `setting = value`.",
    "2: `log` is already in the file.",
    "3: `tape` is a feature, so write `use tape`.",
    "4: `workers` is a setting, so give it a value.",
    "5: `cipher` needs the `encryption` feature.",
    "6: Release 2.0 has nothing called `color`.",
  ]
}

test "a name from an earlier or a later release is recognized" {
  name = each("threads", "jobs")
  expect messages("{name} = 3") == ["0: In release 2.0, `{name}` is called `workers`."]
}

test "taking each fix in turn leaves a good file" {
  expect mended("threads = 3 # fast\njobs = 4\ncipher = x\n???")
    == "workers = 3 # fast\nuse encryption\ncipher = x\n"
}

test "the fixes don't put a stray line in the place of the one that's in force" {
  expect mended("jobs = 4\nworkers = 3") == "workers = 3\n"
  expect mended("use workers\nworkers = 3") == "workers = 3\n"
  expect messages("use workers\nworkers = 3") == ["0: `workers` is a setting, so give it a value."]
}
