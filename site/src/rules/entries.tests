import sim
import ./history { Change }
import ./lines { Pieces, spelled }

fn change_in(line: Str) -> Change fails Fault {
  :note(note) = read(line) else panic("that isn't a note")
  note.change
}

fn fault_in(line: Str) -> Text {
  _ = read(line) catch fault { return fault.message }
  ""
}

test "each kind of line is read, with its texts" {
  expect read("product Great Heron") == :product("Great Heron")
  expect read("file\theron.conf") == :file("heron.conf")
  expect read("release 1.0 | First|Jan 2025")
    == :release(Release { version: "1.0", headline: "First", date: "Jan 2025", notes: [] })
  expect read("feature cache | Keep copies") == :note(Note {
    change: :new_feature(Feature { name: "cache", about: "Keep copies" }),
    why: "Keep copies.",
  })

  expect change_in("setting size of cache=a = b | How much?") == :new_setting(Setting {
    name: "size",
    about: "How much?",
    default: "a = b",
    feature: "cache",
  })

  expect read("rename a to b | Why") == :note(Note { change: :rename("a", "b"), why: "Why" })
  expect change_in("split a into b,c , d | Why | | About c") == :split("a", [
    Part { name: "b", about: "" },
    Part { name: "c", about: "About c" },
    Part { name: "d", about: "" },
  ])
  expect change_in("remove a, b | Why") == :remove(["a", "b"])
  expect change_in("default a = every run | Why") == :new_default("a", "every run")
  expect read("fork a | Which? | Why") == :note(Note {
    change: :fork(Fork { feature: "a", question: "Which?", branches: [] }),
    why: "Why",
  })

  expect read("branch b takes c as d, e as e | About")
    == :branch(Branch { name: "b", about: "About", takes: [("c", "d"), ("e", "e")] })
  expect read("stopover format a: | Why")
    == :stopover(Stopover { command: "format a:", why: "Why" })
  expect read("stopover for cache: run a:b")
    == :stopover(Stopover { command: "run a:b", why: "", feature: "cache" })
}

test "a withdrawal has a reason or nothing after its keyword" {
  expect read(each("withdrawn | Why", "withdrawn|Why")) == :withdrawn("Why")
  expect read(each("withdrawn", "withdrawn |")) == :withdrawn("")
  expect fault_in(each("withdrawn 1.1", "withdrawn 1.1 | Why"))
    == "Write this as `withdrawn | why`."
  expect fault_in("withdrawn | a | b").starts_with("This line has too many `|`.")
}

test "a branch needn't take anything, and a fork needn't have a question" {
  expect read("branch b") == :branch(Branch { name: "b", about: "", takes: [] })
  expect change_in("fork cache") == :fork(Fork {
    feature: "cache",
    question: "What do you need in place of `cache`?",
    branches: [],
  })
}

test "the words of the form can be names too" {
  expect change_in("rename to to into") == :rename("to", "into")
  expect read("branch takes takes as as of")
    == :branch(Branch { name: "takes", about: "", takes: [("as", "of")] })
}

test "a line that isn't in its form is refused with that form" {
  line = each(
    "product",
    "release | First",
    "feature a b",
    "setting a",
    "setting a in b = 1",
    "setting = 1",
    "rename a b",
    "rename a as b",
    "split a into",
    "split a into b c",
    "remove a,",
    "default a",
    "fork a b",
    "branch a takes",
    "branch a takes b",
    "stopover for a run",
    "stopover for a:",
  )
  expect fault_in(line).starts_with("Write this as `{line.cut(' ').0} ")
  expect fault_in(each("Rename a to b", "renamea to b", "| a")).starts_with("A line begins with")
}

test "a name is spelled as in a settings file, and isn't `use`" {
  expect change_in("remove a-B.c_9") == :remove(["a-B.c_9"])
  expect fault_in(each("feature é", "rename a to b/c")).starts_with("A name can only have")
  expect fault_in("setting use = 1") == "`use` can't be a name, since it turns a feature on."
}

test "a | is kept in backticks and in a quoted value, and no spare one cuts a value short" {
  expect read("remove a | Try `a | b`.")
    == :note(Note { change: :remove(["a"]), why: "Try `a | b`." })
  expect change_in(`default a = "x|y" | Why`) == :new_default("a", `"x|y"`)
  expect change_in(`default a = 5" | A 5" disk`) == :new_default("a", `5"`)
  expect read("stopover `dump | load` | Why")
    == :stopover(Stopover { command: "dump | load", why: "Why" })
  line = each("stopover dump | load | Why", "product a | b", "split a into b, c | 1 | 2 | 3 | 4")
  expect fault_in(line).starts_with("This line has too many `|`.")
}

test "a stray backtick in each of two texts joins them, unless the first is an apostrophe" {
  expect read("release 1 | It`s new | It`s old")
    == :release(Release { version: "1", headline: "It`s new", date: "It`s old", notes: [] })
  expect read("release 1 | A ` b | C ` d")
    == :release(Release { version: "1", headline: "A ` b | C ` d", date: "", notes: [] })
}

test "single quotes aren't quotes, a bare | ends a command, and a value may end in a backslash" {
  expect read("stopover dump | load") == :stopover(Stopover { command: "dump", why: "load" })
  expect change_in("default a = 'x|y'") == :new_default("a", "'x")
  expect change_in(`default a = "x|C:\" | Why`) == :new_default("a", `"x|C:\"`)
}

test "a line that a stray mark leaves in doubt is refused" {
  expect fault_in(each(`default a = '"' | As in "a,b"`, `stopover cd "C:\" | The "root"`))
    .starts_with("A stray `\"` makes it unclear where the default or the command ends.")
  expect fault_in("release 1 | A ` b | See `c`").starts_with("A stray backtick")
}

test "a backtick is refused where it would garble the guide's own sentences" {
  line = each("product a`", "file `a`", "release 1`", "default a = `date`", "stopover a `b`")
  expect fault_in(line).ends_with("can't have a backtick in it.")
}

test "a default is accepted exactly if a settings file reads it back" (pieces: Pieces) {
  value = spelled(pieces).trim()
  reads_back = lines.parse("a = {value}").map(it => it.meaning()) == [:setting(value)]
  expect fault_in("{each("default", "setting")} a = {value}").is_empty() == reads_back
}

test "no line panics" (keyword: Keyword, text: Text) {
  expect fault_in("{keyword.name}{each(" ", " a = ", " a | ")}{text}").count("`") % 2 == 0
}

fn drawn_from(pieces: [Text]) -> Text {
  List.filled_by(Sim.below(4), _ => sim.one_of(pieces)).join("")
}

// Text with pairs of the `mark`, which may hold a |. No pair begins as an inch mark or an
// apostrophe does, since README.md says that those aren't pairs.
fn with_pairs(mark: Text, outside: List<Text>, inside: List<Text>) -> Text {
  var text = "x"
  for _ in 0..Sim.below(3) {
    (before, within) = (text + drawn_from(outside), drawn_from(inside + outside + ["|", " | "]))
    is_inch_mark = mark == `"` and before.ends_with("5") and within.starts_with(" ")
    is_apostrophe = mark == "`" and before.ends_with("x") and within.starts_with("x")
    if is_inch_mark or is_apostrophe { continue }
    text = "{before}{mark}{within}{mark}{drawn_from(outside)}"
  }

  text.trim()
}

const plain_pieces: List<Text> = ["x", "5", " ", "=", "-", "'", "é"]

fn drawn_value() -> Text { with_pairs(`"`, plain_pieces, [`\"`, `\\`]) }

fn drawn_text() -> Text { with_pairs("`", plain_pieces + [`"`, `\`], []) }

test "a default, a command and each text are read as written, whatever their pairs hold" (_: u8) {
  (value, first, second) = (drawn_value(), drawn_text(), drawn_text())
  bar = each(" | ", "|")
  expect read("default a = {value}{bar}{first}")
    == :note(Note { change: :new_default("a", value), why: first })
  expect change_in("setting a = {value}{bar}{first}")
    == :new_setting(Setting { name: "a", about: first, default: value })
  expect read("stopover {value}") == :stopover(Stopover { command: value, why: "" })
  expect read("stopover for f: {value}{bar}{first}")
    == :stopover(Stopover { command: value, why: first, feature: "f" })
  expect read("release 1{bar}{first}{bar}{second}")
    == :release(Release { version: "1", headline: first, date: second, notes: [] })
}

test "one stray mark never joins a text to what's before it, and a line that's refused can be mended" (
  _: u8,
) {
  value = sim.one_of([`"`, `'"'`, `5"`, `5" x`, `x"x`, `"C:\"`, `\"`])
  text = with_pairs(`"`, ["x", "5", " ", ","], []).replace("|", "")
  expected = Entry.note(Note { change: :new_default("a", value), why: text })
  if fault_in("default a = {value} | {text}").is_empty() {
    expect read("default a = {value} | {text}") == expected
  } else {
    expect fault_in("default a = {value} | {text}").contains("in backticks")
    expect change_in("default a = {value} | `{text}`") == :new_default("a", value)
  }

  (headline, date) = (sim.one_of(["A ` b", "A `b", "It`s", "b`"]), drawn_text().replace("|", ""))
  release = Release { version: "1", headline, date, notes: [] }
  line = "release 1 | {headline} | {date}"
  expect fault_in(line).contains("stray backtick") or read(line) == :release(release)
}
