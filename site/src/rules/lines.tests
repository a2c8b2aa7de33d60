fn read(text: Str) -> (Text, Meaning) {
  line = parse_line(text)
  (line.name, line.meaning())
}

test "a line turns a feature on, sets a setting or says nothing" {
  expect read("use tape") == ("tape", :feature)
  expect read("  use\ttape  # old") == ("tape", :feature)
  expect read("keep_days=30") == ("keep_days", :setting("30"))
  expect read("user = Zoë Ng  # me") == ("user", :setting("Zoë Ng"))
  expect read("  ") == ("", :nothing)
  expect read(" # use tape") == ("", :nothing)
}

test "a value may have a # in it" {
  expect read(`alert_to = "#backups" # chat`) == ("alert_to", :setting(`"#backups"`))
  expect read(`source = "Box #2" # attic`) == ("source", :setting(`"Box #2"`))
  expect parse_line("source = a").with_value(" Box #2 ").text() == `source = "Box #2"`
  expect read("url = a/b#c") == ("url", :setting("a/b#c"))
  expect read(`source = 5" disk # old`) == ("source", :setting(`5" disk`))
  expect read("threads =# none yet") == ("threads", :unreadable)
}

test "a bare # at the front of a value could as well begin a comment" {
  expect read("alert_to = #backups # chat") == ("alert_to", :value_or_comment("#backups"))
  expect read("keep_days = ## as before") == ("keep_days", :value_or_comment("## as before"))
}

test "anything else is unreadable" {
  text =
    each("use", "use ", "use a b", "use a = 1", "threads", "threads =", "= 3", "a b = 1", "é = 1")
  expect parse_line(text).meaning() == :unreadable
}

test "a line is printed as it was written" (text: Text) {
  line = "{each("", "use ", " key = ")}{text}"
  expect parse_line(line).text() == line
  _ = parse_line(line).meaning()
}

test "a file keeps its blank lines and comments, with either kind of line ending" {
  expect print(parse("# mine\r\n\r\nuse tape\nlog=debug")) == "# mine\n\nuse tape\nlog=debug\n"
  expect print(parse("")) == ""
}

test "a new value keeps the line's comment" {
  expect parse_line("threads=2 # slow disk").with_value("8").text() == "threads = 8  # slow disk"
}

// The pieces that decide how a line is read.
table Piece | text: Str {
  space     | " "
  tab       | "\t"
  equals    | "="
  hash      | "#"
  quote     | "\""
  word      | "x"
}

pub type Pieces = List<Piece> where it.size <= 8

pub fn spelled(pieces: Pieces) -> Text { pieces.map(it => it.text).join("") }

test "a comment doesn't change what a line means" (pieces: Pieces) {
  line = "{each("", "use tape", "threads", "threads =", "threads = ")}{spelled(pieces)}"
  expect read(line + each(" #", " # a note", "\t#\ta note")) == read(line)
}
