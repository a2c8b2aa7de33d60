// A settings file, as a list of lines:
//
//     use schedule      # This turns a feature on.
//     keep_days = 30    # This gives a setting a value.
import unicode

// A line is kept in three pieces, so that its name can be changed while its value, its spacing and
// its comment stay as the reader wrote them. A line that names nothing has an empty name.
pub data Line { lead: Text, name: Text, rest: Text }

// Nothing tells `alert_to = #backups` from `keep_days = #as before`, so each is `value_or_comment`.
pub type Meaning = nothing | feature | setting(value: Text) | value_or_comment(Text) | unreadable

const spaces = ascii_set(" \t")
const name_letters = ascii_set_where(c => c is 'a'..='z' | 'A'..='Z' | '0'..='9' | '_' | '-' | '.')

pub fn is_name(text: Str) -> Bool {
  not text.is_empty() and text.bytes.all(it => name_letters.has(it))
}

pub fn Line.feature(name: Str) -> Line { Line { lead: "use ", name, rest: "" } }

// Whether the line is just `name = value`.
pub spec fn sets(line: Line, name: Str, value: Str) -> Bool {
  line.lead == "" and line.name == name and line.rest == " = {value}"
}

pub fn Line.setting(name: Str, value: Str) -> Line { Line { lead: "", name, rest: " = {value}" } }

pub fn Line.text(self) -> Text { "{@lead}{@name}{@rest}" }

pub fn Line.meaning(self) -> Meaning {
  // What could be a comment is never taken for a value, whatever kind of space is before it.
  claim if result is :setting(value) { not unicode.trim(value).starts_with("#") }

  code = @rest[..comment_start(@rest)].trim()
  if @name.is_empty() {
    return if @lead.is_blank() and code.is_empty() { :nothing } else { :unreadable }
  }

  if not @lead.is_blank() {
    return if code.is_empty() { :feature } else { :unreadable }
  }

  value = code.strip_prefix("=")?.trim() else return :unreadable
  if value.is_blank() { return :unreadable }
  if unicode.trim(value).starts_with("#") { :value_or_comment(value) } else { :setting(value) }
}

// The same setting with another value. It keeps its comment. The value is put in quotes if part of
// it could otherwise be read as a comment, or the comment as part of it.
pub fn Line.with_value(self, typed: Str) -> Line {
  value = typed.trim()
  comment = @rest[comment_start(@rest)..]
  ending = if comment.is_empty() { "" } else { "  {comment}" }
  indent = if @lead.is_blank() { @lead } else { "" }
  line = Line { lead: indent, name: @name, rest: " = {value}{ending}" }
  if line.meaning() == :setting(value) { return line }
  Line { ..line, rest: " = \"{value.replace("\"", "'")}\"{ending}" }
}

pub fn mentions(file: [Line], name: Str) -> Bool { file.any(line => line.name == name) }

pub spec fn times_named(file: [Line], name: Text) -> Int { file.count(line => line.name == name) }

pub fn parse(text: Str) -> List<Line> { text.lines().map(line => parse_line(line)) }

pub fn print(lines: [Line]) -> Text { lines.map(line => "{line.text()}\n").join("") }

fn parse_line(text: Str) -> Line {
  var start = text.bytes.skip(0, spaces)
  if is_use_line(text[start..]) { start = text.bytes.skip(start + "use".size, spaces) }
  end = text.bytes.skip(start, name_letters)
  Line { lead: text[..start], name: text[start..end], rest: text[end..] }
}

fn is_use_line(text: Str) -> Bool { text.starts_with("use ") or text.starts_with("use\t") }

// A # doesn't begin a comment in quotes or in the middle of a word, so an address can have a
// fragment. One at the front of a value's first word is left for `meaning` to question.
fn comment_start(rest: Str) -> Size {
  value_start = rest.trim_start().strip_prefix("=").map(it => rest.size - it.trim_start().size)
  last_quote = rest.find_last('"') else 0
  var is_quoted = false
  for at, byte in rest.bytes {
    if byte == '"' { is_quoted = not is_quoted and at < last_quote }
    if byte != '#' or is_quoted { continue }
    starts_word = at == 0 or spaces.has(rest[at - 1])
    ends_word = at + 1 == rest.size or spaces.has(rest[at + 1])
    is_comment = if value_start == at { ends_word } else { starts_word }
    if is_comment { return at }
  }

  rest.size
}
