// Reads one line of a history by itself. Whether it fits the lines above is for `reading` to say.
import unicode
import ./faults { Fault, refuse }
import ./fields
import ./history { Branch, Feature, Fork, Note, Part, Release, Setting, Stopover }
import ./lines { Line }
import ./phrases { as_sentence }

// The word that a line begins with, and how the line is written.
pub table Keyword | form: Str {
  product         | "product NAME"
  file            | "file NAME"
  release         | "release VERSION | headline | date"
  feature         | "feature NAME | about"
  setting         | "setting NAME = DEFAULT | about"
  rename          | "rename OLD to NEW | why"
  split           | "split OLD into A, B | why | about A | about B"
  remove          | "remove A, B | why"
  default         | "default NAME = VALUE | why"
  fork            | "fork FEATURE | question | why"
  branch          | "branch NAME takes OLD as NEW, OLD as NEW | about"
  stopover        | "stopover COMMAND | why"
  withdrawn       | "withdrawn | why"
}

pub const feature_setting_form = "setting NAME of FEATURE = DEFAULT | about"
pub const feature_stopover_form = "stopover for FEATURE: COMMAND | why"

// In characters. The guide may repeat a name or a text for each part of a split.
const max_name_size = 200
const max_text_size = 5_000

// A release has no notes yet, and a fork no branches.
pub type Entry =
  | product(name: Text)
  | file(name: Text)
  | release(Release)
  | note(Note)
  | branch(Branch)
  | stopover(Stopover)
  | withdrawn(why: Text)

pub fn keyword_of(line: Str) -> Keyword? {
  // A | needs no space before it, and this is the only keyword that one comes right after.
  if line.starts_with("withdrawn|") { return :withdrawn }
  Keyword.from_name(try line.words_n(2).first())
}

pub fn read(line: Str) -> Entry fails Fault { read_cut_by(line, fields.of) }

// `cut` divides what follows the keyword into its fields.
pub fn read_cut_by(line: Str, cut: fn(Str) -> List<Text> fails Fault) -> Entry fails Fault {
  keyword = keyword_of(line)
    else fail refuse("A line begins with one of {phrases.as_code(Keyword.all.map(it => it.name))}.")
  written = cut(line[keyword.name.size..])
  (head, texts) = (written[0], written[1..])
  if head.is_empty() != (keyword == :withdrawn) { fail misread(keyword) }

  for text in texts { need_short(text, "text", max_text_size) }
  entry = entry_of(keyword, head, texts)
  room = if entry is :note(note) and note.change is :split(_, parts) {
    1 + parts.size
  } else {
    keyword.form.count("|")
  }

  if texts.size > room {
    fail refuse("This line has too many `|`. To have one in a text, put it in backticks.")
  }

  entry
}

fn entry_of(keyword: Keyword, head: Str, texts: [Text]) -> Entry fails Fault {
  (first, second) = (text_at(texts, 0), text_at(texts, 1))
  match keyword {
    :product => :product(plain(head, "product's name"))
    :file => :file(plain(head, "file's name"))
    :release => :release(Release {
      version: plain(head, "version"),
      headline: first,
      date: second,
      notes: [],
    })
    :feature => {
      feature = Feature { name: name_of(head, keyword), about: first }
      :note(Note { change: :new_feature(feature), why: as_sentence(first) })
    }
    :setting =>
      :note(Note { change: :new_setting(setting_of(head, first)), why: as_sentence(first) })
    :rename => {
      (from, to) = pair_of(head, "to", keyword)
      :note(Note { change: :rename(from, to), why: first })
    }
    :split => {
      [from, "into", rest] = head.words_n(3) else fail misread(keyword)
      names = names_of(rest, keyword)
      parts = List.filled_by(names.size, i => Part { name: names[i], about: text_at(texts, i + 1) })
      :note(Note { change: :split(name_of(from, keyword), parts), why: first })
    }
    :remove => :note(Note { change: :remove(names_of(head, keyword)), why: first })
    :default => {
      (name, some(value)) = head.cut('=') else fail misread(keyword)
      :note(Note { change: :new_default(name_of(name, keyword), default_of(value)), why: first })
    }
    :fork => {
      feature = name_of(head, keyword)
      question = if first.is_empty() { "What do you need in place of `{feature}`?" } else { first }
      :note(Note { change: :fork(Fork { feature, question, branches: [] }), why: second })
    }
    :branch => :branch(branch_of(head, first))
    :stopover => :stopover(stopover_of(head, first))
    :withdrawn => :withdrawn(first)
  }
}

// Any of the texts may be left out.
fn text_at(texts: [Text], at: Int) -> Text { texts.get(at) else "" }

fn setting_of(head: Str, about: Str) -> Setting fails Fault {
  (subject, some(value)) = head.cut('=') else fail misread(:setting)
  if subject.words_n(2).size == 1 {
    return Setting { name: name_of(subject, :setting), about, default: default_of(value) }
  }

  (name, feature) = pair_of(subject, "of", :setting)
  Setting { name, about, default: default_of(value), feature }
}

fn branch_of(head: Str, about: Str) -> Branch fails Fault {
  [name, "takes", rest] = head.words_n(3)
    else return Branch { name: name_of(head, :branch), about, takes: [] }
  takes = rest.split(',').list().map(pair => pair_of(pair, "as", :branch))
  Branch { name: name_of(name, :branch), about, takes }
}

fn stopover_of(head: Str, why: Str) -> Stopover fails Fault {
  if head.words_n(2).first() != "for" { return Stopover { command: command_of(head), why } }
  (feature, some(command)) = head["for".size..].cut(':') else fail misread(:stopover)
  Stopover { command: command_of(command), why, feature: name_of(feature, :stopover) }
}

// A whole command may be put in backticks, which lets it have a pipe.
fn command_of(written: Str) -> Text fails Fault {
  trimmed = unicode.trim(written)
  command = unicode.trim(trimmed.strip_prefix("`")?.strip_suffix("`") else trimmed)
  if command.is_empty() { fail misread(:stopover) }
  plain(command, "command")
}

// "Keep it" writes a default into her file, where it has to mean the same.
fn default_of(written: Str) -> Text fails Fault {
  value = plain(unicode.trim(written), "default")
  if value.is_empty() {
    fail refuse("A default can't be empty. For no text, write `\"\"`.")
  }

  if Line.setting("name", value).meaning() != :setting(value) {
    fail refuse("A settings file wouldn't read `{value}` back as it's written. Put it in quotes.")
  }

  value
}

// The guide puts these in sentences of its own, where a backtick would begin or end some code.
fn plain(text: Str, what: Str) -> Text fails Fault {
  if text.has('`') { fail refuse("A {what} can't have a backtick in it.") }
  need_short(text, what, max_text_size)
  text
}

fn need_short(text: Str, what: Str, most: Int) fails Fault {
  if text.char_count() > most {
    fail refuse("A {what} can have at most {most.with_commas()} characters.")
  }
}

// As in "OLD to NEW".
fn pair_of(text: Str, joint: Str, keyword: Keyword) -> (Text, Text) fails Fault {
  [first, word, second] = text.words().list() else fail misread(keyword)
  if word != joint { fail misread(keyword) }
  (name_of(first, keyword), name_of(second, keyword))
}

fn names_of(text: Str, keyword: Keyword) -> List<Text> fails Fault {
  text.split(',').list().map(name => name_of(name, keyword))
}

fn name_of(text: Str, keyword: Keyword) -> Text fails Fault {
  [name] = text.words().list() else fail misread(keyword)
  if not lines.is_name(name) {
    fail refuse("A name can only have the letters a to z and A to Z, digits, `_`, `-` and `.`.")
  }

  need_short(name, "name", max_name_size)
  if name == "use" {
    fail refuse("`use` can't be a name, since it turns a feature on.")
  }

  name
}

fn misread(keyword: Keyword) -> Fault {
  other = match keyword {
    :setting => " or `{feature_setting_form}`"
    :stopover => " or `{feature_stopover_form}`"
    else => ""
  }

  refuse("Write this as `{keyword.form}`{other}.")
}
