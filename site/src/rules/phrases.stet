// Sentences, and lists of things as they're written in one.

// As in "a, b and c".
pub fn in_words(items: [Text]) -> Text {
  last = items.last() else return ""
  if items.size == 1 { last } else { "{items[..items.size - 1].join(", ")} and {last}" }
}

pub spec fn code_list(names: [Text]) -> Str {
  last = names.last() else return ""
  others = names[..names.size - 1].map(name => "`{name}`")
  if others.is_empty() { "`{last}`" } else { "{others.join(", ")} and `{last}`" }
}

pub fn as_code(names: [Text]) -> Text {
  claim result == code_list(names)

  in_words(names.map(name => "`{name}`"))
}

// With a period, unless it's empty or has an ending of its own.
pub fn as_sentence(text: Str) -> Text {
  has_ending = [".", "!", "?", "…", "。"].any(it => text.trim_end_chars(closers).ends_with(it))
  if text.is_empty() or has_ending { text } else { "{text}." }
}

// Two sentences, of which either may be empty. A lone backtick in the first would pair up with one
// in the second, so then they change places.
pub fn in_turn(first: Str, second: Str) -> Text {
  if first.is_empty() or second.is_empty() { return first + second }
  if first.count("`") % 2 == 1 and second.has('`') { return "{second} {first}" }
  "{as_sentence(first)} {second}"
}

const closers = ascii_set(")\"'")
