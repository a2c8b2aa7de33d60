// Lists of things, as they're written in a sentence.

// As in "a, b and c".
pub fn in_words(items: [Text]) -> Text {
  last = items.last() else return ""
  if items.size == 1 { last } else { "{items[..items.size - 1].join(", ")} and {last}" }
}

pub fn as_code(names: [Text]) -> Text { in_words(names.map(name => "`{name}`")) }
