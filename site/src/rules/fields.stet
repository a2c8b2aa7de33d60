// Cuts a line of a history at each | that counts.
import unicode
import ./faults { Fault, refuse }

// A | is just a character inside a pair of backticks, or of double quotes in the first field.
pub fn of(line: Str) -> List<Text> fails Fault {
  var fields = List<Text>(), start = 0, at = 0, stray: u8? = none
  while at <= line.size {
    byte = line.get(at) else '|'
    if byte == '`' or (byte == '"' and fields.is_empty()) {
      if end_of_pair(line, at) is some(it) { at = it } else { stray = byte }
    } else if byte == '|' {
      field = unicode.trim(line[start..at])

      // The mark that's left over may be the partner of one that paired up across a |.
      if field.has('|') and stray is some(mark) { fail in_doubt(mark) }
      fields.push(field)
      (start, stray) = (at + 1, none)
    }

    at += 1
  }

  fields
}

// Where the partner is of the mark at `at`. One like that of 5" or it`s begins no pair.
fn end_of_pair(line: Str, at: Size) -> Size? {
  (before, after) = (line.bytes[..at].last() else ' ', line.get(at + 1) else ' ')
  if line[at] == '"' {
    return if before.is_digit() and after.is_space() { none } else { closing_quote(line, at) }
  }

  if is_letter(before) and is_letter(after) { none } else { next_like(line, at) }
}

// The next quote that isn't in backticks. A \" only counts if there's no other, as in "C:\".
fn closing_quote(line: Str, opening: Size) -> Size? {
  var is_code = false, is_escaped = false, first_escaped: Size? = none
  for at in opening + 1..line.size {
    byte = line[at]
    if byte == '`' { is_code = not is_code }
    if byte == '"' and not is_code {
      if not is_escaped { return at }
      first_escaped = first_escaped else at
    }

    is_escaped = byte == '\\' and not is_escaped
  }

  first_escaped
}

fn next_like(line: Str, at: Size) -> Size? { at + 1 + try line.bytes[at + 1..].find(line[at]) }

fn is_letter(byte: u8) -> Bool { byte is 'a'..='z' | 'A'..='Z' }

fn in_doubt(mark: u8) -> Fault {
  refuse(
    if mark == '`' {
      "A stray backtick makes it unclear which `|` count. Take it out, or give it a partner."
    } else {
      "A stray `\"` makes it unclear where the default or the command ends. "
        + "Put a whole command in backticks, and do the same for any `\"` in the text after it."
    }
  )
}
