part of markdown

proof fn stays_listed(text: [u8], more: [u8], instructions: [Instruction]) {
  require lists(text, instructions)

  claim lists(text + more, instructions)
}

proof fn lists_one_more(text: [u8], rows: [u8], earlier: [Instruction], next: Instruction) {
  require lists(text, earlier) and rows.size >= 4 and rows[4..].starts_with("] {next.title}.")

  claim lists(text + rows, earlier + [next])

  stays_listed(text, rows[..4], earlier)
  prove (text + rows)[..text.size + 4] == text + rows[..4]
  prove (text + rows)[text.size + 4..] == rows[4..]
}
