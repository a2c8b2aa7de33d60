// The guide as a Markdown checklist, to paste into a ticket or a runbook.
import ./history { Product }
import ./lines
import ./phrases { in_turn }
import ./wording { Chapter, Instruction, temporary_mark }

part markdown_proofs

// Whether the text has each instruction's title, after a checkbox, in order.
spec fn lists(text: [u8], instructions: [Instruction]) -> Bool {
  decreases instructions.size

  last = instructions.last() else return true
  any at in 0..text.size + 1 {
    text[at..].starts_with("] {last.title}.")
      and lists(text[..at], instructions[..instructions.size - 1])
  }
}

pub fn write(chapters: [Chapter], product: Product, done: [Text]) -> Text {
  claim lists(result, chapters.flat_map(it => it.instructions))

  [first, ..] = chapters else return ""
  last = chapters[chapters.size - 1]
  (have, want) = (product.releases[first.leg.from].version, product.releases[last.leg.to].version)
  var text = "# Upgrading {product.name} from {have} to {want}\n"
  for i, chapter in chapters {
    invariant lists(text, chapters[..i].flat_map(it => it.instructions))

    spec earlier = chapters[..i].flat_map(it => it.instructions)
    text.add("\n## {chapter.title}\n\n")
    for j, instruction in chapter.instructions {
      invariant lists(text, earlier + chapter.instructions[..j])

      rows = item(instruction, done.has(chapter.id_of(instruction)))
      proof lists_one_more(text, rows, earlier + chapter.instructions[..j], instruction)
      text.add(rows)
    }

    text.add(ending(chapter, product.file_name))
  }

  text
}

fn ending(chapter: Chapter, file_name: Str) -> Text {
  remarks = chapter.remarks.map(remark => "\n{remark}\n").join("")
  file = lines.print(chapter.leg.after)
  if file.is_blank() { return remarks }
  warnings = chapter.file_warnings.map(it => "\n{callout(it)}").join("")
  "{remarks}\nYour {file_name} is now:\n{warnings}\n```\n{file}```\n"
}

fn callout(warning: Str) -> Text { "> **{warning}**\n" }

fn item(instruction: Instruction, is_done: Bool) -> Text {
  claim result.size >= 4 and result.bytes[4..].starts_with("] {instruction.title}.")

  box = if is_done { "[x]" } else { "[ ]" }
  mark = if instruction.task is :change(true) { temporary_mark } else { "" }
  reason = " {in_turn(instruction.reason.text(), mark)}"
  warnings = instruction.warnings.map(it => "  {callout(it)}").join("")
  diff = instruction.removed.map(line => "-{line}") + instruction.added.map(line => "+{line}")
  fenced = if diff.is_empty() { "" } else { "  ```diff\n  {diff.join("\n  ")}\n  ```\n" }
  "- {box} {instruction.title}.{reason.trim_end()}\n{warnings}{fenced}"
}
