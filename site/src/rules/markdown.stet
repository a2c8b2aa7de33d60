// The guide as a Markdown checklist, to paste into a ticket or a runbook.
import ./godwit { file_name, releases }
import ./lines
import ./wording { Chapter, Instruction }

pub fn write(chapters: [Chapter], done: [Text]) -> Text {
  [first, ..] = chapters else return ""
  last = chapters[chapters.size - 1]
  var blocks: List<Text> = [
    "# Upgrading Godwit from {releases[first.leg.from].version} to {releases[last.leg.to].version}",
  ]
  for chapter in chapters {
    blocks.push("## {chapter.title}")
    blocks.push(chapter.instructions.map(it => item(it, done.has(chapter.id_of(it)))).join("\n"))
    blocks.extend(chapter.remarks)
    file = lines.print(chapter.leg.after)
    if not file.is_blank() { blocks.push("Your {file_name} is now:\n\n```\n{file}```") }
  }

  blocks.join("\n\n") + "\n"
}

fn item(instruction: Instruction, is_done: Bool) -> Text {
  box = if is_done { "[x]" } else { "[ ]" }
  var rows: List<Text> = ["- {box} {instruction.title}. {instruction.reason}".trim()]
  diff = instruction.removed.map(line => "-{line}") + instruction.added.map(line => "+{line}")
  if not diff.is_empty() { rows += ["```diff"] + diff + ["```"] }
  rows.join("\n  ")
}
