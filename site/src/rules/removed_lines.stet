// Clearing a setting or unticking a feature takes its lines out of her file. The checklist holds on
// to them, so that they can come back with their comments, each in its place.
import ./interview { Interview }
import ./lines { Line }

// A line that the checklist took out of her file, and where it would be if they were all put back.
pub data RemovedLine { at: Size, line: Line }

// Takes the lines with these `names` out of her file, or puts them back. `removed` has the lines
// that were out until now, and the result those that are out afterward.
pub fn set_aside(
  edit interview: Interview,
  removed: [RemovedLine],
  names: [Text],
  is_out: Bool,
) -> List<RemovedLine> {
  file = interview.file()
  var all = file.map(line => (line, false))

  // She may have edited the file since, so it may be shorter, or have some of those names again.
  for it in removed {
    if not lines.mentions(file, it.line.name) { all.insert(min(it.at, all.size), (it.line, true)) }
  }

  var left = List<Line>(), out = List<RemovedLine>()
  for at, (line, was_out) in all {
    goes = if names.has(line.name) { is_out } else { was_out }
    if goes { out.push(RemovedLine { at, line }) } else { left.push(line) }
  }

  interview.set_file(left)
  out
}
