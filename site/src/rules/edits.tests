import ./lines

test "a line keeps its value and comment through renames and splits" {
  file = lines.parse("use a\nb = 1  # why\nc = 2")
  edits = [moving("a", ["x"]), moving("b", ["y", "z"]), moving("c", []), moving("z", ["c"])]
  expect lines.print(apply(file, edits)) == "use x\ny = 1  # why\nc = 1  # why\n"
  expect follow(edits, "b") == ["y", "c"]
  expect follow(edits, "c").is_empty()
}

test "one edit can swap two names" {
  swap = Edit { moves: [Move { from: "a", to: ["b"] }, Move { from: "b", to: ["a"] }] }
  expect lines.print(apply(lines.parse("a = 1\nb = 2"), [swap])) == "b = 1\na = 2\n"
}
