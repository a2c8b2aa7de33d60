import ./lines { Pieces, spelled }
import ./reading
import ./samples { heron_with }

test "whatever she types for a setting, it's set, and its comment and the other lines stay" (
  first: Pieces,
  second: Pieces,
  note: Pieces,
) {
  comment = "# {spelled(note)}"
  written = each("threads = 8", "threads =", "threads", "use threads")
  var reader = Interview { text: "# Mine\n{written}  {comment}\nlog = debug\n" }

  for pieces in [first, second] {
    typed = spelled(pieces)
    if typed.is_blank() { continue }
    reader.set_value("threads", typed)

    line = reader.file()[1]
    :setting(value) = line.meaning() else panic("the line doesn't set anything")
    expect reader.text == "# Mine\nthreads = {value}  {comment}\nlog = debug\n"
    expect value == typed.trim() or value == "\"{typed.trim().replace("\"", "'")}\""
    expect typed.has('#') or typed.has('"') or value == typed.trim()
  }
}

test "a default stays kept past a fork that she has yet to answer" {
  product = reading.read(heron_with([(11, "default cache_size = 1MB"), (18, "")]))
  var reader = Interview { span: Span { have: 0, want: 1 }, text: "use cache" }
  reader.keep(product.releases, Switch { at: 1, name: "cache_size", value: "64MB" }, true)
  reader.set_want(2, product)
  expect reader.switched_on(product.releases).map(it => (it.at, it.name))
    == [(1, "cache_size"), (2, "memory_size"), (2, "disk_size")]
}
