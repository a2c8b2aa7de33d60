import ./samples { heron, heron_with, stint, stint_with }

fn verdict(text: Str) -> Text {
  _ = read(text) catch mistake { return "{mistake.line}: {mistake.message}" }
  "accepted"
}

fn with_line(number: Int, text: Str) -> Text { verdict(heron_with([(number, text)])) }

fn settings_after(text: Str) -> List<Text> fails Mistake {
  Catalog.after(read(text).releases).settings
    .map(it => "{it.feature else ""}.{it.name}={it.default}")
}

test "a history is read into its releases" {
  product = read(heron)
  expect product.name == "Heron" and product.file_name == "heron.conf"
  expect product.releases.map(it => "{it.version} {it.notes.size} {it.stopover?.command else "-"}")
    == ["1.0 4 -", "2.0 2 heron cache rebuild", "3.0 4 -"]
  expect settings_after(heron) == [
    ".port=80", ".timeout=10s", ".idle_wait=10s", "memory.memory_size=64MB", "disk.disk_size=1GB",
  ]
}

test "indentation, blank lines, comments and the kind of line ending mean nothing" {
  ending = each("\n", "\r\n", "\r")
  text = "\u{feff}" + heron.replace("\n", "{ending}{ending} # a note{ending} \t\u{a0}")
  expect read(text) == read(heron)
  expect verdict(text.replace("to listen |", "to timeout |")).starts_with("28: ")
  expect read(heron_with([(1, "file heron.conf"), (2, "product Heron")])) == read(heron)
}

test with_line {
  4, "setting port = #80"                       => "4: A settings file wouldn't read `#80` back as it's written. Put it in quotes."
  10, "rename port to timeout"                  => "10: The name `timeout` is already taken."
  11, "default port = 443"                      => "11: Nothing is called `port` at this point."
  12, "release 2.0"                             => "12: There's already a release 2.0."
  13, "remove cache"                            => "13: `cache_size` would be left behind without `cache`. Remove it too."
  16, "branch memory takes port as memory_port" => "16: `port` isn't a setting of `cache`, so this branch can't take it."
  3, ""                                         => "4: Put this below a `release` line."
  11, "stopover go"                             => "11: This release already has a stopover."
  11, "branch x"                                => "11: Put this right below its `fork`, or below another of its branches."
  5, "feature port"                             => "5: The name `port` is already taken."
  7, "setting cache of cache = 1"               => "7: The name `cache` is already taken."
  7, "setting size of port = 1"                 => "7: `port` is a setting, and this needs a feature."
  11, "default cache = 1"                       => "11: `cache` is a feature, and this needs a setting."
  11, "remove timeout, timeout"                 => "11: `timeout` is in this list twice."
  11, "remove port"                             => "11: Nothing is called `port` at this point."
  14, "split cache into a, b"                   => "14: `cache` is a feature, and this needs a setting."
  14, "split timeout into a"                    => "14: A split needs at least two parts."
  14, "split timeout into a, a"                 => "14: `a` is in this list twice."
  14, "split timeout into a, port"              => "14: The name `port` is already taken."
  15, "fork port"                               => "15: `port` is a setting, and this needs a feature."
  16, "branch port"                             => "16: The name `port` is already taken."
  16, "branch memory takes cache as x"          => "16: `cache` is a feature, and this needs a setting."
  17, "branch memory"                           => "17: An earlier branch is already called `memory`."
  17, "branch disk takes cache_size as memory_size" => "17: The name `memory_size` is already taken."
  17, "branch disk takes memory_size as x"      => "17: Nothing is called `memory_size` at this point."
}

test "product and file come first, once each" {
  (number, line) =
    each((1, "release 0"), (2, "product Egret"), (2, "release 0"), (3, "file a"), (13, "product a"))
  expect with_line(number, line) == "{number}: {header_rule}"
  expect verdict(each("", "# Nothing", "product Heron")) == "1: {header_rule}"
}

test "a history needs two releases" {
  expect verdict("product a\nfile b\n\n") == "2: A history needs at least two releases."
  expect verdict("product a\nfile b\nrelease 1\nfeature c")
    == "4: A history needs at least two releases."
  expect verdict("product a\nfile b\nrelease 1\nrelease 2") == "accepted"
}

test "a fork is blamed for too few branches or a setting left behind, but not for a branch's typo" {
  too_few = "15: A fork needs at least two branches, right below it."
  expect verdict(heron_with([(17, ""), (18, "")])) == too_few
  expect verdict(heron_with([(16, "branch port"), (17, "")])) == too_few
  expect verdict(heron_with([(16, "branch memory"), (17, "branch disk")]))
    == "15: `cache_size` would be left behind. Have a branch take it, or remove it first."
  number = each(16, 17, 18)
  expect with_line(number, "brnch x").starts_with("{number}: A line begins with")
}

test "a branch can't take another feature's setting, or the name of a branch that's gone" {
  more = "release 4.0\nremove memory, memory_size\nfeature log\nfork log\nbranch a\n"
  expect verdict("{heron}{more}branch memory")
    == "24: An earlier branch is already called `memory`."
  expect verdict("{heron}{more}branch b takes disk_size as c")
    == "24: `disk_size` isn't a setting of `log`, so this branch can't take it."
}

test "a freed name may be used again, and a fork may keep its names or trade them" {
  expect settings_after("{heron}remove port\nsetting port of disk = 1").last() == "disk.port=1"
  text = heron_with([
    (16, "branch cache takes cache_size as cache_size"),
    (17, "branch disk takes cache_size as disk_size"),
  ])
  expect settings_after(text)[3..] == ["cache.cache_size=64MB", "disk.disk_size=1GB"]
  expect settings_after(heron_with([(16, "branch cache_size takes cache_size as cache")]))[3]
    == "cache_size.cache=64MB"
}

test "a stopover names its feature as its release leaves it" {
  expect with_line(13, "stopover for disk: go") == "accepted"
  expect with_line(13, "stopover for cache: go")
    == "13: As this release leaves things, there's no feature called `cache`."
  expect with_line(9, "stopover for timeout: go").starts_with("9: ")
  expect with_line(9, "stopover for disk: go").starts_with("9: ")
}

test "a stopover's mistake comes before a later one, unless that line could have mended it" {
  expect verdict(heron_with([(9, "stopover for cach: go"), (10, "rename cache")]))
    .starts_with("9: ")
  expect verdict(heron_with([(9, "stopover for store: go"), (10, "rename cach to store")]))
    .starts_with("10: ")
}

test "a release is withdrawn by a line anywhere under it, and keeps its notes" {
  expect read(stint).releases.map(it => "{it.version} {it.notes.size} {it.withdrawn else "-"}")
    == ["1.0 2 -", "1.1 2 It can lose data.", "1.2 0 -", "2.0 1 -", "2.1 1 "]
  expect read(stint_with([(14, ""), (15, "default retries = 9\nwithdrawn")])) == read(stint)
  expect read(stint_with([(5, "withdrawn\nsetting retries = 3")])).releases[0].is_withdrawn()
}

test "a withdrawal is refused above the first release, or twice in one" {
  expect verdict(stint_with([(3, "withdrawn\nrelease 1.0")]))
    == "3: Put this below a `release` line."
  expect verdict(stint_with([(7, "withdrawn | It can lose data.\nwithdrawn")]))
    == "8: This release is already withdrawn."
  expect verdict(stint_with([(15, "withdrawn")])) == "15: This release is already withdrawn."
}

const none_to_want = "At least one release after the first must not be withdrawn."

test "withdrawing every release after the first is blamed on the last withdrawal" {
  expect verdict(stint.lines()[..9].join("\n")) == "7: {none_to_want}"
  expect verdict(stint_with([(10, "release 1.2\nwithdrawn"), (12, "withdrawn")]))
    == "15: {none_to_want}"
  expect verdict(stint_with([(12, "withdrawn")])) == "accepted"
  expect verdict("product a\nfile b\nrelease 1\nwithdrawn\nrelease 2") == "accepted"
  expect verdict("product a\nfile b\nrelease 1\nwithdrawn\nfeature c")
    == "5: A history needs at least two releases."
}

test "whichever releases are withdrawn, a history is accepted exactly if one is left to want" {
  marks = List.filled_by(2 + each(0..3), _ => each(false, true))
  var text = "product a\nfile b\n"
  for at, is_withdrawn in marks {
    text.add("release {at}\n{if is_withdrawn { "withdrawn" } else { "" }}\n")
  }

  expect verdict(text)
    == if marks[1..].has(false) { "accepted" } else { "{2 + 2 * marks.size}: {none_to_want}" }
}

test "leaving none to want comes before a later mistake, unless that's a withdrawal or may have been a release" {
  start = stint.lines()[..9].join("\n")
  expect verdict("{start}\nremove nothing") == "7: {none_to_want}"
  expect verdict("{start}\nwithdrawn") == "10: This release is already withdrawn."
  expect verdict("{start}\nrelese 1.2").starts_with("10: A line begins with")
}

test "a part with no description of its own has that of the whole" {
  text = heron_with([(14, "split timeout into timeout, idle_wait | | | How long to idle")])
  expect Catalog.after(read(text).releases).settings[1..3].map(it => it.about)
    == ["How long to wait", "How long to idle"]
}

fn numbered(count: Int, line: Str) -> Text {
  List.filled_by(count, i => "{line.replace("N", "{i}")}\n").join("")
}

test "a history is accepted at each of its limits, and refused at the line that passes one" {
  set_time_limit(120s)
  start = "product a\nfile b\nrelease x\nrelease y\nsetting s = 1\n"
  (full, more, refusal) = each(
    (numbered(198, "release N"), "release z", "204: A history can have at most 200 releases."),
    (numbered(999, "feature fN"), "split s into s, t", "1005: There can be at most 1,000 features"),
    (
      numbered(4997, "default s = N") + "split s into s, t\n",
      "remove t",
      "5004: A history can have at most 5,000 notes.",
    ),
    ("#".repeat(750_000 - start.size), "#", "6: A history can have at most 750,000 bytes."),
    ("feature {"f".repeat(200)}", "f", "6: A name can have at most 200 characters."),
    ("feature f | {"é".repeat(5000)}", "é", "6: A text can have at most 5,000 characters."),
    ("default s = {"é".repeat(5000)}", "é", "6: A default can have at most 5,000 characters."),
  )
  expect verdict(start + full) == "accepted"
  expect verdict(start + full + more).starts_with(refusal)
}
