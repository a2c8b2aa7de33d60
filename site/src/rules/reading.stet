// Reads a product's history, and refuses it at its first mistake. The rest of the rules count on
// what's checked here: that a note only names what exists, and that nothing merges or is stranded.
import unicode
import ./catalog { Catalog }
import ./entries { Entry, Keyword, keyword_of }
import ./faults { Fault, refuse }
import ./history { Branch, Change, Fork, Note, Product, Release }

// `line` counts from 1. In the message, `backticks` mark code.
pub data Mistake { line: Size, message: Text }

// A line that means something.
data Row { number: Size, text: Text, keyword: Keyword? }

// Reads one line by itself.
pub type EntryReader = fn(Str) -> Entry fails Fault

// The rows, of which it has taken those before `next`, and what they have made.
type Reader {
  rows: List<Row>,
  read_entry: EntryReader,
  next: Size = 0,
  catalog: Catalog = Catalog {},
  branch_names: Set<Text> = Set(),
  change_count: Int = 0,
}

// A stopover names its feature as its release leaves it, so a later row may still bring that. None
// can once the reader's `next` has reached `due`.
data AwaitedFeature { name: Text, stopover_row: Row, due: Size }

// A history of this size still fits in the browser's storage.
pub const max_bytes = 750_000
const max_releases = 200
const max_names_at_once = 1_000
const max_changes = 5_000

pub const size_rule = "A history can have at most {max_bytes.with_commas()} bytes."
const header_rule = "A history begins with `product NAME` and `file NAME`, once each."
const separators = ascii_set(" \t,|")

pub fn read(text: Str, take read_entry: EntryReader = entries.read) -> Product fails Mistake {
  claim if succeeds {
    result.releases.size >= 2 and result.releases.all_distinct(it => it.version)
  }

  if text.size > max_bytes {
    fail Mistake { line: text.first_bytes(max_bytes).count("\n") + 1, message: size_rule }
  }

  var reader = Reader { rows: rows_of(text), read_entry }, releases = List<Release>()
  (name, file_name) = reader.take_header()
  while reader.take_row() is some(row) {
    :release(release) =
      reader.entry_in(row) else fail row.misplaced("Put this below a `release` line.")
    if releases.any(it => it.version == release.version) {
      fail row.mistake("There's already a release {release.version}.")
    }

    if releases.size == max_releases {
      fail row.mistake("A history can have at most {max_releases} releases.")
    }

    filled = reader.fill(release, releases)
    releases.push(filled)
  }

  if releases.size < 2 {
    fail reader.rows[reader.next - 1].mistake("A history needs at least two releases.")
  }

  Product { name, file_name, releases }
}

fn rows_of(text: Str) -> List<Row> {
  var rows = List<Row>()
  for at, line in text.trim_prefix("\u{feff}").replace("\r\n", "\n").replace("\r", "\n").lines() {
    trimmed = unicode.trim(line)
    if trimmed.is_empty() or trimmed.starts_with("#") { continue }
    rows.push(Row { number: at + 1, text: trimmed, keyword: keyword_of(trimmed) })
  }

  rows
}

fn Reader.take_header(edit self) -> (Text, Text) fails Mistake {
  first = @take_row() else fail Mistake { line: 1, message: header_rule }
  opening = @entry_in(first)
  if opening is not :product(_) | :file(_) { fail first.mistake(header_rule) }
  second = @take_row() else fail first.mistake(header_rule)
  match (opening, @entry_in(second)) {
    (:product(name), :file(file_name)) | (:file(file_name), :product(name)) => (name, file_name)
    else => fail second.mistake(header_rule)
  }
}

fn Row.mistake(self, message: Str) -> Mistake { Mistake { line: @number, message } }

fn Row.misplaced(self, advice: Str) -> Mistake {
  @mistake(if @keyword is some(:product | :file) { header_rule } else { advice })
}

fn Reader.entry_in(self, row: Row) -> Entry fails Mistake {
  @read_entry(row.text) catch fault { fail row.mistake(fault.message) }
}

fn Reader.unread(self) -> [Row] { @rows[@next..] }

fn Reader.take_row(edit self) -> Row? {
  row = copy try @rows.get(@next)
  @next += 1
  row
}

// Where the rows of the release that's being read end.
fn Reader.end_of_release(self) -> Size {
  @next + (@unread().find_where(it => it.keyword == :release) else @unread().size)
}

// Gives a release the notes, the stopover and the withdrawal that are below it.
fn Reader.fill(edit self, empty: Release, earlier: [Release]) -> Release fails Mistake {
  claim if succeeds { result.version == empty.version }

  var release = copy empty, awaited: AwaitedFeature? = none
  end = @end_of_release()
  while @next < end and @take_row() is some(row) {
    match @entry_in(row) {
      :note(note) => release.notes.push(@finish_note(note, row))
      :stopover(stopover) => {
        if release.stopover is not none { fail row.mistake("This release already has a stopover.") }
        release.stopover = stopover
        awaited = stopover.feature.map(name => @awaiting(name, row))
      }
      :withdrawn(why) => {
        check_withdrawal(release, earlier, row, @unread())
        release.withdrawn = why
      }
      else =>
        fail row.misplaced("Put this right below its `fork`, or below another of its branches.")
    }

    if awaited is some(feature) { @check_awaited(feature) }
  }

  release
}

// Only a row that has the feature's name can bring it.
fn Reader.awaiting(self, name: Text, stopover_row: Row) -> AwaitedFeature {
  rest = @rows[@next..@end_of_release()]
  last = rest.find_last_where(it => it.text.split_in(separators).has(name))
  AwaitedFeature { name, stopover_row, due: @next + (last.map(it => it + 1) else 0) }
}

fn Reader.check_awaited(self, feature: AwaitedFeature) fails Mistake {
  if @next < feature.due or @catalog.has_feature(feature.name) { return }
  message = "As this release leaves things, there's no feature called `{feature.name}`."
  fail feature.stopover_row.mistake(message)
}

// `below` has all the rest of the history.
fn check_withdrawal(release: Release, earlier: [Release], row: Row, below: [Row]) fails Mistake {
  if release.is_withdrawn() { fail row.mistake("This release is already withdrawn.") }

  // There has to be a release to want. A later `withdrawn` takes the blame if there's none, and so
  // does a line that may have been meant as a release.
  leaves_none_to_want = not earlier.is_empty()
    and earlier[1..].all(it => it.is_withdrawn())
    and not below.any(it => it.keyword is none | some(:release | :withdrawn))
  if leaves_none_to_want {
    fail row.mistake("At least one release after the first must not be withdrawn.")
  }
}

// Takes the branches too if it's a fork, and makes the note's change to the catalog.
fn Reader.finish_note(edit self, note: Note, row: Row) -> Note fails Mistake {
  change = if note.change is :fork(fork) {
    Change.fork(@with_branches(fork, row))
  } else {
    note.change
  }

  @admit(change) catch fault { fail row.mistake(fault.message) }
  Note { ..note, change }
}

fn Reader.with_branches(edit self, bare: Fork, row: Row) -> Fork fails Mistake {
  need_feature(bare.feature, @catalog) catch fault { fail row.mistake(fault.message) }

  below = @take_branch_rows()
  if below.size < 2 and below.all(it => it.keyword == :branch) {
    fail row.mistake("A fork needs at least two branches, right below it.")
  }

  // The fork frees its feature's name, and those of its settings.
  var fork = copy bare, taken = @catalog.names()
  taken.swap_remove(fork.feature)
  for setting in @catalog.settings_of(fork.feature) { taken.swap_remove(setting.name) }
  for next in below {
    :branch(branch) = @entry_in(next) else panic("a line that's read has a keyword")
    @check_branch(branch, fork.feature, edit taken) catch fault { fail next.mistake(fault.message) }
    fork.branches.push(branch)
  }

  fork
}

// A line that begins with no known word may have been meant as a branch, so it takes the blame.
fn Reader.take_branch_rows(edit self) -> List<Row> {
  start = @next
  while @rows.get(@next) is some(row) and row.keyword is none | some(:branch) { @next += 1 }

  @rows[start..@next]
}

fn Reader.check_branch(edit self, branch: Branch, feature: Text, edit taken: Set<Text>)
    fails Fault {
  // An answer is saved as a branch's name, so it has to mean one branch in the whole history.
  if not @branch_names.add(branch.name) {
    fail refuse("An earlier branch is already called `{branch.name}`.")
  }

  if not taken.add(branch.name) { fail already_taken(branch.name) }
  for (from, to) in branch.takes {
    need_setting(from, @catalog)
    if @catalog.setting(from)?.feature != feature {
      fail refuse("`{from}` isn't a setting of `{feature}`, so this branch can't take it.")
    }

    if not taken.add(to) { fail already_taken(to) }
  }
}

fn Reader.admit(edit self, change: Change) fails Fault {
  @change_count += match change {
    :split(_, parts) => parts.size
    :remove(names) => names.size
    :fork(fork) => fork.branches.sum(it => 1 + it.takes.size)
    else => 1
  }

  if @change_count > max_changes {
    fail refuse(
      "A history can have at most {max_changes.with_commas()} notes. "
        + "One that makes or removes several names counts once for each."
    )
  }

  check(change, @catalog)
  @catalog.apply(change)
  if @catalog.features.size + @catalog.settings.size > max_names_at_once {
    fail refuse(
      "There can be at most {max_names_at_once.with_commas()} features and settings at once."
    )
  }
}

fn check(change: Change, catalog: Catalog) fails Fault {
  match change {
    :new_feature(feature) => need_free(feature.name, catalog)
    :new_setting(setting) => {
      need_free(setting.name, catalog)
      if setting.feature is some(feature) { need_feature(feature, catalog) }
    }
    :rename(from, to) => {
      need_name(from, catalog)
      need_free(to, catalog)
    }
    :split(from, parts) => {
      need_setting(from, catalog)
      if parts.size < 2 { fail refuse("A split needs at least two parts.") }
      need_no_repeat(parts.map(it => it.name))
      for it in parts {
        if it.name != from { need_free(it.name, catalog) }
      }
    }
    :fork(fork) => {
      taken = fork.branches.flat_map(branch => branch.takes.map(it => it.0))
      if left_behind(fork.feature, taken, catalog) is some(name) {
        fail refuse("`{name}` would be left behind. Have a branch take it, or remove it first.")
      }
    }
    :remove(names) => {
      need_no_repeat(names)
      for name in names {
        need_name(name, catalog)
        if left_behind(name, names, catalog) is some(setting) {
          fail refuse("`{setting}` would be left behind without `{name}`. Remove it too.")
        }
      }
    }
    :new_default(name, _) => need_setting(name, catalog)
  }
}

fn left_behind(feature: Text, handled: [Text], catalog: Catalog) -> Text? {
  catalog.settings_of(feature).first_where(it => not handled.has(it.name))?.name
}

fn need_name(name: Str, catalog: Catalog) fails Fault {
  if not catalog.has(name) { fail refuse("Nothing is called `{name}` at this point.") }
}

fn need_setting(name: Str, catalog: Catalog) fails Fault {
  need_name(name, catalog)
  if catalog.has_feature(name) {
    fail refuse("`{name}` is a feature, and this needs a setting.")
  }
}

fn need_feature(name: Str, catalog: Catalog) fails Fault {
  need_name(name, catalog)
  if not catalog.has_feature(name) {
    fail refuse("`{name}` is a setting, and this needs a feature.")
  }
}

fn need_free(name: Str, catalog: Catalog) fails Fault {
  if catalog.has(name) { fail already_taken(name) }
}

fn need_no_repeat(names: [Text]) fails Fault {
  var seen = Set<Text>()
  for name in names {
    if not seen.add(name) { fail refuse("`{name}` is in this list twice.") }
  }
}

fn already_taken(name: Str) -> Fault { refuse("The name `{name}` is already taken.") }
