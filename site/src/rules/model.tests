// A slow model, which installs every release. It reads the notes for itself, so a test that
// compares a guide with it also checks the unproved code that turns them into edits and catalogs.
import ./history { Note, Release }
import ./lines { Line }

// Something that's in force. A default remembers the value that she relied on, which is the one in
// the last release that she ran, or the one that it arrived with since. `causes` is the notes that
// have changed it after that. A setting is `arriving` until the end of the release that brings it.
pub type Held =
  | feature
  | set(Text)
  | arriving(Text)
  | default(now: Text, relied: Text, causes: List<Note>)

pub data Machine { held: Map<Text, Held> = Map() }

fn Machine.pass_on(edit self, pairs: [(Text, Text)], gone: [Text]) {
  before = copy @held
  @held.retain((name, _) => not gone.has(name))
  for (from, to) in pairs {
    if before.get(from) is some(held) { @held[to] = held }
  }
}

pub fn Machine.install(edit self, release: Release, chosen: [Text]) {
  for note in release.notes { @follow(note, chosen) }
  @finish_release()
}

pub fn Machine.finish_release(edit self) {
  for name in @held.keys() {
    if copy @held[name] is :arriving(value) { @held[name] = :default(value, value, []) }
  }
}

pub fn Machine.follow(edit self, note: Note, chosen: [Text]) {
  match note.change {
    :new_feature(_) => {}
    :new_setting(added) => if added.feature.map(name => @held.has(name)) else true {
      @held[added.name] = :arriving(added.default)
    }
    :rename(from, to) => @pass_on([(from, to)], [from])
    :split(from, parts) => @pass_on(parts.map(it => (from, it.name)), [from])
    :remove(names) => @pass_on([], names)
    :new_default(name, value) => match copy @held.get(name) {
      some(:arriving(_)) => @held[name] = :arriving(value)
      some(:default(now, relied, causes)) if value != now =>
        @held[name] = :default(value, relied, causes + [note])
      else => {}
    }
    :fork(fork) => {
      taken = fork.branches.filter(it => chosen.has(it.name))
      gone = fork.branches.flat_map(branch => branch.takes.map(it => it.0)) + [fork.feature]
      @pass_on(taken.flat_map(it => it.takes + [(fork.feature, it.name)]), gone)
    }
  }
}

pub fn Machine.file(self) -> List<Line> {
  var file = List<Line>()
  for name, held in @held {
    if held is :feature { file.push(Line.feature(name)) }
    if held is :set(value) { file.push(Line.setting(name, value)) }
  }

  file.sorted_by(line => line.name[..])
}

// Runs the release that's installed, and lists the defaults that she'd notice had changed.
pub fn Machine.run(edit self) -> List<Text> {
  var surprises = List<Text>()
  for name in @held.keys() {
    :default(now, relied, _) = copy @held[name] else continue
    if relied != now { surprises.push("{name} {relied}>{now}") }
    @held[name] = :default(now, now, [])
  }

  surprises.sorted()
}

// Gives each setting whose default has changed under her the value that she relied on.
pub fn Machine.keep_old_defaults(edit self) {
  for name in @held.keys() {
    :default(now, relied, _) = copy @held[name] else continue
    if relied != now { @held[name] = :set(relied) }
  }
}

// Whether she has to run this release's command, now that it's installed.
pub fn Machine.must_stop_at(self, release: Release) -> Bool {
  release.stopover is some(stopover) and (stopover.feature.map(name => @held.has(name)) else true)
}
