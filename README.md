# Your Own Upgrade Guide

Skipping six releases of a tool usually means reading six migration guides. This page interviews you
instead, and writes one. You say which release you have, which you want and what you use. It gives
you the steps in order, with any releases that you have to stop at, and your settings file rewritten
with its comments kept. A map follows your settings through the releases, and a table says what became
of every change note. You can print the guide, or copy it as Markdown.

The page starts with Godwit, a made-up backup tool that has twelve releases and three finished
examples. You can also give it your own product's history. There's no server, and your answers stay in
your browser.

## Running it

The page is written in Stet, whose pages are experimental, and it has only been tried in Chromium. You
need `stet`, and Node 22.15 or later. Run this in the project's folder, and open http://127.0.0.1:8080.

    stet run --watch

To put the page on a host, run `stet release`, which writes the site to site/dist.

## An example

Press "Paste or edit a history", replace the field's text with this, and press "Load this history".

```text
product Tern
file tern.conf

release 1.0
  setting port = 80
  setting threads = 2
  setting keep_days = 90

release 2.0
  rename port to listen | It can hold an address too.
  rename threads to workers | They're separate processes now.

release 3.0
  rename listen to port | Nobody could find it.
  default keep_days = 30 | Older backups are deleted at the next run.
```

The page takes it that you have 1.0 and want 3.0. Press "Next: what you use", and paste this settings
file under "Your tern.conf".

```ini
port = 8080
threads = 8  # slow disk
```

Press "Next: follow-ups", and then "Write my guide". You get these three steps.

1. Install Tern 3.0. You can skip 2.0. Don't start it until your settings are ready.
2. Rename `threads` to `workers`. They're separate processes now.
3. `keep_days` now defaults to `30`, not `90`. Older backups are deleted at the next run.

There's no step for `port`, since it was renamed and then renamed back. You're told of `keep_days`
because your file leaves it to its default. Switch on "Keep it at 90", and this is your new file.

```ini
port = 8080
workers = 8  # slow disk
keep_days = 90
```

## What's proved, and what's only tested

The heart of the page is proved, for every history and every settings file. The short guide ends with
the same file as applying every release in turn, an undone change has no step, and you're told of each
changed default that you rely on. The rules below that begin with **Proved** say exactly how far the
proofs go. They also cover where you stop, which questions you're asked, what "Keep it" writes, the
table's verdicts, withdrawn releases and loading a history.

The proofs start from your history and your file as the page read them, and a misread line can give a
wrong guide. Nor do they rule out the page being slow, or stopping with an error.

Every other rule is only tested, in these ways.

- **A slow model** installs every release, and reads the notes for itself. It's compared with the
  guides of generated readers, on Godwit's history and on made-up ones. That checks each release's
  settings and defaults, the steps' reasons, the warnings, the remarks and the withdrawals. The same
  readers check that each stop's file suits its release, and that each raised default is on the map
  and in the table.
- **Generated readers** flip "Keep it" and move their stops, and a second model says which switches
  must be on. Generated older saves must open with the same guide.
- **Reading a history or a settings file** is tried on examples of each kind of line, mistake and
  limit, and on generated values and texts. So is that good ones are accepted, and that an accepted
  history is consistent.
- **The page** is driven in a browser, as a reader would drive it. That checks that it hands your
  answers to the proved code, draws what comes back, saves your interview and works from a keyboard.
  It also checks the checklist, the map, the Markdown, the printout and the example above.
- **Godwit's guides** are pinned, so that none changes by accident.
- **Two scripts** run the built site. [One](test/long_printout.py) prints a long file to a PDF.
  [The other](test/long_history.py) checks that the map's labels are apart, and times long histories.
  With 60 releases, 300 settings and 1,000 notes, loading took about 0.1 s, the guide 0.6 s and a
  keystroke 0.03 s.

That each step and each raised default comes from a note is checked whenever a guide is worded.

## Known limits

- A guide can be slow. Those of the script's largest histories take 4 to 8 s, and they aren't the
  slowest. With 200 releases, about 5,000 notes, 800 settings in your file and a new setting in each
  release, the guide and "Keep it" each took 20 s. With an unused stopover in each release as well, they
  took 33 s.
- A step gives one note's reason, so an earlier note's "multiply yours by 1000" is only in the table
  of notes.
- A setting that's removed and brought back is a new one, so its default isn't raised.
- "Remove it" can't be undone, and a double click can remove two lines. Of a repeated setting, it
  removes the later line.
- A # at the end of a history's line isn't a comment.
- Single quotes aren't quotes, in a history or in a settings file.
- A file whose name begins with a dot loses the dot, so `.ternrc` is downloaded as `ternrc`.
- A save that can't be read is set aside without a word.

## The rules

A *stopover* is a release that can't be skipped, since it has a command to run. Stopovers cut an
upgrade into *legs*, each from one release that you run to the next. The *long way* is to apply every
release in turn. A default is *raised* when the guide tells you that it has changed.

### Your two releases

- **Proved:** The release that you want is in the history in use, is later than the one that you have,
  and isn't withdrawn. That's proved when you start over, open a saved interview or load a history.
  When you pick either release, it's checked each time.
- **Proved:** *The latest* release is the last one that isn't withdrawn.
- The page starts you with the first release, even if that's withdrawn, and takes it that you want the
  latest. You can only have a release if there's a later one that you can want.
- Changing the release that you have clears your ticks and the defaults that you kept, once you agree.

### Your settings file

You can paste your file, or write it with the checklist, by ticking features and filling in settings.
A line is `use FEATURE` or `SETTING = VALUE`.

- There's no guide while your file has a line that your release wouldn't accept. Each such line comes
  with a fix, or a choice of two. No fix removes a line that your release accepts, unless it's a repeat.
- **Proved:** A file that's accepted has no name twice, no unreadable line, and no value that begins
  with a # outside quotes. Finding where a comment begins is only tested.
- A # begins a comment unless it's in quotes or inside a word. At the front of a value, as in
  `alert_to = #backups`, it could be either, so you have to put the value in quotes or remove the line.
- Values are otherwise not checked. Any other text, even `keep_days = soon`, counts as your own value,
  and so stops its default from being raised.
- A value that you type in the checklist is put in quotes if it could be confused with a comment.
  Whenever the page puts a value in quotes, any double quotes in it become single ones.
- Clearing a setting or unticking a feature takes its lines out, with their comments. They come back,
  each in its place, if you fill it in or tick it again before you leave that stage, in any order.
- In the file field, as in the history field, Tab indents. A hint under the field, which a screen
  reader also gives, says to press Escape and then Tab to leave.

### Splits, forks and follow-ups

- **Proved:** Each release changes your file as its notes say, on the branches that you chose. A
  setting that splits gives its value to each part, and a setting that no chosen branch takes is removed.
- **Proved:** You're asked about each fork that you run into, once and in order, and about nothing
  else. You run into one if your file has its feature by then, through any renames and earlier answers.
  You choose one branch or more, so a fork that you've answered never leaves you without the feature.
- Each branch gets your one value, so a step that gives it to more than one warns you to check them.
  Your new file has that warning too, once for each setting that ends in several branches, even one
  that you only kept.
- Once you change an example's file, its answers to the follow-ups are dropped, unless you had changed
  them.

### Stops and steps

- **Proved:** A leg's steps, made one after another, give exactly the file that the long way does. So
  does the whole guide. Any lines that you keep come after yours, as the later releases would leave them.
- **Proved:** A change that's undone has no step. A step only takes a name that's in your file straight
  to where the leg leaves it, and only if that's somewhere new. So a rename and its reversal show up
  only when a stopover falls between them.
- **Proved:** After the release that you have, you stop wherever you must, and nowhere else.
- **Proved:** No step gives two lines one name, unless the leg began that way or the long way ends that
  way.
- **Proved:** Each leg has a chapter, with the install, each step, each raised default and any command
  that you have to run, in that order, and no other instruction. Their titles, the lines that they show
  and the state of each switch match the plan, and every stopover ends with its command. The Markdown
  has all those titles, in order.
- Each leg leaves a file that its release accepts.
- A step changes several names together only when they trade places.
- A step that's only for a stopover, and that you'll undo later, is marked as such.
- If you already have a stopover release, its command isn't a step, but your first step reminds you
  of it.
- A step that leaves you a line takes its reason from the last note that led to a name that you're
  left with. A swap has a reason of ours instead, and a step that leaves no line gives its last note's.
- A step that leaves you a line then names each part or branch that a `remove` took in that leg, in the
  notes' order. It says "`read_wait` was removed." and gives that note's reason. A step never gives one
  setting's reason as if it were about another, so if one of your lines has that name by the end of the
  leg, it says "An earlier `read_wait` was removed."

### Changed defaults

You *rely on* a default if you give its setting no value, and it's a general setting or you use its
feature.

- **Proved:** A default that you rely on is raised exactly when it differs between the two ends of a
  leg. It's followed through renames, splits and forks. A setting that arrives in a release that you
  skip starts from its first default, and one that's gone by the end of the leg isn't raised. Working
  out each release's defaults from the notes is only tested.
- **Proved:** A leg lists exactly the defaults that you rely on. The map and the table use that list.
- **Proved:** No default is listed, raised or kept twice in a leg, if the history is *consistent*. That
  means that no release has two settings of one name, merges two, or loses one without a note.
- A default that changes and changes back within a leg gets a remark, and not a step, since you never
  run a release that has the other value.
- A setting's first default is the one that its release ends with. A default that only comes or goes,
  like that of Godwit's `jitter`, isn't a changed one, so a new setting has no step unless its default
  has changed since.
- A note that gives a setting the default that it already has is accepted, and gets no remark.

### "Keep it"

A raised default leaves your file alone, unless you switch on "Keep it". That's a choice of a setting
and a value, and it outlasts any move of your stops.

- **Proved:** A leg adds a line for each raised default whose switch is on, and no other. The line
  gives the setting's new name the value that you relied on in that leg.
- **Proved:** A switch is only on for a value that you chose to keep. Until you switch off that
  setting, a part of it or its whole, a switch that you turned on is on whenever your stops are as they
  were then. Working out those stops is only tested, and so is that the other switches are then as you
  left them too.
- With any other stops, the switch that keeps that setting at that value is on, whatever the setting is
  called there.
- Before a split or a fork, the whole is kept if any part is. Switching off the whole switches off its
  parts, and switching off one part leaves the others.
- A part doesn't keep the whole if it's in a branch that you didn't choose. Nor does one that you only
  kept along with the whole, if it's removed before you'd run a release that has it.
- If a default comes back, one guide can offer the same value twice. You get the switch that you pick,
  and the first that's offered once your stops move.

### Withdrawn releases

Put `withdrawn` anywhere under a release that you've taken down, even the first. Its notes still apply,
since later releases have its changes. The first stage marks it "Withdrawn", with its reason, and a
reader can still say that she has it.

- **Proved:** No guide has you install a withdrawn release, and a finished interview only gets no guide
  if you'd have to stop at one.
- If you would, you're told why there's no guide. You can't skip that release, you mustn't install it,
  and the history doesn't say that another can run its command. If another can, the history's author
  should move the `stopover` line to that one.
- **Proved:** Each install warns of the withdrawn releases that it leaves or passes over, in order, and
  of nothing else. It says "You have 1.1, which was withdrawn." or "Don't install 1.1, which was
  withdrawn.", and then gives the reason.
- Those warnings stand apart, below the install's other words, and end as their reason does. "You can
  skip" leaves out a withdrawn release.
- A second `withdrawn` in one release is a mistake in the history, and so is withdrawing every release
  after the first. That's blamed on the last `withdrawn` line, unless a later line begins with no known
  word, since that may have been meant as a release.

### The map and the table of notes

- **Proved:** Each note of a leg gets one verdict. A note that moves one of your lines is "In your
  steps" if such a line ends the leg changed, and otherwise "Canceled out". If you rely on a default,
  and its setting lasts to the end of the leg, a note that changes it is "A default you rely on", or
  else is "Canceled out" and the default is back to the one that you relied on. A note that removes a
  setting that you haven't set "Misses you", even if you relied on its default. `verdict_on` in
  [verdicts.stet](site/src/rules/verdicts.stet) has the whole rule.
- A new setting's note is "New and optional", though its default may be raised later. A note that
  changes its default within the release that brings it "Misses you". If it's on the map, its track
  starts at that release.
- Each raised default has a mark on the map and a row in the table.
- The map's labels don't overlap. A long map scrolls in a box, under its versions.

### The Markdown and the printout

- Each step reads the same in the Markdown as on the page. Every warning is in both, and on paper.
- The Markdown keeps a history's words unescaped, so a program that renders it may take `<b>` or `*` for
  markup. Backticks protect them. The page and the printout always show those very characters.
- The printout has each stopover's whole file and your whole new file, whatever is selected or opened
  on the screen.
- A map that's too wide to read on paper is left off the printout, which says so.

### Writing a history

A history has one entry a line, in these forms.

    product NAME
    file NAME
    release VERSION | headline | date
    feature NAME | about
    setting NAME = DEFAULT | about
    setting NAME of FEATURE = DEFAULT | about
    rename OLD to NEW | why
    split OLD into A, B | why | about A | about B
    remove A, B | why
    default NAME = VALUE | why
    fork FEATURE | question | why
    branch NAME takes OLD as NEW, OLD as NEW | about
    stopover COMMAND | why
    stopover for FEATURE: COMMAND | why
    withdrawn | why

- `product` and `file` come first, once each, in either order. Their names, like a version, may have
  spaces. Indentation, blank lines and lines that begin with # mean nothing.
- Releases go oldest first, and their notes apply in order. Branches follow their fork, and `takes` is
  optional. A stopover names its feature as its release leaves it.
- Features and settings share one set of names, which are spelled as in a settings file. A freed name
  may be used again, and a split or a fork may keep an old name.
- The texts after `|` appear as written, with backticks marking code. A reason gets a period if a
  sentence of ours follows it, and so does a description in the table of notes.
- Those texts are optional. A part of a split with no description has that of the whole. A branch or a
  feature with none goes by its name, and a fork with no question asks what you need in its place.

A `|` inside a pair of marks is just a character, and marks pair up from the left. The marks are
backticks, and also double quotes before the first `|` that counts, as in a default or a command.

- A bare `|` ends a command. A whole command may be put in backticks, and has to be if it begins with
  the word `for`.
- A pair of quotes passes over any that are in backticks, and over `\"` if a plain quote follows.
- No pair begins at an inch mark (a quote between a digit and a space, as in `5" disk`), or at an
  apostrophe (a backtick between two letters, as in ``it`s``).
- A default, a command or a text that has a `|` in a pair, and also a mark left over, could be read two
  ways. So it's refused, and you're told how to write it. A default therefore can't have both a `|` and
  a stray quote.
- Two other stray marks look like a pair, so ``A ` b | C ` d`` is one text, and `x" | A " mark` is one
  default. Leave a backtick out, or put the text's quote in backticks.

### Mistakes in a history

A history with a mistake is refused. You're told the first one's line and what's wrong, your text
stays, and nothing else changes.

- **Proved:** A history that's accepted has at least two releases, and no version twice.
- Every line must be readable and in its place, with no more `|` that count than its form has. A
  release can have only one stopover.
- A name must exist at that point and be of the right kind, and a new one mustn't be taken. No name can
  be `use`, which a settings file reads as turning a feature on.
- No setting may be left behind, when its feature is removed, or forks and no branch takes it.
- A split needs two parts or more, and a fork two branches or more. A branch can't take another
  feature's setting or a general one, or have an earlier branch's name.
- A settings file must read each default back as it's written.
- There can't be a backtick in a product's name, a file's name, a version, a default or a command.
- A history can have at most 750,000 bytes, 200 releases, and 1,000 features and settings at once. It
  can have 5,000 notes, where one that makes or removes several names counts once for each.
- The name of a feature or a setting can have 200 characters, and any other text or value 5,000.
- A file on disk must be UTF-8.

Too few branches, or a setting that none takes, is a mistake at the fork's line, and too few releases
is one at the last entry's. A line that can't be read is blamed in place of a fork or a stopover that
it might have mended.

### Loading a history

From the first stage you can paste a history or open it from disk, which puts it in the history field
for you to load. You can also edit or download the one in use. Edits that you haven't loaded last until
you close the tab, and you're asked before they're replaced. "Return to Godwit" loads Godwit's history
like any other. A history is *unchanged* if only its comments or spacing differ.

- **Proved:** Loading an unchanged history keeps everything. Your new text is saved, unless the history
  is Godwit's.
- **Proved:** Loading a changed history leaves no answer, tick or kept default. You keep your settings
  file if the product's name is the same, and another product starts a blank interview.
- **Proved:** With the same product, you keep your two releases, by version, if both remain in order.
  Otherwise you get the first and the latest. But if the one that you wanted is now withdrawn, you want
  the latest, and keep the one that you have if it's earlier.
- **Proved:** You're asked before a load discards your own file, answers, ticks or kept defaults, and
  before another product's history replaces yours. One with the same name can replace yours unasked.
  Telling your work from an example's is only tested.
- Nothing that you say under one history ever acts under another. So a tab that hasn't yet heard of
  another tab's history does nothing to that one's interview.

### Saved interviews

Your interview is saved in your browser, together with its history. "Start over" keeps the history.
Like opening an example, it asks before it discards any of your work.

Interviews that older versions of the page saved still open.

- One that was saved before choices had values opens with the switches that were on. A choice that
  wasn't in its guide is kept too, unless it could have been of either of two values. If it was saved
  with the whole on before a split, that counts as keeping each part.
- A saved history that would now be refused for its `|` is read as it was when it was saved. You're told
  what to mend if you load it again.
- A saved file that has a # at the front of a value reopens at the setup stage.

## The code

    stet test           # runs the tests, many of them in Chromium
    stet test --scripts # also runs the two scripts, which need Python
    stet prove          # proves the claims

site/src/session.stet has the page's state, and site/src/views draws it. site/src/rules has the rules
and their claims, with no vars or views. The `_proofs` files there have the lemmas.

- To follow the planning, read `lines`, `edits`, `condense` and `guide`, in that order. `history` says
  what each note means, `defaults` finds the raised ones, and `questions` finds the follow-ups.
- `wording`, `reasons` and `markdown` put a plan into words.
- `fields`, `entries` and `reading` read a history. Godwit's is [godwit.txt](site/src/rules/godwit.txt).
- `interview` has the reader's answers, `keeping` says which switches they turn on, and `loading` says
  what a new history does to them. `saves` opens a saved interview, and has all that older ones need.
- Among the tests, `model` is the slow model, `made_up` and `trips` generate histories and readers, and
  `model_plans` and `model_words` compare those readers' guides with the model.

A saved interview has its history's text, unless that's Godwit's. So run `stet accept` after editing
Godwit's history or the code that reads one. Add to Godwit's releases only at the end. If you come to
refuse a history that was once accepted, go on reading it in `saves.product_of`, or an interview that
has it will be set aside. So would one that wants a release which was then withdrawn in godwit.txt
itself.

The page uses Stet's look, icons, code_view, diff_view, data_table, tabs, dialog, toasts and uploads'
file button. It leaves out MultiSelect, since each feature is shown with its settings, and zoomable,
since that starts by showing the whole picture, and a long map is drawn at a size that can be read. Each
file is printed as plain text, without code_view, since it's always in the page, unseen, and code_view
would then leave most of a long one blank.
