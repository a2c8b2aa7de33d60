# Your Own Upgrade Guide

Skipping six releases of a tool usually means reading six migration guides. This page interviews you
instead, and writes one. It starts with Godwit, a made-up backup tool with twelve releases, and you
can give it your own product's history.

Say which release you have and which you want. Tick the features and fill in the settings that you
use, or paste your file, and answer a follow-up wherever one of your features forked. You get the
steps in order, with any stopovers, and your file rewritten with its comments kept. A map follows
your settings through the releases, and a table says what became of every change note. To see all
that at once, open one of the three examples.

It's written in Stet, whose pages are experimental, and has only been tried in Chromium. There's no
server, and your answers stay in your browser.

    stet run --watch    # serves it at http://127.0.0.1:8080, and needs Node 22.15 or later
    stet test           # runs the tests, many of them in Chromium
    stet test --scripts # also times a long history and prints a long file, and needs Python
    stet prove          # proves the claims
    stet release        # writes the site to site/dist

## Your own history

From the first stage you can paste a history or open it from disk, and load it. You can also edit or
download the one in use, and return to Godwit. A history has one entry a line:

    product NAME
    file NAME
    release VERSION | headline | date
    feature NAME | about
    setting NAME = DEFAULT | about
    setting NAME of FEATURE = DEFAULT | about
    rename OLD to NEW | why
    split OLD into A, B | why | about A | about B
    remove A, B | why
    default NAME = VALUE | why
    fork FEATURE | question | why
    branch NAME takes OLD as NEW, OLD as NEW | about
    stopover COMMAND | why
    stopover for FEATURE: COMMAND | why
    withdrawn | why

`product` and `file` come first, once each. Releases go oldest first, and their notes apply in order.
Branches follow their fork, and `takes` is optional. So are the texts after `|`, which appear as
written, with backticks marking code. Indentation, blank lines and lines that begin with # mean
nothing. Names are spelled as in a settings file. Features and settings share one set of them. A
freed name may be used again, and a split or fork may keep an old name. A stopover names its feature
as its release leaves it.

**A history with a mistake is refused.** You're told the first one's line and what's wrong, your text
stays, and nothing else changes. These are mistakes:

- A line that's unreadable or out of place.
- Fewer than two releases, a repeated version, or two stopovers in one release.
- A second `withdrawn` in one release, or withdrawing every release after the first. That's blamed on
  the last `withdrawn` line.
- A name that doesn't exist at that point, is of the wrong kind, or is new but already taken.
- A setting left behind: its feature is removed, or forks and no branch takes it.
- A branch that takes another feature's setting or a general one, or has an earlier branch's name.
- Fewer than two parts or branches.
- A default that a settings file wouldn't read back as written.

**These limits are refusals too:**

- More than 750,000 bytes, 200 releases, or 1,000 features and settings at once.
- More than 5,000 notes, where one that makes or removes several names counts once for each.
- More than 200 characters in the name of a feature or a setting, or 5,000 in any other text or value.
- The name `use`, which a settings file reads as turning a feature on.
- A backtick in a product's name, a file's name, a version, a default or a command.
- More `|` than the line's form has, of those that count.
- A file on disk that isn't UTF-8.

**Which `|` count.** Marks pair up from the left, and a `|` inside a pair doesn't count. The marks are
backticks, and double quotes before the first `|` that counts, as in a default or a command. Single
quotes aren't quotes, and a bare `|` ends a command. A whole command may be put in backticks, and has
to be if it begins with the word `for`.

- A pair of quotes passes over any that are in backticks, and over `\"` if a plain quote follows.
- No pair begins at an inch mark (a quote between a digit and a space, as in `5" disk`), or at an
  apostrophe (a backtick between two letters, as in ``it`s``).
- A default, a command or a text that has a `|` in a pair, and also a mark left over, could be read two
  ways. So it's refused, and you're told how to write it.
- **The limit:** two other stray marks look like a pair, so ``A ` b | C ` d`` is one text, and
  `x" | A " mark` is one default. Leave a backtick out, or put the text's quote in backticks. And a
  default can't have both a `|` and a stray quote.
- A saved history that this rule would refuse is still read as it was when it was saved. You're told
  what to mend if you load it again.

**Loading.** The history is saved with the interview, and "Start over" keeps it.

- A changed history with the same product name keeps your settings file, and your two releases, by
  version, if both remain in order. Otherwise you get its first, and its latest that isn't withdrawn.
- If it withdraws the release that you wanted, you want that latest one. You keep the release that you
  have if it's earlier, and otherwise get the first.
- Another product starts a blank interview, and an unchanged history changes nothing.
- An answer, tick or kept default given under one history never acts under another.
- You're asked before any of your work is discarded, and before your history gives way to another
  product's.

**The Markdown keeps your words unescaped,** so a program that renders it may take `<b>` or `*` for
markup. Backticks protect them. The page and the printout always show those very characters.

## Withdrawing a release

Put `withdrawn` anywhere under a release that you've taken down. Its notes still apply, since later
releases have its changes.

- The first stage marks it "Withdrawn", with its reason. You can have it, but you can't want it, and
  you can only have a release if there's a later one that you can want.
- Wherever the page picks the latest release for you, it picks the latest that isn't withdrawn.
- An install that passes over it leaves it out of "You can skip", and warns "Don't install 1.1, which
  was withdrawn." If you have it, your first install warns "You have 1.1, which was withdrawn." The
  reason follows either sentence, on the page, in the Markdown and on paper.

These always hold:

- No guide tells anyone to install a withdrawn release.
- The release that you want is in the history in use, later than the one that you have, and not
  withdrawn.
- A history with no `withdrawn` line works as it did before there was one, and interviews that were
  saved then still open.

**A reader whose stopover is withdrawn gets no guide, and is told why.** She can't skip it (rule 4),
she mustn't install it, and the history doesn't say that another release can run its command.
Anyone who needn't stop there, or who already has it, gets a guide as
usual. If another release can run the command, move the `stopover` line to that one.

## "Keep it"

A raised default leaves your file alone, unless you switch on "Keep it". That's a choice of a setting
and a value. It only ever writes a value that you chose to keep, and outlasts any move of your stops.

- When your stops move, the switch that keeps that setting at that value is on, whatever it's called
  there. None comes on for another value. If they move back, your switches are as you left them.
  Changing the release that you have clears them.
- Before a split or a fork, the whole is kept if any part is. Switching off the whole switches off
  its parts, and switching off one part leaves the others.
- A part doesn't keep the whole if it's in a branch that you didn't choose. Nor does one that you only
  kept along with the whole, if it's removed before you'd run a release that has it.
- If a default comes back, one guide can offer the same value twice. You get the switch that you
  pick, and the first that's offered once your stops move.
- An interview that was saved before choices had values opens with the switches that were on. A choice
  that wasn't in its guide is kept too, unless it could have been of either of two values. If it was
  saved with the whole on before a split, that counts as keeping each part.

## The rules, and what's proved

Stopovers cut an upgrade into *legs*, each from one release that you run to the next. The *long way*
is to apply every release in turn. A default is *raised* when the guide tells you that it has changed.

**The proofs start from your history and your file as the page read them.** That it reads them as you
meant is only tested, and a misread line can give a wrong guide. Nor do the proofs rule out the
page being slow, or stopping with an error.

These are proved of the planning ([guide.stet](site/src/rules/guide.stet)), for every file and every
history, and not just Godwit's.

1. **The short way ends where the long way does.** A leg's steps, made one after another, give
   exactly the file that its releases give when they're applied in turn. So does the whole guide.
   Any lines that you keep come after yours, as the later releases would leave them.
2. **A change that's undone has no step.** A step only takes a name that's in your file straight to
   where the leg leaves it, and only if that's somewhere new. So a rename and its reversal show up
   only when a stopover falls between them.
3. **A changed default is raised if you rely on it.** You rely on one if it's a general setting or
   you use its feature, and you give it no value. It's followed through renames, splits and forks,
   and raised exactly when it differs between the two ends of a leg. A setting that arrives in a
   release that you skip starts from its first default. One that's gone by the end isn't raised.
   Working out each release's defaults from the notes is only tested.
4. **After the release that you have, you stop wherever you must, and nowhere else.**
5. **"Keep it" does just that.** A leg adds a line for each raised default whose switch is on, and no
   other. The line gives the setting's new name the value that you relied on in that leg. A switch is
   only on for a value that you chose to keep. Until you switch off that setting, a part of it or its
   whole, one that you switched on is on whenever your stops are as they were then
   ([keeping.stet](site/src/rules/keeping.stet)). Working out those stops, following a setting to other
   ones, and reading the choices of an older save are only tested.
6. **No step gives two lines one name,** unless the leg began that way or the long way ends that way.
7. **A leg lists exactly the defaults that you rely on.** The map and the table of notes use that list.
8. **No default is listed, raised or kept twice in a leg, if the history is consistent.** That means
   that no release has two settings of one name, merges two, or loses one without a note.

These are proved of the interview and the wording, also for every history.

9. **Each release changes your file as its notes say,** on the branches that you chose
   ([history.stet](site/src/rules/history.stet)). **A file that's accepted has no name twice,** no
   unreadable line, and no value that begins with a # outside quotes. Finding where a comment begins
   is only tested.
10. **You're asked about each fork that you run into, once and in order, and about no other.** You
    run into one if your file has its feature by then, through any renames and earlier answers. A
    fork that you've answered never leaves you without the feature
    ([questions.stet](site/src/rules/questions.stet)).
11. **Each note of a leg gets one verdict.** A note that moves one of your lines is "In your steps"
    if such a line ends the leg changed, and otherwise "Canceled out". If you rely on a default, and
    its setting lasts to the end of the leg, a note that changes it is "A default you rely on", or
    else is "Canceled out" and the default is back to the one that you relied on. A note that removes
    a setting that you haven't set "Misses you", even if you relied on its default. `verdict_on` in
    [verdicts.stet](site/src/rules/verdicts.stet) has the whole rule.
12. **The wording leaves out no instruction.** Each leg has a chapter, with the install, each step,
    each raised default and any command that you have to run, in that order, and no other.
    Their titles, the lines that they show and the state of "Keep it" match the plan, and every
    stopover ends with its command ([wording.stet](site/src/rules/wording.stet)). The Markdown has
    all those titles, in order.
13. **Loading a changed history leaves no answer, tick or kept default.** You keep your file if the
    product's name is the same, and get the releases that "Loading" gives, above. Loading an unchanged
    one keeps everything. You're asked before you lose your own file, answers, ticks or kept defaults,
    and before another product's history replaces yours ([loading.stet](site/src/rules/loading.stet)).
    A history with the same name can replace yours unasked. Telling your work from an example's is
    only tested.
14. **A history that's accepted has at least two releases, and no version twice.** Finding its other
    mistakes is only tested, and so is that a good history or a good file is accepted.
15. **No guide has you install a withdrawn release.** A finished interview only gets no guide if you'd
    have to stop at one. Each install warns of the withdrawn releases that it leaves or passes over, in
    order and with their reasons, and of nothing else. Leaving them out of "You can skip" is only
    tested.
16. **The release that you want is in your history, later than the one that you have, and not
    withdrawn.** That's proved when you start over, open a saved interview or load a history. When you
    pick either release, it's checked each time. "The latest" is proved to be the last that isn't
    withdrawn.

## Where the proofs stop, and what's only tested

- **What the planning starts from:** reading and printing your file, finding its other mistakes, and
  working out each release's settings and defaults from the notes. A model that installs every release,
  and reads the notes for itself, is compared with the guides of generated readers. That's on Godwit's
  history, and on made-up ones that have whichever random lines were accepted.
- **Reading a history:** each kind of line, each mistake and each limit is tried on examples. Which
  `|` count is also tried on generated defaults, commands and texts, with and without a stray mark.
- That the checklist keeps your comments, in any order of clearing and unticking, and that no fix
  removes a line that your release accepts, unless it's a repeat.
- That "Keep it" follows a setting to whichever stop offers its value, and switches on no other. On
  made-up histories, generated readers flip switches and change their stops and answers, and a model
  says which switches must be on and which off. Generated older saves must open with the same guide.
- **The warnings.** For generated readers, the model says which steps and which settings need one,
  and the Markdown must have just those. The page and the printout are tried on examples.
- **Withdrawals.** On made-up histories with random releases withdrawn, the model says who is blocked,
  and which installs, skips and warnings the Markdown must have. The first stage's marks and choices,
  the page and the printout are tried on examples.
- That a step changes several names together only when they trade places.
- That an accepted history is consistent, as rule 8 needs. That's tried on Godwit's for every set of
  answers, and on made-up ones.
- That Godwit's guides are as they were before there were other histories.
- That each leg leaves a file that its release accepts, so that neither the long way nor a kept line
  repeats a name. And that a kept line reads back as its value.
- **A step's reason,** and the removed parts that it names. For generated readers, the model says what
  the Markdown must have. The page and swaps are tried on examples.
- **The rest of the words:** the headings, the other reasons, the releases that a step cites, the mark
  on a temporary step, the remarks, the reminder of your own release's command, and all of the Markdown
  but its instructions' titles.
- That each step reads the same in the Markdown as on the page, and that the printout has each file,
  whatever is selected or opened on the screen.
- **The map,** and that each raised default has a mark on it and a row in the table. That its labels
  are apart is measured in Chromium.
- **Speed.** [A script](test/long_history.py) times the built site. With 60 releases, 300 settings and
  1,000 notes, loading took about 0.1 s, the guide 0.4 s and a keystroke 0.02 s. At the limits, the
  guide took about 4 s. A slower machine took about twice as long for each. There, the guide took
  about 6 s at the limits with 198 releases withdrawn, and no stopover.
- **The page:** that it hands these functions your answers, waits for all of them, draws what they
  return, saves your interview, and asks before it discards any of it. And that a keyboard can get
  through every stage.
- That a tab which hasn't yet heard of another tab's history does nothing to that one's interview.

That each step and raised default comes from a note is checked whenever a guide is worded.

## Where the brief was silent

- A default that changes and changes back within a leg gets a remark, and not a step, since you never
  run a release that has the other value. That remark is only tested.
- A new setting is "New and optional", and has no step unless its default has changed since. If it's
  on the map, its track starts at the release that brought it. Its note stays "New and optional"
  though its default is raised later. Its first default is the one that its release ends with, so a
  note that changes it within that release "Misses you".
- A default that only comes or goes, like `jitter`'s, isn't a changed default. Nor is one whose
  setting is gone by the end of the leg.
- A note that gives a setting the default that it already has is accepted, and gets no remark.
- A setting that splits gives its value to each part, with no question. At a fork you choose one
  branch or more, and a setting that no chosen branch takes is removed.
- A step that leaves you a line takes its reason from the last note that led to a name that you're
  left with. Then, for each part or branch that a `remove` took in that leg, in the notes' order, it
  says "`read_wait` was removed." and that note's reason. A step never gives the reason for one
  setting as if it were about another, so if one of your lines has that name by the end of the leg, it
  says "An earlier `read_wait` was removed." A swap has a reason of ours, and then names such parts
  too. A step that leaves no line gives its last note's reason.
- Each branch gets your one value, so a step that gives it to more than one warns you to check them.
  Your new file has that warning too, once for each setting that ends in several branches, even one
  that you only kept. Both warnings are on the page, in the Markdown and on paper.
- The Markdown marks a step that's only for a stopover, as the page does. The printout has each
  stopover's whole file, whether or not you opened it, and your whole new file, whichever tab is
  selected.
- If you already have a stopover release, its command isn't a step, but your first step reminds you
  of it.
- There's no guide while your file has a line that your release wouldn't accept. Each comes with a
  fix, or a choice of two.
- A # begins a comment unless it's in quotes or inside a word. At the front of a value, as in
  `alert_to = #backups`, it could be either, so that line is a problem until you put the value in
  quotes or remove the line. A saved interview that has one reopens at the setup stage.
- **Values are otherwise not checked.** Any other text, even `keep_days = soon`, counts as your own
  value, and so stops its default from being raised.
- A value that you type in the checklist is put in quotes if it could be confused with a comment.
  Whenever the page puts a value in quotes, any double quotes in it become single ones.
- In the file field, Tab indents. A hint under it, which a screen reader also gives, says to press
  Escape and then Tab to leave.
- Clearing a setting or unticking a feature takes its lines out, with their comments. They come back,
  each in its place, if you fill it in or tick it again before you leave that stage, in any order.
- Changing the release that you have clears your ticks and the defaults that you kept, once you agree.
- Once you change an example's file, its answers to the follow-ups are dropped, unless you had changed
  them.
- `product` and `file` may come in either order. Their names, like a version, may have spaces.
- A part of a split with no description has that of the whole. A branch or a feature with none goes by
  its name, and a fork with no question asks what you need in its place. A reason gets a period if a
  sentence of ours follows it, and so does a description in the table of notes.
- Too few branches, or a setting that none takes, is a mistake at the fork's line, and too few releases
  at the last entry's. A line that can't be read is blamed in place of a fork or a stopover that it
  might have mended.
- The first release can be withdrawn, and is still the one that the page picks for you to have.
- A withdrawal's warnings stand apart, below the install's other words, and end as their reason does.
- If every release after the first is withdrawn, a later line that begins with no known word is blamed
  instead, since it may have been meant as a release.
- A history is unchanged if only its comments or spacing differ. Your new text is then saved, unless
  the history is Godwit's.
- Opening a file puts it in the history field, for you to load. Edits that you haven't loaded last
  until you close the tab.
- "Return to Godwit" loads Godwit's history, so it keeps your file if yours was called Godwit too.
- A long map scrolls in a box, under its versions. One that's too wide to read on paper is left off
  the printout, which says so.

## Known limits

- A guide can be slow. With 200 releases, about 5,000 notes, 800 settings in your file and a new
  setting in each release, the guide and "Keep it" each took 20 s. With an unused stopover in each
  release as well, they took 33 s.
- A step gives one note's reason, so an earlier note's "multiply yours by 1000" is only in the table
  of notes.
- A setting that's removed and brought back is a new one, so its default isn't raised.
- "Remove it" can't be undone, and a double click can remove two lines. Of a repeated setting, it
  removes the later line.
- A # at the end of a history's line isn't a comment.
- Single quotes aren't quotes, in a history or in a settings file.
- A file whose name begins with a dot loses it, so `.ternrc` is downloaded as `ternrc`.
- A save that can't be read is set aside without a word.

## The code

site/src/rules has the rules, with no vars or views. Read `lines`, `edits`, `condense` and `guide` in
that order. The `_proofs` files have their lemmas. `fields`, `entries` and `reading` read a history,
and Godwit's is [godwit.txt](site/src/rules/godwit.txt). `keeping` says which switches are on, and
`old_saves` reads an older save's. site/src/session.stet has the state, and site/src/views draws it.

A saved interview has its history's text, unless that's Godwit's. So run `stet accept` after editing
Godwit's history or the code that reads one. Add to Godwit's releases only at the end. If you come
to refuse a history that was once accepted, go on reading it in `product_of`, or an interview that has
it will be set aside. So would one that wants a release which was then withdrawn in godwit.txt itself.

The page uses Stet's look, icons, code_view, diff_view, data_table, tabs, dialog, toasts and uploads'
file button. It leaves out MultiSelect, since each feature is shown with its settings, and zoomable,
since that starts by showing the whole picture, and a long map is drawn at a size that can be read. Each
file is printed as plain text, without code_view, since it's always in the page, unseen, and code_view
would then leave most of a long one blank.
