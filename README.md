# Your Own Upgrade Guide

Skipping six releases of a tool usually means reading six migration guides. This page interviews you
instead, and writes one. It starts with Godwit, a made-up backup tool with twelve releases, and you
can give it your own product's history.

Say which release you have and which you want. Tick the features and fill in the settings that you
use, or paste your file, and answer a follow-up wherever one of your features forked. You get the
steps in order, with any stopovers, and your file rewritten with its comments kept. A map follows
your settings through the releases, and a table says what became of every change note. To see all
that at once, open one of the three examples.

It's written in Stet, whose pages are experimental, and has only been tried in Chromium. There's no
server, and your answers stay in your browser.

    stet run --watch    # serves it at http://127.0.0.1:8080, and needs Node 22.15 or later
    stet test           # runs the tests, many of them in Chromium
    stet prove          # proves the claims
    stet release        # writes the site to site/dist

## Your own history

From the first stage you can paste a history or open it from disk, and load it. You can also edit or
download the one in use, and return to Godwit. A history has one entry a line:

    product NAME
    file NAME
    release VERSION | headline | date
    feature NAME | about
    setting NAME = DEFAULT | about
    setting NAME of FEATURE = DEFAULT | about
    rename OLD to NEW | why
    split OLD into A, B | why | about A | about B
    remove A, B | why
    default NAME = VALUE | why
    fork FEATURE | question | why
    branch NAME takes OLD as NEW, OLD as NEW | about
    stopover COMMAND | why
    stopover for FEATURE: COMMAND | why

`product` and `file` come first, once each. Releases go oldest first, and their notes apply in order.
Branches follow their fork, and `takes` is optional. So are the texts after `|`, which appear as
written, with backticks marking code. Indentation, blank lines and lines that begin with # mean
nothing. Names are spelled as in a settings file. Features and settings share one set of them. A
freed name may be used again, and a split or fork may keep an old name. A stopover names its feature
as its release leaves it.

**A history with a mistake is refused.** You're told the first one's line and what's wrong, your text
stays, and nothing else changes. These are mistakes:

- A line that's unreadable or out of place.
- Fewer than two releases, a repeated version, or two stopovers in one release.
- A name that doesn't exist at that point, is of the wrong kind, or is new but already taken.
- A setting left behind: its feature is removed, or forks and no branch takes it.
- A branch that takes another feature's setting or a general one, or has an earlier branch's name.
- Fewer than two parts or branches.
- A default that a settings file wouldn't read back as written.

**Loading.** The history is saved with the interview, and "Start over" keeps it.

- A changed history with the same product name keeps your settings file, and your two releases, by
  version, if both remain in order. Otherwise you get its first and last.
- Another product starts a blank interview, and an unchanged history changes nothing.
- An answer, tick or kept default given under one history never acts under another.
- You're asked before any of your work is discarded, and before your history gives way to another
  product's.

## The rules, and what's proved

Stopovers cut an upgrade into *legs*, each from one release that you run to the next. The proofs
cover each call that returns. These are proved of the planner, `plan` in
[guide.stet](site/src/rules/guide.stet), for every file and every history, and not just Godwit's.

1. **The short way ends where the long way does.** A leg's steps, made one after another, give
   exactly the file that its releases give when they're applied in turn. So does the whole guide.
   Any lines that you keep come after yours, as the later releases would leave them.
2. **A change that's undone has no step.** A step only takes a name that's in your file straight to
   where the leg leaves it, and only if that's somewhere new. So a rename and its reversal show up
   only when a stopover falls between them.
3. **A changed default is raised if you rely on it.** You rely on one if it's a general setting or
   you use its feature, and you give it no value. It's followed through renames, splits and forks,
   and raised exactly when it differs between the two ends of a leg. A setting that arrives in a
   release that you skip is relied on from there, with its first default, and is raised exactly when
   its default at the end of the leg differs from that one.
4. **After the release that you have, you stop wherever you must, and nowhere else.**
5. **"Keep it" does just that.** A leg adds a line for each raised default that you asked to keep at
   that release, and no other. It gives the setting's new name the value that you relied on.
6. **No step gives two lines one name,** unless the leg began that way or the long way ends that way.
7. **A leg lists exactly the defaults that you rely on,** for the table and the map to read.
8. **No default is listed, raised or kept twice in a leg, if the history is consistent.** That means
   that no release has two settings of one name, merges two, or loses one without a note.

These are proved of the code on either side of the planner. The last two are for Godwit's releases.

9. **Each release's edits do what its notes say,** on the branches that you chose
   ([history.stet](site/src/rules/history.stet)). And a file in which no mistake is found has no name
   twice. Each of its lines is read as a feature, as nothing, or as a value that doesn't begin with
   a bare #. Finding where a line's comment begins is only tested.
10. **You're asked about each fork that you run into, once and in order, and about no other.** You
    run into one if your file has its feature by then, through any renames and earlier answers. A
    fork that you've answered never leaves you without the feature
    ([questions.stet](site/src/rules/questions.stet)).
11. **Each note of a leg gets one verdict.** A note that moves one of your lines is "In your steps"
    if such a line ends the leg changed, and otherwise "Canceled out". If you rely on a default, and
    its setting lasts to the end of the leg, a note that changes it is "A default you rely on", or
    else is "Canceled out" and the default is back to the one that you relied on. A note that removes
    a setting that you haven't set "Misses you", even if you relied on its default. `verdict_on` in
    [verdicts.stet](site/src/rules/verdicts.stet) has the whole rule.
12. **The wording leaves out no instruction.** Each leg has a chapter, with the install, each step,
    each raised default and any command that you have to run, in that order, and no other.
    Their titles, the lines that they show and the state of "Keep it" match the plan, and every
    stopover ends with its command ([wording.stet](site/src/rules/wording.stet)). The Markdown has
    all those titles, in order.

## Where the proofs stop, and what's only tested

- **What feeds the planner:** reading and printing your file, finding its other mistakes, and working
  out each release's settings and defaults from the notes. A model that installs every release, and
  reads the notes for itself, is compared with the guides of generated readers.
- That the checklist keeps your comments, and that no fix removes a line that your release accepts,
  unless it's a repeat.
- That "Keep it" follows a default to whichever stop raises it, and switches on no other.
- **The warnings.** For generated readers, the model says which steps and which settings need one,
  and the Markdown must have just those. The page and the printout are tried on examples.
- That a step changes several names together only when they trade places.
- That Godwit's history is consistent, as rule 8 needs. That's tried for every set of answers.
- That each leg leaves a file that its release accepts, so that neither the long way nor a kept line
  repeats a name. And that a kept line reads back as its value.
- **The rest of the words:** the headings, the reasons, the releases that a step cites, the mark on a
  temporary step, the remarks, the reminder of your own release's command, and all of the Markdown
  but its instructions' titles.
- That each step reads the same in the Markdown as on the page, and that the printout has each file.
- **The map,** and that each raised default has a mark on it and a row in the table.
- **The page:** that it hands these functions your answers, waits for all of them, draws what they
  return, saves your interview, and asks before it discards any of it. And that a keyboard can get
  through every stage.

That each step and raised default comes from a note is checked whenever a guide is worded.

## Where the brief was silent

- A default that changes and changes back within a leg gets a remark, and not a step, since you never
  run a release that has the other value. That remark is only tested.
- A new setting is "New and optional", and has no step unless its default has changed since. If it's
  on the map, its track starts at the release that brought it. Its note stays "New and optional"
  though its default is raised later.
- A default that only comes or goes, like `jitter`'s, isn't a changed default. Nor is one whose
  setting is gone by the end of the leg.
- A history that merges two settings is ruled out.
- A raised default leaves your file alone, unless you switch on "Keep it". That stays on if your
  stops move.
- A setting that splits gives its value to each part, with no question. At a fork you choose one
  branch or both, and a setting that no chosen branch takes is removed.
- Each branch gets your one value, so a step that gives it to more than one warns you to check them.
  Your new file has that warning too, once for each setting that ends in several branches. Both
  warnings are on the page, in the Markdown and on paper.
- The Markdown marks a step that's only for a stopover, as the page does. The printout has each
  stopover's whole file, whether or not you opened it.
- If you already have a stopover release, its command isn't a step, but your first step reminds you
  of it.
- There's no guide while your file has a line that your release wouldn't accept. Each comes with a
  fix, or a choice of two.
- A # begins a comment unless it's in quotes or inside a word. At the front of a value, as in
  `alert_to = #backups`, it could be either, so that line is a problem until you put the value in
  quotes or remove the line. A saved interview that has one reopens at the setup stage.
- **Values are otherwise not checked.** Any other text, even `keep_days = soon`, counts as your own
  value, and so stops its default from being raised.
- A value that you type in the checklist is put in quotes if it could be confused with a comment.
  Whenever the page puts a value in quotes, any double quotes in it become single ones.
- In the file field, Tab indents. A hint under it, which a screen reader also gives, says to press
  Escape and then Tab to leave.
- Clearing a setting or unticking a feature takes its lines out, with their comments. They come back
  if you fill it in or tick it again before you leave that stage.
- Changing the release that you have clears your ticks and the defaults that you kept, once you agree.
- Once you change an example's file, its answers to the follow-ups are dropped, unless you had changed
  them.

## The code

site/src/rules has the rules, with no vars or views. Read `lines`, `edits`, `condense` and `guide` in
that order. The `_proofs` files have their lemmas, and Godwit's history is `godwit`.
site/src/session.stet has the state, and site/src/views draws it. A saved interview is checked
against the list of releases, so run `stet accept` after editing Godwit's history, and add new
releases only at its end.

The page uses Stet's look, icons, code_view, diff_view, data_table, tabs, dialog and toasts. It leaves
out MultiSelect, since there are few enough features to show them all with their settings, and
zoomable, since the map is drawn at a size that can be read, and only has to scroll on a phone. A
stopover's file is printed as plain text, without code_view, since it's always in the page, unseen,
and code_view would add two elements for each of its lines.
