# Your Own Upgrade Guide

Skipping six releases of a tool usually means reading six migration guides. This page interviews you
instead, and writes one. Its product is Godwit, a made-up backup tool with twelve releases.

Say which release you have and which you want. Tick the features and fill in the settings that you
use, or paste your file, and answer a follow-up wherever one of your features forked. You get the
steps in order, with any stopovers, and your file rewritten with its comments kept. A map follows
your settings through the releases, and a table says what became of every change note. To see all
that at once, open one of the three examples.

It's written in Stet, whose pages are experimental, and has only been tried in Chromium. There's no
server, and your answers stay in your browser.

    stet run --watch    # serves it at http://127.0.0.1:8080, and needs Node 22.15 or later
    stet test           # runs the tests, many of them in Chromium
    stet prove          # proves the claims
    stet release        # writes the site to site/dist

## The rules, and what's proved

Stopovers cut an upgrade into *legs*, each from one release that you run to the next. These are
proved of the planner, `plan` in [guide.stet](site/src/rules/guide.stet), for every file and every
history, and not just Godwit's. They cover each call that returns.

1. **The short way ends where the long way does.** A leg's steps, made one after another, give
   exactly the file that its releases give when they're applied in turn. So does the whole guide,
   unless you ask to keep an old default, which adds a line.
2. **A change that's undone has no step.** A step only takes a name that's in your file straight to
   where the leg leaves it, and only if that's somewhere new. So a rename and its reversal show up
   only when a stopover falls between them.
3. **A changed default is raised if you rely on it.** You rely on one if it's a general setting or
   you use its feature, and you give it no value. It's followed through renames, splits and forks,
   and raised exactly when it differs between the two ends of a leg. A setting that arrives in a
   release that you skip is relied on from there, with its first default, and is raised exactly when
   its default at the end of the leg differs from that one.
4. **You stop wherever you must, and nowhere else.**

## What's only tested

- **What feeds the planner:** reading and printing your file, finding its mistakes, choosing the
  follow-ups, and turning the change notes into each release's edits and defaults. A model that
  installs every release, and reads the notes for itself, is compared with the guides of generated
  readers.
- That no step gives two lines the same name, and that a kept default gets its old value.
- That Godwit's history is consistent.
- **All that you see:** the wording, the map, the verdict on each note, the Markdown and the saving.
  That includes the rule that a changed default that's in force when you arrive is never said to
  miss you, and that the table, the map and the Markdown agree with its step.

## Where the brief was silent

- A default that changes and changes back within a leg gets a remark, and not a step, since you never
  run a release that has the other value. That remark is only tested.
- A new setting is "New and optional", and has no step unless its default has changed since. If it's
  on the map, its track starts at the release that brought it.
- A raised default leaves your file alone, unless you switch on "Keep it".
- A setting that splits gives its value to each part, with no question. At a fork you choose one
  branch or both, and a setting that no chosen branch takes is removed.
- If you already have a stopover release, you're taken to have run its command.
- There's no guide while your file has a line that your release wouldn't accept. Each comes with a
  fix. Values aren't checked.
- Changing the release that you have clears your ticks and the defaults that you kept.

## The code

site/src/rules has the rules, with no vars or views. Read `lines`, `edits`, `condense` and `guide` in
that order. Godwit's history is `godwit`. site/src/session.stet has the state, and site/src/views
draws it. A saved interview is checked against the list of releases, so run `stet accept` after
editing Godwit's history, and add new releases only at its end.

The page uses Stet's look, icons, code_view, diff_view, data_table, tabs, dialog and toasts. It leaves
out MultiSelect, since there are few enough features to show them all with their settings, and
zoomable, since the map is drawn at a size that can be read, and only has to scroll on a phone.
