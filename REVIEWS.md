# Reviews

The seven bugs below have since been fixed, and so has the printout with "What changed" selected. The
owner has settled that a withdrawn stopover leaves her with no guide.

## 2027-01-08, of 083c50f

**Tried,** on the built site in Chromium:

- 600 random histories, with reused names, splits, forks, stopovers and withdrawals, against a model
  written for this review. The stops, steps, files, raised defaults, skips and withdrawal warnings all
  agreed, and nothing panicked.
- "Keep it" while the stops move, quotes and `|` in histories and values, and odd file names.
- Canceling a dialog, two tabs, full storage, a damaged save, and replacing a history.
- PDFs of files of up to 3,000 lines, which were whole, and histories at the limits.

Each history below begins with `product Tern` and `file tern.conf`.

### Bugs, worst first

**1. "Keep it" comes to keep a value that she never chose, or goes off, when her stops move.**

    release 1.0
    setting keep_days = 90
    feature vault
    release 2.0
    stopover for vault: tern rekey
    default keep_days = 30
    release 3.0
    default keep_days = 7

Go from 1.0 to 3.0 with an empty file, and switch on "Keep it at 90". Go back, and tick `vault`.

- *Right:* "Keep it at 90" is on at 2.0, and the new file has `keep_days = 90`. README.md says that it
  "stays on if your stops move", follows a default to whichever stop raises it, and "switches on no
  other".
- *Seen:* "Keep it at 90" is off, and "Keep it at 30", which she never touched, is on. The new file has
  `keep_days = 30`, and nothing says that her choice was changed.

It's also lost the other way. Keep 90 with `use vault` and then take that line out, or keep 90 from 1.0
to 2.0 and then want 3.0. Either way the switch is off, and the new file is empty, so she gets 7. No
route through Godwit's history was found to do this.

**2. A `|` between double quotes cuts a command or a default short, if the opening quote follows a
letter or a digit.** README.md says that one "doesn't count" between double quotes in either.

    release 1.0
    release 2.0
    stopover awk -F"|" -f convert.awk old.db
    release 3.0

- *Right:* from 1.0 to 3.0, the step is to run `awk -F"|" -f convert.awk old.db`.
- *Seen:* the history is accepted, and the step is to run `awk -F"`. The rest is shown as its reason.
  With a reason of its own, the line is refused for "too many `|`". `awk -F "|"` works.

It also hides a changed default, which SPEC.md says is always raised:

    release 1.0
    setting skip = r"tmp|bak"
    release 2.0
    default skip = r"tmp|log"

- *Right:* with an empty file, `skip` is raised, as now `r"tmp|log"` and not `r"tmp|bak"`.
- *Seen:* the only step is the install, and the table calls the note "Canceled out".

**3. A `|` between backticks counts, if a space follows the first backtick.** The input is
``release 2.0 | Fields are joined by ` | ` now``.

- *Right:* that's all the headline. The page says that a `|` between backticks "is just a character".
- *Seen:* the headline ends at the first backtick, and the rest is shown as the date. As a setting's
  description, such a text is refused, with the advice to put the `|` in backticks.

### For the owner to decide

Each was seen, and could hurt a reader, though it may be meant.

- **Single quotes aren't quotes.** `setting sep = '|'` is accepted with the default `'`, and "Keep it"
  writes `sep = '`. In her file, `exclude = 'Take #2'` shows in the checklist as `'Take`. README.md
  says only "in quotes" of a #.
- **A bare pipe ends a command.** `stopover tern dump | tern load` has her run only `tern dump`.
- **A history with the same product name replaces hers with no question,** and no way back, even if
  the page had her only copy.
- **Any text is a value.** From Godwit 2.3 to 3.0, `keep_days = soon`, `keep_days = ""` and
  `keep_days = ; use the default` each hide the drop from 90 days to 30.
- **The checklist can change a value.** Typing `p"a #ss` writes `"p'a #ss"`, while the field shows what
  she typed until she leaves it. That would spoil a password.
- **A repeated setting has one fix, which removes the later line.** `keep_days = 30` and then
  `keep_days = 365` leave 30, though many programs go by the last.
- **A default that changes and is then removed "Misses you",** as when `cipher` goes from `aes-128` to
  `aes-256` and is then fixed at that. And a setting that's new in the release that she wants has no
  step, even `purge = yes`.
- **A withdrawn stopover leaves her with no guide** (README.md's open question). If the release that
  she has is withdrawn too, that stage doesn't say so.
- **With "What changed" selected, the printout lacks her new file.** It has the changed lines and "Show
  18 unchanged lines".
- **A save that can't be read is set aside without a word,** and she sees Godwit. README.md says that a
  release withdrawn in godwit.txt, or a stricter reader, would do that. This was tried by hand-editing
  a save.
- **The limits allow a slower guide than README.md's 4 s.** Take 200 releases and about 5,000 notes,
  with 800 settings, all in her file, and one new setting in each release. The guide took 17 s, and
  each "Keep it" 20 s. With a stopover in each release for a feature that she doesn't use, they took
  40 s and 53 s. With no new settings and half of 999 in her file, the guide took 5 to 7 s here. A
  history of 60 releases and 1,000 notes took 0.6 s.

## 2027-01-08, of 4bf2d2c

A second look at the same code, where the review above didn't go. Its bugs aren't repeated here.

**Tried,** on the built site in Chromium. All of it held, but for what's listed below.

- 305 random histories, with defaults kept at random. Making the Markdown's changes one by one gave
  each of its files, with no name twice. The marks on temporary steps, the map's last names and the
  table's count of notes were right. Some reasons weren't (bug 2).
- 1,220 of those histories with lines cut, moved or garbled. Each was loaded or refused, with no panic.
- Interviews saved by two older builds, one of them from just before withdrawals. Their files, answers,
  ticks and kept defaults came through.
- Real keystrokes with a second tab open, undo, an input method, Back during a dialog, blocked
  storage, and opening the same file twice.
- Byte order marks, CRLF and odd spaces, the downloads as they land on disk, sorting the table, and
  printing from dark mode.

Each history below begins with `product Tern` and `file tern.conf`.

### Bugs, worst first

**1. "Keep it" goes off for one part of a split, if she has switched off another and her stops move.**
Unlike bug 1 above, this needs only one change of default.

    release 1.0
    setting keep_days = 90
    feature vault
    release 2.0
    stopover for vault: tern rekey
    default keep_days = 30
    release 3.0
    split keep_days into keep_files, keep_logs

Go from 1.0 to 3.0 with an empty file. Switch on "Keep it" for both parts, and then switch it off for
`keep_logs`. The new file is `keep_files = 90`. Go back, and tick `vault`.

- *Right:* "Keep it" is on for `keep_days` at 2.0, and the new file still has `keep_files = 90`.
  README.md says of her stops, "If they move to before a split, keeping one part keeps the whole."
- *Seen:* the switch is off, and the new file is only `use vault`, so she gets 30. Nothing says that
  her choice was dropped.

Wanting 2.0 loses it too. It does stay on if she never touches the switch of `keep_logs`.

**2. A step that keeps her setting is explained by the removal of another.**

    release 1.0
    setting timeout = 60
    release 2.0
    split timeout into open_wait, read_wait | Opening takes longer.
    release 3.0
    remove read_wait | Nothing reads this any more, so delete it.

Go from 1.0 to 3.0 with `timeout = 30`.

- *Right:* the step gives the split's reason, or says that the other one is about `read_wait`.
  `open_wait` is still read, and holds her value.
- *Seen,* on the page and in the Markdown: "Rename `timeout` to `open_wait`. Nothing reads this any
  more, so delete it." No step names `read_wait`, so she's told to delete the line that she needs. The
  new file is right.

The same happens if she chooses two branches of a fork, and one is later removed.

**3. A setting's description can become part of its default, and be written to her file.**

    release 1.0
    setting quote = "\"" | Wraps a field, as in "a,b"
    release 2.0
    default quote = none

Go from 1.0 to 2.0 with an empty file, and switch on "Keep it".

- *Right:* the new file is `quote = "\""`, or else the history is refused. The page does take `"\""`
  for the default if the description is just `Wraps a field`.
- *Seen:* the history is accepted, and the new file is `quote = "\"" | Wraps a field, as in "a,b"`.

This is the reverse of bug 2 above: a `|` that should count doesn't.

**4. The checklist loses a comment.** On Godwit 1.0, paste `use schedule` and
`interval = 6h  # ask Priya`. Clear the field of `interval`, untick `schedule`, tick it again, and type
`12h` in that field.

- *Right:* `interval = 12h  # ask Priya`. README.md says that lines and their comments "come back if
  you fill it in or tick it again before you leave that stage".
- *Seen:* `interval = 12h`.

### For the owner to decide

Each was seen, and could hurt a reader, though it may be meant.

- **A step gives only its last note's reason.** Take `rename timeout to timeout_ms | It is in
  milliseconds now, so multiply yours by 1000.` and a later `rename timeout_ms to wait | Shorter.` The
  step is "Rename `timeout` to `wait`. Shorter." The warning is left to the table of notes, which
  isn't in the Markdown or on paper.
- **A setting that's removed and brought back hides its new default.** With `setting keep_days = 90`,
  and then `remove keep_days` and `setting keep_days = 7` in one release, the only step is the install.
  The table says "Misses you" and "New and optional".
- **"Remove it" can't be undone,** even by Ctrl+Z in the file field. With several problems showing, a
  double click removes two lines. It's also the only fix for a name that has forked, such as
  `bucket_url` when she says that she has Godwit 3.2.
- **A # at the end of a history's line isn't a comment,** as it is in her file. `release 2.0 # big one`
  is accepted, and gives "Install Tern 2.0 # big one".
- **A file whose name begins with a dot is downloaded without it.** "Download .ternrc" saves `ternrc`,
  which her tool wouldn't read. The browser does that, and the page doesn't mention it.
