# Reviews

## 2027-01-09, at cdb42cd
No bug found.

### What was tried
All but the first were on the built game, in a terminal.

- The puzzles for days 1 to 4,200, replayed by a separate model of the rules. Every target is what
  its order earns, beats doing nothing and carries cash between kiosks, and no hint is a wasted visit.
- About 15,000 random steps, with edits, hints, b, r, playbacks left early, the week, the help, quits
  and kills. After each, the screen and the file matched that model.
- The file cut short at nearly every byte, doubled, reached through links, and with CRLF, a byte
  order mark, huge numbers and a line of 200,000 visits. A second game, a folder that vanishes and
  comes back, a save that has no room, and odd values of `--day`, `--save`, HOME and XDG_STATE_HOME.
- Five signals and a closed terminal during a playback, Ctrl-Z, resizing, pasting, keys that arrive
  together, piping the game into itself, and the last day that can be numbered.
- 2,000 solved days, with every week looked at in one run. The slowest key took 0.12 s, and the game
  used 30 MB.

### For the owner to decide
None of these counts as a bug, since each is documented or needs a change from outside the game. But
each could cost or mislead a player. The worst is first.

1. **A damaged order is dropped without a word, and then erased.** With three stars and the mark on
   day 1, change `best 1@10:00 2@15:00` in the file to `2@15:15`. The game starts with the last run's
   ★★☆ Best 11, and the next save removes that order and the `unaided` line for good. A file that's
   cut short at the end of a line or of a visit is also taken as whole. Should the game say so?
2. **A running game doesn't notice that its file has changed.** Put a backup in its place, and the
   next change overwrites it. Delete the file after solving a day, and q exits with 0 and leaves none.
3. **The lock can be got around.** Delete the `.lock` file while a game runs, and a second one starts.
   Three stars earned in the second were gone after one key in the first. A second game also starts
   through a hard link, and the two names then keep separate progress.
4. **After h and then r, the mark is out of reach, and nothing on the screen says so.** On day 1, press
   h and r, and play Amina 10:00, Baraka 15:00. The week shows ★★★ Best 12, with neither "unaided" nor
   a number of hints. This is the open question in NOTES.md.
5. **A hint that couldn't be saved doesn't rule out the mark.** While saves fail, press h twice on
   day 1 and quit. Start again and play those two visits: the day is "unaided". NOTES.md says that such
   a hint is forgotten, but its rule 13 makes no exception.

Two other gaps that NOTES.md names are harmless. A full search beats the target on 10 of the 581
Sundays from day 140 to day 4,200, and on none before, as it says. And Esc does count when another
key follows at once, unless that's `[` or a capital O, with which an arrow key also begins.

### What's called proved
One gap: no claim says that a day is taken up from its own saved record. In a copy where `new_game`
in src/app.stet gave every day the record of day 1, all 166 claims were still proved, though three
tests in src/sitting.tests failed. The committed code does it rightly.

## 2027-01-09, at dadc919
No bug found. This review looked where the one above didn't, and its five points are still open.

### What was tried
All were on the built game, in a terminal.

- 150 playbacks of random plans, on days of any number, stepped to closing and back. All 15,000
  frames matched a separate model: the clock, the road, the gauges, the tills, the bag, each line of
  the story and the verdict.
- A playback in real time, with a key held, paused, under the help, and in a window that's too small.
  A target that's beaten, on day 140, through to its stars and mark at the next start.
- Over 50 keys and replies as xterm, rxvt and the Linux console send them, mouse reports, and
  bytes that aren't UTF-8. NO_COLOR, other values of TERM, tmux, and windows from 1 by 1 to 1,000 by 300.
- `--save` naming a pipe, a device, a folder, a dangling or looping link, an empty file, UTF-16, and
  odd or very long names. Each worked or was refused with a reason, and a private file stayed private.
- A file saved by the version before r, which resumes unchanged. That version refuses a file with a
  `hinted` line, and leaves it alone.
- 150 kills while saving 2,000 days, with the kept days whole after each. Four games started at once
  on a new file, 40 times, of which just one got in each time.
- 14,000 days numbered from 10,000 up, with as many as 18 digits. The slowest week took 0.2 s to show.

A file or folder that the player may not write wasn't tried, since the review ran as root.

### For the owner to decide
Neither counts as a bug. The first is documented, and the second needs a slow connection.

1. **Alt with a letter acts as the letter, which can cost a plan or the mark.** NOTES.md names this
   rule. But terminals on a Mac commonly send Option-← as Alt-b, and ← is the key for moving a visit.
   On day 1, play Amina 10:00, add Baraka 15:00 to the plan, and press Alt-b. The plan is replaced by
   the best order and saved, and no key undoes that. Likewise Alt-h, a menu key in some terminals,
   gives a hint, and the day can never be "unaided". Should these be ignored while planning, where
   Esc does nothing?
2. **A key that arrives in two pieces is read as other keys.** Delete is sent as Esc `[3~`. With a
   pause of 0.1 s after the Esc or the `[`, it adds a visit to kiosk 3 and removes none. With 0.04 s
   it's read rightly.
