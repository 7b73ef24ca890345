# The Cash Runner
A puzzle for the terminal. Mobile money kiosks need both cash and credit, and one shop's morning
surplus is just what another will need by afternoon. Arrange the runner's visits, and then watch
the day play out, customer by customer.

    stet build
    tmp/main                # resumes where you left off, or starts on day 1
    tmp/main --day 6        # a market day
    tmp/main --save FILE    # keeps your progress in that file
    tmp/main --no-save      # reads and writes no progress

It needs 80 columns and 24 rows. The puzzles grow from Monday to Sunday, and each week has new ones.

## Playing
A customer marked + deposits cash, and one marked - withdraws it. Below them is the kiosk's cash,
or a × where someone was turned away. At a visit, marked @, the runner evens out the kiosk's cash
and credit, as far as the bag allows. Serve as many customers as the target to earn three stars.
Hints cost no stars, but if you reach the target before asking for any, the day is marked "unaided".

| Key | While planning |
|-|-|
| 1 to 4 | Add a visit to that kiosk, after the selected one |
| ← → | Make the selected visit earlier or later |
| ↑ ↓ | Move it to another kiosk |
| < > | Swap it with the visit before or after |
| Tab, Shift-Tab | Select another visit |
| x, c | Remove the visit, or clear them all |
| h | Reveal one more visit of the target's order, marked ? |
| b | Replace the plan with the order that earned your best score |
| r | Start the day afresh, with no plan, hints or last run |
| Enter | Play the day |

After r, you still have your best order, its score and stars, and any mark. Hints start again from
the first, but a day whose hints you've seen can no longer earn the mark.

While the day plays, Space pauses, ← and → step, Enter skips to closing and Esc goes back to the
plan. On either screen, n and p change the day, w shows the week, ? explains the game and q quits.

In the week, ↑ and ↓ select a day, ← and → change the week, Enter opens the selected day and Esc
goes back to the plan.

A terminal sends Alt-b just as it sends Esc and b together. So on every screen, a character, Enter,
Tab or Backspace that arrives together with an Esc before it is dropped, and the Esc still counts.
Alt with an arrow key acts as Esc too. A key that comes 0.2 s after Esc acts as usual. On a slow
connection, a key whose pieces arrive far apart may be misread as other keys.

To solve day 1, collect from Amina at 10:00 and deliver to Baraka at 15:00.

## Your progress
Each change is saved as you make it, in `cash-runner/progress` under XDG_STATE_HOME, or else under
`~/.local/state`. Those folders are made as needed, but the folder of a `--save` file has to exist.
An empty file beside it, whose name ends in `.lock`, keeps a second game out while one is running.
If the file can't be read or made, isn't a progress file or is in use, the game says so, leaves it
alone and exits with 1.

XDG_STATE_HOME and HOME are each ignored unless they begin with `/`. If an earlier version kept your
progress under one that doesn't, `--save` opens that file.

If saving fails while you play, every screen says "Not saved" until a later change is saved, with
all that was missed. q tries once more, and if that fails too, says why and exits with 1. A file
that has gone missing is written again in full at the next change, or when you quit by q, Ctrl-C or
a signal such as SIGTERM. If it can't be, that's a failed save too.

If the file's contents have changed since this game last read or wrote them, as when you restore a
backup, the game leaves it alone. That's a failed save, and saving resumes if the old contents come
back. With nothing to save, q still exits with 0. The game checks just before it replaces the file,
so a change in that very instant can be lost. So can one that a program then writes to the replaced
file, because it still had that open.

The file is text, which you can edit while no game is running:

    The Cash Runner progress, version 1
    open 2

    day 1
    plan 1@10:00
    last 1@10:00 2@15:30
    best 1@10:00 2@15:00
    hints 1
    unaided

The second line has the open day. Then each day with any progress has a `day` line, and at most one
of each of the lines below. Any other line that isn't blank means that it isn't a progress file.

| Line | What it has |
|-|-|
| `plan` | The visits that you've planned. `2@15:30` is a visit to kiosk 2 at 15:30 |
| `last` | The order that you last played. With nothing after it, you played no visits |
| `best` | The order that earned your best score, in the same form |
| `hints` | How many hints you've asked for |
| `hinted` | Nothing more. You've seen hints that were then cleared, so it's too late to earn the mark |
| `unaided` | Nothing more. The day has that mark, if its best order reaches the target |

It has no scores, since the game plays each order again to find those. An order or a plan that the
runner couldn't walk on that day is dropped, and the next save leaves it out. When you quit, the
game prints each `plan`, `last`, `best` or `unaided` line that it dropped on standard error, in order
of day, so that you can mend it and put it back:

    cash-runner: dropped from day 1: best 1@10:00 2@15:15
    cash-runner: dropped from day 1: unaided

A day that you haven't looked at may have bad lines that aren't listed yet, and those stay in the
file. A game that's killed outright prints nothing, and a closed terminal can't show the list.

## What's proved
The proofs are about the game's rules and its state. They stop at the screen, the keyboard and
the calls that read and write the file. They also leave out one step: finding a day's own saved
progress, when you first open that day or its week after starting the game. That's only tested.

**A day**
- No exchange changes a kiosk's combined cash and credit, and neither goes below zero. That holds
  after every event of every day.
- The runner never carries more than the limit. A visit never leaves a kiosk with less of what it
  was short of.
- No cash is made or lost. Each event starts from the till and the bag that the earlier ones left,
  and changes them by just the amount that it shows. So at every point, the tills and the bag hold
  what the kiosks opened with, plus the deposits, less the withdrawals.
- Each customer is served or turned away exactly once, and is turned away only if the kiosk has too
  little. The score is the number of customers, less those who were turned away.
- Each planned visit takes place once, and no other does. Events are in order of time.
- Your order and the target's both keep to the day's number of visits, and leave time for each walk.
  The route that's worked out for drawing never skips a stretch of the road.

**A puzzle**
- Every target is the score of an order that was played by the same code that plays yours. It's
  higher than the score for doing nothing.
- On every day from Monday to Saturday the target is to serve everyone, and on Sunday all but three
  at most.
- The target's order carries cash from one kiosk to another. That's checked as each puzzle is
  invented. The proof is that no puzzle skips the check, and the check itself is only tested.
- Three stars go to exactly the scores that reach the target, at least two to those that get two
  thirds of the way, and none to those that are no better than doing nothing.

**Your plan and your score**
- Each edit does what it says, and moves no visit further than it must. It's refused only if it has
  nothing to act on, no visits are left, or a visit would be pushed out of the day. Your plan is
  then left as it was.
- Every order that the runner could walk can be entered, by adding visits and moving them later.
- The playback starts at opening time, steps through every event once, in order, and each step can
  be taken back. It's always of the plan that you have now, and starting it leaves that plan alone.
- Every playback is scored once it reaches closing or you leave it, and a day's best score is the
  highest of those. It has three stars just when one of them reached the target.
- b brings back the order that earned the best score, which on a tie is the earlier one. It's
  refused only if there's no score, and your plan is then left as it was.
- A day gains the unaided mark just when a playback reaches its target before any hint is asked for.
  Hints that were cleared since still count.
- Each hint is the next visit of the target's order, and changes neither your plan nor your score.
- Starting afresh clears the plan, the hints, the last run and the reason for a refused key. You keep
  your best order, score, stars and mark. With nothing to clear, it changes nothing. It never happens
  during a playback.
- Once a day's progress has been found, no key moves it to another day, or takes away its score or
  its mark. Its plan, hints and last run change only while it's the open day.
- A day loses hints only when all of them are cleared, along with its plan and its last run.
- Changing days goes to the next or the previous one. Neither that nor looking at a week changes any
  day's plan.

**What's kept**
- What the game sets out to save has the open day and every day's progress. A playback counts as if
  you had left it, and a day that you haven't looked at is kept as it was read.
- A day that's resumed from its own saved progress has the same plan, last run, hints, best order,
  best score and mark. So one that was started afresh is still clean, and hints that were cleared
  still rule out the mark.
- Whatever was read, a day's best score is what its best order earns on that day's puzzle, and it
  has the mark only if the mark was read and that score reaches the target. A plan or an order is
  dropped if the runner couldn't walk it.
- Every save asks to replace only a missing file, or contents that the game remembers as its own,
  and no save adds anyone else's to those. That it remembers just what it last read or wrote is only
  tested, as is the comparison itself.

## What's only tested
- Which key makes which edit, step or change of day, and that r starts afresh, but not from the week
  or the help. Targets are typed in for the first four weeks and for generated days, and random keys
  are pressed on every day of the week.
- All that's drawn, including the best score, its stars, the week and "Not saved", and the playback's
  timing. On each day of the first week, every customer and every exchange is read back off the
  screen, both as the day plays out and while you plan.
- The file: that its text reads back as it was written, that a change is in it before it's shown,
  and that a second game is kept out. A simulated machine tries kills, power cuts and a failing disk
  during a save, and games that start together.
- That a file that was changed from outside is then left alone. Generated edits, deletions and
  restored copies come between keys, and a backup is restored at each step of a save.
- That quitting leaves a file or says why not, for six ways to quit and five ways to lose the file.
- That quitting lists just the orders and marks that were dropped, for generated files.
- Where the file goes, for each kind of HOME and XDG_STATE_HOME.
- That with 2,000 days kept, starting and each key take under a second.
- That a day's number gives the same puzzle from one version to the next. The first 52 weeks
  and four later ones are pinned, and the compiler checks that inventing a puzzle uses no clock,
  file or real randomness.
- That inventing a day's puzzle comes to an end. The proofs about puzzles and your progress assume
  that it does. A target needn't be the best possible score, and a few Sundays' can be beaten.
- Starting and quitting, and that two keys that arrive together both count, unless the first is Esc.
  On every screen, Alt with each printable ASCII character, Enter, Tab and Backspace is compared
  with Esc.

Indexes and sums that aren't proved safe, most of them in drawing and in inventing a puzzle, are
checked as the game runs.
