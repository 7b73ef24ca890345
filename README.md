# The Cash Runner
The Cash Runner is a puzzle for the terminal. A mobile money kiosk needs both cash and credit,
because every customer turns some of one into the other, and a kiosk that runs out has to turn
people away. One shop's morning surplus is just what another will need by afternoon. You arrange a
runner's visits to carry the cash between them, and then watch the day play out.

Each numbered day is a puzzle. They grow from Monday to Sunday, and each week has new ones.

## Solve the first day
In a terminal of at least 80 columns and 24 rows, build the game and start it. With `--no-save`, it
starts on day 1 and doesn't read or change any progress that you have.

    stet build
    tmp/main --no-save

1. Press Enter to close the help.
2. Press 1, and then → three times. The runner will collect cash from Amina at 10:00.
3. Press 2, and then → seven times. The runner will deliver it to Baraka at 15:00.
4. Press Enter, and watch the day play out until closing time.

The screen then shows this, and q quits.

     The Cash Runner  Day 1: Monday, first errand    ★★★ Best 12 unaided  Target 12
     17:30   market ─── bus stop ───@farm     So far: 12 served  0 turned away
       cash    credit   08:00 09:00 10:00 11:00 12:00 13:00 14:00 15:00 16:00 17:00
                                   @-8
     1 Amina market        +4    +2 +4 +4
       16 ████████ 0    10 14 14 16 12 16 16 16 16 16 16 16 16 16 16 16 16 16 16 16
                                                                 @+8
     2 Baraka farm                  +1          +1 -1    -3 -4    -4 -2          -2
        0 ░░░░░░░░ 16    6  6  6  6  7  7  7  7  8  7  7  4  0  0  4  2  2  2  2  0

     @ Runner 2 of 2     ·  ·  ·  » @1  ·  ·  ·  ·  ·  ·  ·  »  » @2  ·  ·  ·  ·  ·
       bag holds 8       0  0  0  0  8  8  8  8  8  8  8  8  8  8  0  0  0  0  0  0
    ────────────────────────────────────────────────────────────────────────────────
     10:30  Amina's   Jabari deposits 4.
     12:00  Baraka's  Subira deposits 1.
     12:30  Baraka's  Yusuf withdraws 1.
     13:30  Baraka's  Salma withdraws 3.
     14:00  Baraka's  Tumaini withdraws 4.
     15:00  Baraka's  The runner delivers 8.
     15:00  Baraka's  Grace withdraws 4.
     15:30  Baraka's  Hassan withdraws 2.
     17:30  Baraka's  Achieng withdraws 2.
     ★★★ You served all 12 customers. Nobody was turned away!
     Enter change the plan  ←→ review  n next day  w week  q quit

To play on and keep your progress, start the game in one of these ways.

    tmp/main                # resumes where you left off, or starts on day 1
    tmp/main --day 6        # opens day 6, a market day
    tmp/main --save FILE    # keeps your progress in that file

## How to play
You choose where and when the runner visits. At each visit, the runner evens out the kiosk's cash
and credit, as far as the bag allows. Each day limits the number of visits, and walking takes time.

A list of visits with their times is called an *order*, and the one that you're arranging is your
*plan*. When you play the day, a *playback* shows each *event* in turn, which is either a visit or a
customer. The result stays on the screen as your *last run*.

Each kiosk has three rows on the timeline. The first marks the runner's visits with @. The second
has the customers, where + deposits cash and - withdraws it. The third has the kiosk's cash, or a ×
where someone was turned away.

Your score is the number of customers who were served, and reaching the day's *target* earns three
stars. Hints cost no stars, but if you reach the target before asking for any, the day gets the
*mark* "unaided". You can change your plan and play the day again as often as you like.

| Key | While planning |
|-|-|
| 1 to 4 | Add a visit to that kiosk, after the selected one |
| ← → | Make the selected visit earlier or later |
| ↑ ↓ | Move it to another kiosk |
| < > | Swap it with the visit before or after |
| Tab, Shift-Tab | Select another visit |
| x, c | Remove the visit, or clear them all |
| h | Reveal one more visit of the target's order, marked ? |
| b | Replace the plan with the order that earned your best score |
| r | Start the day afresh, with no plan, hints or last run |
| Enter | Play the day |

After r, you still have your best order, its score and stars, and any mark. Hints start again from
the first, but a day whose hints you've seen can no longer earn the mark.

While the day plays, Space pauses, ← and → step, Enter skips to closing and Esc goes back to the
plan. On either screen, n and p change the day, w shows the week, ? explains the game and q quits.

In the week, ↑ and ↓ select a day, ← and → change the week, Enter opens the selected day and Esc
goes back to the plan.

## Your progress
Each change is saved as you make it, in `cash-runner/progress` under XDG_STATE_HOME, or else under
`~/.local/state`. Only one game at a time can use that file. If a save fails, every screen says
"Not saved". [The fine print](#the-fine-print) has the details.

## What's proved, and what's only tested
What's proved holds for every input, while a test tries only some. The proofs cover the game's rules
and its state. They stop at the screen, the keyboard and the calls that read and write the file.
Those about puzzles and progress assume that inventing a puzzle comes to an end, which is only
tested. Indexes and sums that aren't proved safe, most of them in drawing and in inventing a puzzle,
are checked as the game runs.

### A day
These are proved:
- No exchange changes a kiosk's combined cash and credit, and neither ever goes below zero.
- The runner never carries more than the limit, or leaves a kiosk with less of what it was short of.
- No cash is made or lost. Each event changes the kiosk and the bag by just the amount that it shows.
- Each customer is served or turned away exactly once, and turned away only if the kiosk has too
  little. The score counts those who were served.
- Just the planned visits take place, once each, and events come in order of time.
- Your plan and the target's order keep to the day's number of visits, and leave time for each walk.
  The runner's route never skips a stretch of the road.

All that's drawn is only tested, and so is the playback's timing. For each day of the first week,
tests read every customer and exchange back off the screen, in a playback and while you plan.

### A puzzle
These are proved:
- The target is the score of an order that was played just as yours is, and it beats doing nothing.
- The target is to serve everyone from Monday to Saturday, and all but three at most on Sunday.
- Just the scores that reach the target get three stars. Those that get two thirds of the way get at
  least two, and those that are no better than doing nothing get none.
- Every puzzle passes a check, as it's invented, that its target's order carries cash between kiosks.

That check itself is only tested. So is getting the same puzzle from one version to the next, for the
first 52 weeks and four later ones, though the compiler checks that no clock, file or real randomness
goes into a puzzle. A target needn't be the best possible score, and a few Sundays' can be beaten.

### Your plan and your score
These are proved:
- You can enter every order that the runner could walk.
- Each edit does what it says, and moves no visit further than it must. It's refused only if it has
  nothing to act on, no visits are left or one would be pushed out of the day. The plan then stays.
- A playback is of your current plan, and leaves that alone. It steps through every event once, in
  order, from opening time, and each step can be taken back.
- A playback is scored when it reaches closing or you leave it, and the highest score is your best.
- You get back the order that earned your best score when you ask for it, or the earlier one on a
  tie. That's refused only if there's no score, and the plan then stays.
- A day gains the mark just when a playback reaches its target before any hint, even a cleared one.
- Each hint is the next visit of the target's order, and changes neither your plan nor your score.
- Starting afresh clears the plan, the hints, the last run and the reason for a refused key, and
  keeps your best order, score and mark. With nothing to clear, it changes nothing.
- A day loses hints only along with its plan and its last run, and never during a playback.
- Changing days goes to the next or the previous one. Neither that nor the week changes any plan.

Which key does what is only tested, including that r does nothing in the week or the help, and that
two keys which arrive together both count unless the first is Esc. Tests type in the targets of the
first four weeks and of generated days, and press random keys on each day of the week. On every
screen, they try Alt with each printable ASCII character, Enter, Tab and Backspace.

### What's kept
Finding a day's own saved progress, when you first open that day or its week, is only tested. Once
it's been found, these are proved:
- No key moves a day's progress to another day, or takes away its score or its mark. Its plan, hints
  and last run change only while it's the open day.
- What the game sets out to save has the open day and every day's progress. A playback counts as if
  you had left it, and a day that you haven't looked at is kept as it was read.
- A day resumes with the same plan, last run, hints, best order, score and mark, and cleared hints
  still rule out the mark.
- Whatever was read, a best score is what the best order earns on that day, and the day has the mark
  only if that was read and the score reaches the target. An order that the runner couldn't walk is
  dropped.
- A save asks to replace only a missing file, or contents that the game remembers as its own, and
  never adds anyone else's to those.

Starting, quitting and the file itself are only tested, mostly on a simulated machine:
- The text reads back as it was written, and a change is in the file before it's on the screen. What
  was saved survives kills, power cuts and a failing disk during a save.
- A second game is kept out, even if both start together.
- The game remembers just what it last read or wrote, and compares the file with that. So it leaves
  the file alone after generated edits and restored copies, between keys or during a save.
- Quitting leaves a file or says why not, for six ways to quit and five ways to lose the file. For
  generated files, it lists just the orders and marks that were dropped.
- The file goes in the right place for each kind of HOME and XDG_STATE_HOME.
- With 2,000 days kept, the built game takes under a second to start and for each key.

## The fine print
### Esc and Alt
A terminal sends Alt-b just as it sends Esc and b together. So on every screen, a character, Enter,
Tab or Backspace that arrives together with an Esc before it is dropped, and the Esc still counts.
Alt with an arrow key acts as Esc too. A key that comes 0.2 s after Esc acts as usual. On a slow
connection, a key whose pieces arrive far apart may be misread as other keys.

### Where the file is
The game makes its own folders as needed, but the folder of a `--save` file has to exist. An empty
file beside the progress file, whose name ends in `.lock`, keeps a second game out while one is
running. If the file can't be read or made, isn't a progress file or is in use, the game says so,
leaves it alone and exits with 1.

XDG_STATE_HOME and HOME are each ignored unless they begin with `/`. If an earlier version kept your
progress under one that doesn't, `--save` opens that file.

### When a save fails
If saving fails while you play, every screen says "Not saved" until a later change is saved, with
all that was missed. q tries once more, and if that fails too, says why and exits with 1. A file
that has gone missing is written again in full at the next change, or when you quit by q, Ctrl-C or
a signal such as SIGTERM. If it can't be, that's a failed save too.

If the file's contents have changed since this game last read or wrote them, as when you restore a
backup, the game leaves it alone. That's a failed save, and saving resumes if the old contents come
back. With nothing to save, q still exits with 0. The game checks just before it replaces the file,
so a change in that very instant can be lost. So can one that a program then writes to the replaced
file, because it still had that open.

### Editing the file
The file is text, which you can edit while no game is running:

    The Cash Runner progress, version 1
    open 2

    day 1
    plan 1@10:00
    last 1@10:00 2@15:30
    best 1@10:00 2@15:00
    hints 1
    unaided

The second line has the open day. Then each day with any progress has a `day` line, and at most one
of each of the lines below. Any other line that isn't blank means that it isn't a progress file.

| Line | What it has |
|-|-|
| `plan` | The visits that you've planned. `2@15:30` is a visit to kiosk 2 at 15:30 |
| `last` | The order that you last played. With nothing after it, you played no visits |
| `best` | The order that earned your best score, in the same form |
| `hints` | How many hints you've asked for |
| `hinted` | Nothing more. You've seen hints that were then cleared, so it's too late to earn the mark |
| `unaided` | Nothing more. The day has that mark, if its best order reaches the target |

It has no scores, since the game plays each order again to find those. An order or a plan that the
runner couldn't walk on that day is dropped, and the next save leaves it out. When you quit, the
game prints each `plan`, `last`, `best` or `unaided` line that it dropped on standard error, in order
of day, so that you can mend it and put it back:

    cash-runner: dropped from day 1: best 1@10:00 2@15:15
    cash-runner: dropped from day 1: unaided

A day that you haven't looked at may have bad lines that aren't listed yet, and those stay in the
file. A game that's killed outright prints nothing, and a closed terminal can't show the list.
