# Notes

## Rules that must always hold
1. No exchange, with a customer or with the runner, changes a kiosk's combined cash and credit, and
   neither ever goes below zero.
2. The runner never carries more than the limit, and never makes or loses cash.
3. The runner is never at a kiosk sooner than the road allows.
4. Every customer is shown once, served or turned away, and nobody is turned away whom the kiosk
   could have served.
5. I can reach every target, and never by doing nothing. It comes from an order that carries cash
   from one kiosk to another, which the program has played under the rules that I play by.
6. I can enter every order that the runner could walk.
7. Every score and star that I see is what an order really earns on that day, whatever the file
   says. A day's best comes from an order that I played on that day.
8. A day is marked unaided only if I reached its target before asking for any of its hints. A hint
   that was never saved, like any such change, is forgotten at the next start.
9. After r, the day has no plan, hints or last run on the screen, also once I've quit and started
   again. r never costs me a best order, a score or a star, and touches no other day.
10. Alt with a letter never changes my plan or my hints.
11. Starting again gives me every day's plan, hints, best score and mark as last saved. No crash,
    full disk or second game damages them.
12. A game never overwrites progress that it hasn't read, and quitting leaves me a file or says why not.
13. The game never drops a kept order or mark without telling me when I quit.

## Other rules
These are the ones that neither SPEC.md nor README.md gives.

### A day
- A day runs from 08:00 to 18:00. The runner starts at the bus stop with an empty bag, and may end
  anywhere with cash still in it. The runner's credit never runs out.
- A visit takes half an hour, and comes just before that half hour's customer. The bus stop is half
  an hour from the market and from the farm, and kiosks in one place are no walk apart.
- A customer is served in full or turned away, and doesn't come back.
- The target's order may use fewer visits than the day allows.
- A target can be beaten on about one Sunday in sixty from day 140 on.
- One star is for any gain over doing nothing, and two for two thirds of the target's gain.
- Every day is open from the start.

### The screens
- To make room for an edit, ← moves other visits earlier, and any other key moves them later. A
  refused key's reason is shown.
- While you plan, the timeline shows the day as it was last played, or with no visits at first and
  after r. So the amount beside a visit's @ or a hint's ? is from that run, and isn't a forecast.
- r acts at once, without asking. It does nothing at the end of a playback, until you leave that.
- The screen needn't say that hints which r cleared have ruled out the mark.
- The week shows a day's mark, or else the number of hints asked for since its last r. Its selection
  stops at Monday and Sunday, and at the first and last weeks.
- Alt with any key acts as Esc alone, including Delete and Ctrl-Z. But Ctrl-C always quits.

### Saving and resuming
- A playback is saved with its score as it starts. So it counts however it's left: by Esc, a change
  of day, w, q or a signal, even one that kills the game outright.
- The game resumes on the open day's planning screen, with the last visit selected and the last run
  on the timeline. The help opens by itself only when there's no file yet.
- Ctrl-C and signals retry a failed save as q does, and say why if it fails again. Their exit codes
  are the same either way.
- A folder in the file's place counts as a missing file that can't be written.
- A save that failed may still have reached the file. Finding it there doesn't count as a change from
  outside the game.
- If a kept best order is dropped, or scores less than the order last played, that order becomes the
  best. Either way, the `best` line is listed as dropped.
- A kept number of hints that is more than the day has means all of them.
- A dropped line is listed even if no save has removed it from the file yet. An order with a visit
  that no day could have, such as one at 15:15, is dropped and listed whether or not I look at its day.
