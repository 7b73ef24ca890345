# Notes

## Open questions about the spec
- Should a HOME that doesn't begin with `/` be ignored? The ticket only names XDG_STATE_HOME, but such
  a HOME would also give each folder its own progress. So for now it's ignored too, and with no other
  folder the game says to use `--save` or `--no-save`.

## Rules that must always hold
1. No exchange, with a customer or with the runner, changes a kiosk's combined cash and credit.
2. A kiosk's cash and credit never go below zero.
3. The runner never carries more than the limit, and never makes or loses cash.
4. I can reach every target: the program has played an order that does, under the rules that I play by.
5. I never reach a target by doing nothing.
6. Every customer is shown once, served or turned away, and nobody is turned away whom the kiosk
   could have served.
7. The runner is never at a kiosk sooner than the road allows.
8. I can enter every order that the runner could walk.
9. A day's best score and stars come from an order that I played on that day.
10. Every day's target comes from an order that carries cash from one kiosk to another.
11. Starting again gives me every day's plan, hints, best score and mark as last saved. No crash,
    full disk or second game damages them.
12. Every score and star that I see is what an order really earns on that day, whatever the file says.
13. A day is marked unaided only if I reached its target before asking for any of its hints. A hint
    that was never saved doesn't count at a later start.
14. After r, the day has no plan, hints or last run on the screen, also once I've quit and started again.
15. r never costs me a best order, a score or a star, and touches no other day.
16. A game never overwrites progress that it hasn't read, and quitting leaves me a file or says why not.
17. Alt with a letter never changes my plan or my hints.
18. The game never drops a kept order or mark without telling me when I quit.

## Other rules
- The player chooses only where and when to visit. The runner decides the amounts, by evening out
  the kiosk's cash and credit as far as the bag allows.
- The runner's credit never runs out.
- A target may be beaten, as on about one Sunday in sixty from day 140 on.
- A playback that's left early is scored, whether by Esc, a change of day, w, q or a signal.
- A day runs from 08:00 to 18:00. The runner starts at the bus stop with an empty bag, and may end
  anywhere with cash still in it.
- A visit takes half an hour, and comes just before that half hour's customer. The bus stop is half
  an hour from the market and from the farm, and kiosks in one place are no walk apart.
- A customer is served in full or turned away, and doesn't come back.
- Each puzzle limits the number of visits. Its target's order may use fewer.
- From Monday to Saturday, the target is to serve everyone. On Sunday it may leave out up to three.
- One star is for any gain over doing nothing, and two for two thirds of the target's gain. Hints
  cost no stars.
- An edit moves visits only as far as it must to make room: earlier for ←, and later for any other
  key. If that would push one out of the day, the edit is refused with a reason.
- While you plan, the timeline shows the day as it was last played, or with no visits at first and
  after r. So the amount beside a visit's @ or a hint's ? is from that run, and isn't a forecast.
- Alt with any key acts as Esc alone, including the arrows, Delete and Ctrl-Z. But Ctrl-C always quits.
- A day's number always gives the same puzzle. Every day is open from the start.
- On a tie, the earlier order stays the best. With no score yet, b is refused with a reason.
- Later hints don't remove the unaided mark. In the week, it's shown in place of their number.
- r acts at once, without asking, and only while planning: not during a playback, even at closing,
  nor in the week or the help. It also clears the reason for a refused key. On a day with nothing to
  clear, it changes nothing.
- After r, hints start again from the first, and the week counts only those asked for since.
- A day whose hints were cleared by r can't earn "unaided", and the screen needn't say so.
- Looking at a week changes no progress. Its selection stops at Monday and Sunday, and at the first
  and last weeks.
- A change is in the file by the time the screen shows it. A playback is saved with its score as it
  starts, so even one that's killed outright counts.
- The game resumes on the open day's planning screen, with the last visit selected and the last run
  on the timeline. The help opens by itself only when there's no file yet.
- After a failed save, the next try is at the next change or on quitting. If that last try fails,
  the game says why. q then exits with 1, and Ctrl-C or a signal exits as it always does.
- A save makes the game's own folders again if they were deleted, but never a `--save` file's. A
  folder in the file's place counts as a missing file that can't be written.
- A save that failed may still have reached the file. Finding it there doesn't count as a change from
  outside the game.
- If a kept best order is dropped, or scores less than the order last played, that order becomes the
  best. Either way, the `best` line is listed as dropped. A kept mark is dropped unless the best order
  reaches the target. A kept number of hints that is more than the day has means all of them.
- A dropped line is listed even if no save has removed it from the file yet. An order with a visit
  that no day could have, such as one at 15:15, is dropped and listed whether or not I look at its day.
- A hint that was never saved, like any such change, is forgotten at the next start.
- With 2,000 days kept, starting and each key take under a second.
