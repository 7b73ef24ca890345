# Notes

## Open questions about the spec
- The spec doesn't say who decides how much changes hands at a visit. Here the player chooses only
  where and when, and the runner evens out the kiosk's cash and credit as far as the bag allows.
- It limits the runner's cash, but says nothing of the runner's credit. Here that never runs out.
- It doesn't say that a target is the best possible. Here a target can be reached, and may be
  beaten, as on about one Sunday in sixty from day 140 on. A full search would change those puzzles.
- It doesn't say that progress is kept. Here q quits at once, and nothing is saved.
- It doesn't say that a day must be watched. Here leaving a playback early still scores the order.

## Rules that must always hold
1. No exchange, with a customer or with the runner, changes a kiosk's combined cash and credit.
2. A kiosk's cash and credit never go below zero.
3. The runner never carries more than the limit, and never makes or loses cash.
4. I can reach every target: the program has played an order that does, under the rules that I play by.
5. I never reach a target by doing nothing.
6. Every customer is shown once, served or turned away, and nobody is turned away whom the kiosk
   could have served.
7. The runner is never at a kiosk sooner than the road allows.
8. I can enter every order that the runner could walk.
9. A day's best score and stars come from an order that I played on that day.
10. Every day's target comes from an order that carries cash from one kiosk to another.

## Other rules
- A day runs from 08:00 to 18:00. The runner starts at the bus stop with an empty bag, and may end
  anywhere with cash still in it.
- A visit takes half an hour, and comes just before that half hour's customer. The bus stop is half
  an hour from the market and from the farm, and kiosks in one place are no walk apart.
- A customer is served in full or turned away, and doesn't come back.
- Each puzzle limits the number of visits. Its target's order may use fewer.
- From Monday to Saturday, the target is to serve everyone. On Sunday it may leave out up to three.
- One star is for any gain over doing nothing, and two for two thirds of the target's gain. Hints
  cost no stars.
- An edit moves visits only as far as it must to make room: earlier for ←, and later for any other
  key. If that would push one out of the day, the edit is refused with a reason.
- While you plan, the timeline shows the day as it was last played, at first with no visits. So the
  amount beside a visit's @ or a hint's ? is from that run, and isn't a forecast.
- Esc counts however soon the next key follows it, so Alt with a letter acts as Esc and that letter.
- A day's number always gives the same puzzle. Every day is open from the start.
- Each day keeps its plan, hints and best score until you quit.
