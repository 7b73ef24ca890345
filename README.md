# The Cash Runner
A puzzle for the terminal. Mobile money kiosks need both cash and credit, and one shop's morning
surplus is just what another will need by afternoon. Arrange the runner's visits, and then watch
the day play out, customer by customer.

    stet build
    tmp/main            # starts on day 1
    tmp/main --day 6    # a market day

It needs 80 columns and 24 rows. The puzzles grow from Monday to Sunday, and each week has new ones.

## Playing
A customer marked + deposits cash, and one marked - withdraws it. Below them is the kiosk's cash,
or a × where someone was turned away. At a visit, marked @, the runner evens out the kiosk's cash
and credit, as far as the bag allows. Serve as many customers as the target to earn three stars.

| Key | While planning |
|-|-|
| 1 to 4 | Add a visit to that kiosk, after the selected one |
| ← → | Make the selected visit earlier or later |
| ↑ ↓ | Move it to another kiosk |
| < > | Swap it with the visit before or after |
| Tab, Shift-Tab | Select another visit |
| x, c | Remove the visit, or clear them all |
| h | Reveal one more visit of the target's order |
| Enter | Play the day |

While the day plays, Space pauses, ← and → step, Enter skips to closing and Esc goes back to the
plan. On either screen, n and p change the day, ? explains the game and q quits.

To solve day 1, collect from Amina at 10:00 and deliver to Baraka at 15:00.

## What's proved
- No exchange changes a kiosk's combined cash and credit, and neither goes below zero. That holds
  after every event of every day.
- The runner never carries more than the limit. At a visit, the bag gains or loses just the cash
  that the kiosk loses or gains, and the kiosk is never left with less of what it was short of.
- In a day's events, each customer is served or turned away exactly once, and is turned away only
  if the kiosk has too little.
- Every puzzle's target is the score of an order that was played by the same code that plays yours.
  It's higher than the score for doing nothing. Three stars go to exactly the scores that reach it.
- Your order and the target's both keep to the day's number of visits, and leave time for each walk.

## What's only tested
- That every planned visit takes place, in order of time, and that the score counts those served.
  Whole days are compared with a plain model on generated towns.
- That each edit does what its key says, and that the target's order can be typed in, which is
  tried for days 1 to 7.
- That inventing a day's puzzle comes to an end. A target needn't be the best possible score.
- All that's drawn, the playback, and starting and quitting.
