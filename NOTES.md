# Notes

## Open questions about the spec
- The spec doesn't say who decides how much changes hands at a visit. Here the player chooses only
  where and when, and the runner evens out the kiosk's cash and credit as far as the bag allows.
- It limits the runner's cash, but says nothing of the runner's credit. Here that never runs out.
- It doesn't say that a target is the best possible. Here a target can be reached, and may be beaten.

## Rules that must always hold
1. No exchange, with a customer or with the runner, changes a kiosk's combined cash and credit.
2. A kiosk's cash and credit never go below zero.
3. The runner never carries more than the limit, and never makes or loses cash.
4. I can reach every target: the program has played an order that does, under the rules that I play by.
5. I never reach a target by doing nothing.
6. Every customer is shown once, served or turned away, and nobody is turned away whom the kiosk
   could have served.
7. The runner is never at a kiosk sooner than the road allows.
