# Notes

## Open questions
None.

## Rules that must always hold
1. **No balloon vanishes.** Each one is in my hand, tied to a railing, sold to a child or lost where I can see it, and no new one appears.
2. **The sum decides.** I rise if my lift is more than my weight, hover if they're exactly equal, and sink if it's less.
3. **I land where I was shown.** A leap ends on the marked place, costs only the balloons that I was warned of, and never takes me through a wall.
4. **A sale is fair.** A child buys one balloon, of the color that they want. I lose its lift and gain one coin.
5. **What I tie up waits for me.** It stays on that railing until I come back for it.
6. **The day ends at home, with everyone served,** and every town has a route that does it.
