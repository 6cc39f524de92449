# Notes

## Rules that must always hold
1. **No balloon vanishes.** Each one is in my hand, tied to a railing, sold to a child or lost where I can see it, and no new one appears.
2. **The sum decides.** I rise if my lift is more than my weight, hover if they're exactly equal, and sink if it's less.
3. **I land where I was shown.** A leap ends on the marked place, costs only the balloons that I was warned of, and never takes me through a wall.
4. **A sale is fair.** A child buys one balloon, of the color that they want. I lose its lift and gain one coin.
5. **What I tie up waits for me.** It stays on that railing until I come back for it.
6. **The day ends at home, with everyone served,** and every town has a route that does it.
7. **Wherever he stands, I can see him,** head and feet, and I can see where his leap will land before I make it.
8. **I can count every balloon in the picture** when nothing is moving, and they agree with the top line. Each has a mark of its own, in its own color, and none covers the seller, the ▼, the !, the ◆, a child or a waiting child's number.
9. **The score is my leaps.** Each leap that I make adds one, even if it ends where it began, and nothing else does.
10. **Undo gives me back what I had,** score and all, and a restart gives me the same town's morning.
11. **A hint is true.** Following the hints gets me home in exactly the leaps promised, no route takes fewer, and I'm told that the day is lost only when no route wins it.
12. **Pressing h costs me only the words "With help."** It doesn't change my day, score, facing, aim or color, or what undo takes back.
13. **g only saves me a walk.** It costs no leap, and moves no balloon out of my hand or off a railing. One z afterward gives me back just what I had, where I had it. The remark offers g only where pressing it would end the day.
14. **One q never ends a day that I've begun,** while I'm playing it. If I play on, my day, score, facing, aim and color, and what undo takes back, are as they were.
15. **A capital does exactly what its small letter does,** in the help and in a small window too.

## Other rules

### Walking and leaping
- He can walk whatever his buoyancy is, but never off an edge. He can go down a step only while he sinks. If the next column has footing both a step up and a step down, he goes up.
- A leap ends at the first footing that his feet reach, even on the way up. Balconies, bridges and roofs can be passed through from below, and dropped through from above. Stone can't, and he slides along it.
- A leap is refused, with the reason, if it would end in the open sky, in water or stuck in the air, or drop through a deck onto its stone pier. So is a step or a leap that would leave his head above the picture, though he may pass above it in mid-leap.
- A thorn catches him in its own column, anywhere from his feet to the cell above his head. If two are in reach at once, only the upper one does. It bursts one balloon at most in a leap, and none if he set off touching it.
- A command, h or b that's given during a leap skips the rest of its animation, and acts where he lands.
- He can reach a child or a railing from its own cell, or from the next one on either side.
- A railing holds any number of balloons. He needn't collect them, or sell any spares, to finish.

### Keys
- **g** works if steps alone would get him home as he's loaded now, even if he'd have to turn back on the way. It keeps his facing, aim and color, and isn't a hint. A refusal says why: he's home already, he's too light for steps down on the way, or there's no way to walk. Where g would end the day, the remark offers it in place of a railing's words, and a hinted walk ends ", or press g."
- **z** has no limit. It takes back a run of steps at once, and also takes back a restart or a change of town. A trip home by g joins no run of steps. Turning, aiming and picking a color aren't undone by themselves, and nor is a restart of a day that's still as it began.
- **q** asks first, which cuts an animation short. Any other key that the game uses withdraws the question and does its usual job, and the rest leave it standing. q quits at once when the day is done, when there's nothing to undo, in the help and in a window that's too small. Ctrl-C never asks.
- Once the day is done, only z, r, n, ? and q do anything.

### Hints
- **A verdict** gives the fewest leaps that finish the day from here, and those plus the score, or else says that it can't be won. It lasts until the next command, or q.
- **The hinted move** is the next of a best route, which has the fewest leaps, and of those the fewest ties, unties and lettings go. It's a walk in one direction, an action, or both, and the walk's count leaves out the key that only turns him. It stays while he walks, turns, aims and picks, and its walk is counted afresh to the same cell. It goes when it's carried out or one walk no longer gets him there, and on any leap, balloon's move, trip home by g, undo, restart or change of town. A refusal, q's question, "There's nothing to undo." or b's verdict only covers it, until the next command or h. Its ◆ stays meanwhile, but is left out where it would cover him, a child, a waiting child's number, the ▼ or the !.
- **b** in a lost day undoes no more moves than it must, says how many, and gives the verdict. In any other day it only gives the verdict.
- **"With help."** belongs to the day in which h or b was pressed, whatever is undone within that day. A restart or a new town begins without it, and undoing back into an earlier day finds it as it was left. That goes for a restart of a day that's as it began too.

### The screen
- When he has nothing else to be told, the remark is the first of these that applies: the offer of g, a shortage of a color, the child beside him, the railing beside him, and that everyone is served and he should get home.
- The ! is drawn where a refused leap would end, or in the nearest free cell if that's above the picture or would hide someone.
- A balloon that's let go hangs at the top of the sky, and a burst one leaves a rag under its thorn. While he's above the picture in mid-leap, his balloons follow him along its top edge.
- A balloon whose usual cell is taken or off the screen is drawn in the free cell nearest to its bunch's knot, or to that usual cell if it has no bunch. That can be in front of scenery. When two share a usual cell, a sold one comes first, then a held, a tied and a lost one.
- Colored text below the picture has a dark background of its own, so it reads the same on a white terminal as on a black one.
