# Notes

## Open questions
None.

## Rules that must always hold
1. **No balloon vanishes.** Each one is in my hand, tied to a railing, sold to a child or lost where I can see it, and no new one appears.
2. **The sum decides.** I rise if my lift is more than my weight, hover if they're exactly equal, and sink if it's less.
3. **I land where I was shown.** A leap ends on the marked place, costs only the balloons that I was warned of, and never takes me through a wall.
4. **A sale is fair.** A child buys one balloon, of the color that they want. I lose its lift and gain one coin.
5. **What I tie up waits for me.** It stays on that railing until I come back for it.
6. **The day ends at home, with everyone served,** and every town has a route that does it.
7. **Wherever he stands, I can see him,** head and feet, and I can see where his leap will land before I make it.
8. **I can count every balloon in the picture** when nothing is moving, and they agree with the top line. Each has a mark of its own, in its own color, and none covers the seller, the ▼, the !, the ◆, a child or a waiting child's number.
9. **The score is my leaps.** Each leap that I make adds one, even if it ends where it began, and nothing else does.
10. **Undo gives me back what I had,** score and all, and a restart gives me the same town's morning.
11. **A hint is true.** Following the hints gets me home in exactly the leaps promised, no route takes fewer, and I'm told that the day is lost only when no route wins it.
12. **Pressing h costs me only the words "With help."** It doesn't change my day, score, facing, aim or color, or what undo takes back.
13. **g costs me no leap,** and moves no balloon out of my hand or off a railing.
14. **One z after g has taken me home gives me back just what I had,** where I had it.
15. **One q never ends a day that I've begun,** while I'm playing it. If I play on, my day, score, facing, aim and color, and what undo takes back, are as they were.
16. **A capital does exactly what its small letter does,** in the help and in a small window too.
17. **The remark offers g only where pressing it would end the day.**

## Other rules
- A leap that would end in the open sky, in water or stuck in the air is refused, so he can't fall or be hurt.
- A step or a leap that would leave his head above the picture is refused, with the reason. So he can stand on the bell tower's shoulders, but no higher. In mid-leap he may pass above the picture.
- The warning ! is drawn where a refused leap would end, or in the nearest free cell if that's above the picture or would hide someone.
- A leap ends at the first footing that his feet reach, even on the way up. Balconies, bridges and roofs can be passed through from below, and dropped through from above. Stone can't, and he slides along it. A drop through a deck that lies on a stone pier is refused, since there's stone in the way.
- A thorn catches him in its own column, anywhere from his feet to the cell above his head. If two are in reach at once, only the upper one does. It bursts one balloon at most in a leap, and none if he set off touching it.
- He can walk whatever his buoyancy is, but never off an edge. He can go down a step only while he sinks. If the next column has footing both a step up and a step down, he goes up.
- g takes him home at once if steps alone would get him there as he's loaded now, even if he'd have to turn back on the way. His facing, aim and color stay as they were, and it isn't help. Once the day is done it does nothing.
- A refused g says why: he's home already, he's too light for steps down on the way, or there's no way to walk.
- Once everyone is served and g would work, the reminder "Everyone has a balloon. Press g to take him home." takes the place of a railing's words, whether or not anything is tied there. Where g would be refused, a railing keeps its words, and elsewhere the reminder is "Everyone has a balloon. Now get him home to ⌂."
- He can reach a child or a railing from its own cell, or from the next one on either side.
- A railing holds any number of balloons. He needn't collect them, or sell any spares, to finish.
- A balloon that's let go hangs at the top of the sky (○), and a burst one leaves a rag under its thorn (ʃ).
- A balloon whose usual cell is taken or off the screen is drawn in the free cell nearest to its bunch's knot, or to that usual cell if it has no bunch. That can be in front of scenery. When two share a usual cell, a sold one comes first, then a held, a tied and a lost one.
- While he's above the picture in mid-leap, his balloons follow him along its top edge.
- He's told when he has lost a balloon that a child needs. He's never warned of a lost day in any other way, unless he asks.
- Undo has no limit. It takes back a run of steps at once, and also takes back a restart or a change of town. Going home by g is a move of its own, which joins no run of steps. Turning, aiming and picking a color aren't undone by themselves, and nor is a restart of a day that's still as it began.
- Any town can be chosen at any time, and nothing is saved between runs.
- q first asks "Press q again to quit. Nothing is saved.", which cuts an animation short. Any other key that the game uses withdraws the question and does its usual job, and the rest leave it standing. q quits at once when the day is done, when there's nothing to undo, in the help and in a window that's too small. Ctrl-C never asks.
- A command that's given during a leap skips the rest of its animation, and acts where he lands.
- In a window under 80 by 24 the game waits, since a landing place could be off the screen.
- Colored text below the picture has a dark background of its own, so it reads the same on a white terminal as on a black one.
- Balloons aren't drawn as numbers, which would look like the children's. Without color, players go by the lines below the picture, and the help says so.
- h gives a verdict: the fewest leaps that finish the day from here, and those plus the score, or else that it can't be won. It lasts until the next command, or q.
- h on a winning verdict gives the next move of a best route, which has the fewest leaps, and of those the fewest ties, unties and lettings go. A move is a walk in one direction, an action, or both. The walk's count leaves out the key that only turns him. When everyone is served and g would work, a walk ends ", or press g."
- The move stays while he walks, turns, aims and picks, and its walk is counted afresh to the same cell. It goes when it's carried out or one walk no longer gets him there, and on any leap, balloon's move, trip home by g, undo, restart or change of town.
- A refusal covers the move until the next command, which may be h. So do q's question, "There's nothing to undo." and b's verdict in a day that can be won. The ◆ stays meanwhile.
- While there's walking left, ◆ marks the walk's end, unless it would cover him, a child, a waiting child's number, the ▼ or the !. Balloons make room for it.
- In a lost day, b undoes just enough moves to reach a day that can be won, says how many, and gives the verdict. Otherwise it only gives the verdict.
- Once h or b has been pressed in a day, its farewell ends "With help.", whatever is undone within that day. A restart or a new town begins without it, and undoing back into an earlier day finds it helped or not as it was left. That goes for a restart of a day that's as it began too, though undo doesn't stop at such a restart.
- h and b act where he lands if they're pressed in a leap, and do nothing once the day is done. Each answers within two seconds.
