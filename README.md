# The Lightest Salesman

A puzzle for the terminal. A balloon seller starts the morning so light that he drifts to the rooftops. Each sale costs him lift and earns him a coin to carry. Find a route that serves every child and ends at home, in each of three towns.

    stet build
    tmp/main

It needs a window of at least 80 by 24, and looks best with 24-bit color. With 16 colors, each balloon has black behind it, so none is drawn on the bright or plain shade of its own color. That's all that's promised of them, since terminals differ in their shades. Without color the balloons in the picture all look alike, so go by the lines below it.

## How to play
A yellow balloon lifts 1, a green 2, a blue 3 and a red 4. He weighs 15, and a coin weighs 1. With more lift than weight he rises, with exactly as much he hovers, and with less he sinks. The number above a child ☺ is the balloon that they want.

Every balloon is always in the picture: ● if it's held, tied or sold, ○ if it was let go, and ʃ if it burst. A leap that has no landing place, or would leave him out of the picture, is marked with ! and isn't made.

| Key | What it does |
|-|-|
| ← → | Turn, and walk |
| g | Go home at once, if he could walk there. It costs no leap |
| ↑ ↓ | Aim. Dots show the path of the leap, and ▼ shows where he'll land |
| Space | Leap |
| Enter | Sell to the child beside him |
| 1 to 4 | Pick a color |
| t, u | Tie one of that color to the railing ╓╥╖ beside him, or untie one |
| x | Let one of that color go |
| h | Say whether the day can still be won, and in how many leaps. Press it again for the next move |
| b | Go back to when the day could be won |
| z, r, n | Undo, restart, or go to the next town |
| ? | Help |
| q | Quit. Nothing is saved, so in a day that you've begun it asks you to press it again |

A capital does the same as its small letter, so Caps Lock doesn't matter.

Wind ‹ › pushes a big bunch hardest, and coins hold him against it. A thorn ✶ bursts his biggest balloon. Par is the number of leaps in the best route.

One leap can lose the day, and he isn't warned unless he's short of a color. A hint's move stays on show as he walks, and ◆ marks where the walk ends. Once you've pressed h or b in a day, its farewell ends "With help."

For a first sale, close the help with Space, press → twelve times, and then Space and Enter. That leaves him hovering, so aim a glide across the street.

## What's proved
These hold for every action within a day, in any town. Undo, restart and a change of town replace the whole day, and have their own rules below.

- No balloon appears, vanishes or changes color, and one that's sold or lost never comes back.
- A leap is made exactly when its preview has a landing place. It ends there, and costs him only the balloons that burst in the preview. He always ends up on stone, a ledge or a roof, and never in a wall or in water.
- A refused leap really would end as its preview says: on footing that's out of sight, rising through the open sky, in water, on stone where he can't stand, or in the air with no stone underfoot.
- A step takes him one column to the side asked, and at most one stair up or down. It's made exactly when there's footing there, unless that's out of the picture, or is down a stair while he doesn't sink.
- He can go home at once exactly when he isn't there and some run of steps, to either side, would get him there with the load that he has. It moves no balloon and costs no leap.
- Any stone, ledge or roof is footing, if he fits on it and his feet aren't in a ledge, a roof, water or a thorn.
- Wherever he walks or lands, his head and feet are inside the town's map.
- The sum that decides whether he floats is 1, 2, 3 or 4 for each balloon in his hand, by its color, less 15 for himself and 1 for each balloon that he has sold.
- A leap goes one cell at a time, and never into a wall. He moves down only while his weight is more than his lift. He moves up only if he jumped or set off lighter than air.
- In a leap he keeps rising while he's lighter than air, and keeps sinking while he's heavier, unless stone is in the way. That's at least a row for every 24 ticks, after the first 40, where a tick is the time that he takes to cross a cell at top speed. If he jumped or set off lighter than air, his fall may lag by up to 8 rows.
- He goes sideways only the way that he leapt, or with the wind.
- If he just drops in still air, his first move is up if he's light and down if he's heavy, and he stays put if he hovers or stone is in the way.
- A leap never goes on past the first footing or water that he meets.
- Unless he sets off lighter than air, he gets at most 6 rows higher. If a thorn takes his spare lift on the way, he coasts up at most 9 more.
- In a leap he loses a balloon exactly when he first touches a thorn and has one in hand, and it's his biggest. So each burst balloon is on a thorn that he passed, and no thorn takes two in one leap.
- A child buys one balloon at most, of the color that they want, from beside them. The sale adds one coin and takes away that balloon's lift.
- A tied balloon stays on its railing until he unties it from beside it.
- He can let a balloon go exactly when he holds that color. Selling, tying, untying and letting go each move one balloon, and leave him where he is.
- He's found to be short of a color exactly when he has fewer of it, held or tied, than the waiting children want.
- The score starts at 0, and goes up by one for each leap that's made. Nothing else in a day changes it.
- The day is done exactly when he's home and every child has a balloon.

These hold for every command, which means any key in the table but h, b, ? and q.

- Undo brings back the town, the day and its score, his facing, his aim and the picked color, as they were before the last change. No earlier change is forgotten, even by a restart.
- A run of steps is undone as one change. A leap, a balloon's move and a trip home by g are each a change of their own. It's only tested that a run carries on when he stops to turn, aim or pick, and that it ends when b takes something back.
- Restart gives the same town's morning, and the next town begins with its own.
- Apart from undo, restart and a change of town, only a leap that's made changes the score. He moves only by a step to the side asked, by g, or by a leap to where the preview for his facing and aim said.
- Pressing g leaves him at home if he could walk there, and otherwise where he was. It keeps his facing, his aim and the picked color, and doesn't count as help.
- Until the day is done, selling moves a balloon of the color that the child beside him wants, and tying, untying and letting go move one of the picked color, whenever that's possible. Walking, going home, aiming and picking never move a balloon.

These hold for hints.

- Pressing h changes only the remark, the hinted move and whether today counts as helped, and cuts an animation short. The day, the score, his facing, his aim, the picked color and what undo takes back all stay as they were.
- Pressing b takes back exactly as many changes as it counts, brings back what undo would, and forgets no others. That it takes back no more than it must is only tested.
- Until the day is done, h and b mark it as helped, and no earlier day. After that they only cut an animation short.
- Undoing a move doesn't clear the help that was asked for after it. A restart or a new town begins without help, and undoing it gives back the earlier day's.
- Only h and b say whether the day can be won. Until the day is done, their answer is gone after the next command.
- A hinted move stays while he aims or picks, or is refused a leap, a balloon's move or a trip home. It goes when any command but a step changes the day. After a step it should stay just while one walk still gets him to it and there's something left to do, but working that out is only tested.

These hold for q and for the offer of g.

- In play, q quits exactly when its question is on show, the day is done or there's nothing to undo. Otherwise it only asks, and cuts an animation short. The day, the score, his facing, his aim, the picked color, the hinted move and what undo takes back all stay as they were.
- Until the day is done, any command, h, b or ? withdraws the question.
- The remark is "Everyone has a balloon. Press g to take him home.", or a walk that ends "or press g.", only where g would end the day. Where it would, the remark is one of those two, unless the line has the day's opening advice, an answer to the last key or a hinted action.

These hold for the layout of every picture. Drawing the marks and the top line on the screen is only tested.

- When nothing is moving, the picture is laid out from the day's own town, spot and balloons, and until the day is done, its preview. The top line's held, tied, sold and lost are true counts of the balloons.
- There's exactly one mark for each balloon, in a cell of its own inside the map. When nothing is moving, it has the right shape.
- No balloon is placed on his head or feet, a child, a waiting child's number, the ▼, the ! or the ◆.
- The ◆ is placed on the end of the hinted walk, exactly when that covers neither him, a child, a waiting child's number, the ▼ nor the !.
- The ▼ is placed where the leap lands, even on a child. It isn't drawn if he'd land where he stands.
- The ! is placed inside the map, and off him, the children and their numbers.

## What's checked as it runs
The proofs cover the calls that return, and don't show that nothing panics. After a panic the game drops the key that caused it, says so on the last row, and carries on as it was before that key. A panic as it starts ends it. It panics if a town's map is malformed or its home is out of sight, or if the picture has no free cell left for a mark. The tests meet none of those in the three towns.

Before he's told that the day can be won, the route is played to its end under the game's own rules. So there's a route that finishes with just the score that he's promised. The game panics if that check fails, if b finds that even the morning can't be won, or if a hint is asked for in a town with more than 4 railings, 32 children or 64 runs of level footing.

## What's only tested
- That each town can be won in its par, by playing it with keys. The hints' search finds no shorter route.
- That a hint's route is a best one, and that a day that's called lost can't be won. In small towns, drawn by hand and at random, the search agrees with a plain model that tries every key. In the three real ones, tests check its landings for every load, and its moves on a sample of days, against the rules.
- That g never makes a day cheaper than the hints say, or wins one that they call lost.
- That a hinted move is just a walk wherever g would end the day, and that no other hint names g.
- That one key never ends a day that's begun, since there's always something to undo in it, and that q quits at once in the help and in a small window.
- That a capital does what its small letter does.
- That following the hints gets him home in the leaps promised, that a move on show still begins a best route, and the words of each answer.
- That an answer comes within two seconds. The longest search, from the bell tower's morning, takes about half a second and 60 MB.
- Exactly how high, far and fast he goes within those limits, which aims are jumps, the wind's strength, and the words for a refusal.
- That a seller who sinks is never stuck in the air, from any standing place in the three towns.
- Each town's morning, and the order of the towns. That includes reading the maps.
- That the screen warns of just the balloons that a leap bursts.
- That each town's map fits the picture, that the balloons look like their colors, and that the screen tells him when he's short of a color.
- That no mark has the color of its own background, on a terminal with 16 colors or more, and that with 16 no balloon is on a shade of its own color.
- That with 24-bit color, the colored text below the picture has a contrast of at least 4.5 to 1, and the same on a white terminal as on a black one.
- The screen, the animations and the keys. From every standing place in the three towns, tests look for his head and feet, the ▼ or the !, the children, and each balloon in its color and close to whoever has it. They try a sample of the places that the balloons could be in.

## The code
The rules are in src/stock.stet (balloons and weight), src/town.stet (the map), src/flight.stet (leaps, with the terms of their claims in src/flight_rules.stet and their proof in src/proofs/) and src/day.stet (actions, with the proof of the walk home in src/proofs/). src/rounds.stet lists the towns, whose maps are in src/towns/. A new town also needs a winning route in src/routes.tests. Hints come from src/search.stet, which works on the runs of level footing in src/terraces.stet, the tallies in src/position.stet and the remembered leaps in src/landings.stet, and answers with the moves of src/moves.stet. A change to the rules has to be made there too, and src/search.tests compares the two. The rest is the interface, where src/scene.stet paints the picture and src/layout.stet keeps its marks apart.
