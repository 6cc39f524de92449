# The Lightest Salesman

This is a puzzle game for the terminal. A balloon seller starts the morning so light that he drifts to the rooftops, and each sale costs him lift and earns him a coin to carry. In each of three towns, you look for a route that serves every child and ends at home, in as few leaps as you can.

## Build and run it

    stet build
    tmp/main

The game needs a window of at least 80 by 24, and waits while it's any smaller. It looks best with 24-bit color. With 16 colors each balloon has black behind it, but terminals differ in their shades, so no more is promised. Without color the balloons all look alike, so go by the lines below the picture.

To make your first sale, close the help with Space, press → twelve times, and leap with Space. When he has landed, press Enter. The line below the picture now begins:

    Lift 16 - body 15 - coins 1 = 0 hovers

From there he can glide across the street. Press h twice if you'd like to be told how.

## How to play
A yellow balloon lifts 1, a green 2, a blue 3 and a red 4. He weighs 15, and a coin weighs 1. With more lift than weight he rises, with exactly as much he hovers, and with less he sinks. The number above a child ☺ is the balloon that they want.

| Key | What it does |
|-|-|
| ← → | Turn, and walk |
| ↑ ↓ | Aim. ▼ shows where he'll land, and ! marks a leap that he won't make |
| Space | Leap |
| Enter | Sell to the child beside him |
| 1 to 4 | Pick a color |
| t, u | Tie one of that color to the railing ╓╥╖ beside him, or untie one |
| x | Let one of that color go |
| g | Go home at once, if he could walk there |
| h | Say whether the day can still be won. Press it again for the next move, whose walk ends at ◆ |
| b | Go back to when the day could be won |
| z, r, n | Undo, restart, or go to the next town, at any time |
| ? | Show the help |
| q | Quit. Nothing is saved, so in a day that you've begun it asks first |

Caps Lock doesn't matter. Every balloon stays in the picture, as ● if it's held, tied or sold, ○ if it was let go, and ʃ if it burst. Wind ‹ › pushes a big bunch hardest, and coins hold him against it. A thorn ✶ bursts his biggest balloon.

Par is the number of leaps in the best route. One leap can lose the day, and unless you ask, you're only warned when he's short of a color. Once you've pressed h or b in a day, its farewell ends "With help."

## What's proved
`stet prove` proves these for any town. The claims in the code have the fine print, and `stet prove --list-claims` lists them.

- **Your balloons are safe.** Within a day none appears, vanishes or changes color, and a tied one waits on its railing until he unties it. A child buys just one, of the color that they want, for one coin.
- **The sum decides.** In a leap he moves down only while he's heavier than his lift, and up only if he jumped or set off lighter than air.
- **He lands where the preview said.** A leap costs only the balloons that burst in its preview, and never goes through a wall. He always ends up on footing, inside the map.
- **The score is your leaps.** Each leap that's made adds one, and nothing else within a day changes it. The day is done exactly when he's home and everyone is served.
- **Undo gives back what you had,** with the score, his facing, his aim and the picked color. A restart gives the same town's morning.
- **g only saves a walk.** It works exactly when he's away from home and could walk there, and the reminder or a hinted walk offers it only where it would end the day.
- **Asking is harmless.** Neither h nor q's question changes the day or what undo takes back, and b takes back just as many moves as it counts.
- **Every balloon has a place in the picture.** Each gets a cell of its own that hides nobody, and the top line's words count them truly.

The proofs cover the calls that return, and don't show that nothing panics. After a panic the game drops the key that caused it, says so on the last row, and carries on. A panic as it starts ends it.

One rule is checked on every call. Before you're told that the day can be won, the route is played to its end under the game's own rules, and the game panics if it doesn't win.

## What's only tested
`stet test --scripts` tests these.

- **The towns are fair.** Each one is read correctly from its map, fits the picture and can be won in its par.
- **The hints are the best there are.** Following them gets him home in the leaps promised, no route is shorter, a day that's called lost can't be won, and b takes back no more than it must. In small towns the search is compared with a model that tries every key, and in the real ones a sample of its moves is compared with the rules.
- **A hint comes within two seconds.** The longest search takes about half a second and 60 MB.
- **Leaps have the right size.** The proofs give only bounds on how high and fast he goes, and nothing on the wind's strength.
- **The screen shows what was worked out.** That covers drawing him, the balloons and the other marks, the warning of bursts, the animations and the rest of the words.
- **The colors can be read.** With 16 colors or more, no mark has the color of its own background. With 24-bit color, the text below the picture has a contrast of at least 4.5 to 1 on a white terminal or a black one.
- **The keys do what the table says,** in capitals too, and one q never ends a day that you've begun and are playing.

## The code
The rules are in src/stock.stet (balloons and weight), src/town.stet (the map), src/flight.stet (leaps) and src/day.stet (actions).

Hints come from src/search.stet, with the help of terraces.stet, position.stet, landings.stet, bunch.stet and moves.stet. A change to the rules has to be made there too, and src/search.tests compares the two.

In the interface, src/app.stet holds the state and undo, view.stet has the keys and the screen's lines, and words.stet has what the game says. scene.stet and layout.stet decide where the marks go, painting.stet draws them in the styles of theme.stet, and animation.stet plays a leap back.

Claims are at the top of their functions. The longer ones use terms from flight_rules.stet and app_rules.stet, and the lemmas are in src/proofs/. A module's tests are beside it, those that press keys are in src/playing/ by subject, and test/ runs the built program.

To add a town, put its map in src/towns/, list it in src/rounds.stet, and give it a winning route in src/routes.tests. The game panics if a map is malformed, if its home is out of sight or if the picture has no free cell for a mark. A hint panics in a town with more than 4 railings, 32 children or 64 runs of level footing, and b does if even the morning can't be won. The tests meet none of those in the three towns.
