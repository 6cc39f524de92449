# Reviews

## 2027-01-07, at fbdb618
**No bug found.**

### What I tried
All of it was in the built program, on a terminal.

- The ticket's seven cases.
- About 245,000 keys of random play and hint-following in the three towns, against a second model of the rules that was written for this review and isn't committed. After each burst of keys I compared his place, the score, the balloons in the picture and the top line, the ▼ or the !, and "With help." The play had about 4,000 presses of g and 1,100 finished days, with undo across restarts and towns.
- The hints, against that model's search of every position in each town. It finds the same pars: 4, 9 and 17. All of about 10,000 verdicts agreed, each of 10,000 hinted moves kept to a best route, and each of 600 presses of b took back no more than it had to.
- Speed. The slowest answer took 0.35 s, and the longest search 57 MB. b took back 6,001 moves in 0.2 s. Neither 3,000 changes of town nor 300 presses of h or b in a row slowed it.
- Keys while the help is open, typing ahead, a paste, odd keys, and shrinking the window in the help and in mid-leap. Also Ctrl-C, SIGTERM, SIGHUP, a closed terminal and no terminal.

### For the owner to decide
1. **g is refused where he couldn't walk home,** which the ticket doesn't say. Follow the hints in the bell tower to the last sale: g says "He can't walk home from here. He'd have to leap.", four leaps from the end, and the reminder doesn't offer it. NOTES.md asks about both. Allowing it would make the pars and hints wrong.
2. **A railing hides the offer of g.** That route's 17th leap lands beside the railing on home's balcony. Everyone is served and g works there, but the remark is "A railing. Pick a color with 1 to 4, and t ties it here." So the offer comes only once he steps away, and not "as soon as he can walk home", as NOTES.md has it.
3. **r clears "With help."** In Market Street, h h r and then case 1's keys and g end with a plain "That's par!" So a player can learn a whole route from the hints and replay it as unhelped. NOTES.md means it to work this way.
4. **q quits at once, and nothing is saved.** It's the one slip that z can't take back, and it's next to 1 and 2, which pick a color.

## 2027-01-07, at 0efb07e
**No bug found.** The last review checked the rules and the hints after bursts of keys. This one looked at what's on the screen between keys, and at the terminal.

### What I tried
- Random play and hint-following in the three towns, letting every animation run: about 1,100 presses of Space, 25,000 pictures and 67 finished days. Every picture had all seven balloons in their colors, a sum that agreed with his hand and his coins, and no seller in a wall. Each leap ended on its ▼, and the longest played for 5.5 s.
- Terminals with 24-bit color, 256 colors, 16 and none, and windows from 1 by 1 to 2,000 by 1,000, or with no size at all.
- In tmux: Ctrl-Z in mid-leap and then fg, a resize while it's suspended, Ctrl-L and Ctrl-S. The day carried on, and the terminal's modes were put back each time.
- Opening the help in mid-leap, keys typed before the game has started, the keypad's Enter, the other form of the arrows, an arrow that arrives in two parts, bad UTF-8, and a terminal's own replies, which contain letters such as r, g and b. No reply was taken for a command.
- Unknown arguments, and a pipe on either side. Each is refused with a message.
- A long sitting. It uses no CPU while idle, and 15 of the longest searches left it at 12 MB. After 20,000 leaps, z took 4 ms.

### For the owner to decide
1. **The hints don't offer g.** After case 1's keys, h h says "Walk 73 left.", which is the very walk that the ticket calls dull. The move stays as he walks and takes the reminder's place, so a player who only follows hints isn't told of g. The ticket asks for it only in the reminder, the help and the README.
2. **Some balloons have little contrast.** The "In hand" line is drawn on the terminal's own background, so on a white one its yellow and green are pale on white. With 16 colors, the red balloons in the Windy Quays' morning are bright red on red, and the yellow in Market Street's is bright yellow on yellow. I read those from the color codes. README.md promises only that a mark differs from its background.
3. **With Caps Lock on, the letter keys do nothing, and nothing says why.** That includes Q. The arrows, Space and the digits still work, so the game looks half broken.
4. **README.md is wrong that the game "doesn't carry on" after a panic.** I met no panic in the committed program. With one planted in the hints' search, in a scratch clone, the key was dropped and the last row said "A bug stopped the last change. Details are shown when you quit." Play went on, and q exited with 0. No false hint was shown, so only the sentence needs mending.
