# Reviews

## 2027-01-07, at fbdb618
**No bug found.**

### What I tried
All of it was in the built program, on a terminal.

- The ticket's seven cases.
- About 245,000 keys of random play and hint-following in the three towns, against a second model of the rules that was written for this review and isn't committed. After each burst of keys I compared his place, the score, the balloons in the picture and the top line, the ▼ or the !, and "With help." The play had about 4,000 presses of g and 1,100 finished days, with undo across restarts and towns.
- The hints, against that model's search of every position in each town. It finds the same pars: 4, 9 and 17. All of about 10,000 verdicts agreed, each of 10,000 hinted moves kept to a best route, and each of 600 presses of b took back no more than it had to.
- Speed. The slowest answer took 0.35 s, and the longest search 57 MB. b took back 6,001 moves in 0.2 s. Neither 3,000 changes of town nor 300 presses of h or b in a row slowed it.
- Keys while the help is open, typing ahead, a paste, odd keys, and shrinking the window in the help and in mid-leap. Also Ctrl-C, SIGTERM, SIGHUP, a closed terminal and no terminal.

### For the owner to decide
1. **g is refused where he couldn't walk home,** which the ticket doesn't say. Follow the hints in the bell tower to the last sale: g says "He can't walk home from here. He'd have to leap.", four leaps from the end, and the reminder doesn't offer it. NOTES.md asks about both. Allowing it would make the pars and hints wrong.
2. **A railing hides the offer of g.** That route's 17th leap lands beside the railing on home's balcony. Everyone is served and g works there, but the remark is "A railing. Pick a color with 1 to 4, and t ties it here." So the offer comes only once he steps away, and not "as soon as he can walk home", as NOTES.md has it.
3. **r clears "With help."** In Market Street, h h r and then case 1's keys and g end with a plain "That's par!" So a player can learn a whole route from the hints and replay it as unhelped. NOTES.md means it to work this way.
4. **q quits at once, and nothing is saved.** It's the one slip that z can't take back, and it's next to 1 and 2, which pick a color.
