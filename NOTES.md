# Notes

## Open question
- How long may a signal wait for a stuck terminal or disk? If the screen hasn't been left 10 seconds after one, the program is ended outright, with no last try, which is the one exception to rule 12. That takes a terminal that has stopped taking output, or a disk that takes several seconds for each sync. With no limit the rule would always hold, but SIGTERM could never end a game on a stuck terminal.

## Rules that must always hold
1. No keeper ever peeks. His dive is the same wherever I aim and however I spin the ball.
2. The keeper dives for the ending that has most often followed something he can see me doing now, and the counts that he quotes are true of his memory, scouted shots included. If all the sure cues agree on an ending, he dives for it.
3. A fourth step always cancels my shot, and costs me exactly one attempt. A stutter counts as a step.
4. Landing with the ball always cancels my shot, and costs me exactly one attempt. A shot that I release in the air is never cancelled.
5. A game is twenty attempts, and nothing that I press later changes an earlier one.
6. The final report accounts for each attempt once: as a goal, or under the thing that gave it away. A shot under a habit has a star exactly when it didn't end where that habit says.
7. Only a finished game changes my record, and no saved best ever falls, even with two windows open or if the program is killed while saving.
8. The Rookie is always open. The Cat and the Professor are each open exactly when my best against the keeper before is 14 or more.
9. A file that can't be read as a record is never overwritten.
10. The zone that the keeper dives for, and what he remembers of a shot, are the same with a stutter as without it.
11. A stutter never adds time in the air, and never mends a step that was marked early or late.
12. When I quit, each game that I finished is in my record, or I'm told that it couldn't be saved. The last try is a save like any other, so rules 7 and 9 hold for it.
13. A Space that comes too soon never skips a result, even the twentieth.

## Other rules
- The beat is 500 ms after the previous step or stutter. A step or jump within 70 ms of it adds 450 ms in the air, and one within 160 ms adds 250 ms. A jump lasts 900 ms with none of those, and 2,250 ms at best.
- A jump may follow one or two steps, as well as three.
- A stutter earns no lift, but the step or jump after it earns its own as usual. So a jump after a stutter lasts 1,800 ms at best.
- A second ↓ on the ground isn't a step. It neither restarts the beat nor is a foul.
- From the third step, counting a stutter, until the jump, the foot of the screen reads "Space jump   Q quit".
- Standing still is no foul. A late step only earns no lift.
- A shot at the very moment of landing is too late.
- A jump has one fake, and the first counts.
- The aim starts high in the middle. Spin turns the shot into a bounce and bends it by a third of the goal, which is wide if it's already at that post. ↑ or ↓ takes the spin off.
- Spin is hidden, like the aim. He sees the steps and the fake, and afterwards where the ball crossed the line.
- He remembers eight shots on target, each with where the one before it went. So a count of what follows a shot can include one pair that his notebook doesn't show. A foul or a wide ball teaches him nothing.
- The keeper's cues are: any shot at all, the fake or the lack of one, the last step, the whole run, the run with its fake, and where the previous shot on target went. The strongest is the one with the highest hits / (times seen + 2). Ties go to the cue that's earlier in that list, and then to the latest ending.
- A cue is *sure* if it's on show now, it's in his memory at least twice, and it had the same ending every time. The best sure cue is the one seen most often, and a tie goes to the earlier in the list. If it points to a different ending than the strongest cue, he dives for that ending and quotes the sure cue. Otherwise he follows and quotes the strongest.
- With nothing to count, he goes high toward the fake, or else toward the last step. Nothing in the game is random.
- He stops a ball in the zone that he dives for. He also stops one above or below it unless it spins, and one next to it at the same height unless you faked.
- A run is *ragged* if it has fewer than three steps, counting a stutter, or a step or jump marked early or late. After one, the Cat and the Professor reach as if there were neither fake nor spin. Spin still bends the ball, and they still see and count the fake.
- A fake is *stale* if it's to a side that's already in the notebook three times or more. It doesn't throw the Professor off balance, but spin still beats him.
- The Professor starts with the notebook that my last finished game ended with, against any keeper, and reads me as if that game had gone on. So twenty fouls against him leave it as it was, and against the others leave it empty. The Rookie and the Cat start empty.
- HE SEES NOW shows "Ragged run" from the jump and "Stale fake" from the fake, if this keeper punishes them. The run, the fake and the warnings stay as they were through the attempt's result, even for a foul.
- The report blames the habit that he quoted for a save on the side that it sent him to. A save at a sideways stretch, a lucky first guess, a wide ball and the two fouls are listed apart, and never get a star.
- A sideways stretch despite a fake is listed as "your run was ragged, so he ignored the fake" or, if the run wasn't ragged, "he'd seen that fake too often". With no fake it's "you didn't fake, so he could stretch across", whatever the run.
- A shot that he saved at the other height stays on its habit's row and in its count, with a star straight after its number. If any shot has a star, one line under the habits says "* He had your side, and stretched to the other height."
- A result stays until at least 900 ms after the throw or the foul, so a late Space can't skip it. The twentieth stays until 900 ms after its save ends, whether or not that worked. A thrown ball is in flight for the first 600 ms after the throw, so a slow save can hide its flight.
- A window that's too small doesn't pause the game. It takes no moves, but a jump still comes down, and a result's 900 ms still pass.
- Ctrl-Z stops the game's clock, even in the air.
- An arrow, Space, D, F, C or V with Shift does just what the plain key does, on every screen. With Ctrl or Alt, with or without Shift, it does nothing.
- A key counts from when the game reads its last byte. Any of those keys whose bytes arrive apart is still that key, with or without Shift, but on a link too slow for the picture, keys are read late and a shot can miss the landing.
- If a key with Shift, Ctrl or Alt stalls for over a second after three or more of its bytes came together, those are dropped and the rest is read as typing.
- rxvt sends an arrow with Alt as Esc and then the arrow, so if its bytes arrive apart it counts as the plain arrow.
- In a stutter the attacker lifts a foot, and neither he nor the keeper is moved by it.
- The attacker, and the ball in his hand, are never drawn in the goal mouth.
- The ladder's choice starts on the hardest open keeper. ↑ and ↓ move among the open ones without wrapping.
- A game is finished, and saved, as its twentieth attempt ends, even if I quit before the report. A game with no goals is "Best 0".
- The report says that a keeper is now open if this game scored 14 or more against the one before, and he was locked when it began.
- A missing or empty record file is a fresh start. Any other file that can't be read as a record stops the program at the start, with its name on standard error and exit code 1.
- If saving fails, the report says "Your record couldn't be saved.", and my progress lasts until I quit. The next finished game tries again, with all of it, and so does leaving the program. Saving fails if the file's folder is missing, if the file is no longer a record, if there's neither a home folder nor `--record`, or if another window holds the file for 3 seconds.
- The last try comes after the terminal is put back, and no signal but SIGKILL cuts it short. If it fails, the line is "keeper: your record couldn't be saved to FILE: REASON", or has no " to FILE" if there's no file to name.
- Between games, a window picks up what other windows have saved, at each key. While its own last game is unsaved, it keeps that game's notebook.
