# Notes

## Rules that must always hold
1. No keeper ever peeks. His dive is the same wherever I aim and however I spin the ball.
2. The keeper dives for the ending that has most often followed something he can see me doing now, and the counts that he quotes are true of his memory, scouted shots included. If all the sure cues agree on an ending, he dives for it.
3. A fourth step always cancels my shot, and costs me exactly one attempt. A stutter counts as a step.
4. Landing with the ball always cancels my shot, and costs me exactly one attempt. A shot that I release in the air is never cancelled.
5. A game is twenty attempts, and nothing that I press later changes an earlier one.
6. The final report accounts for each attempt once: as a goal, or under the thing that gave it away. A shot under a habit has a star exactly when it didn't end where that habit says.
7. Only a finished game changes my record, and no saved best ever falls, even with two windows open or if the program is killed while saving.
8. The Rookie is always open. The Cat and the Professor are each open exactly when my best against the keeper before is 14 or more.
9. A file that can't be read as a record is never overwritten.
10. The zone that the keeper dives for, and what he remembers of a shot, are the same with a stutter as without it.
11. A stutter never adds time in the air, and never mends a step that was marked early or late.
12. When I quit, each game that I finished is in my record, or I'm told that it couldn't be saved. The last try is a save like any other, so rules 7 and 9 hold for it. The one exception is that a signal ends the program outright, with no last try, if a stuck terminal or disk keeps it on its screen for 10 seconds after that signal.
13. A Space that comes too soon never skips a result, even the twentieth.

## Other rules
### An attempt
- The beat is 500 ms after the previous step or stutter. A step or jump within 70 ms of it is marked perfect, one within 160 ms good, and any other early or late. The first step has no mark.
- A jump may follow one, two or three steps, and standing still is no foul.
- A jump has one fake, and the first counts.
- The aim starts high in the middle. Spin turns the shot into a bounce and bends it by a third of the goal, which is wide if it's already at that post. ↑ or ↓ takes the spin off.

### The keepers
- The keeper's cues are, from the plainest: any shot at all, the fake or the lack of one, the last step, the whole run, the run with its fake, and where the previous shot on target went. A count for that last cue can include one pair of shots that his notebook doesn't show.
- A ragged run or a stale fake changes only his reach. Spin still bends the ball, and he still sees and counts the fake.
- Twenty fouls against the Professor leave my record's notebook as it was, and against the others leave it empty.
- Nothing in the game is random.

### The screens
- The ladder's choice doesn't wrap around. A game with no goals shows there as "Best 0".
- From the third step, counting a stutter, until the jump, the foot of the screen reads "Space jump   Q quit".
- HE SEES NOW shows "Ragged run" from the jump and "Stale fake" from the fake, if this keeper punishes them. The run, the fake and the warnings stay as they were through the attempt's result, even for a foul.
- In a stutter the attacker lifts a foot, and neither he nor the keeper is moved by it. The ball in his hand stays out of the goal mouth, as he does.
- A thrown ball is in flight for the first 600 ms after the throw, so a slow save can hide its flight.
- The report lists a sideways stretch, a lucky first guess, a wide ball and the two fouls apart from the habits. A stretch reads "you didn't fake, so he could stretch across", "your run was ragged, so he ignored the fake" or "he'd seen that fake too often".
- A star comes straight after the shot's number, on its habit's row and in that row's count. If any shot has one, a line under the habits says "* He had your side, and stretched to the other height."
- The report says that a keeper is now open if this game scored 14 or more against the one before, and he was locked when it began.

### The keys
- A key counts from when the game reads its last byte. An arrow, Space, D, F, C or V whose bytes arrive apart is still that key, with or without Shift. With Ctrl or Alt, those letters do nothing.
- Ctrl-Z stops the game's clock, even in the air.

### The record
- A missing or empty file is a fresh start. If any other file can't be read as a record at the start, its name goes to standard error and the exit code is 1.
- Saving fails if the file's folder is missing, if the file is no longer a record, if there's neither a home folder nor `--record`, or if another window holds the file for 3 seconds. The report then says "Your record couldn't be saved.", my progress lasts until I quit, and the next finished game tries again with all of it.
- The last try comes after the terminal is put back, and no signal but SIGKILL cuts it short. If it fails, the line is "keeper: your record couldn't be saved to FILE: REASON", or has no " to FILE" if there's no file to name.
- Between games, a window picks up what other windows have saved, at each key. While its own last game is unsaved, it keeps that game's notebook.
