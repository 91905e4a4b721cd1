# The Keeper Remembers

This is a handball game for the terminal. You have twenty shots against a goalkeeper who counts how your last eight shots on target ended, and dives for the ending that usually follows what he sees you doing. To beat him, teach him a habit and then break it.

## Start the game
Run these from the project's folder, in a terminal of at least 80 columns by 24 rows.

    stet build
    tmp/main

Press Q at any time to quit. To practice without changing your usual record of best scores, name another file for it.

    tmp/main --record tmp/practice.json

## Your first attempt
Read this through first, since a jump lasts only a second or two. The game opens on a list of the moves.

| Press | What the screen then says |
|-|-|
| Space | It says "Choose a keeper.", and the Rookie is chosen. |
| Space | The court appears, above "Take your first step when you're ready." |
| ↑ | A marker sets off along the bar, above "Step again as the marker crosses the green." |
| ↑ and ↑, each half a second after the last | It says "Now jump, on the green!" |
| Space, half a second later | It says "In the air! Shoot before you land." |
| D | You fake to the left, and a ← joins your three steps under HE SEES NOW. |
| → | Your aim moves to the top right of the goal, which he can't see. |
| Space | It says "GOAL! You went high right. He went high left." |

If it says "LANDED WITH THE BALL!", you came down before you shot. Either way, press Space for the next attempt. Try that goal a second time, and it says "SAVED! You went high right, and so did he." The line below gives his reason: "His read: given the choice, you go high right (1 of 1)."

## How to play
| When | Keys | What they do |
|-|-|-|
| On the ladder | ↑ ↓ | Choose among the open keepers. |
| | Space | Play. |
| On the ground | ← ↑ → | Take a step. The first sets off a beat. |
| | ↓ | Stutter, to start the beat again. |
| | Space | Jump. Steps and a jump on the beat keep you up longer. |
| In the air | D, F | Fake left or right, so that he can't stretch sideways. |
| | Arrows | Aim left, middle or right, and high or with a bounce. |
| | C, V | Spin the bounce left or right, which also gets it under a high dive. |
| | Space | Shoot. |
| After a shot | Space | Go on. |
| At full time | ↑ ↓ | Scroll the report. Page Up, Page Down, Home and End work too. |
| | Enter | Go back to the ladder. |
| Any time | Q | Quit. |

You can keep Shift held, since the arrows, Space and the letters work the same with it on every screen. With Ctrl or Alt, an arrow or Space does nothing.

He sees your steps and your fake, and afterwards where the ball crossed the line. He never sees your aim or your spin. The panel beside the court shows his *notebook*, which is the shots that he remembers.

A fourth step, or landing with the ball, cancels the shot and costs an attempt.

If you've lost the beat, a *stutter* step on the spot starts it again. You have one in each attempt, between your first step and your jump. It's never early or late, but it earns no time in the air, and it doesn't mend an early or late step. It's one of your three steps, so ↑ ↑ ↑ ↓ and ↑ ↓ ↑ ↑ are fouls. The keeper doesn't notice it, so to him ← ↓ → is the run ← →.

At full time, a report shows your goals and the habits that gave the other shots away. A star marks a shot where he had your side, and stretched to the other height.

### The three keepers
The keepers form a ladder, and 14 goals against one open the next.
1. **The Rookie** is beaten sideways by any fake, and up or down by any spin.
2. **The Cat** punishes a *ragged* run, which is one with fewer than three steps, or with a step or jump marked early or late. After one, he reaches as if you'd used neither fake nor spin.
3. **The Professor** does that too, and isn't thrown by a *stale* fake, which is one to a side that's already in his notebook three times. He starts with the notebook that your last finished game ended with, whoever that was against.

### Your record
Your *record* is your best score against each keeper, and that last notebook. It's saved as a game's twentieth attempt ends, even if you quit before the report. It's kept in .keeper-remembers in your home folder, or in the file that `--record` names. If that file holds something else, the game says so and doesn't start. Delete the file to start afresh.

If a finished game couldn't be saved, there's one more try when the program ends, by Q, Ctrl-C, a hangup or SIGTERM. If that fails too, a line on standard error says why, and Q exits with 1.

## Limits
- The game needs a window of at least 80 by 24, and looks best with 256 colors. A smaller window takes no moves, but it doesn't pause the game.
- On a very slow link, keys are read late. That can mark a step on the beat as late, and a shot can be called a landing.
- If a link stalls for over a second after three or more bytes of a key with Shift, Ctrl or Alt, those are dropped and the rest is read as typing. So an arrow's last letter can count as a fake.
- rxvt's Alt+arrow counts as the plain arrow if its bytes arrive apart.
- Shift+Enter doesn't leave the report on a terminal that reports it.
- The game is frozen while it saves, and can't tell when in that time a key was pressed. So on the twentieth result, Space is ignored until 900 ms after the save ends, whether or not it worked.
- If the terminal or the disk is stuck for 10 seconds after a signal, the program is ended outright, with no last try at saving.

## What's proved
These hold for any keys at any times. Several depend on your *marks*: early, good, perfect or late. Which mark a step or a jump earns is only tested, and so is that a stutter restarts the beat.
- **He never peeks.** Each keeper's dive is worked out from only his memory, your steps and your fake, and his reach also from whether the run was ragged. Only a step or a fake key adds to what he sees of an attempt, so stuttering, aiming, spinning and the passing of time don't. Two attackers who differ only in their aim and spin meet the same dive.
- **His memory is true.** It's exactly the last eight shots on target, each with its approach and where the one before it went. For the Professor those run on from the notebook in your record, and the other two start empty. A foul or a wide ball leaves it alone.
- **He learns.** Once he remembers a shot on target, he weighs every cue that you're showing, and dives for the ending with the highest hits / (times seen + 2), unless a telltale overrules it. Ties go to the plainer cue, and then to the latest ending. The counts that come with the dive are true. Until then he goes high, toward your fake or else your last step.
- **He notices a telltale.** A cue that you're showing is *sure* if he remembers it at least twice, always with the same ending. He follows the sure cue that he has seen most often, or the plainer in a tie, exactly when it points to another ending than the one above. So if all the sure cues agree on an ending, he dives for it.
- **The two fouls.** On the ground ←, ↑ and → each take a step, a stutter counts as one, and the fourth cancels the shot. A jump lasts from 900 to 2,250 ms by the game's clock, and the first frame or game key from the moment of landing cancels the shot. Each counts as exactly one attempt. Nothing else cancels one, and Space in the air always shoots.
- **The stutter.** Your first ↓ after one or two steps adds the mark "stutter", and changes neither your aim nor the run that he sees. A second ↓ on the ground, or one before any step, does nothing. If you get the shot away, he dives for the same zone, for the same reason, and remembers the same as without the stutter. No mark is ever changed, so an early or late one makes the run ragged, stutter or not.
- **Time in the air** is 900 ms, plus 250 for each mark of good and 450 for each of perfect. A stutter earns nothing, so a jump after one lasts at most 1,800 ms.
- **Shift.** Until the report, an arrow, Space, D, F, C or V with Shift does just what the plain key does, and with Ctrl or Alt it makes no move.
- **Goals.** He saves a ball in the zone that he dives for, one above or below it without spin, and one beside it without a fake. Any other ball on target scores. The Cat and the Professor ignore both fake and spin after a ragged run. The Professor also ignores a fake to a side that's in his notebook three times or more.
- **The ladder.** The Rookie is always open, and the others exactly when your best against the one before is 14 or more. The choice starts on the hardest who's open, and one who's locked can't be chosen or played.
- **Your record.** As the twentieth attempt ends, the score becomes your best against that keeper unless you had a better one, the notebook becomes that game's, and the record is due to be saved. Nothing else changes it, except picking up what other windows have saved, which lowers no best.
- **Saving** keeps this window's latest notebook and, for each keeper, the higher of this window's best and the one read from the file. It never replaces a file that the game has found not to be a record. Telling a record from any other file, reading its bests, and that a save goes through at all are only tested.
- **The last try.** A game counts as saved only once a save of your record has worked. If one is unsaved when the game's screen closes, there's another try at saving your record, if it has a file, and a message is printed exactly when the game is still unsaved. With nothing unsaved, there's no last try. That each way out gets that far, which file is written, the message's words and the exit code are only tested.
- **Twenty attempts.** Full time comes after exactly twenty, and an attempt that's over never changes. No key moves on within 900 ms of the throw or the foul, plus the time that its save took, if it had one. After that Space does. Timing the save is only tested.
- **The report** has each attempt once: as a goal, or under what lost it. It blames a habit exactly when he saved a ball on the side that the habit sent him to. A shot earns a star exactly when it's blamed on a habit and didn't end where that habit says. A sideways stretch is put down to the lack of a fake, or else to a ragged run, or else to a stale fake.

## Where the proofs stop
They begin where one key reaches `take_key` in src/view.stet, or one frame reaches `App.tick`, and they end at the game's state, the report's list, the bytes to be saved and the calls in src/saving.stet that save them. They're about calls that return, so they don't rule out a panic. Bounds and overflow are checked at run time wherever the compiler can't rule them out. A panic, even in the drawing, would undo the key that led to it.

What counts as the same cue is defined by `Situation.shows`. The keeper's list of cues is proved to agree with it, but that these are the cues in NOTES.md is only tested.

## What's only tested
- **Keys and the clock.** The whole view is compared with a plain referee (src/referee.tests), on generated input and over whole games. That and other tests check that every key and frame is delivered with the right time, how a run is timed and how the keys move the aim. They also check that a key whose bytes arrive apart is put back together, and that a window that's too small takes no moves while a jump still comes down.
- **The cues.** What each one means is checked by examples, and against a plain model of his whole read.
- **The record's file.** Tests on a simulated disk check that a save that's due is made before the next key, and that the record survives a restart, two windows, a full disk, a crash and a power cut (src/windows.tests, src/progress_file.tests).
- **The ladder and the report.** Tests check how ↑ and ↓ move on the ladder, which keys scroll the report and leave it, and when it says that a keeper is now open.
- **All that's drawn or put into words** is checked by examples and generated input. That includes the ladder, the keys at the foot, the warnings, the shirts, the counts that he quotes, his notebook, the score, and that the attacker stays out of the goal mouth. It also includes the report's rows, their order, the stars on them and the line that explains a star.
- **Starting, quitting and putting the terminal back** are tested on a simulated machine. Each way out is tried with each of four reasons for a failed save, and signals are also sent during a slow one. One script plays a whole game of the built program on a terminal, and checks that it was saved.

## The code
These commands prove the claims and run all the tests, and a change has to pass both. NOTES.md has the rules that must always hold.

    stet prove --thorough
    stet test --thorough --scripts

| In src/ | What it has |
|-|-|
| goal, aim, approach, rhythm, attempt | One attempt, and what's visible or hidden in it |
| habit, keeper, rival | Cues, counts and the dive, and how the three keepers differ |
| game, report | Twenty attempts, and why each was lost |
| progress, progress_file, saving | Your record and which keepers it opens, its file, and when that's read and saved |
| app, view, key_joiner | Which screen is showing, and which keys go where |
| main, signals | Starting up, the terminal and stopping |
| game_spec, app_spec, never_peeks | The terms that the claims in game and app use, and the proof that he never peeks |
| intro_screen, ladder_screen, play_screen, report_screen | The four screens |
| layout, score, meter, notebook, words, styles | The parts of the screens, and their text |
| picture, court, figure, scene | The drawing of the court |
| view_tests/ | Tests that press keys and read the screen, with a file for each subject and their helpers in player.tests |
| windows.tests | Tests that run the whole program on a simulated machine |
| typing.tests, screen_text.tests, players.tests, goal.tests, referee.tests | What the tests share: keys, reading a screen, whole attempts, the zones and the referee |
