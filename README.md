# The Keeper Remembers

A handball game for the terminal. You have twenty shots against a goalkeeper who counts how your last eight shots on target ended, and dives for the ending that usually follows what he sees you doing. Teach him a habit, and then break it. At full time you see your goals, and the habits that gave the other shots away. A star marks a shot where he had your side, and stretched to the other height.

    stet build
    tmp/main [--record FILE]

There's a ladder of three keepers, and 14 goals against one open the next.
1. **The Rookie** is beaten sideways by any fake, and up or down by any spin.
2. **The Cat** punishes a *ragged* run: one with fewer than three steps, or with a step or jump marked early or late. After one, he reaches as if you'd used neither fake nor spin.
3. **The Professor** does that too, and isn't thrown by a *stale* fake: one to a side that's already in his notebook three times. He starts with the notebook that your last finished game ended with.

Your best against each, and that notebook, are saved as a game's twentieth attempt ends. They're in .keeper-remembers in your home folder, or in the file that `--record` names. If that holds something else, the game says so and doesn't start. Delete the file to start afresh.

The game is frozen while it saves, and can't tell when in that time a key was pressed. So on the twentieth result, Space is ignored until 900 ms after the save ends.

If a finished game couldn't be saved, there's one more try when the program ends, by Q, Ctrl-C, a hangup or SIGTERM. If that fails too, a line on standard error says why, and Q exits with 1. There's no last try if the terminal or the disk is stuck for 10 seconds after a signal, which then ends the program outright.

It needs a window of at least 80 by 24, and looks best with 256 colors. On a very slow link, keys are read late, and a shot can be called a landing. If the link stalls for over a second in the middle of an arrow with Shift, Ctrl or Alt, its last letter can be read as a key of its own, such as a fake.

| When | Keys | What they do |
|-|-|-|
| On the ladder | ↑ ↓ | Choose among the open keepers. |
| | Space | Play. |
| On the ground | ← ↑ → | Take a step. The first sets off a beat. |
| | ↓ | Stutter, to start the beat again. |
| | Space | Jump. Steps and a jump on the beat keep you up longer. |
| In the air | D, F | Fake left or right, so that he can't stretch sideways. |
| | Arrows | Aim left, middle or right, and high or with a bounce. |
| | C, V | Spin the bounce left or right, which also gets it under a high dive. |
| | Space | Shoot. |
| After a shot | Space | Go on. |
| At full time | ↑ ↓ | Scroll the report, with or without Shift. |
| | Enter | Go back to the ladder. |
| Any time | Q | Quit. |

If you've lost the beat, a *stutter* step on the spot starts it again. It's never early or late, and it's one of your three steps, so it can save a run from being ragged, though it doesn't mend an early or late step. Its price is that it earns no time in the air. You have one in each attempt, between your first step and your jump. The keeper doesn't notice it, so to him ← ↓ → is the run ← →.

You can keep Shift held through an attempt, since the arrows, Space and the letters work the same with it. With Ctrl or Alt, an arrow or Space does nothing.

A fourth step, or landing with the ball, cancels the shot and costs an attempt. A stutter counts toward the four, so ↑ ↑ ↑ ↓ and ↑ ↓ ↑ ↑ are fouls. He sees your steps and your fake, but never your aim or your spin.

## What's proved
These hold for any keys at any times. Several depend on your *marks*: early, good, perfect or late. Which mark a step or a jump earns is only tested, and so is that a stutter restarts the beat.
- **He never peeks.** Each keeper's dive is worked out from only his memory, your steps and your fake, and his reach also from whether the run was ragged. Only a step or a fake key adds to what he sees of an attempt, so stuttering, aiming, spinning and the passing of time don't. Two attackers who differ only in their aim and spin meet the same dive.
- **His memory is true.** It's exactly the last eight shots on target, each with its approach and where the one before it went. For the Professor those run on from the notebook in your record, and the other two start empty. A foul or a wide ball leaves it alone.
- **He learns.** Once he remembers a shot on target, he weighs every cue that you're showing, and dives for the ending with the highest hits / (times seen + 2), unless a telltale overrules it. Ties go to the plainer cue, and then to the latest ending. The counts that come with the dive are true. Until then he goes high, toward your fake or else your last step.
- **He notices a telltale.** A cue that you're showing is *sure* if he remembers it at least twice, always with the same ending. He follows the sure cue that he has seen most often, or the plainer in a tie, exactly when it points to another ending than the one above. So if all the sure cues agree on an ending, he dives for it.
- **The two fouls.** On the ground ←, ↑ and → each take a step, a stutter counts as one, and the fourth cancels the shot. A jump lasts from 900 to 2,250 ms by the game's clock, and the first frame or game key from the moment of landing cancels the shot. Each counts as exactly one attempt. Nothing else cancels one, and Space in the air always shoots.
- **The stutter.** Your first ↓ after one or two steps adds the mark "stutter", and changes neither your aim nor the run that he sees. A second ↓ on the ground, or one before any step, does nothing. If you get the shot away, he dives for the same zone, for the same reason, and remembers the same as without the stutter. No mark is ever changed, so an early or late one makes the run ragged, stutter or not.
- **Time in the air** is 900 ms, plus 250 for each mark of good and 450 for each of perfect. A stutter earns nothing, so a jump after one lasts at most 1,800 ms.
- **Shift.** Until the report, an arrow, Space, D, F, C or V with Shift does just what the plain key does, and with Ctrl or Alt it makes no move.
- **Goals.** He saves a ball in the zone that he dives for, one above or below it without spin, and one beside it without a fake. Any other ball on target scores. The Cat and the Professor ignore both fake and spin after a ragged run. The Professor also ignores a fake to a side that's in his notebook three times or more.
- **The ladder.** The Rookie is always open, and the others exactly when your best against the one before is 14 or more. The choice starts on the hardest who's open, and one who's locked can't be chosen or played.
- **Your record.** As the twentieth attempt ends, the score becomes your best against that keeper unless you had a better one, the notebook becomes that game's, and the record is due to be saved. Nothing else changes it, except picking up what other windows have saved, which lowers no best.
- **Saving** keeps this window's latest notebook and, for each keeper, the higher of this window's best and the one read from the file. It never replaces a file that the game has found not to be a record. Telling a record from any other file, reading its bests, and that a save goes through at all are only tested.
- **The last try.** A game counts as saved only once a save of your record has worked. If one is unsaved when the game's screen closes, there's another try at saving your record, if it has a file, and a message is printed exactly when the game is still unsaved. With nothing unsaved, there's no last try. That each way out gets that far, which file is written, the message's words and the exit code are only tested.
- **Twenty attempts.** Full time comes after exactly twenty, and an attempt that's over never changes. No key moves on within 900 ms of the throw or the foul, plus the time that its save took, if it had one. After that Space does. Timing the save is only tested.
- **The report** has each attempt once: as a goal, or under what lost it. It blames a habit exactly when he saved a ball on the side that the habit sent him to. A shot earns a star exactly when it's blamed on a habit and didn't end where that habit says. A sideways stretch is put down to the lack of a fake, or else to a ragged run, or else to a stale fake.

## Where the proofs stop
They begin where one key reaches `take_key` in src/view.stet, or one frame reaches `App.tick`, and they end at the game's state, the report's list, the bytes to be saved and the calls in src/main.stet that save them. They're about calls that return, so they don't rule out a panic. Bounds and overflow are checked at run time wherever the compiler can't rule them out. A panic, even in the drawing, would undo the key that led to it.

What counts as the same cue is defined by `Situation.shows`. The keeper's list of cues is proved to agree with it, but that these are the cues in NOTES.md is only tested.

## What's only tested
- That every key and frame is delivered with the right time, that a key whose bytes arrive apart is put back together, that a window that's too small takes no moves while a jump still comes down, how the keys move the aim, and how a run is timed. The whole view is compared with a plain referee (src/referee.tests), on generated input and over whole games.
- The meaning of each cue, by examples and against a plain model of his whole read.
- That a save that's due is made before the next key, and that the record survives a restart, two windows, a full disk, a crash and a power cut. These run on a simulated disk (src/windows.tests, src/progress_file.tests).
- How ↑ and ↓ move on the ladder and scroll the report, and when the report says that a keeper is now open.
- All that's drawn or put into words, including the ladder, the keys at the foot, the warnings, the shirts, that the attacker stays out of the goal mouth, the counts that he quotes, his notebook, the score, and the report's rows, their order, the stars on them and the line that explains a star. These have examples and generated input.
- Starting, quitting and putting the terminal back. Each way out is tried with each of four reasons for a failed save, and signals also during a slow one. One script plays a whole game of the built program on a terminal, and checks that it was saved.

## The code
| In src/ | What it has |
|-|-|
| goal, aim, approach, rhythm, attempt | One attempt, and what's visible or hidden in it |
| habit, keeper, rival | Cues, counts and the dive, and how the three keepers differ |
| game, report | Twenty attempts, and why each was lost |
| progress, progress_file | Your record, which keepers it opens, and its file |
| app, view, key_joiner, main | Which screen is showing, the keys and the terminal |
| intro_screen, ladder_screen, play_screen, report_screen, meter, notebook, words, styles | The screens and their text |
| picture, court, figure, scene | The drawing of the court |
