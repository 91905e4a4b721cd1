# The Keeper Remembers

A handball game for the terminal. You have twenty shots against a goalkeeper who counts how your last eight shots on target ended, and dives for the ending that usually follows what he sees you doing. Teach him a habit, and then break it. At full time you see your goals, and the habits that gave the other shots away.

    stet build
    tmp/main

It needs a window of at least 80 by 24, and looks best with 256 colors.

| When | Keys | What they do |
|-|-|-|
| On the ground | ← ↑ → | Take a step. The first sets off a beat. |
| | Space | Jump. Steps and a jump on the beat keep you up longer. |
| In the air | D, F | Fake left or right, so that he can't stretch sideways. |
| | Arrows | Aim left, middle or right, and high or with a bounce. |
| | C, V | Spin the bounce left or right, which also gets it under a high dive. |
| | Space | Shoot. |
| After a shot | Space | Go on. |
| At full time | Enter | Play a new keeper. |
| Any time | Q | Quit. |

A fourth step, or landing with the ball, cancels the shot and costs an attempt. He sees your steps and your fake, but never your aim or your spin.

## What's proved
- The dive is worked out from only the keeper's memory, your steps and your fake. Aiming and spinning change none of those, and he learns nothing from a cancelled attempt.
- Once he has seen a shot on target, he dives for the ending that most often followed one of the cues that you're showing, and the counts that he gives for it are true.
- A fourth step, or landing with the ball, always cancels the shot and counts as exactly one attempt. Nothing else cancels one.
- A game never has more than twenty attempts, and an attempt that's over never changes.
- The report has each attempt once: as a goal, or under its cause. It blames a habit only for a save in which the keeper acted on that habit.

## What's only tested
Which situations count as the same cue, and that he picks the cue with the strongest evidence, are tested by examples and against a plain model. How far a dive reaches, the beat, the keys, and all that's drawn or put into words are tested by examples and generated input. One script plays the built program on a terminal.

## The code
| In src/ | What it has |
|-|-|
| goal, aim, approach, rhythm, attempt | One attempt, and what's visible or hidden in it |
| habit, keeper | Cues, counts and the dive |
| game, report | Twenty attempts, and why each was lost |
| app, view, main | Which screen is showing, the keys and the terminal |
| intro_screen, play_screen, report_screen, meter, notebook, words, styles | The screens and their text |
| picture, court, figure, scene | The drawing of the court |
