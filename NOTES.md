# Notes

## Open questions
- **Must a run have all three steps?** Handball allows fewer, so the game does too. You can jump after one or two, and get less time in the air. Even one step off the beat leaves 900 ms, so a quick player can ignore the timing.
- **How many are "your last few approaches"?** The keeper remembers your last eight shots on target. A cancelled attempt or a wide ball has no ending in the goal, so he learns nothing from it. He also knows where the shot before the oldest went, so a count of what follows a shot can include one pair that his notebook doesn't show.
- **Is spin a visible move?** Here it's hidden, like the aim. He sees your steps and your fake, and afterwards where the ball crossed the line.
- **Did a habit give away a shot that only went to the same side?** Here it did. If he expects high right and stretches down to a ball that's low right, the report lists that shot under "you go high right". It could be listed apart, as a sideways stretch is.
- **Should a rare habit outweigh a common one?** Here it may not. If three shots in four go high right, and the fourth always has a run and a fake of its own and goes low left, he never saves the fourth: 6 of 8 for any shot beats 2 of 2 for that run. He could instead trust the closest match that has come up twice.
- **Should a window that's too small pause the game?** Here it doesn't, so it can cost an attempt, and the result's 900 ms can pass unseen. Ctrl-Z does pause it.
- **Should an arrow count while Shift is held?** Here it does nothing, though D, F, C and V work as capitals. So a player who holds Shift for those can't aim or step until it's released.

## Rules that must always hold
1. The keeper never peeks. His dive is the same wherever I aim and however I spin the ball.
2. The keeper dives for the ending that has most often followed something he can see me doing now, and the counts that he quotes are true.
3. A fourth step always cancels my shot, and costs me exactly one attempt.
4. Landing with the ball always cancels my shot, and costs me exactly one attempt. A shot that I release in the air is never cancelled.
5. A game is twenty attempts, and nothing that I press later changes an earlier one.
6. The final report accounts for each attempt once: as a goal, or under the thing that gave it away.

## Other rules
- The beat is 500 ms after the previous step. A step or jump within 70 ms of it adds 450 ms in the air, and one within 160 ms adds 250 ms. A jump lasts 900 ms with none of those, and 2,250 ms at best.
- Standing still is no foul. A late step only earns no lift.
- A shot at the very moment of landing is too late.
- A jump has one fake, and the first counts.
- The aim starts high in the middle. Spin turns the shot into a bounce and bends it by a third of the goal, which is wide if it's already at that post. ↑ or ↓ takes the spin off.
- The keeper's cues are: any shot at all, the fake or the lack of one, the last step, the whole run, the run with its fake, and where the previous shot on target went. He picks the one with the highest hits / (times seen + 2). Ties go to the cue that's earlier in that list, and then to the latest ending.
- With nothing to count, he goes high toward the fake, or else toward the last step. Nothing in the game is random.
- He stops a ball in the zone that he dives for. He also stops one above or below it unless it spins, and one next to it at the same height unless you faked.
- The report blames a habit for a save on the side that the habit sent him to. A save at a sideways stretch, a lucky first guess, a wide ball and the two fouls are listed apart.
- A result stays until at least 900 ms after the throw or the foul, so a late Space can't skip it. A thrown ball is in flight for the first 600 ms of that.
- In a window that's too small the game takes no moves, but a jump still comes down, and a result's 900 ms still pass.
- Ctrl-Z stops the game's clock, even in the air.
- A key counts from when the game reads its last byte. An arrow whose bytes arrive apart is still that arrow, but on a link too slow for the picture, keys are read late and a shot can miss the landing.
- Nothing is saved. Each game has a new keeper.
