# Notes

## Open questions
- **Must a run have all three steps?** Handball allows fewer, so the game does too. You can jump after one or two, and get less time in the air.
- **How many are "your last few approaches"?** The keeper remembers your last eight shots on target. A cancelled attempt or a wide ball has no ending in the goal, so he learns nothing from it.
- **Is spin a visible move?** Here it's hidden, like the aim. He sees your steps and your fake, and afterwards where the ball crossed the line.

## Rules that must always hold
1. The keeper never peeks. His dive is the same wherever I aim and however I spin the ball.
2. The keeper dives for the ending that has most often followed something he can see me doing now, and the counts that he quotes are true.
3. A fourth step always cancels my shot, and costs me exactly one attempt.
4. Landing with the ball always cancels my shot, and costs me exactly one attempt. A shot that I release in the air is never cancelled.
5. A game is twenty attempts, and nothing that I press later changes an earlier one.
6. The final report accounts for each attempt once: as a goal, or under the thing that gave it away.

## Other rules
- The beat is 500 ms after the previous step. A step or jump within 70 ms of it adds 450 ms in the air, and one within 160 ms adds 250 ms. A jump lasts 900 ms with none of those, and 2,250 ms at best.
- Standing still is no foul. A late step only earns no lift.
- A shot at the very moment of landing is too late.
- A jump has one fake, and the first counts.
- The aim starts high in the middle. Spin turns the shot into a bounce and bends it by a third of the goal, which is wide if it's already at that post. ↑ or ↓ takes the spin off.
- The keeper's cues are: any shot at all, the fake or the lack of one, the last step, the whole run, the run with its fake, and where the previous shot on target went. He picks the one with the highest hits / (times seen + 2). Ties go to the cue that's earlier in that list, and then to the latest ending.
- With nothing to count, he goes high toward the fake, or else toward the last step. Nothing in the game is random.
- He stops a ball in the zone that he dives for. He also stops one above or below it unless it spins, and one next to it at the same height unless you faked.
- The report blames a habit for a save on the side that the habit sent him to. A save at a sideways stretch, a lucky first guess, a wide ball and the two fouls are listed apart.
- A result stays for at least 900 ms, so a late Space can't skip it.
- In a window that's too small the game takes no moves, but a jump still comes down, and a result's 900 ms still pass.
- Nothing is saved. Each game has a new keeper.
