# Notes

## Open questions
- **Must a run have all three steps?** Handball allows fewer, so the game does too. You can jump after one or two, and get less time in the air.
- **How many are "your last few approaches"?** The keeper remembers your last eight shots on target. A cancelled attempt or a wide ball has no ending in the goal, so he learns nothing from it.
- **Is spin a visible move?** Here it's hidden, like the aim. He sees your steps and your fake, and afterwards where the ball crossed the line.

## Rules that must always hold
1. The keeper never peeks. His dive is the same wherever I aim and however I spin the ball.
2. The keeper dives for the ending that has most often followed something he can see me doing now, and the counts that he quotes are true.
3. A fourth step always cancels my shot, and costs me exactly one attempt.
4. Landing with the ball always cancels my shot, and costs me exactly one attempt. A shot that I release in the air is never cancelled.
5. A game is twenty attempts, and nothing that I press later changes an earlier one.
6. The final report accounts for each attempt once: as a goal, or under the thing that gave it away.
