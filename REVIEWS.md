# Reviews

## 2027-01-07, at ec9d8af

### Bug
**With Shift held, Space neither jumps nor shoots on a terminal that reports Shift+Space.** It's minor, since most terminals send a plain space, and those work.
- Input: play in tmux 3.3a with `set -s extended-keys always`, which sends Shift+Space as `Esc [32;2u`. Take the ticket's case 5 against the Cat: Shift+↑, Shift+↓ after 900 ms, Shift+↑ after 500, and Shift+Space after 500 (by `tmux send-keys S-Up`, and so on).
- Right answer: a jump, with the marks "stutter perfect perfect". Case 5 has "Shift held throughout", and README.md says "You can keep Shift held through an attempt".
- What it did: no jump. The marks stayed "stutter perfect", under "Now jump, on the green!" After a plain Space to jump, Shift+Space didn't shoot either, and the attempt was lost to "LANDED WITH THE BALL!" xterm's form of the key, `Esc [27;2;32~`, doesn't jump either.

### For the owner to decide
Each of these is in README.md or NOTES.md already, and I saw each happen.
1. **A stutter can cost the attempt.** ↑ ↑ ↑, a hesitation and ↓ give "TOO MANY STEPS!", though the foot of the screen is offering "↓ stutter" and the ticket allows one "at any time" before the jump. ↑ ↓ ↑ ↑ is a foul too, with only "↑ ↑" under HE SEES NOW. This is the open question in NOTES.md.
2. **A stalled arrow can show the keeper your aim.** In the air, Shift+← sent as `Esc [1;` and then `2D` after 1.3 s became a fake left.
3. **A slow link spoils a good run.** With the picture read at 2 KB/s, three steps and a jump on the beat were marked "perfect perfect late", which is ragged against the Cat and the Professor. At 11 KB/s all were perfect. README.md warns of a false landing, but not of this.

### What else I tried
All of it was through the built program on a terminal, and none of it went wrong.
- The runs of the ticket's cases 1 to 5, a second ↓, and keys that are split, pasted, flooded or mashed at random.
- 24 random games with stutters, over all three keepers and with a restart before the Professor. The marks, warnings, verdicts, reads, notebook, report and saved bests matched a separate model written from the notes.
- A report that has to scroll, windows from 1 by 1 to 1,000 by 300, and Ctrl-Z in the air.
- Q, Ctrl-C and a hangup straight after the twentieth shot, and two windows that finish together while a third is open.
- A record that's cut short, doubled or out of range, one that's spoiled, deleted or replaced during a game, one behind a link, and a missing folder or home.

### What's called proved
In a scratch copy, all 118 claims were still proved with these three slips in place, so README.md now says that those parts are only tested:
- Every step or jump after a stutter is marked late, so that the beat isn't restarted.
- A six-byte file of other text is taken for a record, and so overwritten.
- A save is refused whenever the file has over 100 bytes.
