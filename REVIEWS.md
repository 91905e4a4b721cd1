# Reviews

## 2027-01-07, at ec9d8af

### Bug
**With Shift held, Space neither jumps nor shoots on a terminal that reports Shift+Space.** It's minor, since most terminals send a plain space, and those work.
- Input: play in tmux 3.3a with `set -s extended-keys always`, which sends Shift+Space as `Esc [32;2u`. Take the ticket's case 5 against the Cat: Shift+↑, Shift+↓ after 900 ms, Shift+↑ after 500, and Shift+Space after 500 (by `tmux send-keys S-Up`, and so on).
- Right answer: a jump, with the marks "stutter perfect perfect". Case 5 has "Shift held throughout", and README.md says "You can keep Shift held through an attempt".
- What it did: no jump. The marks stayed "stutter perfect", under "Now jump, on the green!" After a plain Space to jump, Shift+Space didn't shoot either, and the attempt was lost to "LANDED WITH THE BALL!" xterm's form of the key, `Esc [27;2;32~`, doesn't jump either.

### For the owner to decide
Each of these is in README.md or NOTES.md already, and I saw each happen.
1. **A stutter can cost the attempt.** ↑ ↑ ↑, a hesitation and ↓ give "TOO MANY STEPS!", though the foot of the screen is offering "↓ stutter" and the ticket allows one "at any time" before the jump. ↑ ↓ ↑ ↑ is a foul too, with only "↑ ↑" under HE SEES NOW. This is the open question in NOTES.md.
2. **A stalled arrow can show the keeper your aim.** In the air, Shift+← sent as `Esc [1;` and then `2D` after 1.3 s became a fake left.
3. **A slow link spoils a good run.** With the picture read at 2 KB/s, three steps and a jump on the beat were marked "perfect perfect late", which is ragged against the Cat and the Professor. At 11 KB/s all were perfect. README.md warns of a false landing, but not of this.

### What else I tried
All of it was through the built program on a terminal, and none of it went wrong.
- The runs of the ticket's cases 1 to 5, a second ↓, and keys that are split, pasted, flooded or mashed at random.
- 24 random games with stutters, over all three keepers and with a restart before the Professor. The marks, warnings, verdicts, reads, notebook, report and saved bests matched a separate model written from the notes.
- A report that has to scroll, windows from 1 by 1 to 1,000 by 300, and Ctrl-Z in the air.
- Q, Ctrl-C and a hangup straight after the twentieth shot, and two windows that finish together while a third is open.
- A record that's cut short, doubled or out of range, one that's spoiled, deleted or replaced during a game, one behind a link, and a missing folder or home.

### What's called proved
In a scratch copy, all 118 claims were still proved with these three slips in place, so README.md now says that those parts are only tested:
- Every step or jump after a stutter is marked late, so that the beat isn't restarted.
- A six-byte file of other text is taken for a record, and so overwritten.
- A save is refused whenever the file has over 100 bytes.

## 2027-01-07, a second review, at 47e377f
The code is the same as in the review above, whose findings I haven't repeated. Below, W is a game against the Rookie in which each shot is ↑, Space, D, a key and Space. The keys are V, V, C, C and →, four times over, and it scores 16.

### Bugs
Both are minor, and neither changes a score or a record.

**1. If the save is slow, an early Space skips the twentieth result.**
- Input: play W on a disk that takes half a second to sync, and press Space again 200 ms after the last throw. I slowed the disk with `strace -f -o /dev/null -e inject=fsync:delay_exit=500000 tmp/main --record FILE`.
- Right answer: that Space does nothing, the ball flies, and "GOAL!" stays until the next Space, as on a quick disk. NOTES.md says "A result stays until at least 900 ms after the throw or the foul, so a late Space can't skip it."
- What it did: it froze for a second, and then showed the report. "GOAL!" and his read were never drawn. The same happened when the save waited 2 s for another's lock on the file. When the twentieth attempt was a landing, with Space 150 ms too late, the report replaced "LANDED WITH THE BALL!" at once. With 200 ms for a sync, the result stayed.

**2. On the report, an arrow whose bytes arrive apart doesn't scroll.**
- Input: finish a game whose report has to scroll (mine had 15 habits and three other rows). Send ↓ as `Esc`, `[` and `B`, 100 ms apart.
- Right answer: the report scrolls. Its foot offers "↑ ↓ scroll", and NOTES.md says "An arrow whose bytes arrive apart is still that arrow". That does hold in play and on the ladder.
- What it did: nothing, and likewise for `Esc` then `[B`, and `Esc [` then `B`. Sent whole, or 20 ms apart, the key scrolls.

### For the owner to decide
I saw each of these happen.
1. **A failed save can go unmentioned.** With a full disk, or `--record` in a missing folder, play W and press Q on the last result. The program exits with 0 and prints nothing, and the 16 and the Cat's opening are lost. Only the report tells of a failed save, though the notes promise that a game is saved "even if I quit before the report".
2. **Quitting doesn't try a failed save again.** After "Your record couldn't be saved.", I made the missing folder, went to the ladder, which showed "Best 16", and quit. Nothing was saved. As NOTES.md says, it takes another finished game, and that did save it all.
3. **Alt+← can count as ← on a link that lags.** Where it's sent as `Esc Esc [D`, as in rxvt, a gap of 100 ms before or after the `[` made it move the aim. NOTES.md says that an arrow with Alt does nothing. I don't count it as a bug, since the same bytes could be Esc and then ←.

### What else I tried
All of it was through the built program on a terminal, and none of it went wrong.
- Saves that meet a full disk, a failed sync or a refused rename, and a kill at the write, at the rename and after it. The record was always the old one or the new one, and the next game's save worked and left no stray file.
- A save that waits on a lock for 2 s, with Q, Ctrl-C, SIGTERM or a hangup meanwhile, and one that gives up after 3 s.
- A record behind a dangling link, a name that has 255 bytes, a newline or bad UTF-8, a folder in its place, and a home that's a link, a file or empty.
- The stutter ticket's case 6, and several cases of the earlier tickets, including a climb from no record to the Professor in one sitting. Two scrolling reports in a row.
- The picture as the ball arrives, for eight aims against four dives, and the three keepers in 256 colors, in 16 and with none.
- Arrows in application mode and in rxvt's forms, function keys whole and split, Ctrl-S, and Ctrl-Z followed by `bg`, a resize and `fg`.
- Standing still for 90 s, which took 3% of a core and a steady 3.5 MB.
