# Reviews

## 2027-01-09, at cb82bc1
One bug, and three things for the owner to decide.

### Bug: a signal loses the run if the terminal has stopped taking output
**Input.** Start `tmp/main --seed 1 --tapes DIR` on an 80 by 24 pseudo-terminal, with DIR empty. Press Enter and left, and Space at about tick 11, which scores 100 at about tick 31. Then stop reading the terminal's output without closing it, as a frozen window or a stalled SSH connection does. Ten seconds later, with the run still going, send SIGTERM or SIGHUP.

**Right answer.** DIR has a tape of 100. NOTES.md says "A run that scores becomes a tape however it ends", and the ticket for tapes names "a signal that the game handles". The disk is fine throughout.

**What it did.** That depends on how long after the signal the terminal is read again:

| Read again after | Tape | What else |
|-|-|-|
| 1, 3 or 4.5 s | Saved | |
| 5 to 6.5 s | Lost | It blames the folder: "Tapes can't be saved: it's busy (DIR)". |
| 8 s | Lost | It prints a stack trace. |
| 9 s or more, or never | Lost | No message. The screen and the cursor aren't put back (rule 7). If it's never read, the game takes 14 s to exit. |

The tape is saved if the game was paused before the stall, or if the stalled terminal is closed in place of the signal.

### For the owner to decide
NOTES.md names all three, so they aren't counted as bugs.

1. **N works as a shield.** The ticket says that lives and sparks carry on as they were. With `--seed 1`, standing still, the last life goes at tick 1925. N at tick 1915 puts that spark out, and the run goes on to tick 2017. It needs no fine timing: any tick from 1881 to 1923 does as well or better. Over 300 seeds, standing still, N half a second before a burn prevented it all 1,480 times that N was allowed. At ×1 that costs nothing, so a best score can rest on it. Just holding N stretches the average motionless run from 152 s to 200 s.
2. **A swap's group can score with no further key.** The ticket says "A swap never gives me points". With `--seed 382`, stand still, press left at tick 180 and N at tick 200. Tick 207 shows "2 together!  +100" and ×2, and without N the score is 0. After such a one-second run, about one swap in 55 scored within two seconds. A few in random play scored at the very next tick.
3. **"Your catch saved your copy!" appears with no catch.** With `--seed 2`, press right at tick 0 and N at tick 1917. Tick 1927 has that line, in a run that has caught nothing. Without N, the run ends there.

### Tried, with nothing wrong
- 3,000 runs without N gave the same sparks, groups and scores as the build from before swaps. That build's tapes open in this one. It calls this one's tapes damaged and leaves them alone, as README.md says.
- 235,000 swaps in random play, at every stage of a run, had no panic. The slowest tick took 15 ms, and 28% put out a spark.
- Twelve runs with random keys, swaps and pauses were watched with random jumps and practice. All 2,121 pictures that were compared matched the run.
- The built program kept its tape after Q, a repeated Ctrl-C, a closed terminal, random bytes as keys, and resizing from 0 by 0 to 1,000 by 500. So it did after Ctrl-Z followed by `fg`, `kill` or leaving the shell, with two games quitting at once, and with the folder removed or replaced during the run.
- Linked and nested folders, a copied tape and odd file names did no harm. A failed write was reported, as was a pipe or a folder that's named like a tape. A tape that's a link to a file outside the folder is refused, with "access is denied".
