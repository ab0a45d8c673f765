# Reviews

## 2027-01-09, at cb82bc1
One bug, and three things for the owner to decide.

### Bug: a signal loses the run if the terminal has stopped taking output
**Input.** Start `tmp/main --seed 1 --tapes DIR` on an 80 by 24 pseudo-terminal, with DIR empty. Press Enter and left, and Space at about tick 11, which scores 100 at about tick 31. Then stop reading the terminal's output without closing it, as a frozen window or a stalled SSH connection does. Ten seconds later, with the run still going, send SIGTERM or SIGHUP.

**Right answer.** DIR has a tape of 100. NOTES.md says "A run that scores becomes a tape however it ends", and the ticket for tapes names "a signal that the game handles". The disk is fine throughout.

**What it did.** That depends on how long after the signal the terminal is read again:

| Read again after | Tape | What else |
|-|-|-|
| 1, 3 or 4.5 s | Saved | |
| 5 to 6.5 s | Lost | It blames the folder: "Tapes can't be saved: it's busy (DIR)". |
| 8 s | Lost | It prints a stack trace. |
| 9 s or more, or never | Lost | No message. The screen and the cursor aren't put back (rule 7). If it's never read, the game takes 14 s to exit. |

The tape is saved if the game was paused before the stall, or if the stalled terminal is closed in place of the signal.

### For the owner to decide
NOTES.md names all three, so they aren't counted as bugs.

1. **N works as a shield.** The ticket says that lives and sparks carry on as they were. With `--seed 1`, standing still, the last life goes at tick 1925. N at tick 1915 puts that spark out, and the run goes on to tick 2017. It needs no fine timing: any tick from 1881 to 1923 does as well or better. Over 300 seeds, standing still, N half a second before a burn prevented it all 1,480 times that N was allowed. At ×1 that costs nothing, so a best score can rest on it. Just holding N stretches the average motionless run from 152 s to 200 s.
2. **A swap's group can score with no further key.** The ticket says "A swap never gives me points". With `--seed 382`, stand still, press left at tick 180 and N at tick 200. Tick 207 shows "2 together!  +100" and ×2, and without N the score is 0. After such a one-second run, about one swap in 55 scored within two seconds. A few in random play scored at the very next tick.
3. **"Your catch saved your copy!" appears with no catch.** With `--seed 2`, press right at tick 0 and N at tick 1917. Tick 1927 has that line, in a run that has caught nothing. Without N, the run ends there.

### Tried, with nothing wrong
- 3,000 runs without N gave the same sparks, groups and scores as the build from before swaps. That build's tapes open in this one. It calls this one's tapes damaged and leaves them alone, as README.md says.
- 235,000 swaps in random play, at every stage of a run, had no panic. The slowest tick took 15 ms, and 28% put out a spark.
- Twelve runs with random keys, swaps and pauses were watched with random jumps and practice. All 2,121 pictures that were compared matched the run.
- The built program kept its tape after Q, a repeated Ctrl-C, a closed terminal, random bytes as keys, and resizing from 0 by 0 to 1,000 by 500. So it did after Ctrl-Z followed by `fg`, `kill` or leaving the shell, with two games quitting at once, and with the folder removed or replaced during the run.
- Linked and nested folders, a copied tape and odd file names did no harm. A failed write was reported, as was a pipe or a folder that's named like a tape. A tape that's a link to a file outside the folder is refused, with "access is denied".

## 2027-01-09, at c139102
A second look at the same code, where the review above didn't go. One more bug, and two more things for the owner to decide.

### Bug: on a slow disk, closing the terminal loses a run that Q would save
**Input.** Start `tmp/main --seed 1 --tapes DIR` on an 80 by 24 pseudo-terminal, with DIR empty. Press Enter and left, and Space at about tick 11, which scores 100, and pause. Then make the disk slow, so that reading the folder takes three seconds and saving takes three more:

    strace -f -o /dev/null -p PID -e inject=getdents64:delay_enter=3s:when=1 -e inject=fsync:delay_enter=3s:when=1

Close the terminal, or send SIGTERM. Unlike in the bug above, the terminal never stalls.

**Right answer.** DIR has a tape of 100. NOTES.md says "A run that scores becomes a tape however it ends", and gives a disk five seconds "at each read or save". No call fails, and neither the read nor the save takes that long.

**What it did.** DIR stays empty. Standard error has "cleanup failed: the cleanup of a call to as_cleanup may not have finished…" and "Tapes can't be saved: it's busy (DIR)", which nobody sees if the terminal was closed. Other slow disks do the same:

| The disk | Q | Closing the terminal, or SIGTERM |
|-|-|-|
| Three seconds to read, and three to save | Saved | Lost |
| 300 ms for each open, listing, sync and rename, as on a distant mount, with nine tapes in DIR | Saved | Lost |
| Six seconds for its first answer, as when it has to spin up | Saved, and the read is reported as failed | Lost |
| Four seconds for its first answer | Saved | Saved |

### For the owner to decide
README.md or NOTES.md allows both, so they aren't counted as bugs.

1. **A spark can hide a cross for nearly all of its warning.** Rule 8 lets one of two things in a cell show. But sparks hang on the top border for seconds, and that's where dim crosses wait. At 80 by 24 with `--seed 6`, press up at tick 0 and nothing more. The step at tick 2375 burns the first copy, and its cross is under a hanging spark for 19 of the 20 ticks before. Over 2,500 seeds played that way, 73 of the 4,621 burns of copies had their cross under a spark for half of the second or more. For the ring walker it was 10 of 3,503, and 17 ticks at worst (seed 1114, the step at tick 591).
2. **Tapes that have left the folder still keep a new run out of it.** Start the game on a folder of ten tapes that each beat 100, and move that folder away, as one might to start afresh. T still lists the ten. Score 100 and press Q. The game has made the folder again, but leaves it empty and prints nothing, so the run is lost to ten tapes that are no longer kept there.

### Tried, with nothing wrong
- **Failing saves.** With an error or SIGKILL at 45 chosen points of the built program's last read and save, no older tape was lost or damaged. After an error the run was saved, or the failure was reported. A tape that was cut short and put back while the game was open was reported, and then no longer was. A disk that didn't answer held the list up for five seconds.
- **Folders.** HOME unset, empty, relative or missing, links at each level of the default folder, and `--tapes` with `..`, control characters or bytes that aren't UTF-8. Each saved the tape or said why not.
- **Keys and signals.** Function and keypad keys, control keys, an arrow split over 20 ms, pasted text, two signals at once, and SIGTERM to a stopped game all kept the run. SIGUSR1 and SIGALRM lose it and leave the terminal raw, but README.md doesn't list them among the signals that are handled. After a paste that never gets its end mark, Q is taken as part of the paste. Piped or redirected input or output, and a seed that's out of range, are refused with a message.
- **The screen.** With 16 or 256 colors, nothing was drawn black on black with every frame open. Before 12,428 burns of copies, the cross's cell always had a cross or a spark. Practice from a tape's last picture worked, as did opening more practice from its game-over box and backing out.
- **Speed.** With a key held, the game kept 20 ticks a second at up to 480 by 135. The title screen stayed at 4 MB for over three minutes. Holding left keeps up on a tape of 15 minutes. On one of an hour, a two-second hold takes 9 s more to finish, or 33 s with many swaps, but only a program has played that long.
