# Notes

## Rules that must always hold
1. Each copy walks exactly where I walked, late by its depth times the frame delay.
2. I can really win every group of targets: whatever I did before it appeared, following its route from that moment scores it, and no step of the route takes me or a copy into a spark.
3. I see every spark early enough to steer even my deepest copy away from it, and no copy is burned on a step unless I was shown its cross for the whole second before I took it. A spark hides a cross only if their row has no cell left for it, and where two crosses share a cell, one still shows.
4. I score when, and only when, every target of a group is touched at the same moment, and that always takes at least two copies, not counting me.
5. A swap never gives me points, and always costs me my multiplier.
6. I lose a life only when a falling spark touches me or a copy, only one at a time, and only if my terminal has taken the pictures of all the ticks before.
7. Deeper frames keep opening as I play, up to six, and none ever closes.
8. However I leave the game, I get my terminal back, unless it stays stalled for over ten seconds after a signal.
9. If Q would save my run, so does closing the terminal or a signal that the game handles, whatever state the terminal is in.
10. No tape among the ten best is lost, even with two games open on one folder, and only better tapes that are really kept can keep my run out of it. Killing the game loses at most the run that it was playing or saving.
11. Nothing damaged is played or overwritten.
12. At every tick, a tape shows exactly the run that I played, however I got to that tick.
13. Watching and practice never change a tape, the list or Best, though T reads the folder again.

## Other rules that a player would notice

### Time and keys
- The figure takes one step at each tick.
- The title screen's demonstration waits for a slow terminal, as a run does.
- After a picture that the terminal took a whole tick or more over, keys that were pressed meanwhile count first, and the next tick comes a tick's time later.
- During a run, Enter pauses and carries on, as P does.
- Esc counts as a key however soon another follows it. Most terminals send Alt with a letter as Esc and that letter, so that's read as both.
- Each new run uses the next seed.
- The exit code is 0 after Q, 130 after Ctrl-C or the end of input, 1 if there's no terminal, and 2 for a wrong option.
- A signal that was being ignored when the game started stays ignored.

### Frames, groups and swaps
- A new frame blinks for seven seconds before it opens, and its copy can't be burned until then.
- A group has no time limit, and the next appears as soon as it's caught or swapped.
- Groups begin with two targets. Once a group has three, the last may be the player's own.
- Steps that were taken before any group appeared count toward it, so a lucky one can score by itself, and that's a catch.
- A catch puts out any spark that would block the next group's route, and no other.
- A swap's route goes around the sparks, for as long as that takes. Where there's no way past them all, older ones are kept first. N is neither refused nor delayed near a spark. A swap doesn't change which sparks are due next, unless one would block its route.
- A swap that was asked for just before a pause happens at the first tick after it. A burn at the swap's tick doesn't stop it, even if that ends the run.

### Sparks
- The first spark is due after a second. One that would block the group's route is put off, a tick at a time.
- A last life is saved only from a spark that would have burned, so none is put out during the shield.
- If sparks touch an earlier step and also the player or a later step at one tick, the last life is lost, and the bottom line may name any figure that was touched.

### The picture and the news
- The field is the same at any terminal size, and is only drawn larger or smaller.
- A cross is shown if it's in the field and within 22 steps of the player, or if it could reach the player within a second, by any way of running. No other is shown, even where the terminal has room beside the field.
- A cross that a spark has moved aside covers what any cross would, and may be beside the field. If several in a row are moved, the leftmost has first choice.
- A cross's arms cover borders and rings, and nothing else. So does the copy of a frame that's about to open, which covers arms too.
- The bottom line tells of the latest swap, saved life, catch or burn for two seconds, and hides the keys meanwhile, "n new group" among them. Of those at one tick, the later in that list wins. A catch doesn't take over from a burn while its shield lasts.
- A saved life says "Your catch saved your copy!", or "Your swap saved your copy!" if the group that was up just before came from a swap.
- A run is called "your best yet" only if its score is above zero and beats every kept tape's. Any other shows the score alone. A box keeps the rank that its run had when it ended.

### The folder
- Of equal scores, the one that ended first ranks first.
- The folder is read when the game starts, when a run starts or ends, and when the list opens.
- A tape that couldn't be saved is tried again at each of those times, and on leaving. If tapes can neither be read nor saved, the line tells of the saving.
- A run that's kept off the list by runs that wait to be saved, or by tapes in a folder that can't be read, waits too. It's given up once the folder is seen to have ten better tapes, and otherwise it's saved on leaving, even as an eleventh file.
- A read or a save holds the game up, and counts as failed once its five seconds are over. A signal takes none of that time away, and nor does a second one.
- A damaged tape doesn't stop the others from being read or saved.
- A tape may be a link to a file inside the folder. One that leads out of it at any point is refused, and reported as denied.

### Watching and practice
- The keys that steer also choose in the list and jump in a tape.
- A list that has lost its chosen row chooses its last one.
- P does nothing on a tape's last picture.
- A run-up shows the run's swaps. One that the run asked for at the tick where practice takes over isn't made.
- "As the tape was heading" is the way that it took its last step, so at tick 0 it's standing still.
- The run-up can be paused like the practice itself, and Space counts as a steering key in it. Each try forgets the key from the one before.
- Practice ends in a game-over box, where T lists the tapes too. Esc pauses practice, as it does a run, and only R leaves it.
