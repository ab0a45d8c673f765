# Notes

## Open questions
None.

## Rules that must always hold
1. Each copy walks exactly where I walked, late by its depth times the frame delay.
2. I can really win every group of targets: whatever I did before it appeared, following its route from that moment scores it, and no step of the route takes me or a copy into a spark.
3. I see every spark early enough to steer even my deepest copy away from it.
4. I score when, and only when, every target of a group is touched at the same moment, and that always takes at least two copies, not counting me.
5. I lose a life only when a falling spark touches me or a copy, and only one at a time.
6. Deeper frames keep opening as I play, up to six, and none ever closes.
7. However I leave the game, I get my terminal back, unless it stays stalled for over ten seconds after a signal.
8. No copy is burned on a step unless I was shown its cross for the whole second before I took it. A spark hides a cross only if their row has no cell left for it, and where two crosses share a cell, one still shows.
9. Until a last life is saved, a seed and the same moves give the run that they always have.
10. At every tick, a tape shows exactly the run that I played, however I got to that tick.
11. No tape among the ten best is lost, even with two games open on one folder. Killing the game loses at most the run that it was playing or saving.
12. Watching and practice never change a tape, the list or Best, though T reads the folder again.
13. Nothing damaged is played or overwritten.
14. A swap never gives me points, and always costs me my multiplier.
15. A run in which I never press N plays as it did before there were swaps.
16. If Q would save my run, so does closing the terminal or a signal that the game handles, whatever state the terminal is in.
17. Only better tapes that are really kept can keep my run out of the folder.
18. I never lose a life at a tick unless my terminal has taken the pictures of all the ticks before it.

## Other rules that a player would notice
- The game moves 20 times a second, and the figure takes one step each time. If the terminal can't keep up, the game slows down and skips nothing. So does the title screen's demonstration.
- After a picture that the terminal took a whole tick or more over, keys that were pressed meanwhile count first, and the next tick comes a tick's time later.
- The field is the same at any terminal size, and is only drawn larger or smaller.
- A run begins with two inner frames. A new frame blinks for seven seconds before it opens, and its copy can't be burned until then.
- A target belongs to one frame, and only that frame's figure can touch it.
- A group's route stays hidden. Finding a way between the rings is the game, and the crosses make it fair.
- A group has no time limit, and the next appears as soon as it's caught or swapped. Its clear route is good only for a player who sets out on it at once, and its first second needs no key.
- Groups begin with two targets and gain one with every third catch, up to five, as far as there are figures. A swap keeps the number. Once a group has three, the last may be the player's own.
- A group never appears with all of its targets touched, but steps that were taken before it appeared count, so a lucky one can score by itself. That's a catch, even if the group came from a swap.
- A last life is saved only from a spark that would have burned, so none is put out during the shield. If several sparks touch earlier steps at one tick, all of them are put out.
- If a spark also touches the player or a later step at that tick, the run ends, and the bottom line may name any figure that was touched.
- A saved life says "Your catch saved your copy!", or "Your swap saved your copy!" if the group that was up just before came from a swap. That stays for two seconds, or until a catch or a burn. A catch at the same tick counts as the newer.
- A catch puts out any spark that would block the next group's route, and no other.
- A swap's route goes around the sparks, for as long as that takes. Only where there's no way past them all is one put out, and older ones are kept first. N is neither refused nor delayed near a spark, even where that spares a life. A swap doesn't change which sparks are due next, unless one would block its route.
- A swap that was asked for just before a pause happens at the first tick after it. A burn at the swap's tick doesn't stop it, even if that ends the run.
- "New group" takes over from older news, but not from a burn or a saved life at the same tick. "n new group" is one of the keys, so news hides it as it does the others.
- The first spark is due after a second. One that would block the group's route is put off, a tick at a time.
- Two sparks that share a cell are shown as one, which is the first of them to fall.
- The spark that burns a figure is used up, and nobody can be burned for the next two seconds.
- A cross is shown if it's in the field and within 22 steps of the player, or if it could reach the player within a second, by any way of running. No other is shown, even where the terminal has room beside the field.
- A cross that a spark has moved aside covers what any cross would, and may be beside the field. If several in a row are moved, the leftmost has first choice.
- A cross's arms cover borders and rings, and nothing else. So does the copy of a frame that's about to open, which covers arms too.
- Only true color has to keep every frame's color apart.
- During a run, Enter pauses and carries on, as P does.
- Esc counts as a key however soon another follows it. Most terminals send Alt with a letter as Esc and that letter, so that's read as both.
- A run is called "your best yet" only if its score is above zero and beats every kept tape's. Any other shows the score alone.
- Each new run uses the next seed. Watching and practice use none.
- The exit code is 0 after Q, 130 after Ctrl-C or the end of input, and 1 if there's no terminal.
- A run that scores becomes a tape however it ends. The ten highest are kept, and of equal scores the one that ended first ranks first.
- The folder is read when the game starts, when a run starts or ends, and when the list opens. A box keeps the rank that its run had when it ended.
- A tape that couldn't be saved is tried again at each of those times, and on leaving. If tapes can neither be read nor saved, the line tells of the saving.
- A run that's kept off the list by runs that wait to be saved, or by tapes in a folder that can't be read, waits too. It's given up once the folder is seen to have ten better tapes, and otherwise it's saved on leaving, even as an eleventh file.
- A disk that doesn't answer holds the game up for five seconds at each read or save, which then counts as failed. A signal takes none of that time away, and nor does a second one.
- A damaged tape doesn't stop the others from being read or saved. It stays in the folder, and is reported, until the player removes it.
- A tape may be a link to a file inside the folder. One that leads out of it at any point is refused, and reported as denied.
- A tape and a run-up show the run's swaps. One that the run asked for at the tick where practice takes over isn't made.
- A tape is always paused on its last picture, even if a jump took it there, and P does nothing there.
- A list that has lost its chosen row chooses its last one.
- The keys that steer also choose in the list and jump in a tape.
- "As the tape was heading" is the way that it took its last step, so at tick 0 it's standing still.
- The run-up can be paused like the practice itself, and Space counts as a steering key in it. Each try forgets the key from the one before.
- Practice ends in a game-over box, where T lists the tapes too. Esc pauses practice, as it does a run, and only R leaves it.
