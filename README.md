# Me and My Feedback

This is a game for the terminal, about planning a few seconds ahead. You steer one figure in the outermost of several nested screens. Each inner screen is smaller, turned and a second later than the one around it, and its copy of you repeats your every move. You score by lining your copies up on their targets, and you play on for as long as you keep all of them out of the falling sparks.

## Your first catch
You need a UTF-8 terminal whose font has braille. 80 by 24 is enough, and the game looks better larger. In this folder, build the game and start it:

    stet build
    tmp/main --seed 1

1. Press **Enter** to start a run. You're the white figure in the middle. With this seed you begin on the first of two rings, so it already shows ✓.
2. Take a second or two to find the ring marked 2, on your left. Then press the **left arrow** once, and let the figure run through it.
3. Your two copies repeat that run, and touch their diamonds at the same moment. About a second and a half after your key, the bottom line says `2 together!  +100`.
4. New rings appear at once, so carry on, or press **Q** to quit.

The same seed and the same moves always give the same run. Leave out `--seed` for a random one.

## How to play
| Key | What it does |
|-|-|
| Arrows, WASD or HJKL | Run that way, and keep running |
| Space | Stop |
| N | Swap a group that has been up for ten seconds for a new one |
| Enter | Start, or play again |
| P or Esc | Pause |
| T | List the tapes, from the title or game-over screen |
| R | Watch the run that just ended |
| Q | Quit, from any screen |

- **Targets ◆** come in groups, with one in each of several frames. You catch a group when they're all touched at once, each by the figure of its own color.
- **Rings** show where to stand in your own frame so that a copy will land on its target. Run to each in order, and stay until it shows ✓. Then you have a second to reach the next. If you miss, start again from 1.
- **Sparks ✶** hang from the top, and then fall across the whole display. One that touches you or any copy takes one of your five lives, and shields you all for two seconds. Your last life is saved if the copy is replaying a step from before the group appeared.
- **Crosses ✕** are sparks as a copy will meet them. If one touches you, nothing happens yet, but the copy of that color is burned when it gets there. A near cross grows arms that show its reach. A dim cross on the border is still outside the field, and could reach you within a second.

Each pair of targets in a group is worth 100, times a multiplier that rises with each catch and goes back to 1 at a burn. A deeper frame opens every 35 seconds, groups grow, and sparks come faster.

If you're stuck on a group, N **swaps** it for another with as many targets, in a run or in practice. That gives no points, and puts your multiplier back to 1. The sparks stay, apart from any that the new group's route couldn't get past.

## Tapes
A run that scores becomes a tape when it ends, even if you quit in the middle of it. The ten best are kept in `~/.local/share/me-and-my-feedback`, or in the folder that `--tapes DIR` names. "Best" is the top one's score, or your latest run's if that's higher. In the list, up and down choose a tape, and Enter watches it.

| Key | While you watch |
|-|-|
| P or Space | Pause, or carry on |
| Left or right | Jump five seconds |
| B | Jump to two seconds before the next step that got you or a copy burned |
| Enter | Take over from here |
| Esc | Go back |

Taking over is **practice**. The three seconds before play as a run-up, and then you steer, setting off by the last key that you pressed in it, or else as the tape was heading. Practice is never kept and never counts as your best. When it ends, Enter tries again, and R goes back to the tape at any time.

## What's proved
The compiler proves the rules below for every seed and every way of steering and swapping. In short, your copies follow you exactly, every group appears with a way to win it, every spark gives warning, and a tape is the run that you played. The proofs stop short of the screen, the keyboard, the clock and what's in the tapes' files, which are only tested.

A second here is 20 ticks of the game's clock. Indexes and arithmetic that the compiler can't prove safe are checked as the game runs, and the proofs say nothing about a tick in which such a check fails.

**Copies and frames**
- A copy stands exactly where you stood, a second earlier for each frame of its depth. A tick adds the one step that you steered, and nothing moves during a pause.
- A run begins with two inner frames. None closes, and another opens every 35 seconds until there are six.

**Groups**
- Every group, even one from a swap, comes with a route that starts where you stood when the group appeared, and whose first second needs no key. The route isn't shown. The rings mark its stops, but any other way or pace between them may meet a spark.
- If you steer along it from that moment, and don't swap, you score by its last step, and neither you nor a copy is burned at any of its steps. That holds even for sparks that appear later, because each is checked against the route as the game runs, and is left out if it's in the way.
- That holds whatever you did before the group appeared. A copy that's still replaying earlier steps can be burned, but that never takes your last life. A player who follows every route from the start scores every group and never loses a life.
- The score rises when every target is touched at the same moment, from at most four steps away, and at no other time. No group appears with all of its targets already touched. Every group needs at least two copies, and standing still can't score once they've caught up with you.
- A catch is worth the points given above. Groups gain a target with every third catch, up to five, as far as there are figures.

**Swaps**
- A swap can be asked for once a group has been up for ten seconds, and no sooner. Asking during a pause or a run-up, on the title screen or after the last life changes nothing.
- It happens at the next tick, unless you catch the group then, and either way it's forgotten. The new group has as many targets as the old one.
- The swap itself gives no points, isn't a catch, and always puts the multiplier back to 1. Your earlier steps count toward the new group, though, so with luck it's caught a moment later, and scores as usual.
- A swap leaves your heading, path, lives and shield as they are. But it can spare you a life, since it puts out any spark that blocks the new route, and steps from before it can't take your last life. That it puts out no more sparks than it has to is only tested.
- A group changes only by a catch, or by a swap that you asked for.

**Sparks**
- A spark can't burn anyone until even the deepest copy is replaying steps that you took a second or more after it appeared. That allows for frames that open meanwhile. It falls in the column where it hung.
- You lose one life when a falling spark touches a figure in an open frame, unless you were burned in the last two seconds or the life is saved. You never lose one otherwise. Touching means coming within 2.4 of your steps of your middle, or nearer for each deeper copy, down to 0.92.
- A life is saved when it's your last, and every figure that a spark would burn is on a step from before the group appeared. Those sparks are put out, and it neither resets the multiplier nor gives a shield.
- A spark stays until it has crossed the display, touches a figure as that's burned or saved, or blocks the route of a group that has just appeared.
- The wait between sparks falls steadily from two and a half seconds to half a second, over four minutes. A spark can be late only while a group's route is still running.

**Drawing**
- Every picture asks for each open frame's figure to be drawn on the spot that it's replaying, and for each spark to be drawn where it is, hanging or falling. The proof stops at those requests.
- If a step of yours burns a copy, every picture in the second before that step asked for its cross, however you ran: bright in the field, or else dimmed at the nearest point of the border.

**Tapes**
- Every tick that you play is added to the run's tape, with any swap. However you get to a tick of a tape, by playing or jumping, the game stands in every detail as it did when that tick was recorded. The proof stops short of the screen and of the tape's file.
- A tape plays a tick at a time, a jump is five seconds unless it meets an end, and a tape is always paused on its last picture.
- A run-up lasts three seconds and follows the tape. You then take over with everything as it stood, apart from your heading if you chose one.
- No key in the list, a tape or practice changes the tapes, Best, the last run or the next seed, apart from T, which reads the folder again.
- The list has at most ten tapes, in order of score and then of when they ended. After a read it has the best of the tapes that were found and the runs that wait to be saved, and nothing else, and a read that fails leaves it as it was. A tape is turned away or pushed out only if the list has ten better ones. Best is never below a listed score or the latest run's.
- No file is overwritten. A tape's file is removed only after a new tape is saved, and only if the game has found ten better ones in the folder, counting the new one. Reading the folder is only tested.

## What's only tested
Tests check the rest on chosen and generated cases, so a case that they don't try could go wrong.

**The rules**
- Frames are shrunk and turned, and a spark falls steadily from top to bottom. The proofs about touching take their places on the display as given.
- A single spark can be dodged by every figure after its warning. Nothing promises a way out of several sparks once you've left a group's route.
- A swap puts out a spark only if no walk that begins with the route's first second could get past it and the others that stay. The search is compared with a slow one that follows every spot.
- The random search for a group ends quickly. The proofs about groups suppose that it ends.
- A burn uses up its spark and no other, and sparks are spread across the display.
- A seed's run without N, and an older tape, stay the same from one version to the next.
- Practice has a run's rules, but it's only tested that it pauses and plays on as the run would have, once you've taken over. So are the key that you set off by, where B goes, and that the clock's ticks in a tape or practice change nothing else.

**The screen and the keys**
- What a picture asks for reaches the screen. Tests look among the cells for the figures, borders and targets of all the frames, and for every spark at each tick of a run that opens them all.
- A cross is on the screen for the second before it counts, and moves aside for a spark. Its arms are as long as its reach, and hide no figure, spark or ring's label. Harmless crosses are shown only near you.
- The rings, the text around the field, the keys and playing again work as this page says, and no key is lost when they come quickly. Only a run that beats every kept tape is called your best.
- The clock ticks 20 times a second. Each tick waits until the terminal has taken the picture before it, and no lost time is made up.

**The tapes' files**
- A run is offered to the list and saved however it ends, and a tape is read back as it was saved. A damaged one is refused by its checksum, and by playing it through to its score. One that links out of the folder is refused with a single line.
- Only ten better tapes in the folder keep a run out of it, and a removed tape isn't written back. Best falls with the list, and a list that has shrunk still has a chosen row.
- None of the ten best is lost when two games save at once, or when a game is killed, the disk fails or the power is cut during a save.

**Leaving**
- The keyboard, the screen and the cursor are put back after Q, Ctrl-C, the end of input, SIGTERM, SIGINT, SIGHUP or SIGQUIT.
- Those save as Q does on a slow disk or a stalled terminal, and the signals keep to the times below.
- Ctrl-Z gives the screen back until the game is continued. SIGINT and SIGTERM save and end a suspended game once a shell continues it.

## Limits and fine print

### The picture
- With only 16 colors, two of the deeper copies share the sparks' colors. With 256, four of the inner frames' borders are gray, as are their dimmed crosses.
- A cross has arms within ten steps of you. They show how near your middle it has to come: two and a half steps for the first copy, and three and a half for the sixth, whose cross also moves fastest.
- If a spark has a cross's cell, the cross is shown in the nearest cell of that row with no spark or other cross, the left one if two are as near, and its arms stay where they were. If the row has no such cell, only the spark shows.
- Where two other things share a cell, only one shows, and of two sparks it's the first to fall.

### The folder
- Several games can share one folder, and you can move tapes in or out while they're open. Each time the game reads the folder, the list becomes what's there, with any runs that still wait to be saved. If the folder can't be read, the list stays as it was.
- If tapes can't be read or saved, the game plays on, and a line under the list and on standard error says why. The disk has five seconds for each read or save.
- Each tape is one `.tape` file. A damaged one is left alone, so remove it yourself to stop hearing about it.
- Tapes from before there were swaps still open, but a version that old reports newer tapes as damaged.

### A slow or stalled terminal
- A run, a tape and practice wait for the terminal to take each picture, and then go on at their usual pace. Keys that you press meanwhile count when it comes back.
- The game can't know what becomes of output once it's taken. Pictures that wait in the system's or a connection's own buffers count as shown, so it plays on until those are full.

### Signals
- Closing the terminal, SIGTERM, SIGINT, SIGHUP and SIGQUIT save whatever Q would, even if the terminal has stopped taking output.
- After the save, a stalled terminal is waited for, and put back if it returns within ten seconds. If it never does, the game ends about 11 seconds after the save, or up to 16 if it has a line for standard error, and only the keyboard is put back.
- The longest wait is three minutes, when any of those signals ends the game whatever is stuck. It takes a hung disk with some three dozen reads and saves still to try, or a terminal that stalls just as Q is putting it back.
- A suspended game acts on a signal once it's continued, by `bg` or `fg`.
- A second SIGINT never cuts a save short, which leaves SIGINT two limits that the other signals don't have. Its three minutes begin only once the game has finished computing, as after many jumps back in a very long tape. And a game that was stopped from outside, not by Ctrl-Z, waits for `fg` if there's input that the shell hasn't read when `bg` continues it.

## The code
AGENTS.md has a map of the code and its tests, and NOTES.md has the rules that this page leaves out.
