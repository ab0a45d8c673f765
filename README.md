# Me and My Feedback

A game for the terminal. You steer one figure in the outermost of several nested screens. Each inner screen is smaller, turned and a second later than the one around it, and its copy of you repeats your every move. Line your copies up on their targets, and keep all of them out of the sparks.

    stet build
    tmp/main
    tmp/main --seed 7     # the same seed and the same moves give the same run

It needs a UTF-8 terminal whose font has braille. 80 by 24 is enough, and it looks better larger.

## How to play
| Key | What it does |
|-|-|
| Arrows, WASD or HJKL | Run that way, and keep running |
| Space | Stop |
| Enter | Start, or play again |
| P or Esc | Pause |
| Q | Quit |

- **Targets ◆** come in groups, with one in each of several frames. You score when they're all touched at once, each by the figure of its own color.
- **Rings** show where to stand in your own frame so that a copy will land on its target. Run to each in order, and stay until it shows ✓. Then you have a second to reach the next. If you miss, start again from 1.
- **Sparks ✶** hang from the top, and then fall across the whole display. One that touches you or any copy takes one of your five lives.
- **Crosses ✕** are sparks as a copy will meet them. If one touches you, nothing happens yet, but the copy of that color is burned when it gets there.

Each pair of targets in a group is worth 100, times a multiplier that rises with each catch and goes back to 1 at a burn. A deeper frame opens every 35 seconds, groups grow, and sparks come faster.

## What's proved
- A copy stands exactly where you stood, a second earlier for each frame of its depth.
- Every group comes with a route that starts where you stood when the group appeared, and moves only as you can steer. Following it to its end puts each figure on its target at once. No step of it leads you or a copy into a spark, even one that appears later. That last part holds because each spark is checked against the route as the game runs, and is left out if it's in the way.
- A spark can't burn anyone until even the deepest copy is replaying steps that you took a second or more after it appeared. That allows for frames that open meanwhile.
- The score rises when every target of the group is touched at the same moment, and at no other time. Every group needs at least two copies.
- You lose one life when a falling spark touches a figure, unless you were burned in the last two seconds. You never lose one otherwise.
- No frame closes, and another opens every 35 seconds until there are six.

## What's only tested
- The geometry that those rules rely on: how frames are shrunk and turned, and how near counts as touching.
- That a single spark can be dodged by every figure after that warning. Nothing promises a way out of several sparks once you've left a group's route.
- That the random search for a group ends quickly, that standing still doesn't score, and how many points a catch is worth.
- The rings and crosses, the drawing, the keys, the clock, pausing and playing again.
- That the terminal is put back after Q, Ctrl-C or SIGTERM.

Indexes and arithmetic that the compiler can't prove safe are checked as the game runs.

## The code
| In src/ | What it has |
|-|-|
| floor, tunnel, trail | Walking, the nested frames, and the path that the copies replay |
| spark, route, group | Hazards, walks that the player could take, and the targets placed from them |
| game, app | One run, a tick at a time, and the screens around it |
| hints, scene, dots, palette | The rings and crosses, and drawing in braille |
| view, main | Keys, text and the terminal |
