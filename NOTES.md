# Notes

## Open questions about the spec
- **How many copies are "several"?** I took it as two or more, not counting the player.
- **May any copy take any target?** I read "prizes of their own" as no. A target belongs to one frame, and only that frame's figure can touch it.
- **Does "could really walk" include the sparks?** I took it that it does, so the path has to be clear of them too.
- **Do frames go on being added for ever?** They stop at six, since a deeper copy is a single dot on an 80 by 24 terminal.

## Rules that must always hold
1. Each copy walks exactly where I walked, late by its depth times the frame delay.
2. I can really win every group of targets: when it appears, there's a way to walk from where I stand that scores it, and that takes neither me nor a copy into a spark.
3. I see every spark early enough to steer even my deepest copy away from it.
4. I score when, and only when, every target of a group is touched at the same moment, and that always takes at least two copies.
5. I lose a life only when a falling spark touches me or a copy, and only one at a time.
6. Deeper frames keep opening as I play, and none ever closes.
7. However I leave the game, I get my terminal back.
