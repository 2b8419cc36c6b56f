# Notes
console/repeats.stet explains *turns*, *cycles* and *rounds*.

## Open questions
None.

## Rules that must always hold
1. In a still picture, each pixel's lit ticks are exactly proportional to its level, in each color. After a drop, that's the level with its dropped bits cleared.
2. No mirror is lit while a spoke passes, or for one color while another's filter is in the light.
3. No bitplane is shown before it has had time to load.
4. A bitplane is dropped only when time runs short, and the least significant goes first. An undimmed plain schedule's planes are as bright as there's time for. A staggered schedule needn't find every plane that there's time for.
5. The mirrors show exactly the scene that was asked for: transposition loses and moves no bit.
6. An eye gets each tick of light once, at the place where it was looking during that tick.
7. A wheel has exactly the segments and turns that were asked for.
8. On a plain schedule, each color's light is spread through the frame as its segments are, so every turn gives the same light, dimmed or not.
9. Gray stays gray: in every turn, each plane gets the same ticks in red, green and blue. Where staggering gains anything, that's so in every round, dimmed or not.
10. Staggering never costs a plane, nor any light unless it gains a plane. It's refused exactly when the plain schedule is, for the same reason.
11. On a staggered schedule, the top two planes (or the only one) are in every round, each for the same time to within a tick, and likewise in every turn. No segment that the undimmed plain schedule lights goes dark.
12. Dimming never costs a plane or gives more light than was asked for, and it gives as much as the other rules allow.
13. A dimmed staggered schedule's flashes depend only on the original and the unit that was reached.
14. An importer can prove the package's claims that it relies on, and be released, with nothing cached and no proof steps for them. That's so whether or not it staggers or dims.

## Other rules
**Flashes**
- A plane can load while the one before it is showing, or during a spoke. A segment's first flash starts with the segment, and its flashes go from longest to shortest. Its last flash leaves time for a load by the end of its spoke, even if the next segment stays dark.
- A segment shows a plane at most once, and for at least a tick. So a flash or a plain segment whose share is under a tick may go dark, and its light is then shown only in other segments.
- No color is brighter for having more of the wheel. Spare time, and the time that dimming saves, is dark at the end of its segment.
- A wheel whose segments repeat within a turn, lengths and all, is planned and dimmed as the shorter wheel turning more often.

**Staggering**
- A color's segments share a round's top plane as they share the plain schedule's light in that round. If it has none there, the one with the most room takes it all. Each other plane goes to those with the most room.
- Before dimming, the heaviest plane that sits out any rounds is evenly spaced: the gaps between its rounds, counting on into the next frame, differ by at most one. This may cost a tick of the unit, but never a plane. It has to hold on the demo's wheels at 2 to 8 turns, with any load up to 4,000, and elsewhere gives way if no fit is found.

**Dimming**
- 100 percent changes nothing. A lower percent is too low for a plain schedule if it leaves less than a tick of the unit for each cycle. It's too low for a staggered one unless each round can have a tick of the second plane, and one of the top plane for each segment that the undimmed plain schedule lights, with no round more than a tick behind another.
- On a plain schedule, a color's two segments in a cycle each get the tick nearest to their exact share, and a tie goes to the first. If that would lengthen one's flashes, the odd tick goes to the other. With three or more, even if some are dark, each share is rounded toward what its segment had. When such a schedule is dimmed again, one of them may gain a tick a level, if the color would otherwise fall a whole tick a level behind its share. No other plain flash grows.
- On a staggered schedule, no segment gets more of a plane than it had in the original, though a later step of a fade may lengthen or move a flash. The exception is that cycles trade places if the top two planes' odd ticks would otherwise fall in one that lacked them. The rounds within a cycle don't trade places, and the odd ticks go to those that had them.

**Sprites and eyes**
- Velocities are whole pixels per frame. Within a frame, a position that's halfway between two pixels is rounded away from the start.
- The frontmost sprite that isn't transparent at a pixel gives its level. Backgrounds don't move.
- A sprite that moves between colors is shown where it would be when half of the segment's light has gone out. With the ticks of the segment's flashes numbered from 0, that's the tick whose number is half their count, rounded down.
- An eye's view is the size of the screen, and lines up with it as each frame begins. It's dark beyond the screen, and light that falls outside the view isn't counted.
