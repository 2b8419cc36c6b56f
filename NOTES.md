# Notes

## Open questions
None.

## Rules that must always hold
A *round* is the shortest repeat of a wheel's order of colors, whatever its lengths.

1. In a still picture, each pixel's lit ticks are exactly proportional to its level, in each color. After a drop, that's the level with its dropped bits cleared.
2. No mirror is lit while a spoke passes, or for one color while another's filter is in the light.
3. No bitplane is shown before it has had time to load.
4. A bitplane is dropped only when time runs short, and the least significant goes first. A staggered schedule needn't find every plane that there's time for.
5. The mirrors show exactly the scene that was asked for: transposition loses and moves no bit.
6. An eye gets each tick of light once, at the place where it was looking during that tick.
7. On a plain schedule that isn't dimmed, the planes that are kept are as bright as there's time for.
8. A wheel has exactly the segments and turns that were asked for.
9. On a plain schedule, each color's light is spread through the frame as its segments are, so every turn gives the same light, dimmed or not.
10. Gray stays gray: in each turn of the wheel, a still gray pixel is lit equally long in all three colors. Where staggering gains anything, that's so in every round, dimmed or not.
11. Staggering never costs a plane, nor any light unless it gains a plane. It's refused exactly when the plain schedule is, for the same reason.
12. On a staggered schedule, the top two planes (or the only one) are in every round, each for the same time to within a tick, and likewise in every turn. No segment that the undimmed plain schedule lights goes dark.
13. A dimmed schedule never gives more light than was asked for, and gives as much as the other rules allow.
14. Dimming never costs a plane.
15. A dimmed staggered schedule's flashes depend only on the original and the unit that was reached.

## Other rules
- A plane can load while the one before it is showing, or during a spoke. A segment's first flash starts with the segment. Its last flash leaves time for a load by the end of its spoke, even if the next segment stays dark.
- On a plain schedule, a segment that's too short for all the kept planes stays dark, if another of its color has time for them.
- On a plain schedule, a color's segments share its light in whole ticks a level, in proportion to what each has time for. So one whose share is under a tick may stay dark too.
- On a staggered schedule, a segment shows any of the kept planes, each at most once and for at least a tick. In every round, each plane gets the same ticks in red, green and blue.
- A staggered segment's flashes go from longest to shortest. A color's segments share a round's top plane as they share the plain schedule's light in that round, and if it has none there, the one with the most room takes it all. Each other plane goes to those with the most room.
- Before dimming, the heaviest plane that sits out any rounds is evenly spaced: the gaps between its rounds, counting on into the next frame, differ by at most one. This may cost a tick of the unit, but never a plane. It has to hold on the demo's wheels at 2 to 8 turns, with any load up to 4,000, and elsewhere gives way if no fit is found. Lighter planes may bunch.
- A dimmed plain schedule's unit is rounded down to a multiple of the turns, and a percent is too low if that leaves nothing. A wheel whose segments repeat within a turn is dimmed as the shorter wheel turning more often, but only if their lengths repeat too.
- Where a color has two segments in a turn, dimming a plain schedule rounds each one's exact share to the nearest tick, and a tie goes to the first. If that would lengthen a segment's flashes, the odd tick goes to the other. With three or more, even if some are dark, each share is rounded toward what its segment had.
- A dimmed staggered schedule's unit is rounded down to a tick. A percent is too low unless each round can have a tick of the second plane, and one of the top plane for each segment that the undimmed plain schedule lights, with no round more than a tick behind another.
- Where staggering gained nothing, the schedule is the plain one, and is dimmed as that is.
- A flash that's dimmed to under a tick may go, and its plane is then shown only in other segments.
- Dimming gives no segment more of a plane than it had, except to keep the light even. A staggered schedule is held to its original in this, so a later step of a fade may lengthen or move a flash. Its turns trade places if its top two planes' odd ticks would otherwise fall in a turn that lacked them. Rounds that differ in length don't trade places, and the odd ticks go to those that had them. A plain one that's dimmed again may add a tick a level to one of a color's three or more segments, if the color would otherwise fall a whole tick a level behind its share.
- Segments are only red, green and blue. No color is brighter for having more of the wheel, and its spare time is dark.
- Turns and pixels have no limit but memory.
- A wheel turns a whole number of times in a frame, and gives some time to each color. A frame lasts at most 2^32 - 1 ticks, since light is counted in 32 bits.
- Velocities are whole pixels per frame. Within a frame, positions are rounded to the nearest pixel, and a half goes away from the start.
- A sprite that moves between colors is shown where it would be when half of the segment's light has gone out. With the ticks of the segment's flashes numbered from 0, that's the tick whose number is half their count, rounded down. Backgrounds don't move.
- An eye's view is the size of the screen, and lines up with it as each frame begins. It's dark beyond the screen, and light that falls outside the view isn't counted.
- In a view's picture, 255 is all the light that its schedule can give, so a dimmer projector shows in `lit_ticks` and not there.
