# Notes

## Open questions
- **What is "exactly proportional" once a bitplane is dropped?** Both can't hold for the requested level, so lit ticks are then exactly proportional to the level with its dropped bits cleared.
- **May one shade's bitplanes be spread over several segments?** Here they aren't: a segment shows all the planes that are kept, or none. Spreading would keep more planes on a fast wheel, but a sprite that moved between segments would have its shades torn apart.
- **May a load run past the end of a spoke?** Here it can't, even if the next segment is dark or has time to spare, and that can cost a plane. With loads of 10 ticks, a red of 271 ticks with no spoke holds the frame to seven planes, though starting a long green 9 ticks late would keep eight. Allowing it would make each segment's timing depend on its neighbors'.
- **Should a color with more of the wheel be brighter?** Here it isn't. All three colors get the same planes and the same ticks for a level, so gray stays gray, and spare time is dark.
- **Are there white, yellow or cyan segments?** Here there are only red, green and blue.
- **Should there be a limit on turns or pixels?** Here there's none, so a mistaken argument can use up the memory where it might have been refused. A million turns take about 600 MB on a screen of one pixel, and a frame has the ticks for over a billion.

## Rules that must always hold
1. In a still picture, each pixel's lit ticks are exactly proportional to its level, in each color.
2. No mirror is lit while a spoke passes, or for one color while another's filter is in the light.
3. No bitplane is shown before it has had time to load.
4. A bitplane is dropped only when time runs short, and the least significant goes first.
5. The mirrors show exactly the scene that was asked for: transposition loses and moves no bit.
6. An eye gets each tick of light once, at the place where it was looking during that tick.
7. The planes that are kept are as bright as there's time for.
8. A wheel has exactly the segments and turns that were asked for.
9. Each color's light is spread through the frame as its segments are, so every turn gives the same light.

## Other rules
- A plane can load while the one before it is showing, or during a spoke. A segment's first flash starts with the segment. Its last flash leaves time for a load by the end of its spoke, even if the next segment stays dark.
- A segment that's too short for all the kept planes stays dark, if another of its color has time for them.
- A color's segments share its light in whole ticks a level, in proportion to what each has time for. So one whose share is under a tick may stay dark too.
- A wheel turns a whole number of times in a frame, and gives some time to each color. A frame lasts at most 2^32 - 1 ticks, since light is counted in 32 bits.
- Velocities are whole pixels per frame. Within a frame, positions are rounded to the nearest pixel, and a half goes away from the start.
- A sprite that moves between colors is shown where it would be when half of the segment's light has gone out. Backgrounds don't move.
- An eye's view is the size of the screen, and lines up with it as each frame begins. It's dark beyond the screen, and light that falls outside the view isn't counted.
- In a view's picture, 255 is all the light that its schedule can give, so a dimmer projector shows in `lit_ticks` and not there.
