# Reviews

## 2027-01-09, at 712dda6
"RGBG 1,875 + 208" is a wheel of red, green, blue and green, each 1,875 ticks with a spoke of 208. A color's *place* is the mean x of its light, for a gray dot that starts at x = 120 on a black screen 241 wide, moves between frames at 120 pixels a frame, and is tracked.

### What was tried
- 499,000 drawn schedules, plain and staggered, with empty and tied segments and up to 128 turns, were each dimmed up to five times in a row. None of 1.37 million dimmings panicked, lost a plane or gave too much light, and 26,000 ramps came back from `picture()` rightly rounded.
- Every load on 21 wheels with the demo's frame, and fades in steps of 90, 95 and 99 percent against one dimming.
- A million turns, 720,720 segments in one turn, and the fastest eyes at 3840 by 2160 in the longest frame. Nothing took over 8 seconds.
- The demo, the benchmark, and from another package README.md's first sample, percents out to the ends of Int, and forging a Schedule, which doesn't compile.

### Bugs
**1. Fading a staggered schedule moves a color's top plane into its last segment.**

    colors: List<Color> = [:red, :green, :blue, :green]
    wheel = Wheel.new(colors.map(color => Segment { color, ticks: 1875, spoke_ticks: 208 }), turns: 2)
    var fade = Schedule.staggered(wheel, load_ticks: 1000)  // 2 planes, and a unit of 1,083
    for _ in 0..196 { fade = fade.dimmed(99) }              // a unit of 108

- **Right:** each turn's two greens show the top plane for about 54 ticks each. NOTES.md says that "a color's segments share a turn's top plane as they share the plain schedule's light", and the plain schedule gives these two the same, even after such a fade. One `dimmed(10)` reaches the same unit with 53 and 55.
- **Seen:** 21 and 87 ticks. After 246 steps, they're 1 and 53. So the fade makes a fringe that the projector doesn't have: at a unit of 108 and level 128, green's place is 49.3 where one dimming gives 56.2, while red and blue stay at 89.6 and 59.6.
- It grows with the number of steps. 44 steps of 95 percent give 43 and 61. With eight planes it's smaller: RGBG 6,243 + 694, 6 turns, loads of 2,000, gives 86 and 106 after 82 steps of 99 percent.

### For the owner to decide
README.md or NOTES.md allows each of these, but they could mislead someone who's measuring fringes.
1. **A very dim plain schedule may keep a color's short segment, and darken its long one.** Take red 5,200, green 600, blue 5,200 and green 4,700, with spokes of 350, 1 turn and loads of 30. The greens have units of 2 and 18, then 1 and 1 at 10 percent, and 1 and 0 at 5 percent. White's green is 31 pixels behind its blue at full light, and 7 ahead of it at 5 percent. Should the larger share get the odd tick?
2. **Staggering may move a color for next to no gain.** On RGBG 6,244 + 693, 6 turns, loads of 3,000, it keeps the 2 planes and takes the unit from 11,808 to 11,811. To do so, it puts all of green's second plane in the first of the two greens. At level 64, green's place goes from 57.5 to 63.3, while red and blue stay at 66.5 and 56.5. Should so small a gain leave the schedule plain?
3. **A plain schedule may be far dimmer than was asked for,** as NOTES.md's open question says. On the ticket's case 4, every percent from 7 to 12 gives 6.25 percent of the light.
4. **Staggering may cost over half of the light.** Red, green, blue, green, red and blue of 4,163 + 462, 6 turns, loads of 2,291, goes from 2 planes to 8, with 44 percent of the plain schedule's light. On the demo's 6x wheel, loads of 2,319 leave 68 percent.
5. **Faster loads may give a dimmer staggered schedule.** Those six colors at 24,975 + 2,775 and 1 turn get a unit of 147 with loads of 4,061, and 141 with loads of 3,954. It happened on one of the 21 wheels, and never cost a plane.
