# Reviews

## 2027-01-09, at 712dda6
"RGBG 1,875 + 208" is a wheel of red, green, blue and green, each 1,875 ticks with a spoke of 208. A color's *place* is the mean x of its light, for a gray dot that starts at x = 120 on a black screen 241 wide, moves between frames at 120 pixels a frame, and is tracked.

### What was tried
- 499,000 drawn schedules, plain and staggered, with empty and tied segments and up to 128 turns, were each dimmed up to five times in a row. None of 1.37 million dimmings panicked, lost a plane or gave too much light, and 26,000 ramps came back from `picture()` rightly rounded.
- Every load on 21 wheels with the demo's frame, and fades in steps of 90, 95 and 99 percent against one dimming.
- A million turns, 720,720 segments in one turn, and the fastest eyes at 3840 by 2160 in the longest frame. Nothing took over 8 seconds.
- The demo, the benchmark, and from another package README.md's first sample, percents out to the ends of Int, and forging a Schedule, which doesn't compile.

### Bugs
**1. Fading a staggered schedule moves a color's top plane into its last segment.**

    colors: List<Color> = [:red, :green, :blue, :green]
    wheel = Wheel.new(colors.map(color => Segment { color, ticks: 1875, spoke_ticks: 208 }), turns: 2)
    var fade = Schedule.staggered(wheel, load_ticks: 1000)  // 2 planes, and a unit of 1,083
    for _ in 0..196 { fade = fade.dimmed(99) }              // a unit of 108

- **Right:** each turn's two greens show the top plane for about 54 ticks each. NOTES.md says that "a color's segments share a turn's top plane as they share the plain schedule's light", and the plain schedule gives these two the same, even after such a fade. One `dimmed(10)` reaches the same unit with 53 and 55.
- **Seen:** 21 and 87 ticks. After 246 steps, they're 1 and 53. So the fade makes a fringe that the projector doesn't have: at a unit of 108 and level 128, green's place is 49.3 where one dimming gives 56.2, while red and blue stay at 89.6 and 59.6.
- It grows with the number of steps. 44 steps of 95 percent give 43 and 61. With eight planes it's smaller: RGBG 6,243 + 694, 6 turns, loads of 2,000, gives 86 and 106 after 82 steps of 99 percent.

### For the owner to decide
README.md or NOTES.md allows each of these, but they could mislead someone who's measuring fringes.
1. **A very dim plain schedule may keep a color's short segment, and darken its long one.** Take red 5,200, green 600, blue 5,200 and green 4,700, with spokes of 350, 1 turn and loads of 30. The greens have units of 2 and 18, then 1 and 1 at 10 percent, and 1 and 0 at 5 percent. White's green is 31 pixels behind its blue at full light, and 7 ahead of it at 5 percent. Should the larger share get the odd tick?
2. **Staggering may move a color for next to no gain.** On RGBG 6,244 + 693, 6 turns, loads of 3,000, it keeps the 2 planes and takes the unit from 11,808 to 11,811. To do so, it puts all of green's second plane in the first of the two greens. At level 64, green's place goes from 57.5 to 63.3, while red and blue stay at 66.5 and 56.5. Should so small a gain leave the schedule plain?
3. **A plain schedule may be far dimmer than was asked for,** as NOTES.md's open question says. On the ticket's case 4, every percent from 7 to 12 gives 6.25 percent of the light.
4. **Staggering may cost over half of the light.** Red, green, blue, green, red and blue of 4,163 + 462, 6 turns, loads of 2,291, goes from 2 planes to 8, with 44 percent of the plain schedule's light. On the demo's 6x wheel, loads of 2,319 leave 68 percent.
5. **Faster loads may give a dimmer staggered schedule.** Those six colors at 24,975 + 2,775 and 1 turn get a unit of 147 with loads of 4,061, and 141 with loads of 3,954. It happened on one of the 21 wheels, and never cost a plane.

## 2027-01-09, at 7f323b3
This looked where the review above didn't: at frames and eyes in a built program, at where the low planes go, and at wheels that are nearly alike. Wheels and *places* are as above. That review's bug is still open.

### What was tried
- 1,565 drawn scenes, with overlapping, transparent and clipped sprites, sizes on both sides of a word and of a batch of rows, and speeds out to the ends of i32. Every cell's `lit_ticks` and `picture()` matched a model written apart in Python, in builds with and without AVX-512.
- 20,000 staggered wheels, each again with finer ticks, faster loads, longer segments, longer spokes, and its segments rotated and reversed. None of those changes cost a plane.
- 40,000 wheels of 4 to 40 turns, for where each low plane goes. Before dimming, each segment's top plane was within two ticks of its share. One dimming never lengthened a plain schedule's flash.
- Screens of 7680 by 4320, 1 by a million and four million by 1, and at 1920 by 1080, 1,000 turns or 100,000 sprites. Each took under a second. A million sprites took 26 seconds.
- The demo's table matches README.md, and fringes.png decodes with the right checksums.

### Bugs
**1. A low plane that takes several turns can bunch in one part of the frame.** It's a small one: shades stay exact, and all three colors move together.

    // The demo's wheel at 4 turns. It gets 8 planes, and a unit of 177.
    Schedule.staggered(Wheel.rgb(segment_ticks: 12_488, spoke_ticks: 1387, turns: 4), load_ticks: 2500)

- **Right:** bit 5 needs two of the four turns, so it's in every other one. NOTES.md says that "a low plane that takes several turns is scattered through the frame". Nothing prevents it: swapping the last two turns' flashes keeps the planes, the unit and every other rule.
- **Seen:** it's in the second turn for 2,785 ticks and the third for 2,879, and in neither the first nor the fourth. A tracked dot of level 32 has all its red at x = 54 to 56 and 82 to 84. Every other turn would put those 60 pixels apart, and the plain schedule has it at 25, 55, 85 and 115.
- That wheel does it for nearly every load from 2,036 to 3,462. At 5 turns (RGB 9,990 + 1,110), nearly every load from 2,404 to 2,775 puts a plane in just the last turn and the first, which are neighbors from one frame to the next.
- It isn't only planes of two turns. RGB 141 + 19, 40 turns, loads of 53, has bit 3 in just the 19th, 21st and 29th turns.

**More on the earlier review's bug.** A fade also moves a low plane toward the last turn that shows it, even on a wheel of three segments. On RGB 8,325 + 925, 6 turns, loads of 1,295, staggered, one `dimmed(10)` gives bit 4's two turns 92 and 212 ticks. 127 steps of 99 percent reach the same unit with 76 and 228.

### For the owner to decide
NOTES.md allows each of these, but they could mislead someone who's measuring fringes.
1. **One tick's difference in a wheel can make a staggered fringe four times as wide, and reorder its colors.** Take red, green, blue, red, green and blue of 2,500 + 278, 1 turn and loads of 30. At level 64, the places of red, green and blue are 79, 59 and 39. Make the second green 2,501 ticks, and they're 107, 27 and 67, while the plain schedule's stay at 80, 60 and 40. The wheel no longer repeats, so it's planned as one turn, and the second plane goes to the segments "with the most room": the first red and blue, but the second green. A wheel that was measured, or rounded to fit a frame, could easily differ by a tick. Should a color's segments share the second plane as they do the top one, or the three colors keep a plane in neighboring segments?
2. **A load that's one tick slower can darken a whole segment of an undimmed plain schedule.** Take red 5,200, green 2,600, blue 5,200 and green 2,000, with spokes of 350 and 1 turn. With loads of 285, both greens are lit, and white's green is 9 pixels ahead of its blue. With 286, the second green is dark, and it's 22 ahead. Should the schedule drop a plane before it darkens a segment?
3. **Faster loads can halve a plain schedule's light.** RGB 5,200 + 350, 1 turn, is lit for 48 percent of the frame with loads of 694, and 23 percent with 693, where it gains its eighth plane. That follows from rule 4, but README.md warns of it only for staggering.
