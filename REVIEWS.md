# Reviews

## 2027-01-09: the whole library, after the rest speed

I called it from C, and found two bugs. Both are at the border between rolling and flying.

I played 6,000 random drives, irons, putts and topped shots on hills with three turfs and wind. Each
was played again mirrored, moved to survey coordinates 1,600 m up, with a rest speed, and with steps
a tenth and a twentieth as long. Only the shorter steps showed anything wrong. I also tried ledges
and crests, noisy grids down to 6 mm, 10,000 layers of wind, and empty lists. Trials of 200 drives
came out right when reversed with the balls swapped, with every launch tied, and with a bad launch.
I found no bug in the rest speed, the trials or the sums.

Below, the ball is the small caller's old one, with its air, no wind, no cup and the standard
settings. The turf is its fairway, and shots start on the ground at y = 0, level, with no spin, and
aim along x, unless it says otherwise. Distances are forward flight, bounce, roll and total, in cm.

### Bug 1: a ball is pulled down over a ledge, and can lose over half of its distance
- **Input.** A 0.1 m grid from x = −20 to 200 and y = −2 to 2. The height is 0.3 m up to and
  including x = 0, and 0 after that. The ball starts at x = −1.96, at 8 m/s.
- **Right answer.** It leaves the ground at the swell before the ledge, and goes about 1290. NOTES.md
  says that a ball that drops off a ledge is in the air again, and nothing but gravity and the air can
  pull it down. With a `time_step` of 0.0001 it gives 0, 652, 637, 1289.
- **What it did.** It gives 0, 163, 396, **559**, `stopped`. From point 38 to 39, in 9 ms of `roll`,
  its upward speed goes from 2.71 to −2.22 m/s, which is over 50 g. From x = −1.95 it gives 1143.
- **A chip does it too,** as it lands. Take a 1 m grid over the same ground, with a drop of 1 m, and
  16 m/s, 10° and 1500 rpm from x = −9.29. It gives 909, 1367, 1069, **3345**, and the short step gives
  4006. From point 61 to 62, in 10 ms of `roll`, its upward speed goes from −2.28 to −5.22 m/s.
- **So does a launch.** On a 1 m grid with that drop, 40 m/s from x = −0.33 goes **2525**, and is
  diving at 20 m/s after one step. With a `tee_height` of 0.000001 it goes 13368.
- **How often.** On the first course, I started 2,096 balls at 5 to 20 m/s, from 2 to 15 m short of
  the ledge. In 348, a step of the roll added over 0.5 m/s more downward speed than gravity could.
  Nothing in the result warns of it.

### Bug 2: a flat shot from a gentle crest is rolled, though it would have flown
- **Input.** The small caller's own heights, −0.01 x + 0.3 sin(x / 25) + 0.005 y on its 5 m grid. The
  ball starts at x = 40, at 53 m/s, −0.59° (along the slope) and 2700 rpm.
- **Right answer.** About 3562, 14223, 2167, 19952, `left_in_bounce`, which is what it gives with a
  `tee_height` of 0.000001. That ball rises 47 mm above the ground and flies 35 m. NOTES.md only lets a
  ball roll if it would hop under 5 mm, counting its lift. It also says that a rolling ball lifts off a
  crest if it would then stay in the air for a step.
- **What it did.** It gives 0, 0, 5129, **5129**, `stopped` and `measured`, and never leaves the ground.
  A `time_step` of 0.0001 gives 5136, and 51 and 52 m/s go wrong in the same way. A trial against the
  new ball counts the launch as a tie, even if it accepts only `measured`.

### For the owner to decide
NOTES.md names each of these, or the rule that leads to it. I tried them, and each could mislead a lab.
- **Two nearly equal flat shots can be 140 m apart.** On level ground, at 2700 rpm, 54.5 m/s lands,
  rolls and goes 5989. At 55 m/s it lands, skips and goes 20226. Two balls on either side of that line
  would show an extra distance that says nothing of their design.
- **A shot that only rolls is `measured` at any speed.** 90 m/s gives 0, 0, 6476, 6476 and no mark,
  though that's faster than the tables go.
- **A flight ends at the first touch of turf.** A drive of 70 m/s and 2700 rpm at −0.3° has no flight
  and 22821 of bounce, where at 0° it has 14404 and 9214. A level putt of 6 m/s up a 6% green is
  `left_in_flight`, so most trials would leave it out.
- **A ball on a slope that equals its friction may never stop.** On the green with a height of
  −0.08 x, on a 10 m grid, 43 of 100 balls that were set down still weren't reported as stopped, even
  with a rest speed of 0.1.
- **A ball can be `stopped` over the hole.** On a level green, a putt of 1 m/s with a rest speed of 0.5
  stops at 25, which is inside the rim of a cup at (0.25, 0.053).
- **Spin about the upright doesn't fade in a roll.** One iron shot still had 2000 rpm of it after
  rolling for 12 s. On a wavy green, that much moved the end of a 12 m putt by 16 cm.

## 2027-01-09: a second look, at bounces, turfs and the cup

I called it from C, and found two more bugs. Both are in how a ball bounces, and shorter steps change
neither. The two above are still there, since the code hasn't changed.

I tried firmness from 3e3 to 1e9 with tailwinds and downslopes, borders between turfs, and walls. I put
the cup at 20,000 places on paths that were played without it, and every slow roll that came from
outside the rim dropped. I played 20,000 shots on hills with up to five turfs, and they all ended,
gained no energy, and agreed with the course turned 90°. A table of a million values and a finer grid
changed no total of 2,000 shots. Tables that were widened to a trial's ranges left none of its 1,000
launches marked. A trial's time grew evenly up to 10,000 launches, and its standard error was right.
Memory stayed level over 20,000 rounds of making, refusing and dropping. The release build agreed.

The ball, the air, the settings and the distances are as in the review above. The ground is a 10 m grid
from x = −100 to 3000 and y = −50 to 50, and the turf is the fairway with only the changes given. The
*drive* is 70 m/s, 11° and 2700 rpm from a 3 cm tee. A wind is one layer, at height 0, blowing along x.

### Bug 3: a ball skips on for as long as a slope or a tailwind lasts
- **Input.** No wind, a height of −0.1 x, and a `firmness` of 1e5. A chip of 12 m/s, 8° and 1000 rpm.
- **Right answer.** Its hops die away, and it stops within some tens of meters. The slope is half of
  what this turf can hold. With the fairway's own firmness the chip goes 3768, and on this turf a ball
  that's rolled down at 30 m/s stops at 4648. Softer ground shouldn't keep a ball going.
- **What it did.** It gives 704, 299296, 0, **300000**, `left_map`, after 560 s and 3,537 dents. It
  hops 3 cm high at 5.5 m/s all the way. At its 1,000th landing it comes into the turf at 0.789 m/s
  and leaves it at 0.791, though the restitution is 0.5. A rest speed of 0.5 changes nothing, and nor
  do a `rolling_resistance` and a `drag` of 1. Of 154 shots at 4 to 30 m/s and 0 to 30°, 75 never stop.
- **The unchanged fairway does it too.** The drive never stops with 9 m/s of wind on that slope, with
  12 m/s on half of it, or with 18 m/s on level ground. With 1 m/s less, each stops within 481 m.
- **Where the slope ends, it's `stopped` and counted.** Let the ground be level from x = 150. Then the
  chip goes 1949 at 7 m/s, and **16536** at 7.5. Or let it be level from x = 500, with the unchanged
  fairway and 9 m/s of wind. The drive goes **63837**, and a trial that accepts `left_in_bounce` counts
  it, with the new ball 324 shorter. At 74 m/s the old one goes 43028, and the new is 761 longer.

### Bug 4: a ball that buries itself runs backward, and further the softer the ground is
- **Input.** Level ground, no wind, a `firmness` of 2e4 and a `restitution` of 0. A shot of 30 m/s at
  45°, with no spin.
- **Right answer.** It stays at its dent, at about 6750. The dent is 75 mm deep, and the ball is 43 mm
  wide. It has no backspin, there's no slope, and the turf gives no speed back, so nothing can return it.
- **What it did.** It lands going forward at 13.2 m/s, and leaves going backward at 1.5 m/s, with no
  hop. It gives 6750, 0, **−97**, 6653. With a `firmness` of 1e4 the roll is −164.
- **With spin it's many meters.** Take the caller's 8 iron (51 m/s, 18°, 7500 rpm) on its green turf,
  and change only the firmness. With 3e5 it ends 66 cm behind its dent. With 1e5, 5e4 and 2e4, the
  dents are 32, 45 and 71 mm deep, and it rolls back **772, 1365 and 1933**. Those three are `stopped`
  and `measured`. A lab that enters a bunker or a soaked green would get this.

### More on bugs 1 and 2
- A wall that goes up is as unsteady as a ledge. On the green and a 0.25 m grid, with a height of 1 m
  where x > 0, a ball at 9 m/s ends at −108 from x = −2.48, and at 672 from −2.47. With a `time_step`
  of 0.0001 they end at 240 and 239.
- Layers of wind that are all calm, from 0.1 mm up, changed 3 of the 20,000 shots, one by 14 m. Each
  was struck from the ground, and had a flight only with the layers.

### For the owner to decide
- **A border can move a roll by meters,** where NOTES.md says "some centimeters". On a 5 m grid, put
  the green beyond x = 0, and a rough before it (`grip` and `rolling_resistance` 0.6, `drag` 0.3). At
  20 m/s a ball goes 5695 from x = −1.09 and 6035 from −1.08, where short steps give 5866 and 5890.
  From the caller's fairway to its green, the error is up to 35 cm.
- **A ball can bounce off the middle of the hole.** On a level green with the cup at x = 0.1, a putt of
  1.5 m/s is holed. At 13° it hops 6 mm, lands within 1 mm of the cup's middle, makes a dent there and
  goes 106. A chip of 10 m/s, 20° and 2500 rpm does so with the cup at 6.67, and goes 2356.
- **Lift that's measured at a spin ratio of 0 acts in full on the least spin.** Change the caller's
  first spin ratio from 0.02 to 0. The drive's flight is then 9530 at −1 rpm, 12773 at 0 and 17256 at
  1 rpm, and none is `left_in_flight`. A tunnel's small offset at no spin would do a share of that.
