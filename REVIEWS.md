# Reviews

## 2027-01-09: the whole library, after the rest speed

I called it from C, and found two bugs. Both are at the border between rolling and flying.

I played 6,000 random drives, irons, putts and topped shots on hills with three turfs and wind. Each
was played again mirrored, moved to survey coordinates 1,600 m up, with a rest speed, and with steps
a tenth and a twentieth as long. Only the shorter steps showed anything wrong. I also tried ledges
and crests, noisy grids down to 6 mm, 10,000 layers of wind, and empty lists. Trials of 200 drives
came out right when reversed with the balls swapped, with every launch tied, and with a bad launch.
I found no bug in the rest speed, the trials or the sums.

Below, the ball is the small caller's old one, with its air, no wind, no cup and the standard
settings. The turf is its fairway, and shots start on the ground at y = 0, level, with no spin, and
aim along x, unless it says otherwise. Distances are forward flight, bounce, roll and total, in cm.

### Bug 1: a ball is pulled down over a ledge, and can lose over half of its distance
- **Input.** A 0.1 m grid from x = −20 to 200 and y = −2 to 2. The height is 0.3 m up to and
  including x = 0, and 0 after that. The ball starts at x = −1.96, at 8 m/s.
- **Right answer.** It leaves the ground at the swell before the ledge, and goes about 1290. NOTES.md
  says that a ball that drops off a ledge is in the air again, and nothing but gravity and the air can
  pull it down. With a `time_step` of 0.0001 it gives 0, 652, 637, 1289.
- **What it did.** It gives 0, 163, 396, **559**, `stopped`. From point 38 to 39, in 9 ms of `roll`,
  its upward speed goes from 2.71 to −2.22 m/s, which is over 50 g. From x = −1.95 it gives 1143.
- **A chip does it too,** as it lands. Take a 1 m grid over the same ground, with a drop of 1 m, and
  16 m/s, 10° and 1500 rpm from x = −9.29. It gives 909, 1367, 1069, **3345**, and the short step gives
  4006. From point 61 to 62, in 10 ms of `roll`, its upward speed goes from −2.28 to −5.22 m/s.
- **So does a launch.** On a 1 m grid with that drop, 40 m/s from x = −0.33 goes **2525**, and is
  diving at 20 m/s after one step. With a `tee_height` of 0.000001 it goes 13368.
- **How often.** On the first course, I started 2,096 balls at 5 to 20 m/s, from 2 to 15 m short of
  the ledge. In 348, a step of the roll added over 0.5 m/s more downward speed than gravity could.
  Nothing in the result warns of it.

### Bug 2: a flat shot from a gentle crest is rolled, though it would have flown
- **Input.** The small caller's own heights, −0.01 x + 0.3 sin(x / 25) + 0.005 y on its 5 m grid. The
  ball starts at x = 40, at 53 m/s, −0.59° (along the slope) and 2700 rpm.
- **Right answer.** About 3562, 14223, 2167, 19952, `left_in_bounce`, which is what it gives with a
  `tee_height` of 0.000001. That ball rises 47 mm above the ground and flies 35 m. NOTES.md only lets a
  ball roll if it would hop under 5 mm, counting its lift. It also says that a rolling ball lifts off a
  crest if it would then stay in the air for a step.
- **What it did.** It gives 0, 0, 5129, **5129**, `stopped` and `measured`, and never leaves the ground.
  A `time_step` of 0.0001 gives 5136, and 51 and 52 m/s go wrong in the same way. A trial against the
  new ball counts the launch as a tie, even if it accepts only `measured`.

### For the owner to decide
NOTES.md names each of these, or the rule that leads to it. I tried them, and each could mislead a lab.
- **Two nearly equal flat shots can be 140 m apart.** On level ground, at 2700 rpm, 54.5 m/s lands,
  rolls and goes 5989. At 55 m/s it lands, skips and goes 20226. Two balls on either side of that line
  would show an extra distance that says nothing of their design.
- **A shot that only rolls is `measured` at any speed.** 90 m/s gives 0, 0, 6476, 6476 and no mark,
  though that's faster than the tables go.
- **A flight ends at the first touch of turf.** A drive of 70 m/s and 2700 rpm at −0.3° has no flight
  and 22821 of bounce, where at 0° it has 14404 and 9214. A level putt of 6 m/s up a 6% green is
  `left_in_flight`, so most trials would leave it out.
- **A ball on a slope that equals its friction may never stop.** On the green with a height of
  −0.08 x, on a 10 m grid, 43 of 100 balls that were set down still weren't reported as stopped, even
  with a rest speed of 0.1.
- **A ball can be `stopped` over the hole.** On a level green, a putt of 1 m/s with a rest speed of 0.5
  stops at 25, which is inside the rim of a cup at (0.25, 0.053).
- **Spin about the upright doesn't fade in a roll.** One iron shot still had 2000 rpm of it after
  rolling for 12 s. On a wavy green, that much moved the end of a 12 m putt by 16 cm.
