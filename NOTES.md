# Notes

## Rules that must always hold
1. A shot that leaves the measured range of the tables is marked, and no other is. It's marked as
   `left_in_flight` only if its flight left them. A trial's ranges agree with its marks: a ball's flight
   range lies within both its tables just if none of its shots is `left_in_flight`, and both its ranges
   do just if none is marked.
2. A ball stops only where friction can hold it on the slope, whatever the rest speed.
3. Flight, bounce and roll add up exactly to the total, in whole centimeters. That goes for a shot, for
   a design's extra distance and for a trial's averages, which also add up between the balls.
4. Balls that are compared get the same shot on the same course.
5. The turf never gives the ball energy, and the ball never goes through it.
6. Bad numbers are refused with a reason, and no shot hangs or crashes the lab's program.
7. Every launch of a trial is counted, marked or unfinished. Only counted ones affect the summary, and
   each average is under a centimeter from their true mean.
8. A rest speed only cuts a shot short: every point before its last is the one that the shot has
   without it.
9. Hops die away on any even slope that the turf can hold, whatever its firmness, in any steady wind
   that doesn't hold the ball up.
10. The ground never pulls a ball down. One that's struck along it flies if it would have risen 6 mm
    before touching again, whatever the ground's shape.

## Other rules
- A distance is measured on the map, so a ball that spins back has a negative roll.
- A table is a full grid, with no gaps. Its edges count as measured.
- Below a table's least spin ratio, lift falls evenly to zero. Spin about the line of flight doesn't
  count toward the spin ratio.
- A ball on the ground feels no wind and doesn't use the tables. The turf's `drag` stands in for the
  air there. The air only has a say in whether a ball leaves the ground, and that's not marked if it
  stays.
- A ball that would hop under 5 mm, counting its lift and the ground's shape, rolls instead. One
  that's launched that flat from the ground has no flight. But if its lift as it sets off would be
  enough on a plane, and it stays up for a step, it's in the air however low it then stays.
- A rolling ball lifts off a crest or a ledge if it would then stay in the air for a step of its roll,
  however low, and that part counts as bounce. Until it does, a step may turn it down by about 1 cm/s
  more than gravity and the air would.
- A dent doesn't change the course, so the order of shots never matters.
- The ground is a smooth curve through the heights, so it dips and swells a little beside a sharp
  ledge. The ball is treated as a point on it, which may brush it by 0.1 mm and not land.
- A shot ends at the edge of the map even if it's in the air, and might have curved back.
  Rounding can end one at once if it's aimed exactly along an edge.
- A ball either drops into the cup or runs straight on. There are no lip-outs, and no flagstick.
  One that drops is put at the cup's middle, at ground level, even if that's a little uphill.
- For the rest speed, the upright on a slope is straight out of the ground, and not the vertical.
- Only a step of a roll can end in rest, so a ball that's launched or lands creeping takes one first.
  For one that's struck down, the step that makes its dent counts, unless it hops.
- `time_step` is at most 0.05 s. Steps are shortened on a fine grid, and where the ground turns a
  rolling ball faster than gravity could. They end at each layer of wind and wherever the wind has
  changed by 0.5 m/s. Each counts toward `max_steps`, and a sharp ledge or wall can take hundreds.

### Limits that could mislead a lab
The sizes are for the small caller's old ball, with the standard settings.
- Two nearly equal flat shots can end 140 m apart, if one skips and the other doesn't. On a level
  fairway at 2700 rpm, 54.5 m/s goes 59.89 m and 55 m/s goes 200.57. On the caller's crest at x = 40,
  50.8 m/s goes 50.20 m and 51 m/s goes 189.50.
- Marks come from three moments of each step. So one may be missing or false if the ball turns back
  within about 1 cm/s of a table's edge (more for a slow hop), or within 0.1 mm of a gust (3 mm with
  the longest step).
- A roll never marks a shot, so one that only rolls is `measured` at any speed. At 90 m/s, which is
  faster than the tables go, it rolls 64.76 m.
- A flight ends at the first touch of turf, and a ball that's struck down has none. So a drive of
  70 m/s at -0.3 degrees has no flight and 228 m of bounce, where at 0 degrees it has 144 and 92.
- A ball stays where a slope equals its friction. But if rounding makes the slope the steeper, it's
  never reported as stopped, whatever the rest speed, and the shot may run out of steps. On an 8%
  green, from about 4 to over 7 in 10 balls aren't, depending on where they're set down.
- A creeping ball that's crossing the edge of the cup, too fast to drop before the far rim, comes to
  rest inside the rim and is `stopped`. A putt of 1 m/s with a rest speed of 0.5 can end 53 mm from
  the cup's middle.
- A ball on the ground keeps any spin about the upright, like a top's, until it first has no speed. On
  a wavy green, 2000 rpm of it can move the end of a 12 m putt by 10 cm or more.
- A step of a roll feels one turf, so a border can move the end of a fast roll by meters. From heavy
  rough onto a green, that's up to 9 cm at 3 m/s, 2.7 m at 20 m/s and 6.2 m at 40 m/s. From the
  fairway it's up to 2, 36 and 76 cm. A shorter `time_step` lessens that.
- A ball that lands on the hole and doesn't drop bounces off it, even at its middle, and makes a dent
  there. A putt of 1.5 m/s that hops 6 mm goes on for 96 cm, and a chip of 10 m/s for 17 m.
- Lift that's measured at a spin ratio of 0 acts in full on the least spin. If the caller's first
  column is put there, a drive of 70 m/s flies 95 m at -1 rpm, 128 m at 0 and 173 m at 1 rpm, and none
  of them is `left_in_flight`.
