# Notes

## Open questions
- How gently may a ball be struck into the turf, and still count as struck along it? For now the line
  is where it makes a dent, at 0.313 m/s. So a drive of 70 m/s at -0.25 degrees has a flight, and one
  at -0.3 has none.

## Rules that must always hold
1. A shot that leaves the measured range of the tables is marked, and no other is. It's marked as
   `left_in_flight` only if its flight left them.
2. A ball stops only where friction can hold it on the slope, whatever the rest speed.
3. Flight, bounce and roll add up exactly to the total, in whole centimeters.
4. Balls that are compared get the same shot on the same course, and the extra flight, bounce and
   roll add up exactly to the extra distance.
5. The turf never gives the ball energy, and the ball never goes through it.
6. Bad numbers are refused with a reason, and no shot hangs or crashes the lab's program.
7. A trial's averages add up exactly, across stages and between balls, and each is under a centimeter
   from the true mean.
8. Every launch of a trial is counted, marked or unfinished, and only counted ones affect the summary.
9. In a trial, a ball's flight range lies within both its tables just if none of its shots is
   `left_in_flight`. Both its ranges do just if none is marked.
10. A rest speed of 0 changes no answer. Any other only cuts a shot short: every point before its
    last is the one that the shot has without it.
11. Hops die away on any even slope that the turf can hold, whatever its firmness, in any steady wind.
    (No rule of the turf's can bring down a ball that the wind holds up. See README.md.)
12. The ground never pulls a ball down. One that's struck along it flies if it would have risen 6 mm
    before touching again, whatever the ground's shape.

## Other rules
- A distance is measured on the map, along the line of aim, so a ball that spins back has a negative
  roll. The way across that line is reported too.
- A ball that drops into the cup has finished. One that drops off a ledge is in the air again, and
  that part counts as bounce.
- Hops use the tables, and mark only the bounce if they leave them.
- A ball that's struck from the ground and goes into it at 0.313 m/s or more, as if it had dropped
  5 mm, is struck down. It has no flight. Its first point is its launch, as a `roll`, and its first
  step makes its dent and takes no time. A gentler one is struck along the ground, and makes no dent.
- A table is a full grid, with no gaps. Its edges count as measured.
- Below a table's least spin ratio, lift falls evenly to zero. Spin about the line of flight doesn't
  count toward the spin ratio.
- A ball on the ground feels no wind and doesn't use the tables. The turf's `drag` stands in for the
  air there. The air only has a say in whether a ball leaves the ground, and that's not marked if it
  stays.
- A ball that would hop under 5 mm, counting its lift and the ground's shape, rolls instead. One
  that's launched that flat from the ground has no flight. But if its lift as it sets off would be
  enough on a plane, and it stays up for a step, it's in the air however low it then stays.
- A rolling ball lifts off a crest if it would then stay in the air for a step of its roll, however
  low. Until it does, a step may turn it down by about 1 cm/s more than gravity and the air would.
- A dent is reported, but doesn't change the course, so the order of shots never matters.
- The ground is a smooth curve through the heights, so it dips and swells a little beside a sharp
  ledge. The ball is treated as a point on it, which may brush it by 0.1 mm and not land.
- A shot ends at the edge of the map even if it's in the air, and might have curved back.
  Rounding can end one at once if it's aimed exactly along an edge.
- A ball either drops into the cup or runs straight on. There are no lip-outs, and no flagstick.
  One that drops is put at the cup's middle, at ground level, even if that's a little uphill.
- Where a slope equals its friction the ball stays.
- For the rest speed, the upright on a slope is straight out of the ground, and not the vertical.
- Only a step of a roll can end in rest, so a ball that's launched or lands creeping takes one first.
  For one that's struck down, the step that makes its dent counts, unless it hops.
- `time_step` is at most 0.05 s. Steps are shortened on a fine grid, and where the ground turns a
  rolling ball faster than gravity could. They end at each layer of wind and wherever the wind has
  changed by 0.5 m/s. Each counts toward `max_steps`, and a sharp ledge or wall can take hundreds.
- Marks come from three moments of each step. So one may be missing or false if the ball turns back
  within about 1 cm/s of a table's edge (more for a slow hop), or within 0.1 mm of a gust (3 mm with
  the longest step).
- A launch counts in a trial for both balls or neither. It's unfinished unless both stopped or were
  holed, and otherwise marked if either mark is worse than the lab accepts. With none counted,
  there's no summary.
- Each average is the exact mean, rounded up or down. The extra total, forward and sideways, is
  rounded to the nearest, with halves away from zero. The order of the launches never changes one.
- A trial's ranges cover all of its launches, and every flow that could mark a shot, but no other.
- A trial is refused for bad settings, then for an empty list, then for an accepted mark that's none
  of the three, and then for the first launch that a comparison would refuse.

### Limits that could mislead a lab
The sizes are for the small caller's old ball, with the standard settings.
- Two nearly equal flat shots can end 140 m apart, if one skips and the other doesn't. On a level
  fairway at 2700 rpm, 54.5 m/s goes 59.89 m and 55 m/s goes 200.57. On the caller's crest at x = 40,
  50.8 m/s goes 50.20 m and 51 m/s goes 189.50.
- A roll never marks a shot, so one that only rolls is `measured` at any speed. At 90 m/s, which is
  faster than the tables go, it rolls 64.76 m.
- A flight ends at the first touch of turf, and a ball that's struck down has none. So a drive of
  70 m/s at -0.3 degrees has no flight and 228 m of bounce, where at 0 degrees it has 144 and 92.
- A ball on a slope that equals its friction is never reported as stopped if rounding makes the slope
  the steeper, whatever the rest speed, and the shot may run out of steps. That's so for about 4 in 10
  that are set down on an 8% green.
- A creeping ball that's crossing the edge of the cup, too fast to drop before the far rim, comes to
  rest inside the rim and is `stopped`. A putt of 1 m/s with a rest speed of 0.5 can end 53 mm from
  the cup's middle.
- A ball on the ground keeps any spin about the upright, like a top's, until it first has no speed. On
  a wavy green, 2000 rpm of it can move the end of a 12 m putt by 10 cm or more.
- A step of a roll feels one turf, so a border can move the end of a fast roll by meters. From heavy
  rough onto a green, that's up to 9 cm at 3 m/s, 2.7 m at 20 m/s and 6.2 m at 40 m/s. From the
  fairway it's up to 2, 36 and 76 cm. A shorter `time_step` lessens that.
- A ball that lands on the hole and doesn't drop bounces off it, even at its middle, and makes a dent
  there. A putt of 1.5 m/s that hops 6 mm goes on for 96 cm, and a chip of 10 m/s for 17 m.
- Lift that's measured at a spin ratio of 0 acts in full on the least spin. If the caller's first
  column is put there, a drive of 70 m/s flies 95 m at -1 rpm, 128 m at 0 and 173 m at 1 rpm, and none
  of them is `left_in_flight`.
