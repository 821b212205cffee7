# Notes

## Open questions
- **What is a "distance"?** The spec doesn't say. Here it's measured on the map, along the line of
  aim, so a ball that spins back has a negative roll. The way across that line is reported too.
- **What does "drops" mean?** Both readings are built. A ball that drops into the cup has finished.
  One that drops off a ledge is in the air again, and that part counts as bounce.
- **Do the hops between bounces count as leaving the tables?** Here they do, since they use the
  tables. Few tunnels measure a ball that slow, so most full shots will be marked. The mark therefore
  says whether the flight left the tables, or only the bounce.
- **Is a ball that's struck into the turf in flight?** Here it is, for no time, and then it bounces
  at the tee. So a level putt of 6 m/s up a 6% slope is marked `left_in_flight`, and a drive at -0.3
  degrees has 240 m of bounce and no flight. Its flight could begin after that first bounce instead.

## Rules that must always hold
1. A shot that leaves the measured range of the tables is marked, and no other is. It's marked as
   `left_in_flight` only if its flight left them.
2. A ball stops only where friction can hold it on the slope.
3. Flight, bounce and roll add up exactly to the total, in whole centimeters.
4. Balls that are compared get the same shot on the same course, and the extra flight, bounce and
   roll add up exactly to the extra distance.
5. The turf never gives the ball energy, and the ball never goes through it.
6. Bad numbers are refused with a reason, and no shot hangs or crashes the lab's program.

## Other rules
- A table is a full grid, with no gaps. Its edges count as measured.
- Below a table's least spin ratio, lift falls evenly to zero. Spin about the line of flight doesn't
  count toward the spin ratio.
- A ball on the ground feels no wind and doesn't use the tables, so a roll never marks a shot. The
  turf's `drag` stands in for the air there. The air only has a say in whether a ball leaves the
  ground, and that's not marked if it stays.
- A ball that would hop under 5 mm, counting its lift, rolls instead. One that's launched that flat
  from the ground has no flight. Nor has one whose lift can't keep it off ground that curves up.
- A rolling ball lifts off a crest if it would then stay in the air for a step, however low.
- A dent is reported, but doesn't change the course, so the order of shots never matters.
- The ground is a smooth curve through the heights, so it dips and swells a little beside a sharp
  ledge. The ball is treated as a point on it, which may brush it by 0.1 mm and not land.
- A shot ends at the edge of the map even if it's in the air, and might have curved back.
  Rounding can end one at once if it's aimed exactly along an edge.
- A ball either drops into the cup or runs straight on. There are no lip-outs, and no flagstick.
  One that drops is put at the cup's middle, at ground level, even if that's a little uphill.
- Where a slope equals its friction the ball stays. If rounding makes the slope the steeper, the ball
  is never reported as stopped there, and the shot may run out of steps.
- A ball on the ground keeps any spin about the upright, like a top's, until it first has no speed.
- `time_step` is at most 0.05 s. Steps are shortened on a fine grid, and end at each layer of wind
  and wherever the wind has changed by 0.5 m/s. Each counts toward `max_steps`.
- Marks come from three moments of each step. So one may be missing or false if the ball turns back
  within about 1 cm/s of a table's edge (more for a slow hop), or within 0.1 mm of a gust (3 mm with
  the longest step).
- A step of a roll feels one turf, so crossing a border can move the end of a roll by some
  centimeters. A shorter `time_step` lessens that.
