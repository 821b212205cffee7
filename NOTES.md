# Notes

## Open questions
- **What is a "distance"?** The spec doesn't say. Here it's measured on the map, along the line of
  aim, so a ball that spins back has a negative roll. The way across that line is reported too.
- **What does "drops" mean?** Both readings are built. A ball that drops into the cup has finished.
  One that drops off a ledge is in the air again, and that part counts as bounce.
- **Do the hops between bounces count as leaving the tables?** Here they do, since they use the
  tables. Few tunnels measure a ball that slow, so most full shots will be marked. The mark therefore
  says whether the flight left the tables, or only the bounce.

## Rules that must always hold
1. A shot that leaves the measured range of the tables is marked.
2. A ball stops only where friction can hold it on the slope.
3. Flight, bounce and roll add up exactly to the total, in whole centimeters.
4. Balls that are compared get the same shot on the same course, and the extra flight, bounce and
   roll add up exactly to the extra distance.
5. The turf never gives the ball energy, and the ball never goes through it.
6. Bad numbers are refused with a reason, and no shot hangs or crashes the lab's program.
