# From Launch to Last Roll

`rollout` is a library, written in Stet, for a golf ball lab's C program. It flies a spinning ball
through layered wind, dents the turf at each bounce, and rolls the ball until it stops or drops. It
gives two balls the same shot, and says how much of the extra distance came from each stage.

## Try it

    stet build --lib c rollout.stet -o dist/c
    cc -O2 -iquote dist/c hosts/c/lab.c dist/c/librollout.a -pthread -lm -o dist/lab
    dist/lab

The first of its four comparisons, in meters, is:

    driver    flight  bounce    roll   total
      old     234.62   11.55    8.12  254.29  stopped
      new     241.43   11.55    7.96  260.94  stopped
      extra     6.81    0.00   -0.16    6.65  hops outside the tables

`dist/lab --paths` prints the paths as CSV. `test/hosts.sh` builds and runs the C tests. To build
for shipping, write `release` in place of `build`.

## Calling it
Start from [hosts/c/lab.c](hosts/c/lab.c). `dist/c/rollout.h` explains every field.

| Call | Takes | Gives | Free it with |
|-|-|-|-|
| `rollout_Ball_new` | mass, size, spin decay, and tables of lift and drag by Reynolds number and spin ratio | a ball | `rollout_drop_Ball` |
| `rollout_Course_new` | a grid of heights and turfs, the air, layers of wind, and perhaps a cup | a course | `rollout_drop_Course` |
| `rollout_play` | a ball, a course, a launch, and settings such as `rollout_Settings_standard()` | a shot's path, dents and distances | `rollout_drop_Shot` |
| `rollout_compare` | the same, with two balls | both shots, and the extra distances | `rollout_drop_Comparison` |

Each result has a `kind`, and then either `ok` or `failed`, which `rollout_Problem_message` puts in
words. Balls and courses copy what they're given, and threads may share them. Units are SI and z is
up, but a field named `_degrees` or `_rpm` is in those, and `Distances` are in centimeters.

**Look at two things before you trust a distance.**
- `coverage` is `measured`, `left_in_bounce` or `left_in_flight`. The last two mean that the ball
  left the tables' range, and the nearest measurements stood in. Each point's `flow` says where in
  the tables it was, and so what to measure next.
- `ending` is `stopped` or `holed` for a whole shot, and `left_map` or `out_of_steps` for part of one.

The bounce is a simple model, after Penner's "The run of a golf ball" (2002). Fit each turf's numbers
to your own drop and roll tests. The tables in the caller are made up.

## What's proved
For every shot that's returned:
- If any flight or bounce point of its path is outside either table, the shot is marked, and as
  `left_in_flight` for a flight point. A comparison is marked if either shot is. Working out a
  point's stage, Reynolds number and spin ratio is only tested, as is marking between two points.
- A ball that's reported as stopped has no speed, on a slope no steeper than both its turf's grip
  and its rolling resistance. Finding that slope and turf from the grid is only tested.
- Flight, bounce and roll add up exactly to the total, forward and sideways, and the forward total
  is measured to the path's last point. Turning a point into centimeters, and which stage gets each
  of them, are only tested.
- A comparison holds exactly the shots that each ball gets alone. Its extras are their differences,
  and add up exactly too.

Also, every shot ends, and no numbers can make a call panic. Running out of memory still ends the
process, and a path takes about 120 bytes for each step.

## What's only tested
- The physics. Flight, bounce, roll and the cup are checked against known formulas, and flight also
  against a plain version. Nothing has been compared with real shots.
- On random hills, the ball never goes below the ground or gains energy from it.
- Good input is accepted, and bad input is refused with its reason.
- From C: threads that share a course of ten million heights, and 10,000 sets of wild numbers.
