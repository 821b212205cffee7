# From Launch to Last Roll

`rollout` is a library for a golf ball lab that has wind tunnel measurements, and wants to know what
they mean on a course. It's written in Stet, and called from C. It flies a spinning ball through
layered wind, dents the turf at each bounce, and rolls the ball until it stops or drops. Its main job
is to give two balls the same shot, and say how much of the extra distance came from flight, bounce
and roll. A trial does that over many launches.

## Compare two balls
This whole program is in [hosts/c/first.c](hosts/c/first.c). It drives two balls that differ only in
their drag.

```c
#include <stdio.h>
#include <stdlib.h>
#include "rollout.h"

// A list with no capacity stays ours. The library copies what it needs.
#define LIST(array) {.data = (array), .size = sizeof(array) / sizeof *(array)}

// These measurements are made up. Each Reynolds number has a row, with a value for each spin ratio.
static double reynolds[] = {40e3, 240e3}, spin_ratios[] = {0.02, 1.0};
static double lift[] = {0.11, 0.70, 0.11, 0.70};
static double old_drag[] = {0.26, 0.52, 0.21, 0.47}, new_drag[] = {0.25, 0.51, 0.20, 0.46};

static void give_up(rollout_Problem problem) {
  rollout_Str message = rollout_Problem_message(problem);
  fprintf(stderr, "%.*s\n", (int)message.size, message.data);
  exit(1);
}

static rollout_Ball make_ball(rollout_F64List drag) {
  rollout_BallOrProblem ball = rollout_Ball_new(&(rollout_Design){
    .mass = 0.0459, .diameter = 0.0427, .inertia = 0.4, .spin_decay = 2e-5,
    .lift = {LIST(reynolds), LIST(spin_ratios), LIST(lift)},
    .drag = {LIST(reynolds), LIST(spin_ratios), drag},
  });
  if (ball.kind == rollout_BallOrProblem_failed) give_up(ball.failed);
  return ball.ok;
}

int main(void) {
  rollout_Ball old_ball = make_ball((rollout_F64List)LIST(old_drag));
  rollout_Ball new_ball = make_ball((rollout_F64List)LIST(new_drag));

  // The course is a level fairway, 500 m square, with no wind and no cup.
  double heights[] = {0, 0, 0, 0};
  rollout_Turf turfs[] = {
    {.firmness = 1e6, .restitution = 0.5, .grip = 0.4, .rolling_resistance = 0.2, .drag = 0.04},
  };
  rollout_CourseOrProblem course = rollout_Course_new(&(rollout_Conditions){
    .ground = {.origin = {-10, -250}, .spacing = 500, .columns = 2,
               .heights = LIST(heights), .turfs = LIST(turfs)},
    .air = {.density = 1.225, .viscosity = 1.8e-5},
  });
  if (course.kind == rollout_CourseOrProblem_failed) give_up(course.failed);

  rollout_Launch drive = {.tee_height = 0.03, .speed = 70, .elevation_degrees = 11, .spin_rpm = 2700};
  rollout_Settings settings = rollout_Settings_standard();
  rollout_ComparisonOrProblem both = rollout_compare(&old_ball, &new_ball, &course.ok, &drive, &settings);
  if (both.kind == rollout_ComparisonOrProblem_failed) give_up(both.failed);

  const char *marks[] = {"measured", "left_in_bounce", "left_in_flight"};
  rollout_Distances cm = both.ok.extra_forward;
  printf("The new ball gains %.2f m: %.2f in flight, %.2f in bounce and %.2f in roll.\n",
         cm.total / 100.0, cm.flight / 100.0, cm.bounce / 100.0, cm.roll / 100.0);
  printf("The comparison is %s, and its coverage is %s.\n",
         both.ok.is_complete ? "complete" : "not complete", marks[both.ok.coverage]);

  rollout_drop_Comparison(&both.ok);
  rollout_drop_Course(&course.ok);
  rollout_drop_Ball(&new_ball);
  rollout_drop_Ball(&old_ball);
}
```

Run these commands in the project's top folder.

```sh
stet build --lib c rollout.stet -o dist/c
cc -O2 -iquote dist/c hosts/c/first.c dist/c/librollout.a -pthread -lm -o dist/first
dist/first
```

The program prints this.

```text
The new ball gains 6.19 m: 5.71 in flight, 0.39 in bounce and 0.09 in roll.
The comparison is complete, and its coverage is left_in_bounce.
```

**Look at two things before you trust a distance.**
- A shot's `coverage`, or its *mark*, is `measured`, `left_in_bounce` or `left_in_flight`. The last two
  mean that the ball left the tables' range, in a later hop or in its flight, and the nearest
  measurements stood in. A comparison has the worse of its two marks. Each point's `flow` says where
  in the tables the ball was, and so what to measure next.
- A shot's `ending` is `stopped` or `holed` if it's whole, and `left_map` or `out_of_steps` if it's only
  part of one. A comparison `is_complete` if both of its shots are whole.

The bounce is a simple model, after Penner's "The run of a golf ball" (2002), so fit each turf's numbers
to your own drop and roll tests. [NOTES.md](NOTES.md) ends with the model's limits that could mislead a
lab, and their sizes.

## The calls
`dist/c/rollout.h` explains every field. To build for shipping, write `release` in place of `build`.

| Call | Takes | Gives | Free it with |
|-|-|-|-|
| `rollout_Ball_new` | mass, size, spin decay, and tables of lift and drag by Reynolds number and spin ratio | a ball | `rollout_drop_Ball` |
| `rollout_Course_new` | a grid of heights and turfs, the air, layers of wind, and perhaps a cup | a course | `rollout_drop_Course` |
| `rollout_play` | a ball, a course, a launch, and settings such as `rollout_Settings_standard()` | a shot's path, dents and distances | `rollout_drop_Shot` |
| `rollout_compare` | the same, with two balls | both shots, and the extra distances | `rollout_drop_Comparison` |
| `rollout_trial` | two balls, a course, a list of launches, settings, and the worst mark to accept | a row for each launch, a summary, and what to measure next | `rollout_drop_Trial` |

Each result has a `kind`, and then either `ok` or `failed`, which `rollout_Problem_message` puts in
words. Balls and courses copy what they're given, and threads may share them. Units are SI and z is
up, but a field named `_degrees` or `_rpm` is in those, and `Distances` are in centimeters.
They're given `forward`, along the line of aim, and to its `left`.

[hosts/c/lab.c](hosts/c/lab.c), the *small caller*, is a fuller example, with slopes, two turfs, wind, a
cup and a trial. Build it in the same way. With `--paths`, it prints its comparisons' paths as CSV.

## Trials
One shot is a poor basis for judging a design, so `rollout_trial` compares the balls on a list of
launches. `run_trial` in the small caller shows how. It keeps no paths or dents, so 10,000 drives need
about 5 MB while it runs, and 2 MB afterward.

- **`rows`** has what `rollout_compare` gives for each launch, and a `verdict`. A launch is
  `unfinished` unless both balls stopped or were holed. Otherwise it's `marked` if either ball's
  mark is worse than the one that you accept, and otherwise it's `counted`, for both balls. Most full
  shots have hops that are too slow for the tables, so accepting only `measured` leaves out nearly
  all of them.
- **`summary`** is of the counted launches, and is none if there aren't any. It has their worst
  mark, and their averages in whole centimeters, `forward` and `left`. For the extra forward total it
  has how many gained, tied and lost, the least and the greatest with their places, and the
  standard error of the mean, which is none for one launch.
- **The averages** are rounded up or down so that the stages add up to each total, and the baseline
  plus the extra is the design. So one may not be the nearest centimeter, but the extra total
  always is, with halves away from zero. The order of the launches never changes one.
- **`baseline_ranges` and `design_ranges`** say what to measure next. They have the least and greatest
  Reynolds number and spin ratio in the ball's flights, and in its hops, over every launch, counted
  or not. They cover every flow that could mark a shot, even between a path's points, and no other.
  A range is none if the ball was never in that stage. New measurements will change the shots a
  little, so leave a margin.
- **A refusal** has a `problem`, and the `place` of the first launch that a comparison would refuse,
  counting from 0. Bad settings, an empty list and an unknown mark come first, in that order, and have
  no place.

## Struck-down balls
A ball is *struck down* if it's struck from the ground and goes into it at 0.313 m/s or more, as if it
had dropped 5 mm. It has no flight, so only its hops can be marked. Its first point is its launch, as a
`roll`, and its first step makes its dent at the tee and takes no time. A gentler one is struck along
the ground, and makes no dent there. So a drive of 70 m/s at -0.25 degrees has a flight, and one at
-0.26 has none.

## Plugged balls
A ball whose dent is deeper than its radius is *plugged*. It loses all of its speed and spin at that
dent, which is reported like any other, so compare a dent's `depth` with the ball's radius to tell.
From there it's like a ball that was set down: it's `stopped` where friction can hold it, and
otherwise it rolls away, since a dent doesn't change the course. There's nothing in between. A ball
whose dent is a little shallower bounces as usual, and an 8 iron then spins back by nearly 2 m.

## Hops die away
In the bounce model, a dent turns forward speed into height, and a slope or a tailwind can give the speed
back forever. So there's one more rule, which was chosen and not measured. **At its second landing in
a row, a ball leaves the turf at no more than 20 m/s, straight out of the ground. Each later landing
takes a sixth off that limit, and at the 23rd the ball rolls, whatever its lift.** The count starts
again whenever the ball rolls. The rule takes no spin, and no speed along the ground.

- An ordinary drive lands about 8 times and never meets the limit, so it isn't changed at all.
- A low shot that would skip over 23 times is shortened. On a level, calm fairway that's by up to
  about 2%, and downhill or downwind it can be by many meters. There the bounce says as much about
  this rule as about the ball.
- The rule goes by the count alone. So it also deadens a ball on very lively ground, on a slope that
  can't hold it, or that hops off a cliff late in its run.
- It bounds the number of hops, and not their length, so a gale can still carry a ball for kilometers.
  Air that blows out of the slope hard enough to bear the ball's weight, from about 20 m/s, can keep
  it from landing at all. On bumpy ground, a rolling ball can take off again.

## The rest speed
A filmed roll test ends when the ball is barely moving. To end shots, comparisons and trials the same
way, set `rest_speed`, in m/s. It may be from 0 to 0.5, and anything else is refused as `bad_settings`.
The standard settings have 0, with which a ball rolls until it has no speed at all.

    rollout_Settings settings = rollout_Settings_standard();
    settings.rest_speed = 0.1;

A ball is *creeping* if its own speed, and the speed that spin gives its surface, are both below the
rest speed. Spin about the upright, like a top's, doesn't count. If a step of its roll leaves it
creeping, the shot ends there as `stopped`. That point is its last, with no speed or spin, and
distances are measured to it. The points before it don't change.

- **Friction still has to hold the ball.** On a slope that's too steep for that, it rolls on however
  slow it is, as when a putt turns around and comes back down.
- A ball in the air is never at rest. A step that holes the ball, lifts it off the ground or takes it
  off the map does so with any rest speed.
- A ball that would have crept into the cup later stays short.

## What's proved
The proofs are about how a shot is marked, ended and added up. They don't show that its path is right.

- **Marks.** A point in the air is marked just if the ball is outside a table there, or was at the
  start, middle or end of the step that led there. A point in a roll never is. A shot is marked just
  if a point is, and as `left_in_flight` just if a flight point is.
- **Endings.** A `stopped` ball ends in a roll with no speed or spin, on a slope no steeper than its
  turf's grip or its rolling resistance. A `holed` ball ends at the lab's cup.
- **Distances.** The stages add up exactly to the total, which is measured to the last point, forward
  and sideways. Each stage gets the centimeters that the ball passed during it.
- **Comparisons** hold the shot that each ball gets alone, the worse mark, and exact differences that
  add up. One is complete just if both balls stopped or were holed.
- **Trials.** Each row is what its comparison gives. The verdicts, their counts and the refusals are
  as [described above](#trials).
- **Summaries.** There's one just if a launch is counted, and its mark, tallies and extremes are those
  of the counted launches. Its averages add up, each is under a centimeter from the true mean, and
  the extra total is rounded as described.
- **Ranges.** A ball's flight range is within its tables just if none of its shots is `left_in_flight`,
  and both of its ranges are just if none is marked.
- **Landings.** A struck-down ball has no point in flight. A dent and its rebound come from the ground
  at that same place, and a dent deeper than the ball's radius leaves it there with no speed or spin.
  No ball makes 23 dents without ever rolling.
- **The rest speed** either leaves a shot as it is, or stops it where a step of the roll left it
  creeping, with every earlier point the same. A ball never rolls on from there if friction can hold
  it. No step changes if it holes the ball, lifts it off or leaves the map, or if the speed is 0.
- **Refusals.** A ball or a course is accepted just if its numbers are valid, and then holds them. A
  shot or a comparison is refused if its launch or settings aren't valid, and otherwise only for
  `overflow`. That every position, velocity and spin is finite is checked on every call, and a shot
  with one that isn't is refused for `overflow`.
- **Limits.** Every shot ends, with at most two points for each of `max_steps`, plus one. It's
  `out_of_steps` only with more than `max_steps` points. No numbers can make a call panic. But the
  process still ends if memory runs out (a point takes about 120 bytes), or if C passes a value that its
  type rules out, such as a byte that's no `rollout_Problem`.

## What's only tested
Nothing has been compared with real shots, and every proof above relies on the first two of these jobs.

- **The physics,** from the launch to the cup, is checked against known formulas, and flight also against
  a plain version, with two unlike designs and two kinds of air. On random hills, the turf gives no
  energy, no point is below the ground, and no step in the air cuts 0.1 mm into it or passes through a
  thin wall. Over ledges and up a wall, the standard steps come within 5% of ones a hundredth as long.
- **Where the ball is.** That covers the ground's height, slope, turf and edge, the wind, the Reynolds
  number and the spin ratio, and whether the ball is in the air or rolling. On random hills, flows and
  dents agree with the lab's own numbers, and a ball that's struck along the ground, or brushes it,
  flies if it would rise 6 mm. One that lifts off or has a flight does get into the air. No step of a
  roll turns a ball down by 2 cm/s more than gravity and the air could, and on an even slope it stays down.
- **Marks** catch what happens between a step's start, middle and end. In layers of wind as thin as
  0.1 mm, a throw of 15 to 40 m/s with no lift or drag is marked if it's ever 1 cm/s outside the tables,
  and not if it stays that far inside. Its top 0.1 mm may be missed. Just under a layer, long steps may
  miss up to 3 mm, but steps of 5 ms still miss only 0.1 mm.
- **Endings and distances.** A ball does stop where it can, one that leaves the map is at its edge, and
  a point's distance from the tee is measured rightly.
- **Summaries and ranges.** The standard error's value is right, and `forward` and `left` each average
  their own direction. Neither the launches' order nor an uncounted one changes the rounding. The
  ranges have the right numbers, and are none when they should be.
- **Landings.** Each one bounces and puts its dent in the shot. A struck-down ball makes its dent and
  adds nothing to a flight range, and a plugged one goes on as if it were set down. Rebounds keep to
  their limits, and later runs of hops end too. On an even slope that can hold it, in winds of up to
  80 m/s, a ball lands at most 23 times, and then rolls unless the air can bear its weight.
- **The rest speed** gives the path that trimming by hand would, with or without a cup. The shorter shot
  keeps its dents, and isn't refused for `overflow`.
- **Refusals** of a ball, a course or a shot give the right reason, and ordinary shots don't overflow.
- **From C,** threads share a course of ten million heights, and 10,000 sets of wild numbers are tried,
  1,000 of them in trials. A trial of 10,000 drives takes under 8 MB.

## Working on it
`rollout.stet` has the calls, and `model/path.stet` has the loop that follows a ball. That loop takes its
steps from `model/steps.stet`, and `model/takeoff.stet` chooses between air and ground. A module's tests
are beside it, and those of a rule that spans modules are in `tests/`, in a file named for the rule.
A change has to pass `stet prove --thorough` and `stet test --thorough --scripts`.
