// Proves that a rest speed only cuts a path short, by following the ball with it and without it.
// `follow.given(…).after(n)` is the state of follow's loop after n steps that didn't end the shot.

part of path

proof fn within_passes(ball: Ball, course: Course, launch: Launch, settings: Settings, steps: Int) {
  require steps >= 0
  require follow.given(ball, course, launch, settings).reaches(steps)
  require follow(ball, course, launch, settings) succeeds
  claim steps <= follow.given(ball, course, launch, settings).passes()
  decreases steps

  if steps > 0 { within_passes(ball, course, launch, settings, steps - 1) }
}

// The two balls take the same steps, for as long as the one with a rest speed goes on.
proof fn same_until_rest(
  ball: Ball,
  course: Course,
  launch: Launch,
  settings: Settings,
  steps: Int,
) {
  require steps >= 0
  require follow.given(ball, course, launch, settings).reaches(steps)
  require follow(ball, course, launch, settings.without_rest()) succeeds
  claim follow.given(ball, course, launch, settings.without_rest()).reaches(steps)
  claim identical(
    follow.given(ball, course, launch, settings).after(steps).path,
    follow.given(ball, course, launch, settings.without_rest()).after(steps).path,
  )
  claim identical(
    follow.given(ball, course, launch, settings).after(steps).now,
    follow.given(ball, course, launch, settings.without_rest()).after(steps).now,
  )
  decreases steps

  if steps > 0 {
    same_until_rest(ball, course, launch, settings, steps - 1)
    now = follow.given(ball, course, launch, settings).after(steps - 1).now
    rest_only_ends_a_roll(ball, course, now, settings)
  }
}

// Later steps only add points.
proof fn points_are_kept(
  ball: Ball,
  course: Course,
  launch: Launch,
  settings: Settings,
  steps: Int,
) {
  require follow(ball, course, launch, settings) succeeds
  require 0 <= steps <= follow.given(ball, course, launch, settings).passes()
  claim follow.given(ball, course, launch, settings).reaches(steps)
  claim follow.given(ball, course, launch, settings)
    .after(steps).path.points
    .is_prefix_of(follow(ball, course, launch, settings).points)
  decreases settings.max_steps - steps

  if steps < follow.given(ball, course, launch, settings).passes() {
    points_are_kept(ball, course, launch, settings, steps + 1)
  }
}

// A step that reaches just one point adds it to the path, whether or not that ends the shot.
proof fn adds_its_point(
  ball: Ball,
  course: Course,
  launch: Launch,
  settings: Settings,
  steps: Int,
  step: Step,
) {
  require follow(ball, course, launch, settings) succeeds
  require 0 <= steps < settings.max_steps
  require follow.given(ball, course, launch, settings).reaches(steps)
  require next_step(
    ball,
    course,
    follow.given(ball, course, launch, settings).after(steps).now,
    settings,
  ) returns taken and identical(taken, step)
  require step.next is none

  spec before = follow.given(ball, course, launch, settings).after(steps).path.points
  claim if step.ending is some(ending) {
    identical(follow(ball, course, launch, settings).points, before + [step.reached])
      and follow(ball, course, launch, settings).ending == ending
  } else {
    (before + [step.reached]).is_prefix_of(follow(ball, course, launch, settings).points)
  }

  within_passes(ball, course, launch, settings, steps)
  if step.ending is none {
    prove steps < follow.given(ball, course, launch, settings).passes()
    points_are_kept(ball, course, launch, settings, steps + 1)
    prove identical(
      follow.given(ball, course, launch, settings).after(steps + 1).path.points,
      before + [step.reached],
    )
  } else {
    prove steps == follow.given(ball, course, launch, settings).passes()
  }
}

pub proof fn path_is_cut(ball: Ball, course: Course, launch: Launch, settings: Settings) {
  require follow(ball, course, launch, settings) succeeds
  require follow(ball, course, launch, settings.without_rest()) succeeds

  spec cut = follow(ball, course, launch, settings)
  spec whole = follow(ball, course, launch, settings.without_rest())
  claim identical(cut, whole)
    or (cut.ending == :stopped
      and is_cut_from(ball, course, settings.rest_speed, cut.points, whole.points))

  plain = settings.without_rest()
  steps = follow.given(ball, course, launch, settings).passes()

  // Only the last step can differ. If it does, the whole path has the point that came to rest.
  same_until_rest(ball, course, launch, settings, steps)
  before = follow.given(ball, course, launch, settings).after(steps).path.points
  now = follow.given(ball, course, launch, settings).after(steps).now
  prove identical(before.last(), now.point)
  prove not now.is_struck_down or now.point.stage == :roll
  within_passes(ball, course, launch, plain, steps)
  if steps == settings.max_steps {
    prove identical(cut, whole)
  } else {
    rested = next_step(ball, course, now, settings)
    step = next_step(ball, course, now, plain)
    rest_only_ends_a_roll(ball, course, now, settings)
    if identical(rested, step) {
      prove rested.ending is not none
      if steps < follow.given(ball, course, launch, plain).passes() {
        points_are_kept(ball, course, launch, plain, steps + 1)
      }

      prove steps == follow.given(ball, course, launch, plain).passes()
      prove cut.ending == whole.ending
      prove identical(cut.dents, whole.dents)
      prove identical(cut.points, whole.points)
      prove identical(cut.ranges, whole.ranges)
      prove identical(cut, whole)
    } else {
      adds_its_point(ball, course, launch, settings, steps, rested)
      adds_its_point(ball, course, launch, plain, steps, step)
      prove identical(cut.points, before + [at_rest(step.reached)])
    }
  }
}
