#include <stdio.h>
#include <stdlib.h>
#include "rollout.h"

// A list with no capacity stays ours. The library copies what it needs.
#define LIST(array) {.data = (array), .size = sizeof(array) / sizeof *(array)}

// These measurements are made up. Each Reynolds number has a row, with a value for each spin ratio.
static double reynolds[] = {40e3, 240e3}, spin_ratios[] = {0.02, 1.0};
static double lift[] = {0.11, 0.70, 0.11, 0.70};
static double old_drag[] = {0.26, 0.52, 0.21, 0.47}, new_drag[] = {0.25, 0.51, 0.20, 0.46};

static void give_up(rollout_Problem problem) {
  rollout_Str message = rollout_Problem_message(problem);
  fprintf(stderr, "%.*s\n", (int)message.size, message.data);
  exit(1);
}

static rollout_Ball make_ball(rollout_F64List drag) {
  rollout_BallOrProblem ball = rollout_Ball_new(&(rollout_Design){
    .mass = 0.0459, .diameter = 0.0427, .inertia = 0.4, .spin_decay = 2e-5,
    .lift = {LIST(reynolds), LIST(spin_ratios), LIST(lift)},
    .drag = {LIST(reynolds), LIST(spin_ratios), drag},
  });
  if (ball.kind == rollout_BallOrProblem_failed) give_up(ball.failed);
  return ball.ok;
}

int main(void) {
  rollout_Ball old_ball = make_ball((rollout_F64List)LIST(old_drag));
  rollout_Ball new_ball = make_ball((rollout_F64List)LIST(new_drag));

  // The course is a level fairway, 500 m square, with no wind and no cup.
  double heights[] = {0, 0, 0, 0};
  rollout_Turf turfs[] = {
    {.firmness = 1e6, .restitution = 0.5, .grip = 0.4, .rolling_resistance = 0.2, .drag = 0.04},
  };
  rollout_CourseOrProblem course = rollout_Course_new(&(rollout_Conditions){
    .ground = {.origin = {-10, -250}, .spacing = 500, .columns = 2,
               .heights = LIST(heights), .turfs = LIST(turfs)},
    .air = {.density = 1.225, .viscosity = 1.8e-5},
  });
  if (course.kind == rollout_CourseOrProblem_failed) give_up(course.failed);

  rollout_Launch drive = {.tee_height = 0.03, .speed = 70, .elevation_degrees = 11, .spin_rpm = 2700};
  rollout_Settings settings = rollout_Settings_standard();
  rollout_ComparisonOrProblem both = rollout_compare(&old_ball, &new_ball, &course.ok, &drive, &settings);
  if (both.kind == rollout_ComparisonOrProblem_failed) give_up(both.failed);

  const char *marks[] = {"measured", "left_in_bounce", "left_in_flight"};
  rollout_Distances cm = both.ok.extra_forward;
  printf("The new ball gains %.2f m: %.2f in flight, %.2f in bounce and %.2f in roll.\n",
         cm.total / 100.0, cm.flight / 100.0, cm.bounce / 100.0, cm.roll / 100.0);
  printf("The comparison is %s, and its coverage is %s.\n",
         both.ok.is_complete ? "complete" : "not complete", marks[both.ok.coverage]);

  rollout_drop_Comparison(&both.ok);
  rollout_drop_Course(&course.ok);
  rollout_drop_Ball(&new_ball);
  rollout_drop_Ball(&old_ball);
}
