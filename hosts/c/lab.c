// A small caller. It gives two balls the same shots, and prints where the new one gains or loses.
// Then it puts them on trial over many drives. With --paths, it prints the first shots' paths as CSV
// instead, for plotting.
#include <inttypes.h>
#include <math.h>
#include <stdio.h>
#include <stdlib.h>
#include <string.h>
#include "rollout.h"

#define COUNT(array) (sizeof(array) / sizeof *(array))

// A list whose capacity is 0 stays ours. The library only reads it, and only during the call.
#define LIST(array) {.data = (array), .size = COUNT(array), .capacity = 0}

// These measurements are made up. Each row is for one Reynolds number.
static double reynolds[] = {40e3, 80e3, 240e3};
static double spin_ratios[] = {0.02, 0.1, 0.3, 1.0};
static double lift[] = {
  0.04, 0.12, 0.28, 0.45,
  0.07, 0.17, 0.31, 0.47,
  0.07, 0.17, 0.31, 0.47,
};
static double old_drag[] = {
  0.40, 0.40, 0.42, 0.52,
  0.22, 0.24, 0.31, 0.48,
  0.21, 0.23, 0.30, 0.47,
};
static double new_drag[] = {
  0.42, 0.42, 0.44, 0.54,
  0.21, 0.23, 0.31, 0.49,
  0.20, 0.22, 0.29, 0.47,
};

static void give_up(rollout_Problem problem) {
  rollout_Str message = rollout_Problem_message(problem);
  fprintf(stderr, "lab: %.*s\n", (int)message.size, message.data);
  exit(1);
}

static rollout_Ball make_ball(rollout_F64List drag) {
  rollout_Design design = {
    .mass = 0.0459, .diameter = 0.0427, .inertia = 0.4, .spin_decay = 2e-5,
    .lift = {.reynolds = LIST(reynolds), .spin_ratios = LIST(spin_ratios), .values = LIST(lift)},
    .drag = {.reynolds = LIST(reynolds), .spin_ratios = LIST(spin_ratios), .values = drag},
  };
  rollout_BallOrProblem made = rollout_Ball_new(&design);
  if (made.kind == rollout_BallOrProblem_failed) give_up(made.failed);
  return made.ok;
}

// A hole of 380 m, into a breeze, that runs gently downhill to a green.
static rollout_Course make_course(void) {
  enum { COLUMNS = 91, ROWS = 25, SPACING = 5, FAIRWAY = 0, GREEN = 1 };
  static double heights[ROWS * COLUMNS];
  static uint8_t turf_map[(ROWS - 1) * (COLUMNS - 1)];
  rollout_Vec2F64 origin = {.x = -10, .y = -60}, cup = {.x = 380, .y = 0};
  for (int row = 0; row < ROWS; row++) {
    for (int column = 0; column < COLUMNS; column++) {
      double x = origin.x + column * SPACING, y = origin.y + row * SPACING;
      heights[row * COLUMNS + column] = -0.01 * x + 0.3 * sin(x / 25) + 0.005 * y;
      if (row == ROWS - 1 || column == COLUMNS - 1) continue;
      bool is_green = hypot(x + SPACING / 2.0 - cup.x, y + SPACING / 2.0 - cup.y) < 18;
      turf_map[row * (COLUMNS - 1) + column] = is_green ? GREEN : FAIRWAY;
    }
  }

  rollout_Turf turfs[] = {
    [FAIRWAY] = {.firmness = 1e6, .restitution = 0.5, .grip = 0.4, .rolling_resistance = 0.2, .drag = 0.04},
    [GREEN] = {.firmness = 6e5, .restitution = 0.5, .grip = 0.4, .rolling_resistance = 0.08, .drag = 0.01},
  };
  rollout_WindLayer wind[] = {
    {.height = 0, .velocity = {.x = 0, .y = 0}},
    {.height = 5, .velocity = {.x = -2, .y = 0}},
    {.height = 30, .velocity = {.x = -4, .y = 1}},
  };
  rollout_Conditions conditions = {
    .ground = {.origin = origin, .spacing = SPACING, .columns = COLUMNS,
               .heights = LIST(heights), .turfs = LIST(turfs), .turf_map = LIST(turf_map)},
    .air = {.density = 1.225, .viscosity = 1.8e-5},
    .wind = LIST(wind),
    .cup = {.is_some = true, .value = cup},
  };
  rollout_CourseOrProblem made = rollout_Course_new(&conditions);
  if (made.kind == rollout_CourseOrProblem_failed) give_up(made.failed);
  return made.ok;
}

static const char *marks[] = {
  [rollout_Coverage_measured] = "all within the tables",
  [rollout_Coverage_left_in_bounce] = "hops outside the tables",
  [rollout_Coverage_left_in_flight] = "FLIGHT OUTSIDE THE TABLES",
};

static void print_distances(const char *name, rollout_Distances cm, const char *note) {
  printf("  %-6s%8.2f%8.2f%8.2f%8.2f  %s\n", name, cm.flight / 100.0, cm.bounce / 100.0, cm.roll / 100.0,
         cm.total / 100.0, note);
}

static void print_comparison(const char *club, const rollout_Comparison *both) {
  static const char *endings[] = {
    [rollout_Ending_stopped] = "stopped",
    [rollout_Ending_holed] = "holed",
    [rollout_Ending_left_map] = "LEFT THE MAP",
    [rollout_Ending_out_of_steps] = "STILL MOVING",
  };
  printf("%-8s%8s%8s%8s%8s\n", club, "flight", "bounce", "roll", "total");
  print_distances("old", both->baseline.forward, endings[both->baseline.ending]);
  print_distances("new", both->design.forward, endings[both->design.ending]);
  print_distances("extra", both->extra_forward, marks[both->coverage]);
}

static void print_path(const char *club, const char *ball, const rollout_Shot *shot) {
  static const char *stages[] = {
    [rollout_Stage_flight] = "flight", [rollout_Stage_bounce] = "bounce", [rollout_Stage_roll] = "roll",
  };
  for (size_t i = 0; i < shot->path.size; i++) {
    const rollout_Point *point = &shot->path.data[i];
    rollout_Vec3F64 at = point->motion.position;
    printf("%s,%s,%s,%.3f,%.3f,%.3f,%.3f\n", club, ball, stages[point->stage], point->seconds, at.x, at.y, at.z);
  }
}

static void print_summary(const rollout_Summary *summary) {
  printf("%-8s%8s%8s%8s%8s\n", "average", "flight", "bounce", "roll", "total");
  print_distances("old", summary->forward.baseline, "forward");
  print_distances("new", summary->forward.design, "forward");
  print_distances("extra", summary->forward.extra, marks[summary->coverage]);
  print_distances("extra", summary->left.extra, "to the left");
  printf("  %" PRId64 " gained, %" PRId64 " tied, %" PRId64 " lost\n", summary->gained, summary->tied, summary->lost);
  printf("  least %.2f at place %" PRId64 ", greatest %.2f at place %" PRId64 "\n", summary->least.extra / 100.0,
         summary->least.place, summary->greatest.extra / 100.0, summary->greatest.place);
  if (summary->standard_error.is_some) printf("  standard error %.2f\n", summary->standard_error.value / 100.0);
}

static void print_range(const char *name, rollout_FlowRangeOrNone range) {
  if (!range.is_some) return;
  rollout_Flow least = range.value.least, greatest = range.value.greatest;
  printf("  %-12sReynolds %6.0f to %6.0f, spin ratio %.3f to %.3f\n", name, least.reynolds, greatest.reynolds,
         least.spin_ratio, greatest.spin_ratio);
}

// Drives at 70 to 76 m/s, one that's too fast for the tables, and one that's hooked off the map.
static void run_trial(const rollout_Ball *old_ball, const rollout_Ball *new_ball, const rollout_Course *course,
                      const rollout_Settings *settings) {
  static const char *verdicts[] = {
    [rollout_Verdict_counted] = "counted", [rollout_Verdict_marked] = "MARKED", [rollout_Verdict_unfinished] = "UNFINISHED",
  };
  rollout_Launch launches[9];
  for (size_t i = 0; i < COUNT(launches); i++) {
    launches[i] = (rollout_Launch){.tee_height = 0.03, .speed = 70 + i, .elevation_degrees = 11, .spin_rpm = 2700};
  }
  launches[7].speed = 85;
  launches[8].axis_degrees = 40;

  rollout_LaunchSlice list = {.data = launches, .size = COUNT(launches)};
  rollout_TrialOrRefusal made = rollout_trial(old_ball, new_ball, course, list, settings, rollout_Coverage_left_in_bounce);
  if (made.kind == rollout_TrialOrRefusal_failed) {
    if (made.failed.place.is_some) fprintf(stderr, "lab: launch %" PRId64 " was refused\n", made.failed.place.value);
    give_up(made.failed.problem);
  }

  const rollout_Trial *trial = &made.ok;
  printf("%-8s%8s%8s%8s%8s  (the extra on each launch)\n", "trial", "flight", "bounce", "roll", "total");
  for (size_t i = 0; i < trial->rows.size; i++) {
    char place[24];
    snprintf(place, sizeof place, "%zu", i);
    print_distances(place, trial->rows.data[i].extra_forward, verdicts[trial->rows.data[i].verdict]);
  }
  printf("  %" PRId64 " counted, %" PRId64 " marked, %" PRId64 " unfinished\n", trial->counted, trial->marked,
         trial->unfinished);
  if (trial->summary.is_some) print_summary(&trial->summary.value);

  puts("to measure");
  print_range("old flights", trial->baseline_ranges.flight);
  print_range("old hops", trial->baseline_ranges.hops);
  print_range("new flights", trial->design_ranges.flight);
  print_range("new hops", trial->design_ranges.hops);
  rollout_drop_Trial(&made.ok);
}

int main(int argc, char **argv) {
  bool wants_paths = argc == 2 && strcmp(argv[1], "--paths") == 0;
  if (argc > 1 && !wants_paths) {
    fputs("usage: lab [--paths]\n", stderr);
    return 2;
  }

  struct { const char *club; rollout_Launch launch; } shots[] = {
    {"driver", {.tee_height = 0.03, .speed = 74, .elevation_degrees = 11, .spin_rpm = 2700}},
    {"8 iron", {.tee = {.x = 248}, .speed = 51, .elevation_degrees = 18, .spin_rpm = 7500}},
    {"chip", {.tee = {.x = 355}, .speed = 12, .elevation_degrees = 25, .spin_rpm = 2500}},
    {"putt", {.tee = {.x = 377}, .speed = 2.9, .side_degrees = 0.8}},
  };
  rollout_Ball old_ball = make_ball((rollout_F64List)LIST(old_drag));
  rollout_Ball new_ball = make_ball((rollout_F64List)LIST(new_drag));
  rollout_Course course = make_course();
  rollout_Settings settings = rollout_Settings_standard();

  if (wants_paths) puts("club,ball,stage,seconds,x,y,z");
  for (size_t i = 0; i < COUNT(shots); i++) {
    rollout_ComparisonOrProblem both = rollout_compare(&old_ball, &new_ball, &course, &shots[i].launch, &settings);
    if (both.kind == rollout_ComparisonOrProblem_failed) give_up(both.failed);
    if (wants_paths) {
      print_path(shots[i].club, "old", &both.ok.baseline);
      print_path(shots[i].club, "new", &both.ok.design);
    } else {
      print_comparison(shots[i].club, &both.ok);
    }
    rollout_drop_Comparison(&both.ok);
  }
  if (!wants_paths) run_trial(&old_ball, &new_ball, &course, &settings);

  rollout_drop_Course(&course);
  rollout_drop_Ball(&new_ball);
  rollout_drop_Ball(&old_ball);
}
