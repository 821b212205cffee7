// Tests what only a C caller can show: memory, threads, a large course, and wild numbers.
#include <float.h>
#include <math.h>
#include <pthread.h>
#include <stdio.h>
#include <stdlib.h>
#include <string.h>
#include <sys/resource.h>
#include "rollout.h"

#define COUNT(array) (sizeof(array) / sizeof *(array))
#define EXPECT(condition) \
  do { \
    if (!(condition)) { \
      fprintf(stderr, "%s:%d: failed: %s\n", __FILE__, __LINE__, #condition); \
      exit(1); \
    } \
  } while (0)

// Every number that goes into a shot. They're all doubles, so a test can overwrite any by its index.
typedef struct {
  double mass, diameter, inertia, spin_decay, reynolds[2], spin_ratios[2], lift[4], drag[4];
  double spacing, heights[9], time_step, rest_speed;
  rollout_Vec2F64 origin, cup;
  rollout_Turf turf;
  rollout_Air air;
  rollout_WindLayer wind[2];
  rollout_Launch launch;
} Inputs;

static const Inputs usual = {
  .mass = 0.0459, .diameter = 0.0427, .inertia = 0.4, .spin_decay = 2e-5,
  .reynolds = {40e3, 240e3}, .spin_ratios = {0, 1}, .lift = {0.1, 0.6, 0.1, 0.6}, .drag = {0.3, 0.5, 0.2, 0.5},
  .spacing = 400, .heights = {0, 1, 3, 2, 0, -4, 1, 1, 5}, .time_step = 0.02,
  .origin = {-400, -400}, .cup = {200, 0},
  .turf = {.firmness = 1e6, .restitution = 0.5, .grip = 0.4, .rolling_resistance = 0.2, .drag = 0.04},
  .air = {.density = 1.225, .viscosity = 1.8e-5},
  .wind = {{.height = 0}, {.height = 20, .velocity = {.x = -2, .y = 1}}},
  .launch = {.tee_height = 0.03, .speed = 70, .elevation_degrees = 12, .spin_rpm = 2800},
};

static rollout_BallOrProblem make_ball(Inputs *in) {
  rollout_F64List reynolds = {in->reynolds, 2, 0}, spin_ratios = {in->spin_ratios, 2, 0};
  return rollout_Ball_new(&(rollout_Design){
    .mass = in->mass, .diameter = in->diameter, .inertia = in->inertia, .spin_decay = in->spin_decay,
    .lift = {.reynolds = reynolds, .spin_ratios = spin_ratios, .values = {in->lift, 4, 0}},
    .drag = {.reynolds = reynolds, .spin_ratios = spin_ratios, .values = {in->drag, 4, 0}},
  });
}

// The ground is a square, with `columns` heights along each side.
static rollout_CourseOrProblem make_course(Inputs *in, double *heights, size_t columns) {
  return rollout_Course_new(&(rollout_Conditions){
    .ground = {.origin = in->origin, .spacing = in->spacing, .columns = (int64_t)columns,
               .heights = {heights, columns * columns, 0}, .turfs = {&in->turf, 1, 0}},
    .air = in->air, .wind = {in->wind, 2, 0}, .cup = {.is_some = true, .value = in->cup},
  });
}

static bool adds_up(rollout_Distances cm) { return (__int128)cm.flight + cm.bounce + cm.roll == cm.total; }

static bool is_finite(rollout_Vec3F64 v) { return isfinite(v.x) && isfinite(v.y) && isfinite(v.z); }

static void check_shot(const rollout_Shot *shot) {
  EXPECT(adds_up(shot->forward) && adds_up(shot->left) && shot->path.size >= 2);
  for (size_t i = 0; i < shot->path.size; i++) {
    const rollout_Point *point = &shot->path.data[i];
    EXPECT(is_finite(point->motion.position) && is_finite(point->motion.velocity) && is_finite(point->motion.spin));
    EXPECT(isfinite(point->seconds) && point->flow.is_some == (point->stage != rollout_Stage_roll));
  }
  for (size_t i = 0; i < shot->dents.size; i++) {
    EXPECT(isfinite(shot->dents.data[i].depth) && isfinite(shot->dents.data[i].speed));
  }
}

static void test_refusal(void) {
  rollout_BallOrProblem ball = rollout_Ball_new(&(rollout_Design){0});
  EXPECT(ball.kind == rollout_BallOrProblem_failed && ball.failed == rollout_Problem_bad_ball);
  rollout_Str message = rollout_Problem_message(ball.failed);
  const char *expected = "a ball needs a positive mass and diameter";
  EXPECT(message.size == strlen(expected) && memcmp(message.data, expected, message.size) == 0);

  rollout_CourseOrProblem course = rollout_Course_new(&(rollout_Conditions){.air = usual.air});
  EXPECT(course.kind == rollout_CourseOrProblem_failed && course.failed == rollout_Problem_bad_grid);
}

static void test_rest_speed(void) {
  Inputs in = usual;
  rollout_BallOrProblem ball = make_ball(&in);
  rollout_CourseOrProblem course = make_course(&in, in.heights, 3);
  rollout_Settings settings = rollout_Settings_standard();
  EXPECT(settings.rest_speed == 0);
  rollout_ShotOrProblem whole = rollout_play(&ball.ok, &course.ok, &in.launch, &settings);
  settings.rest_speed = 0.5;
  rollout_ShotOrProblem cut = rollout_play(&ball.ok, &course.ok, &in.launch, &settings);
  EXPECT(whole.kind == rollout_ShotOrProblem_ok && cut.kind == rollout_ShotOrProblem_ok);
  EXPECT(cut.ok.ending == rollout_Ending_stopped && cut.ok.path.size < whole.ok.path.size);

  rollout_drop_Shot(&cut.ok);
  rollout_drop_Shot(&whole.ok);
  rollout_drop_Course(&course.ok);
  rollout_drop_Ball(&ball.ok);
}

typedef struct { const rollout_Ball *ball; const rollout_Course *course; rollout_Distances cm[36]; } Round;

static void *play_round(void *argument) {
  Round *round = argument;
  rollout_Settings settings = rollout_Settings_standard();
  for (size_t i = 0; i < COUNT(round->cm); i++) {
    rollout_Launch launch = usual.launch;
    launch.aim_degrees = 10.0 * i;
    rollout_ShotOrProblem shot = rollout_play(round->ball, round->course, &launch, &settings);
    EXPECT(shot.kind == rollout_ShotOrProblem_ok && shot.ok.ending == rollout_Ending_stopped);
    check_shot(&shot.ok);
    round->cm[i] = shot.ok.forward;
    rollout_drop_Shot(&shot.ok);
  }
  return NULL;
}

// The course is 800 m square, with a height every 25 cm.
static void test_threads_on_a_large_course(void) {
  enum { COLUMNS = 3201 };
  double *heights = malloc(sizeof(double) * COLUMNS * COLUMNS);
  EXPECT(heights);
  for (int i = 0; i < COLUMNS * COLUMNS; i++) heights[i] = sin(i % COLUMNS / 20.0) * cos(i / COLUMNS / 30.0);
  Inputs in = usual;
  in.spacing = 0.25;
  rollout_BallOrProblem ball = make_ball(&in);
  rollout_CourseOrProblem course = make_course(&in, heights, COLUMNS);
  EXPECT(ball.kind == rollout_BallOrProblem_ok && course.kind == rollout_CourseOrProblem_ok);

  // The handles have their own copies, so the caller's arrays can go.
  free(heights);
  memset(&in, 0xff, sizeof in);

  Round alone = {.ball = &ball.ok, .course = &course.ok}, together[4];
  pthread_t threads[COUNT(together)];
  for (size_t i = 0; i < COUNT(together); i++) {
    together[i] = alone;
    EXPECT(pthread_create(&threads[i], NULL, play_round, &together[i]) == 0);
  }
  for (size_t i = 0; i < COUNT(together); i++) EXPECT(pthread_join(threads[i], NULL) == 0);
  play_round(&alone);
  for (size_t i = 0; i < COUNT(together); i++) EXPECT(memcmp(together[i].cm, alone.cm, sizeof alone.cm) == 0);

  rollout_drop_Course(&course.ok);
  rollout_drop_Ball(&ball.ok);
}

static long peak_kilobytes(void) {
  struct rusage usage;
  EXPECT(getrusage(RUSAGE_SELF, &usage) == 0);
#ifdef __APPLE__
  return usage.ru_maxrss / 1024;
#else
  return usage.ru_maxrss;
#endif
}

static void check_averages(rollout_SideBySide cm) {
  EXPECT(adds_up(cm.baseline) && adds_up(cm.design) && adds_up(cm.extra));
  EXPECT(cm.baseline.total + cm.extra.total == cm.design.total);
}

// Their paths would take 400 MB. This has to run before any test that needs more memory than it does.
static void test_ten_thousand_drives(void) {
  static rollout_Launch launches[10000];
  for (size_t i = 0; i < COUNT(launches); i++) {
    launches[i] = usual.launch;
    launches[i].speed += i / 2000.0;
  }
  Inputs in = usual, sleeker = usual;
  sleeker.drag[2] = 0.18;
  rollout_BallOrProblem baseline = make_ball(&in), design = make_ball(&sleeker);
  rollout_CourseOrProblem course = make_course(&in, in.heights, 3);
  rollout_Settings settings = {.time_step = 0.05, .max_steps = 10000};

  long before = peak_kilobytes();
  rollout_LaunchSlice list = {launches, COUNT(launches)};
  rollout_TrialOrRefusal made = rollout_trial(&baseline.ok, &design.ok, &course.ok, list, &settings, rollout_Coverage_left_in_flight);
  EXPECT(peak_kilobytes() - before < 8000);
  EXPECT(made.kind == rollout_TrialOrRefusal_ok && made.ok.rows.size == 10000 && made.ok.counted == 10000);
  EXPECT(made.ok.summary.is_some && made.ok.summary.value.gained == 10000);
  check_averages(made.ok.summary.value.forward);
  check_averages(made.ok.summary.value.left);
  rollout_drop_Trial(&made.ok);

  made = rollout_trial(&baseline.ok, &design.ok, &course.ok, (rollout_LaunchSlice){0}, &settings, rollout_Coverage_measured);
  EXPECT(made.kind == rollout_TrialOrRefusal_failed);
  EXPECT(made.failed.problem == rollout_Problem_no_launches && !made.failed.place.is_some);

  made = rollout_trial(&baseline.ok, &design.ok, &course.ok, list, &settings, 3);
  EXPECT(made.kind == rollout_TrialOrRefusal_failed && made.failed.problem == rollout_Problem_bad_mark);

  rollout_drop_Course(&course.ok);
  rollout_drop_Ball(&design.ok);
  rollout_drop_Ball(&baseline.ok);
}

static bool is_within_tables(const Inputs *in, rollout_FlowRangeOrNone range) {
  rollout_Flow least = range.value.least, greatest = range.value.greatest;
  return !range.is_some || (in->reynolds[0] <= least.reynolds && greatest.reynolds <= in->reynolds[1] &&
                            in->spin_ratios[0] <= least.spin_ratio && greatest.spin_ratio <= in->spin_ratios[1]);
}

// A trial of one ball, on the same launch twice, has to agree with that ball's shot.
static void check_trial(const Inputs *in, const rollout_TrialOrRefusal *made, const rollout_ShotOrProblem *shot) {
  if (shot->kind == rollout_ShotOrProblem_failed) {
    EXPECT(made->kind == rollout_TrialOrRefusal_failed && made->failed.problem == shot->failed);
    EXPECT(made->failed.place.is_some == (shot->failed != rollout_Problem_bad_settings));
    return;
  }

  EXPECT(made->kind == rollout_TrialOrRefusal_ok);
  bool is_flight_within = is_within_tables(in, made->ok.design_ranges.flight);
  bool are_hops_within = is_within_tables(in, made->ok.design_ranges.hops);
  EXPECT(is_flight_within == (shot->ok.coverage != rollout_Coverage_left_in_flight));
  EXPECT((is_flight_within && are_hops_within) == (shot->ok.coverage == rollout_Coverage_measured));
  EXPECT(made->ok.summary.is_some == (shot->ok.ending == rollout_Ending_stopped || shot->ok.ending == rollout_Ending_holed));
  if (!made->ok.summary.is_some) return;
  EXPECT(memcmp(&made->ok.summary.value.forward.design, &shot->ok.forward, sizeof shot->ok.forward) == 0);
}

// Returns whether the inputs were accepted, and then checks the shot that they gave.
static bool try_shot(Inputs *in, bool with_trial) {
  rollout_BallOrProblem ball = make_ball(in);
  rollout_CourseOrProblem course = make_course(in, in->heights, 3);
  bool is_played = false;
  if (ball.kind == rollout_BallOrProblem_ok && course.kind == rollout_CourseOrProblem_ok) {
    rollout_Settings settings = {.time_step = in->time_step, .max_steps = 800, .rest_speed = in->rest_speed};
    rollout_ShotOrProblem shot = rollout_play(&ball.ok, &course.ok, &in->launch, &settings);
    is_played = shot.kind == rollout_ShotOrProblem_ok;
    if (with_trial) {
      rollout_LaunchSlice twice = {(rollout_Launch[]){in->launch, in->launch}, 2};
      rollout_TrialOrRefusal made = rollout_trial(&ball.ok, &ball.ok, &course.ok, twice, &settings, rollout_Coverage_left_in_flight);
      check_trial(in, &made, &shot);
      if (made.kind == rollout_TrialOrRefusal_ok) rollout_drop_Trial(&made.ok);
    }
    if (is_played) {
      check_shot(&shot.ok);
      rollout_drop_Shot(&shot.ok);
    }
  }
  if (ball.kind == rollout_BallOrProblem_ok) rollout_drop_Ball(&ball.ok);
  if (course.kind == rollout_CourseOrProblem_ok) rollout_drop_Course(&course.ok);
  return is_played;
}

static void overwrite(Inputs *in, size_t index, double value) {
  memcpy((char *)in + index * sizeof value, &value, sizeof value);
}

static void test_wild_numbers(void) {
  const size_t inputs = sizeof(Inputs) / sizeof(double);
  const double never_valid[] = {NAN, INFINITY, -INFINITY};
  for (size_t i = 0; i < inputs * COUNT(never_valid); i++) {
    Inputs in = usual;
    overwrite(&in, i % inputs, never_valid[i / inputs]);
    EXPECT(!try_shot(&in, true));
  }

  const double extremes[] = {0, -1, 1, 5e-324, 1e-200, 1e-9, 1e3, 1e9, 1e150, -1e150, DBL_MAX, -DBL_MAX};
  int played = 0;
  srand(1);
  for (int i = 0; i < 10000; i++) {
    Inputs in = usual;
    for (int changes = 0; changes <= i % 4; changes++) {
      size_t index = rand() % inputs;
      overwrite(&in, index, extremes[rand() % COUNT(extremes)]);
    }
    played += try_shot(&in, i < 1000);
  }
  EXPECT(played > 2000);
}

int main(void) {
  test_refusal();
  test_rest_speed();
  test_ten_thousand_drives();
  test_threads_on_a_large_course();
  test_wild_numbers();
}
