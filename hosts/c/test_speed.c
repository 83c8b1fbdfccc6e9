// Gives the demo's study its inputs in other forms, which should change neither its findings nor
// its time by much.
#include "checks.h"
#include "demo_study.h"
#include "flakes.h"
#include "helicopter.h"
#include "lists.h"
#include <assert.h>
#include <math.h>
#include <stdio.h>
#include <stdlib.h>
#include <string.h>
#include <time.h>

static flakes_Findings run_seed(flakes_Study study, int64_t seed, clock_t *total) {
  study.first_seed = seed;
  study.seed_count = 1;
  clock_t start = clock();
  flakes_FindingsOrStudyProblem result = flakes_run_study(&study);
  *total += clock() - start;
  assert(result.kind == flakes_FindingsOrStudyProblem_ok);
  return result.ok;
}

// The varied study may take twice the plain one's time, and `check` gets each pair of records. The
// times are the processor's, and the two take turns by seed, so a busy machine slows both alike.
static void compare(const char *title, flakes_Study plain, flakes_Study varied,
                    void check(flakes_Trial, flakes_Trial)) {
  clock_t plain_time = 0, varied_time = 0;
  for (int64_t seed = 0; seed < plain.seed_count; seed++) {
    flakes_Findings a = run_seed(plain, seed, &plain_time);
    flakes_Findings b = run_seed(varied, seed, &varied_time);
    for (size_t i = 0; i < a.trials.size; i++) check(a.trials.data[i], b.trials.data[i]);
    flakes_drop_Findings(&a);
    flakes_drop_Findings(&b);
  }
  fprintf(stderr, "%s: %.2f times as long\n", title, (double)varied_time / plain_time);
  assert(varied_time <= 2 * plain_time);
}

enum { PINION_SEEDS = 200, MOST_COPIES = 21 };

// A plug at the input drain, and a pitted pinion.
static flakes_Study pinion_study(void) {
  flakes_Study study = demo_study(PINION_SEEDS);
  study.layouts.size = study.pits.size = 1;
  return study;
}

// Lists each row of flake sizes many times, evenly from `spread` below its size to `spread` above.
// The study's lists are static, and last until the next call.
static flakes_Study in_more_rows(int copies, double spread) {
  static flakes_FlakeSize rows[COUNT(sound_parts)][COUNT(spall) * MOST_COPIES];
  static flakes_Part parts[COUNT(sound_parts)];
  flakes_Study study = pinion_study();
  study.design = helicopter_with(parts);
  for (size_t at = 0; at < COUNT(sound_parts); at++) {
    flakes_FlakeSizeList plain = sound_parts[at].flakes;
    for (size_t i = 0; i < plain.size * copies; i++) {
      flakes_FlakeSize row = plain.data[i % plain.size];
      double scale = 1 - spread + 2 * spread * (i / plain.size) / (copies - 1);
      rows[at][i] = (flakes_FlakeSize){llround(row.size_um * scale), row.share};
    }
    parts[at].flakes = (flakes_FlakeSizeList){rows[at], plain.size * copies, 0};
  }
  return study;
}

static void test_repeated_rows_give_the_same_records(void) {
  compare("each size listed 20 times", pinion_study(), in_more_rows(20, 0), check_same_record);
}

static int64_t plain_notices[PINION_SEEDS], spread_notices[PINION_SEEDS];

static void keep_notices(flakes_Trial plain, flakes_Trial spread) {
  assert(plain.notice_seconds.is_some && spread.notice_seconds.is_some);
  plain_notices[plain.seed] = plain.notice_seconds.value;
  spread_notices[spread.seed] = spread.notice_seconds.value;
}

static int by_value(const void *a, const void *b) {
  int64_t x = *(const int64_t *)a, y = *(const int64_t *)b;
  return (x > y) - (x < y);
}

static int64_t median(int64_t *notices) {
  qsort(notices, PINION_SEEDS, sizeof *notices, by_value);
  return notices[PINION_SEEDS / 2 - 1];
}

static void test_a_histogram_gives_about_the_same_notice(const char *title, int copies) {
  compare(title, pinion_study(), in_more_rows(copies, 0.1), keep_notices);
  int64_t plain = median(plain_notices), spread = median(spread_notices);
  fprintf(stderr, "  median notice: %.1f hours, against %.1f\n", spread / 3600.0, plain / 3600.0);
  assert(plain > 0 && llabs(spread - plain) * 10 <= plain);
}

static const flakes_Leg night = {.seconds = 23 * 3600, .oil_celsius = 20};

static void check_both_fail(flakes_Trial a, flakes_Trial b) {
  assert(a.failure.is_some && b.failure.is_some);
}

static void test_nights_on_the_ground_cost_little(int64_t seeds) {
  flakes_Leg day[COUNT(flight) + 1];
  memcpy(day, flight, sizeof flight);
  day[COUNT(flight)] = night;
  flakes_Study study = demo_study(seeds);
  study.schedule.flight = (flakes_LegList)LIST(day);
  compare("a night after each flight", demo_study(seeds), study, check_both_fail);
}

static double value_at(flakes_PointList curve, double x) {
  if (x <= curve.data[0].x) return curve.data[0].y;
  for (size_t i = 1; i < curve.size; i++) {
    flakes_Point left = curve.data[i - 1], right = curve.data[i];
    if (x < right.x) return left.y + (right.y - left.y) * ((x - left.x) / (right.x - left.x));
  }
  return curve.data[curve.size - 1].y;
}

// The same curve, with a point at every hundredth from 0 to `end`. Its memory is never freed.
static flakes_PointList tabulated(flakes_PointList curve, double end) {
  size_t size = llround(end * 100) + 1;
  flakes_Point *points = malloc(size * sizeof *points);
  assert(points);
  for (size_t i = 0; i < size; i++) {
    points[i] = (flakes_Point){i / 100.0, value_at(curve, i / 100.0)};
  }
  return (flakes_PointList){points, size, 0};
}

static void test_long_wear_tables_change_nothing(int64_t seeds) {
  flakes_Part parts[COUNT(sound_parts)];
  flakes_Study study = demo_study(seeds);
  study.design = helicopter_with(parts);
  for (size_t at = 0; at < COUNT(sound_parts); at++) {
    parts[at].wear = tabulated(sound_parts[at].wear, sound_parts[at].failure_mm2);
  }
  compare("wear at every 0.01 mm2", demo_study(seeds), study, check_same_record);
}

// A study, with its own copy of each item whose lists are made longer below. It points into itself,
// so don't copy it.
typedef struct {
  flakes_Study study;
  flakes_Part parts[COUNT(sound_parts)];
  flakes_Zone zones[COUNT(zones)];
  flakes_Filter filter;
  flakes_Plug plug;
  flakes_Layout layout;
  flakes_Leg legs[120];
} BusyStudy;

static flakes_FlakeSize fine_flakes[] = {{50, 1}};

// The pinion sheds 30,000 fine flakes, most of which settle, in a flight of short legs. So every
// curve is read often.
static void set_up(BusyStudy *busy) {
  flakes_Study *study = &busy->study;
  *study = pinion_study();
  study->seed_count = 10;

  study->design = helicopter_with(busy->parts);
  busy->parts[PINION].flakes = (flakes_FlakeSizeList)LIST(fine_flakes);

  memcpy(busy->zones, zones, sizeof zones);
  busy->zones[SUMP].floor_cm2 *= 30;
  study->design.zones = (flakes_ZoneList)LIST(busy->zones);

  busy->filter = filters[0];
  study->design.filters = (flakes_FilterList){&busy->filter, 1, 0};

  busy->plug = (flakes_Plug)PLUG(INPUT_DRAIN);
  busy->layout = (flakes_Layout){{&busy->plug, 1, 0}};
  study->layouts = (flakes_LayoutList){&busy->layout, 1, 0};

  for (size_t i = 0; i < COUNT(busy->legs); i++) {
    busy->legs[i] =
        (flakes_Leg){.seconds = 30, .torque = 0.9, .speed = 1, .pump = 1, .oil_celsius = 90};
  }
  study->schedule.flight = (flakes_LegList)LIST(busy->legs);
}

static void test_no_curve_costs_much_by_its_length(void) {
  BusyStudy plain, varied;
  set_up(&plain);

  struct { const char *title; flakes_PointList *curve; } curves[] = {
      {"a long viscosity", &varied.study.design.oil.viscosity},
      {"a long lift", &varied.zones[SUMP].lift},
      {"a long wear", &varied.parts[PINION].wear},
      {"a long dent_chance", &varied.parts[BRONZE_CAGE].dent_chance},
      {"a plug's long capture", &varied.plug.capture},
      {"a filter's long capture", &varied.filter.capture},
  };
  for (size_t i = 0; i < COUNT(curves); i++) {
    set_up(&varied);
    *curves[i].curve = tabulated(*curves[i].curve, 200);
    compare(curves[i].title, plain.study, varied.study, check_same_record);
  }
}

static void test_many_rows_of_sizes_cost_little(void) {
  BusyStudy plain, varied;
  set_up(&plain);
  set_up(&varied);

  static flakes_FlakeSize rows[20000];
  for (size_t i = 0; i < COUNT(rows); i++) rows[i] = fine_flakes[0];
  varied.parts[PINION].flakes = (flakes_FlakeSizeList)LIST(rows);
  compare("20,000 rows of sizes", plain.study, varied.study, check_same_record);
}

// The argument is how many seeds to give the whole of the demo's study.
int main(int argc, char **argv) {
  assert(argc == 2);
  int64_t seeds = atoll(argv[1]);
  test_repeated_rows_give_the_same_records();
  test_a_histogram_gives_about_the_same_notice("each size spread over 21", 21);
  test_nights_on_the_ground_cost_little(seeds);
  test_long_wear_tables_change_nothing(seeds);
  test_no_curve_costs_much_by_its_length();
  test_many_rows_of_sizes_cost_little();
}
