// Tests that a quote's cost goes by the work in the shop, and an offer's by its plans, as README.md says.
#include <math.h>
#include <stddef.h>
#include <stdio.h>
#include <stdlib.h>
#include <string.h>
#include <time.h>
#include "large_shop.h"

static int failures;

static void expect_at_most(const char *test, const char *what, double measured, double limit) {
  if (measured <= limit) return;
  fprintf(stderr, "%s: %s is %.1f, and should be at most %.1f\n", test, what, measured, limit);
  failures++;
}

// The library is given this allocator, which counts its calls, and the bytes that it holds.
typedef union { size_t size; max_align_t alignment; } Header;
static size_t allocations, held, most_held;

static void *resize(void *block, size_t size) {
  Header *header = block ? (Header *)block - 1 : NULL;
  allocations++;
  held += size - (header ? header->size : 0);
  if (held > most_held) most_held = held;
  header = realloc(header, sizeof *header + size);
  if (!header) exit(1);
  header->size = size;
  return header + 1;
}

static void *allocate(size_t size) { return resize(NULL, size); }
static void *allocate_zeros(size_t size) { return memset(allocate(size), 0, size); }

static void release(void *block) {
  if (!block) return;
  Header *header = (Header *)block - 1;
  held -= header->size;
  free(header);
}

static const shopsim_Allocator counting = {allocate, allocate_zeros, resize, release};

typedef struct {
  // A hash of the quote's dates.
  uint64_t dates;
  // The processor's time, which depends little on what else the machine is doing.
  double seconds;
  double most_bytes;
  // Unlike the time, this is the same on every run, so it can be held to a close limit.
  double allocations;
} Cost;

static clock_t start_counting(void) {
  most_held = held;
  allocations = 0;
  return clock();
}

static Cost cost_since(clock_t start) {
  double seconds = (double)(clock() - start) / CLOCKS_PER_SEC;
  return (Cost){.seconds = seconds, .most_bytes = (double)most_held, .allocations = (double)allocations};
}

static Cost cost_of_quote(const Description *description) {
  shopsim_Shop shop = with_open_orders(description);
  clock_t start = start_counting();
  shopsim_QuoteOrProblem quote = shopsim_Shop_quote(&shop, &description->orders[description->order_count - 1]);
  Cost cost = cost_since(start);
  if (quote.kind != shopsim_QuoteOrProblem_ok) exit(1);
  if (quote.ok.finish.kind != shopsim_Finish_at || quote.ok.undated.size > 0) exit(1);

  cost.dates = (uint64_t)quote.ok.finish.at;
  for (size_t i = 0; i < quote.ok.delays.size; i++) {
    shopsim_Delay delay = quote.ok.delays.data[i];
    cost.dates = (cost.dates * 31 + (uint64_t)delay.was) * 31 + (uint64_t)delay.becomes.at;
  }
  shopsim_drop_Quote(&quote.ok);
  shopsim_drop_Shop(&shop);
  return cost;
}

// Returns how many lots there are, counting each once for each of its steps.
static double set_lot_size(Description *shop, int64_t lot_size) {
  int64_t lots = 0;
  for (size_t i = 0; i < shop->order_count; i++) {
    shopsim_Order *order = &shop->orders[i];
    for (size_t k = 0; k < order->steps.size; k++) {
      order->steps.data[k].lot_size = (shopsim_IntOrNone)SOME(lot_size);
      lots += (order->pieces + lot_size - 1) / lot_size;
    }
  }
  return (double)lots;
}

// README.md says about 160 bytes. Lists grow by doubling, so it can be twice that.
enum { MOST_BYTES_PER_LOT = 320 };

// The memory that each extra lot takes, when the same orders are run in smaller ones.
static double bytes_per_lot(Description *shop) {
  double few = set_lot_size(shop, 25), bytes_for_few = cost_of_quote(shop).most_bytes;
  double many = set_lot_size(shop, 3), bytes_for_many = cost_of_quote(shop).most_bytes;
  return (bytes_for_many - bytes_for_few) / (many - few);
}

static void test_a_lot_is_no_larger_if_any_cutter_can_take_it(void) {
  shopsim_IntList cutters = NEW_NUMBERS(CUTTERS);
  for (int i = 0; i < CUTTERS; i++) cutters.data[i] = i;

  // A quick first step leaves its lots waiting for a slow one, which can use any cutter.
  Description shop = large_shop(100);
  for (size_t i = 0; i < shop.order_count; i++) {
    shopsim_StepList *steps = &shop.orders[i].steps;
    steps->size = 2;
    steps->data[1].machines = cutters;
    steps->data[1].work.cut.seconds_per_piece = HOUR;
  }
  expect_at_most("any cutter", "the bytes for each lot", bytes_per_lot(&shop), MOST_BYTES_PER_LOT);
}

// Operators are signed off for each step of each part. The same people can still do each one.
static void with_a_skill_for_each_cut(Description *shop) {
  int64_t cuts = (int64_t)shop->order_count * STEPS;
  for (size_t i = 0; i < shop->plant.operators.size; i++) {
    shopsim_IntList *skills = &shop->plant.operators.data[i].skills;
    shopsim_IntList all = NEW_NUMBERS(skills->size * (size_t)(cuts + 1));
    all.size = 0;
    for (size_t k = 0; k < skills->size; k++) {
      all.data[all.size++] = skills->data[k];
      for (int64_t n = 0; n < cuts; n++) {
        shopsim_Work work = shop->orders[n / STEPS].steps.data[n % STEPS].work;
        if (work.kind == shopsim_Work_cut && work.cut.skill == skills->data[k]) all.data[all.size++] = -1 - n;
      }
    }
    *skills = all;
  }

  for (int64_t n = 0; n < cuts; n++) {
    shopsim_Work *work = &shop->orders[n / STEPS].steps.data[n % STEPS].work;
    if (work->kind == shopsim_Work_cut) work->cut.skill = -1 - n;
  }
}

// Every operator also has many skills that no step needs, listed ahead of the useful ones.
static void with_unneeded_skills(Description *shop) {
  enum { UNNEEDED = 2000 };
  for (size_t i = 0; i < shop->plant.operators.size; i++) {
    shopsim_IntList *skills = &shop->plant.operators.data[i].skills, all = NEW_NUMBERS(UNNEEDED + skills->size);
    for (int k = 0; k < UNNEEDED; k++) all.data[k] = 1000 + k;
    memcpy(all.data + UNNEEDED, skills->data, skills->size * sizeof *skills->data);
    *skills = all;
  }
}

// Every cut also lists some cutters that are out of service until after the last shift.
static void with_broken_cutters(Description *shop) {
  enum { BROKEN = 20 };
  shopsim_MachineList own = shop->plant.machines, all = NEW_LIST(shopsim_Machine, own.size + BROKEN);
  memcpy(all.data, own.data, own.size * sizeof *own.data);
  for (size_t i = own.size; i < all.size; i++) all.data[i].free_at = 2 * (int64_t)WORKDAYS * DAY;
  shop->plant.machines = all;

  for (size_t n = 0; n < shop->order_count * STEPS; n++) {
    shopsim_Step *step = &shop->orders[n / STEPS].steps.data[n % STEPS];
    if (step->work.kind != shopsim_Work_cut) continue;
    shopsim_IntList listed = NEW_NUMBERS(BROKEN + step->machines.size);
    for (size_t k = 0; k < BROKEN; k++) listed.data[k] = (int64_t)(own.size + k);
    memcpy(listed.data + BROKEN, step->machines.data, step->machines.size * sizeof *listed.data);
    step->machines = listed;
  }
}

// The queue is in the same order, but no two orders have the same priority.
static void with_a_priority_for_each_order(Description *shop) {
  for (size_t i = 0; i + 1 < shop->order_count; i++) shop->orders[i].priority = -(int64_t)i;
}

// The plant also has many recipes that no step uses.
static void with_unused_recipes(Description *shop) {
  shopsim_RecipeList own = shop->plant.recipes, all = NEW_LIST(shopsim_Recipe, 10000);
  for (size_t i = 0; i < all.size; i++) all.data[i] = own.data[i % own.size];
  shop->plant.recipes = all;
}

// Ways to describe the same work at greater length.
static const struct { const char *name; void (*apply)(Description *); } rewordings[] = {
  {"a skill for each cut", with_a_skill_for_each_cut},
  {"unneeded skills", with_unneeded_skills},
  {"broken cutters", with_broken_cutters},
  {"a priority for each order", with_a_priority_for_each_order},
  {"unused recipes", with_unused_recipes},
};

enum { REWORDINGS = sizeof rewordings / sizeof *rewordings };

// Applies one of the rewordings, or all of them if `which` is past the last.
static Description reworded_shop(size_t open_orders, int which) {
  Description shop = large_shop(open_orders);
  for (int i = 0; i < REWORDINGS; i++) {
    if (which == i || which == REWORDINGS) rewordings[i].apply(&shop);
  }
  return shop;
}

// A longer description takes longer to read, and two timings of the same work differ.
enum { MOST_TIME_RATIO = 4 };

static void test_the_same_work_costs_the_same_however_it_is_described(void) {
  Description plain = large_shop(300);
  Cost usual = cost_of_quote(&plain);
  for (int which = 0; which <= REWORDINGS; which++) {
    const char *name = which < REWORDINGS ? rewordings[which].name : "every rewording";
    Description shop = reworded_shop(300, which), small_shop = reworded_shop(30, which);
    Cost cost = cost_of_quote(&shop);
    expect_at_most(name, "the number of quotes that changed", cost.dates != usual.dates, 0);
    expect_at_most(name, "the ratio of the times", cost.seconds / usual.seconds, MOST_TIME_RATIO);
    expect_at_most(name, "the bytes for each lot", bytes_per_lot(&small_shop), MOST_BYTES_PER_LOT);
  }
}

// Every cutter has a lot, and each order whose recipe has an oven has a piece in it.
static void with_every_machine_running(Description *shop) {
  bool is_taken[CUTTERS] = {0};
  for (size_t i = 0; i + 1 < shop->order_count; i++) {
    shopsim_Order *order = &shop->orders[i];
    shopsim_RunningLotList lots = NEW_LIST(shopsim_RunningLot, 2);
    lots.size = 0;

    int64_t cutter = order->steps.data[0].machines.data[i % 3];
    if (!is_taken[cutter]) lots.data[lots.size++] = (shopsim_RunningLot){.pieces = 25, .machine = cutter, .seconds_left = HOUR};
    is_taken[cutter] = true;

    int64_t recipe = order->steps.data[STEPS / 2].work.bake.recipe;
    if (recipe < OVENS) {
      lots.data[lots.size++] =
        (shopsim_RunningLot){.pieces = 1, .step = STEPS / 2, .machine = CUTTERS + recipe, .seconds_left = HOUR};
    }
    order->running = lots;
  }
}

static void test_running_lots_cost_little(void) {
  Description shop = large_shop(1000);
  Cost usual = cost_of_quote(&shop);
  with_every_machine_running(&shop);
  Cost cost = cost_of_quote(&shop);
  expect_at_most("running lots", "the ratio of the times", cost.seconds / usual.seconds, MOST_TIME_RATIO);
  expect_at_most("running lots", "the ratio of the memory", cost.most_bytes / usual.most_bytes, 1.5);
}

static void test_part_promises_cost_little(void) {
  Description shop = large_shop(1000);
  Cost usual = cost_of_quote(&shop);
  for (size_t i = 0; i < shop.order_count; i++) {
    shop.orders[i].part_promise = (shopsim_PartPromiseOrNone)PART(shop.orders[i].pieces / 2, DAY);
  }
  Cost cost = cost_of_quote(&shop);
  expect_at_most("part promises", "the number of quotes that changed", cost.dates != usual.dates, 0);
  expect_at_most("part promises", "the ratio of the allocations", cost.allocations / usual.allocations, 1.01);
  expect_at_most("part promises", "the ratio of the times", cost.seconds / usual.seconds, MOST_TIME_RATIO);
  expect_at_most("part promises", "the ratio of the memory", cost.most_bytes / usual.most_bytes, 1.05);
}

// What an offer came to, in days, and its cost as a multiple of a plain quote's.
typedef struct {
  bool is_safe;
  int64_t priority;
  double release, finish;
  Cost quotes;
} Outcome;

static Outcome outcome_of_offer(const Description *description, shopsim_Terms terms) {
  Cost quote = cost_of_quote(description);
  shopsim_Shop shop = with_open_orders(description);
  clock_t start = start_counting();
  shopsim_AnswerOrProblem answer = shopsim_Shop_offer(&shop, &description->orders[description->order_count - 1], &terms);
  Cost cost = cost_since(start);
  if (answer.kind != shopsim_AnswerOrProblem_ok) exit(1);

  Outcome outcome = {
    .is_safe = answer.ok.kind == shopsim_Answer_offer,
    .quotes.seconds = cost.seconds / quote.seconds,
    .quotes.most_bytes = cost.most_bytes / quote.most_bytes,
    .quotes.allocations = cost.allocations / quote.allocations,
  };
  if (outcome.is_safe) {
    outcome.priority = answer.ok.offer.priority;
    outcome.release = (double)answer.ok.offer.release / DAY;
    outcome.finish = (double)answer.ok.offer.quote.finish.at / DAY;
  }
  shopsim_drop_Answer(&answer.ok);
  shopsim_drop_Shop(&shop);
  return outcome;
}

static void expect_plan(const char *test, Outcome outcome, int64_t priority, double release, double finish) {
  if (outcome.is_safe && outcome.priority == priority && outcome.release == release
      && fabs(outcome.finish - finish) <= 0.005) return;
  fprintf(stderr, "%s: the offer isn't priority %d from day %.2f to %.2f\n", test, (int)priority, release, finish);
  failures++;
}

// An offer runs the shop once without the order, and at most once for each plan in a short list.
static void expect_cost_of_plans(const char *test, const Description *description, shopsim_Terms terms, int plans) {
  Outcome outcome = outcome_of_offer(description, terms);
  if (!outcome.is_safe) exit(1);

  double quotes = (1 + plans) / 2.0;
  expect_at_most(test, "the ratio of the allocations", outcome.quotes.allocations, 1.05 * quotes);
  expect_at_most(test, "the ratio of the times", outcome.quotes.seconds, MOST_TIME_RATIO * quotes);
  expect_at_most(test, "the ratio of the memory", outcome.quotes.most_bytes, 1.5);
}

static void test_a_plan_costs_half_a_quote_and_a_repeat_nothing(void) {
  Description shop = large_shop(1000);
  shopsim_Terms terms = {.priorities = NUMBERS(1, 0, 1), .releases = NUMBERS(2 * DAY, 0, DAY, 2 * DAY)};
  expect_cost_of_plans("six plans", &shop, terms, 6);
}

static void test_a_release_after_the_date_to_promise_costs_nothing(void) {
  enum { RELEASES = 10000, LATE = 1000 * DAY };
  shopsim_Terms terms = {.priorities = NUMBERS(0, 1), .releases = NEW_NUMBERS(RELEASES)};
  for (int i = 0; i < RELEASES; i++) terms.releases.data[i] = LATE + (int64_t)(RELEASES - i) * HOUR;

  Description shop = large_shop(200);
  expect_cost_of_plans("late releases", &shop, terms, 2);

  terms.wanted = (shopsim_IntOrNone)SOME(LATE);
  expect_cost_of_plans("releases after the wanted date", &shop, terms, 2);

  shopsim_Order *order = &shop.orders[shop.order_count - 1];
  order->started = (shopsim_LotList)LIST(shopsim_Lot, {.pieces = order->pieces});
  expect_cost_of_plans("late releases with every piece started", &shop, terms, 2);
}

// A margin of an hour, and a release at 6:00 on each workday for a year.
static shopsim_Terms for_a_year(shopsim_IntList priorities) {
  shopsim_Terms terms = {.priorities = priorities, .releases = NEW_NUMBERS(260), .margin = HOUR};
  for (int64_t i = 0; i < 260; i++) terms.releases.data[i] = (i / 5 * 7 + i % 5) * DAY + 6 * HOUR;
  return terms;
}

static void test_a_far_off_wanted_date_costs_no_more_than_none(void) {
  static const struct { size_t open_orders; int64_t wanted_day; double finish; } cases[] = {
    {1000, 30, 1.55}, {1000, 180, 1.55}, {200, 360, 1.33},
  };
  for (size_t i = 0; i < sizeof cases / sizeof *cases; i++) {
    Description shop = large_shop(cases[i].open_orders);
    shopsim_Terms terms = for_a_year((shopsim_IntList)NUMBERS(1, 2, 3));
    Outcome usual = outcome_of_offer(&shop, terms);
    terms.wanted = (shopsim_IntOrNone)SOME(cases[i].wanted_day * DAY);
    Outcome outcome = outcome_of_offer(&shop, terms);
    expect_plan("no wanted date", usual, 1, 0, cases[i].finish);
    expect_plan("a far-off date", outcome, 1, 0, cases[i].finish);
    expect_at_most("a far-off date", "the ratio of the allocations", outcome.quotes.allocations, 1.05 * usual.quotes.allocations);
    expect_at_most("a far-off date", "the ratio of the times", outcome.quotes.seconds, MOST_TIME_RATIO * usual.quotes.seconds);
  }
}

// A shop of 30 orders whose new one has none, half or all of its pieces started.
static Description with_some_started(int halves_started) {
  Description shop = large_shop(30);
  shopsim_Order *order = &shop.orders[30];
  order->started = NEW_LIST(shopsim_Lot, 1);
  order->started.data[0].pieces = order->pieces * halves_started / 2;
  return shop;
}

static const shopsim_IntList priority_lists[] = {NUMBERS(1), NUMBERS(1, 2, 3), NUMBERS(0, 1), NUMBERS(-1, 0, 5)};
enum { PRIORITY_LISTS = sizeof priority_lists / sizeof *priority_lists };

// Every priority has the order finished by day 20, so a later date leaves nothing more to try.
static void test_more_time_than_is_needed_costs_nothing(void) {
  uint64_t seed = 1;
  for (int i = 0; i < 3 * PRIORITY_LISTS; i++) {
    Description shop = with_some_started(i / PRIORITY_LISTS);
    shopsim_Terms terms = for_a_year(priority_lists[i % PRIORITY_LISTS]);
    terms.wanted = (shopsim_IntOrNone)SOME(20 * DAY);
    Outcome usual = outcome_of_offer(&shop, terms);
    terms.wanted.value += below(&seed, 500 * DAY);
    Outcome outcome = outcome_of_offer(&shop, terms);
    expect_plan("time to spare", outcome, usual.priority, usual.release, usual.finish);
    expect_at_most("time to spare", "the ratio of the allocations", outcome.quotes.allocations, 1.05 * usual.quotes.allocations);
  }
}

static void expect_no_safe_plan_soon(const char *test, const Description *description, shopsim_Terms terms) {
  Outcome outcome = outcome_of_offer(description, terms);
  expect_at_most(test, "the number of offers", outcome.is_safe, 0);
  expect_at_most(test, "the ratio of the allocations", outcome.quotes.allocations, 10);
  expect_at_most(test, "the ratio of the times", outcome.quotes.seconds, 10);
}

static void test_a_part_that_is_promised_too_soon_is_soon_known_to_be(void) {
  Description shop = large_shop(200);
  shop.orders[200].part_promise = (shopsim_PartPromiseOrNone)PART(25, 8 * HOUR);
  expect_no_safe_plan_soon("a part promised too soon", &shop, for_a_year((shopsim_IntList)NUMBERS(1, 2, 3)));
}

// No lot can be through the whole route before 11:00, whatever has started and whoever goes first.
static void test_releases_after_a_part_is_missed_cost_little(void) {
  uint64_t seed = 1;
  for (int i = 0; i < 3 * PRIORITY_LISTS; i++) {
    Description shop = with_some_started(i / PRIORITY_LISTS);
    shopsim_Order *order = &shop.orders[shop.order_count - 1];
    int64_t pieces = 1 + below(&seed, order->pieces), date = below(&seed, 11 * HOUR);
    order->part_promise = (shopsim_PartPromiseOrNone)PART(pieces, date);
    shopsim_Terms terms = for_a_year(priority_lists[i % PRIORITY_LISTS]);
    if (i % 2) terms.wanted = (shopsim_IntOrNone)SOME(below(&seed, 500 * DAY));
    expect_no_safe_plan_soon("a missed part", &shop, terms);
  }
}

// Promises each open order for some time after its date in the schedule.
static void with_promises(Description *description, int64_t slack) {
  shopsim_Shop shop = with_open_orders(description);
  shopsim_Schedule schedule = shopsim_Shop_schedule(&shop);
  for (size_t i = 0; i < schedule.finishes.size; i++) {
    description->orders[i].promised = (shopsim_IntOrNone)SOME(schedule.finishes.data[i].at + slack);
  }
  shopsim_drop_Schedule(&schedule);
  shopsim_drop_Shop(&shop);
}

static void test_an_offer_in_a_busy_shop_takes_a_few_quotes(void) {
  static const struct { int64_t slack; bool is_one_cut; int64_t priority; double release, finish; } cases[] = {
    {DAY, false, 1, 165.25, 168.44}, {3 * DAY, false, 1, 154.25, 155.60}, {DAY, true, 0, 0, 147.56},
  };
  for (size_t i = 0; i < sizeof cases / sizeof *cases; i++) {
    Description shop = large_shop(1000);
    with_promises(&shop, cases[i].slack);
    if (cases[i].is_one_cut) shop.orders[1000].pieces = shop.orders[1000].steps.size = 1;
    Outcome outcome = outcome_of_offer(&shop, for_a_year((shopsim_IntList)NUMBERS(0, 1, 2)));
    expect_plan("a busy shop", outcome, cases[i].priority, cases[i].release, cases[i].finish);
    expect_at_most("a busy shop", "the ratio of the times", outcome.quotes.seconds, 25);
  }
}

// Nearly every release before the shop has emptied harms some order within days, so ruling them all
// out shouldn't take as long as running the shop up to each one.
static void test_a_release_costs_only_the_days_until_it_does_harm(void) {
  uint64_t seed = 1;
  for (int i = 0; i < PRIORITY_LISTS; i++) {
    Description shop = large_shop(600);
    shopsim_Order *order = &shop.orders[600];
    order->pieces = 1 + below(&seed, 400);
    order->steps.size = 1 + (size_t)below(&seed, STEPS);
    with_promises(&shop, HOUR + below(&seed, DAY));
    shopsim_Terms terms = for_a_year(priority_lists[i]);
    if (i % 2) terms.wanted = (shopsim_IntOrNone)SOME(below(&seed, 500 * DAY));
    Outcome outcome = outcome_of_offer(&shop, terms);
    expect_at_most("promises with little to spare", "the ratio of the times", outcome.quotes.seconds, 14);
  }
}

// Priority 0 waits behind every open order, so it may miss a date that priority 1 meets.
static void test_a_wanted_date_that_the_lowest_priority_misses_costs_little(void) {
  Description shop = large_shop(200);
  for (int64_t day = 5; day <= 45; day += 10) {
    shopsim_Terms terms = for_a_year((shopsim_IntList)NUMBERS(0, 1, 2));
    terms.wanted = (shopsim_IntOrNone)SOME(day * DAY);
    Outcome outcome = outcome_of_offer(&shop, terms);
    expect_at_most("a date for priority 0", "the ratio of the allocations", outcome.quotes.allocations, 8);
  }
}

static void test_many_priorities_take_no_more_memory_than_a_few(void) {
  enum { PRIORITIES = 40 };
  Description shop = large_shop(PRIORITIES);
  with_a_priority_for_each_order(&shop);
  with_promises(&shop, HOUR);
  shopsim_Terms terms = for_a_year(NEW_NUMBERS(PRIORITIES));
  for (int i = 0; i < PRIORITIES; i++) terms.priorities.data[i] = -i;
  expect_at_most("many priorities", "the ratio of the memory", outcome_of_offer(&shop, terms).quotes.most_bytes, 9);
}

// The busy shops take as long as all of the rest, and so are run by `costs busy`.
int main(int argc, char **argv) {
  shopsim_use_allocator(&counting);
  if (argc == 2 && strcmp(argv[1], "busy") == 0) {
    test_an_offer_in_a_busy_shop_takes_a_few_quotes();
    test_a_release_costs_only_the_days_until_it_does_harm();
  } else {
    test_a_lot_is_no_larger_if_any_cutter_can_take_it();
    test_the_same_work_costs_the_same_however_it_is_described();
    test_running_lots_cost_little();
    test_part_promises_cost_little();
    test_a_plan_costs_half_a_quote_and_a_repeat_nothing();
    test_a_release_after_the_date_to_promise_costs_nothing();
    test_a_far_off_wanted_date_costs_no_more_than_none();
    test_more_time_than_is_needed_costs_nothing();
    test_a_part_that_is_promised_too_soon_is_soon_known_to_be();
    test_releases_after_a_part_is_missed_cost_little();
    test_a_wanted_date_that_the_lowest_priority_misses_costs_little();
    test_many_priorities_take_no_more_memory_than_a_few();
  }
  if (failures > 0) return 1;
  puts("The cost tests passed.");
}
