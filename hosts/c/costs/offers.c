// Tests that an offer's cost goes by the plans that it has to try, as README.md says.
#include "measure.h"
#include "shops.h"

// An offer simulates the shop once without the order, and at most once for each plan in a short list.
static void expect_cost_of_plans(const char *test, const Description *description, shopsim_Terms terms, int plans) {
  Outcome outcome = outcome_of_offer(description, terms);
  if (!outcome.is_safe) exit(1);

  double quotes = (1 + plans) / 2.0;
  expect_at_most(test, "the ratio of the allocations", outcome.quotes.allocations, 1.05 * quotes);
  expect_at_most(test, "the ratio of the times", outcome.quotes.seconds, MOST_TIME_RATIO * quotes);
  expect_at_most(test, "the ratio of the memory", outcome.quotes.most_bytes, 1.5);
}

static void test_a_plan_costs_half_a_quote_and_a_repeat_nothing(void) {
  Description shop = large_shop(1000);
  shopsim_Terms terms = {.priorities = NUMBERS(1, 0, 1), .releases = NUMBERS(2 * DAY, 0, DAY, 2 * DAY)};
  expect_cost_of_plans("six plans", &shop, terms, 6);
}

static void test_a_release_after_the_date_to_promise_costs_nothing(void) {
  enum { RELEASES = 10000, LATE = 1000 * DAY };
  shopsim_Terms terms = {.priorities = NUMBERS(0, 1), .releases = NEW_NUMBERS(RELEASES)};
  for (int i = 0; i < RELEASES; i++) terms.releases.data[i] = LATE + (int64_t)(RELEASES - i) * HOUR;

  Description shop = large_shop(200);
  expect_cost_of_plans("late releases", &shop, terms, 2);

  terms.wanted = (shopsim_IntOrNone)SOME(LATE);
  expect_cost_of_plans("releases after the wanted date", &shop, terms, 2);

  shopsim_Order *order = &shop.orders[shop.order_count - 1];
  order->started = (shopsim_LotList)LIST(shopsim_Lot, {.pieces = order->pieces});
  expect_cost_of_plans("late releases with every piece started", &shop, terms, 2);
}

static void test_a_far_off_wanted_date_costs_no_more_than_none(void) {
  static const struct { size_t open_orders; int64_t wanted_day; double finish; } cases[] = {
    {1000, 30, 1.55}, {1000, 180, 1.55}, {200, 360, 1.33},
  };
  for (size_t i = 0; i < sizeof cases / sizeof *cases; i++) {
    Description shop = large_shop(cases[i].open_orders);
    shopsim_Terms terms = for_a_year((shopsim_IntList)NUMBERS(1, 2, 3));
    Outcome usual = outcome_of_offer(&shop, terms);
    terms.wanted = (shopsim_IntOrNone)SOME(cases[i].wanted_day * DAY);
    Outcome outcome = outcome_of_offer(&shop, terms);
    expect_plan("no wanted date", usual, 1, 0, cases[i].finish);
    expect_plan("a far-off date", outcome, 1, 0, cases[i].finish);
    expect_at_most("a far-off date", "the ratio of the allocations", outcome.quotes.allocations, 1.05 * usual.quotes.allocations);
    expect_at_most("a far-off date", "the ratio of the times", outcome.quotes.seconds, MOST_TIME_RATIO * usual.quotes.seconds);
  }
}

// Every priority has the order finished by day 20, so a later date leaves nothing more to try.
static void test_more_time_than_is_needed_costs_nothing(void) {
  uint64_t seed = 1;
  for (int i = 0; i < 3 * PRIORITY_LISTS; i++) {
    Description shop = with_some_started(i / PRIORITY_LISTS);
    shopsim_Terms terms = for_a_year(priority_lists[i % PRIORITY_LISTS]);
    terms.wanted = (shopsim_IntOrNone)SOME(20 * DAY);
    Outcome usual = outcome_of_offer(&shop, terms);
    terms.wanted.value += below(&seed, 500 * DAY);
    Outcome outcome = outcome_of_offer(&shop, terms);
    expect_plan("time to spare", outcome, usual.priority, usual.release, usual.finish);
    expect_at_most("time to spare", "the ratio of the allocations", outcome.quotes.allocations, 1.05 * usual.quotes.allocations);
  }
}

static void expect_no_safe_plan_soon(const char *test, const Description *description, shopsim_Terms terms) {
  Outcome outcome = outcome_of_offer(description, terms);
  expect_at_most(test, "the number of offers", outcome.is_safe, 0);
  expect_at_most(test, "the ratio of the allocations", outcome.quotes.allocations, 10);
  expect_at_most(test, "the ratio of the times", outcome.quotes.seconds, 10);
}

static void test_a_part_that_is_promised_too_soon_is_soon_known_to_be(void) {
  Description shop = large_shop(200);
  shop.orders[200].part_promise = (shopsim_PartPromiseOrNone)PART(25, 8 * HOUR);
  expect_no_safe_plan_soon("a part promised too soon", &shop, for_a_year((shopsim_IntList)NUMBERS(1, 2, 3)));
}

// No lot can be through the whole route before 11:00, whatever has started and whoever goes first.
static void test_releases_after_a_part_is_missed_cost_little(void) {
  uint64_t seed = 1;
  for (int i = 0; i < 3 * PRIORITY_LISTS; i++) {
    Description shop = with_some_started(i / PRIORITY_LISTS);
    shopsim_Order *order = &shop.orders[shop.order_count - 1];
    int64_t pieces = 1 + below(&seed, order->pieces), date = below(&seed, 11 * HOUR);
    order->part_promise = (shopsim_PartPromiseOrNone)PART(pieces, date);
    shopsim_Terms terms = for_a_year(priority_lists[i % PRIORITY_LISTS]);
    if (i % 2) terms.wanted = (shopsim_IntOrNone)SOME(below(&seed, 500 * DAY));
    expect_no_safe_plan_soon("a missed part", &shop, terms);
  }
}

// Priority 0 waits behind every open order, so it may miss a date that priority 1 meets.
static void test_a_wanted_date_that_the_lowest_priority_misses_costs_little(void) {
  Description shop = large_shop(200);
  for (int64_t day = 5; day <= 45; day += 10) {
    shopsim_Terms terms = for_a_year((shopsim_IntList)NUMBERS(0, 1, 2));
    terms.wanted = (shopsim_IntOrNone)SOME(day * DAY);
    Outcome outcome = outcome_of_offer(&shop, terms);
    expect_at_most("a date for priority 0", "the ratio of the allocations", outcome.quotes.allocations, 8);
  }
}

static void test_many_priorities_take_no_more_memory_than_a_few(void) {
  enum { PRIORITIES = 40 };
  Description shop = large_shop(PRIORITIES);
  with_a_priority_for_each_order(&shop);
  with_promises(&shop, HOUR);
  shopsim_Terms terms = for_a_year(NEW_NUMBERS(PRIORITIES));
  for (int i = 0; i < PRIORITIES; i++) terms.priorities.data[i] = -i;
  expect_at_most("many priorities", "the ratio of the memory", outcome_of_offer(&shop, terms).quotes.most_bytes, 9);
}

int main(void) {
  shopsim_use_allocator(&counting);
  test_a_plan_costs_half_a_quote_and_a_repeat_nothing();
  test_a_release_after_the_date_to_promise_costs_nothing();
  test_a_far_off_wanted_date_costs_no_more_than_none();
  test_more_time_than_is_needed_costs_nothing();
  test_a_part_that_is_promised_too_soon_is_soon_known_to_be();
  test_releases_after_a_part_is_missed_cost_little();
  test_a_wanted_date_that_the_lowest_priority_misses_costs_little();
  test_many_priorities_take_no_more_memory_than_a_few();
  if (failures > 0) return 1;
  puts("The tests of an offer's cost passed.");
}
