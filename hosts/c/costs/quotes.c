// Tests that a quote's cost goes by the work in the shop, as README.md says.
#include "measure.h"
#include "shops.h"

// README.md says about 160 bytes. Lists grow by doubling, so it can be twice that.
enum { MOST_BYTES_PER_LOT = 320 };

// The memory that each extra lot takes, when the same orders are run in smaller ones.
static double bytes_per_lot(Description *shop) {
  double few = set_lot_size(shop, 25), bytes_for_few = cost_of_quote(shop).most_bytes;
  double many = set_lot_size(shop, 3), bytes_for_many = cost_of_quote(shop).most_bytes;
  return (bytes_for_many - bytes_for_few) / (many - few);
}

static void test_a_lot_is_no_larger_if_any_cutter_can_take_it(void) {
  shopsim_IntList cutters = NEW_NUMBERS(CUTTERS);
  for (int i = 0; i < CUTTERS; i++) cutters.data[i] = i;

  // A quick first step leaves its lots waiting for a slow one, which can use any cutter.
  Description shop = large_shop(100);
  for (size_t i = 0; i < shop.order_count; i++) {
    shopsim_StepList *steps = &shop.orders[i].steps;
    steps->size = 2;
    steps->data[1].machines = cutters;
    steps->data[1].work.cut.seconds_per_piece = HOUR;
  }
  expect_at_most("any cutter", "the bytes for each lot", bytes_per_lot(&shop), MOST_BYTES_PER_LOT);
}

// Ways to describe the same work at greater length.
static const struct { const char *name; void (*apply)(Description *); } rewordings[] = {
  {"a skill for each cut", with_a_skill_for_each_cut},
  {"unneeded skills", with_unneeded_skills},
  {"broken cutters", with_broken_cutters},
  {"a priority for each order", with_a_priority_for_each_order},
  {"unused recipes", with_unused_recipes},
};

enum { REWORDINGS = sizeof rewordings / sizeof *rewordings };

// Applies one of the rewordings, or all of them if `which` is past the last.
static Description reworded_shop(size_t open_orders, int which) {
  Description shop = large_shop(open_orders);
  for (int i = 0; i < REWORDINGS; i++) {
    if (which == i || which == REWORDINGS) rewordings[i].apply(&shop);
  }
  return shop;
}

static void test_the_same_work_costs_the_same_however_it_is_described(void) {
  Description plain = large_shop(300);
  Cost usual = cost_of_quote(&plain);
  for (int which = 0; which <= REWORDINGS; which++) {
    const char *name = which < REWORDINGS ? rewordings[which].name : "every rewording";
    Description shop = reworded_shop(300, which), small_shop = reworded_shop(30, which);
    Cost cost = cost_of_quote(&shop);
    expect_at_most(name, "the number of quotes that changed", cost.dates != usual.dates, 0);
    expect_at_most(name, "the ratio of the times", cost.seconds / usual.seconds, MOST_TIME_RATIO);
    expect_at_most(name, "the bytes for each lot", bytes_per_lot(&small_shop), MOST_BYTES_PER_LOT);
  }
}

static void test_running_lots_cost_little(void) {
  Description shop = large_shop(1000);
  Cost usual = cost_of_quote(&shop);
  with_every_machine_running(&shop);
  Cost cost = cost_of_quote(&shop);
  expect_at_most("running lots", "the ratio of the times", cost.seconds / usual.seconds, MOST_TIME_RATIO);
  expect_at_most("running lots", "the ratio of the memory", cost.most_bytes / usual.most_bytes, 1.5);
}

static void test_part_promises_cost_little(void) {
  Description shop = large_shop(1000);
  Cost usual = cost_of_quote(&shop);
  for (size_t i = 0; i < shop.order_count; i++) {
    shop.orders[i].part_promise = (shopsim_PartPromiseOrNone)PART(shop.orders[i].pieces / 2, DAY);
  }
  Cost cost = cost_of_quote(&shop);
  expect_at_most("part promises", "the number of quotes that changed", cost.dates != usual.dates, 0);
  expect_at_most("part promises", "the ratio of the allocations", cost.allocations / usual.allocations, 1.01);
  expect_at_most("part promises", "the ratio of the times", cost.seconds / usual.seconds, MOST_TIME_RATIO);
  expect_at_most("part promises", "the ratio of the memory", cost.most_bytes / usual.most_bytes, 1.05);
}

int main(void) {
  shopsim_use_allocator(&counting);
  test_a_lot_is_no_larger_if_any_cutter_can_take_it();
  test_the_same_work_costs_the_same_however_it_is_described();
  test_running_lots_cost_little();
  test_part_promises_cost_little();
  if (failures > 0) return 1;
  puts("The tests of a quote's cost passed.");
}
