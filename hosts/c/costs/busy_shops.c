// Times offers in large shops whose orders are all promised. These take as long as the other tests of
// cost together, so test/busy_shops.sh runs them beside those.
#include "measure.h"
#include "shops.h"

static void test_an_offer_in_a_busy_shop_takes_a_few_quotes(void) {
  static const struct { int64_t slack; bool is_one_cut; int64_t priority; double release, finish; } cases[] = {
    {DAY, false, 1, 165.25, 168.44}, {3 * DAY, false, 1, 154.25, 155.60}, {DAY, true, 0, 0, 147.56},
  };
  for (size_t i = 0; i < sizeof cases / sizeof *cases; i++) {
    Description shop = large_shop(1000);
    with_promises(&shop, cases[i].slack);
    if (cases[i].is_one_cut) shop.orders[1000].pieces = shop.orders[1000].steps.size = 1;
    Outcome outcome = outcome_of_offer(&shop, for_a_year((shopsim_IntList)NUMBERS(0, 1, 2)));
    expect_plan("a busy shop", outcome, cases[i].priority, cases[i].release, cases[i].finish);
    expect_at_most("a busy shop", "the ratio of the times", outcome.quotes.seconds, 25);
  }
}

// Nearly every release before the shop has emptied harms some order within days, so ruling them all
// out shouldn't take as long as simulating the shop up to each one.
static void test_a_release_costs_only_the_days_until_it_does_harm(void) {
  uint64_t seed = 1;
  for (int i = 0; i < PRIORITY_LISTS; i++) {
    Description shop = large_shop(600);
    shopsim_Order *order = &shop.orders[600];
    order->pieces = 1 + below(&seed, 400);
    order->steps.size = 1 + (size_t)below(&seed, STEPS);
    with_promises(&shop, HOUR + below(&seed, DAY));
    shopsim_Terms terms = for_a_year(priority_lists[i]);
    if (i % 2) terms.wanted = (shopsim_IntOrNone)SOME(below(&seed, 500 * DAY));
    Outcome outcome = outcome_of_offer(&shop, terms);
    expect_at_most("promises with little to spare", "the ratio of the times", outcome.quotes.seconds, 14);
  }
}

int main(void) {
  shopsim_use_allocator(&counting);
  test_an_offer_in_a_busy_shop_takes_a_few_quotes();
  test_a_release_costs_only_the_days_until_it_does_harm();
  if (failures > 0) return 1;
  puts("The tests of busy shops passed.");
}
