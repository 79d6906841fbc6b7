// Tests that a quote's cost goes by the work in the shop, as README.md says.
#include <stdio.h>
#include <stdlib.h>
#include <time.h>
#include "large_shop.h"

static int failures;

static void expect_at_most(const char *test, const char *what, double measured, double limit) {
  if (measured <= limit) return;
  fprintf(stderr, "%s: %s is %.1f, and should be at most %.1f\n", test, what, measured, limit);
  failures++;
}

typedef struct {
  // A hash of the quote's dates.
  uint64_t dates;
  // The processor's time, which depends little on what else the machine is doing.
  double seconds;
} Cost;

static Cost cost_of_quote(const Description *description) {
  shopsim_Shop shop = with_open_orders(description);
  clock_t start = clock();
  shopsim_QuoteOrProblem quote = shopsim_Shop_quote(&shop, &description->orders[description->order_count - 1]);
  Cost cost = {.seconds = (double)(clock() - start) / CLOCKS_PER_SEC};
  if (quote.kind != shopsim_QuoteOrProblem_ok) exit(1);
  if (quote.ok.finish.kind != shopsim_Finish_at || quote.ok.undated.size > 0) exit(1);

  cost.dates = (uint64_t)quote.ok.finish.at;
  for (size_t i = 0; i < quote.ok.delays.size; i++) {
    shopsim_Delay delay = quote.ok.delays.data[i];
    cost.dates = (cost.dates * 31 + (uint64_t)delay.was) * 31 + (uint64_t)delay.becomes.at;
  }
  shopsim_drop_Quote(&quote.ok);
  shopsim_drop_Shop(&shop);
  return cost;
}

// Operators are signed off for each step of each part. The same people can still do each one.
static void with_a_skill_for_each_cut(Description *shop) {
  int64_t cuts = (int64_t)shop->order_count * STEPS;
  for (size_t i = 0; i < shop->plant.operators.size; i++) {
    shopsim_IntList *skills = &shop->plant.operators.data[i].skills;
    shopsim_IntList all = NEW_NUMBERS(skills->size * (size_t)(cuts + 1));
    all.size = 0;
    for (size_t k = 0; k < skills->size; k++) {
      all.data[all.size++] = skills->data[k];
      for (int64_t n = 0; n < cuts; n++) {
        shopsim_Work work = shop->orders[n / STEPS].steps.data[n % STEPS].work;
        if (work.kind == shopsim_Work_cut && work.cut.skill == skills->data[k]) all.data[all.size++] = -1 - n;
      }
    }
    *skills = all;
  }

  for (int64_t n = 0; n < cuts; n++) {
    shopsim_Work *work = &shop->orders[n / STEPS].steps.data[n % STEPS].work;
    if (work->kind == shopsim_Work_cut) work->cut.skill = -1 - n;
  }
}

static void test_a_skill_for_each_cut_takes_no_longer(void) {
  Description plain = large_shop(300), signed_off = large_shop(300);
  with_a_skill_for_each_cut(&signed_off);
  Cost before = cost_of_quote(&plain), after = cost_of_quote(&signed_off);
  if (after.dates != before.dates) exit(1);
  expect_at_most("a skill for each cut", "the ratio of the times", after.seconds / before.seconds, 4);
}

int main(void) {
  test_a_skill_for_each_cut_takes_no_longer();
  if (failures > 0) return 1;
  puts("The cost tests passed.");
}
