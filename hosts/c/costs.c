// Tests that a quote's cost goes by the work in the shop, as README.md says.
#include <stddef.h>
#include <stdio.h>
#include <stdlib.h>
#include <string.h>
#include <time.h>
#include "large_shop.h"

static int failures;

static void expect_at_most(const char *test, const char *what, double measured, double limit) {
  if (measured <= limit) return;
  fprintf(stderr, "%s: %s is %.1f, and should be at most %.1f\n", test, what, measured, limit);
  failures++;
}

// The library is given this allocator, which counts the bytes that it holds.
typedef union { size_t size; max_align_t alignment; } Header;
static size_t held, most_held;

static void *resize(void *block, size_t size) {
  Header *header = block ? (Header *)block - 1 : NULL;
  held += size - (header ? header->size : 0);
  if (held > most_held) most_held = held;
  header = realloc(header, sizeof *header + size);
  if (!header) exit(1);
  header->size = size;
  return header + 1;
}

static void *allocate(size_t size) { return resize(NULL, size); }
static void *allocate_zeros(size_t size) { return memset(allocate(size), 0, size); }

static void release(void *block) {
  if (!block) return;
  Header *header = (Header *)block - 1;
  held -= header->size;
  free(header);
}

static const shopsim_Allocator counting = {allocate, allocate_zeros, resize, release};

typedef struct {
  // A hash of the quote's dates.
  uint64_t dates;
  // The processor's time, which depends little on what else the machine is doing.
  double seconds;
  double most_bytes;
} Cost;

static Cost cost_of_quote(const Description *description) {
  shopsim_Shop shop = with_open_orders(description);
  most_held = held;
  clock_t start = clock();
  shopsim_QuoteOrProblem quote = shopsim_Shop_quote(&shop, &description->orders[description->order_count - 1]);
  Cost cost = {.seconds = (double)(clock() - start) / CLOCKS_PER_SEC, .most_bytes = (double)most_held};
  if (quote.kind != shopsim_QuoteOrProblem_ok) exit(1);
  if (quote.ok.finish.kind != shopsim_Finish_at || quote.ok.undated.size > 0) exit(1);

  cost.dates = (uint64_t)quote.ok.finish.at;
  for (size_t i = 0; i < quote.ok.delays.size; i++) {
    shopsim_Delay delay = quote.ok.delays.data[i];
    cost.dates = (cost.dates * 31 + (uint64_t)delay.was) * 31 + (uint64_t)delay.becomes.at;
  }
  shopsim_drop_Quote(&quote.ok);
  shopsim_drop_Shop(&shop);
  return cost;
}

// Operators are signed off for each step of each part. The same people can still do each one.
static void with_a_skill_for_each_cut(Description *shop) {
  int64_t cuts = (int64_t)shop->order_count * STEPS;
  for (size_t i = 0; i < shop->plant.operators.size; i++) {
    shopsim_IntList *skills = &shop->plant.operators.data[i].skills;
    shopsim_IntList all = NEW_NUMBERS(skills->size * (size_t)(cuts + 1));
    all.size = 0;
    for (size_t k = 0; k < skills->size; k++) {
      all.data[all.size++] = skills->data[k];
      for (int64_t n = 0; n < cuts; n++) {
        shopsim_Work work = shop->orders[n / STEPS].steps.data[n % STEPS].work;
        if (work.kind == shopsim_Work_cut && work.cut.skill == skills->data[k]) all.data[all.size++] = -1 - n;
      }
    }
    *skills = all;
  }

  for (int64_t n = 0; n < cuts; n++) {
    shopsim_Work *work = &shop->orders[n / STEPS].steps.data[n % STEPS].work;
    if (work->kind == shopsim_Work_cut) work->cut.skill = -1 - n;
  }
}

static void test_a_skill_for_each_cut_takes_no_longer(void) {
  Description plain = large_shop(300), signed_off = large_shop(300);
  with_a_skill_for_each_cut(&signed_off);
  Cost before = cost_of_quote(&plain), after = cost_of_quote(&signed_off);
  if (after.dates != before.dates) exit(1);
  expect_at_most("a skill for each cut", "the ratio of the times", after.seconds / before.seconds, 4);
}

// Returns how many lots there are, counting each once for each of its steps.
static double set_lot_size(Description *shop, int64_t lot_size) {
  int64_t lots = 0;
  for (size_t i = 0; i < shop->order_count; i++) {
    shopsim_Order *order = &shop->orders[i];
    for (size_t k = 0; k < order->steps.size; k++) {
      order->steps.data[k].lot_size = (shopsim_IntOrNone)SOME(lot_size);
      lots += (order->pieces + lot_size - 1) / lot_size;
    }
  }
  return (double)lots;
}

// README.md says about 160 bytes. Lists grow by doubling, so it can be twice that.
enum { MOST_BYTES_PER_LOT = 320 };

// The memory that each extra lot takes, when the same orders are run in smaller ones.
static double bytes_per_lot(Description *shop) {
  double few = set_lot_size(shop, 25), bytes_for_few = cost_of_quote(shop).most_bytes;
  double many = set_lot_size(shop, 3), bytes_for_many = cost_of_quote(shop).most_bytes;
  return (bytes_for_many - bytes_for_few) / (many - few);
}

static void test_a_lot_is_no_larger_if_any_cutter_can_take_it(void) {
  shopsim_IntList cutters = NEW_NUMBERS(CUTTERS);
  for (int i = 0; i < CUTTERS; i++) cutters.data[i] = i;

  // A quick first step leaves its lots waiting for a slow one, which can use any cutter.
  Description shop = large_shop(100);
  for (size_t i = 0; i < shop.order_count; i++) {
    shopsim_StepList *steps = &shop.orders[i].steps;
    steps->size = 2;
    steps->data[1].machines = cutters;
    steps->data[1].work.cut.seconds_per_piece = HOUR;
  }
  expect_at_most("any cutter", "the bytes for each lot", bytes_per_lot(&shop), MOST_BYTES_PER_LOT);
}

int main(void) {
  shopsim_use_allocator(&counting);
  test_a_skill_for_each_cut_takes_no_longer();
  test_a_lot_is_no_larger_if_any_cutter_can_take_it();
  if (failures > 0) return 1;
  puts("The cost tests passed.");
}
