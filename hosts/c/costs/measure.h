// Measures what a quote or an offer costs, and reports a limit that's broken.
#pragma once
#include <math.h>
#include <stdio.h>
#include <time.h>
#include "../large_shop.h"
#include "allocator.h"

static int failures;

static inline void expect_at_most(const char *test, const char *what, double measured, double limit) {
  if (measured <= limit) return;
  fprintf(stderr, "%s: %s is %.1f, and should be at most %.1f\n", test, what, measured, limit);
  failures++;
}

// A longer description takes longer to read, and two timings of the same work differ.
enum { MOST_TIME_RATIO = 4 };

typedef struct {
  // A hash of the quote's dates.
  uint64_t dates;
  // The processor's time, which depends little on what else the machine is doing.
  double seconds;
  double most_bytes;
  // Unlike the time, this is the same on every run, so it can be held to a close limit.
  double allocations;
} Cost;

static inline clock_t start_counting(void) {
  most_held = held;
  allocations = 0;
  return clock();
}

static inline Cost cost_since(clock_t start) {
  double seconds = (double)(clock() - start) / CLOCKS_PER_SEC;
  return (Cost){.seconds = seconds, .most_bytes = (double)most_held, .allocations = (double)allocations};
}

static inline Cost cost_of_quote(const Description *description) {
  shopsim_Shop shop = with_open_orders(description);
  clock_t start = start_counting();
  shopsim_QuoteOrProblem quote = shopsim_Shop_quote(&shop, &description->orders[description->order_count - 1]);
  Cost cost = cost_since(start);
  if (quote.kind != shopsim_QuoteOrProblem_ok) exit(1);
  if (quote.ok.finish.kind != shopsim_Finish_at || quote.ok.undated.size > 0) exit(1);

  cost.dates = (uint64_t)quote.ok.finish.at;
  for (size_t i = 0; i < quote.ok.delays.size; i++) {
    shopsim_Delay delay = quote.ok.delays.data[i];
    cost.dates = (cost.dates * 31 + (uint64_t)delay.was) * 31 + (uint64_t)delay.becomes.at;
  }
  shopsim_drop_Quote(&quote.ok);
  shopsim_drop_Shop(&shop);
  return cost;
}

// What an offer came to, in days, and its cost as a multiple of a plain quote's.
typedef struct {
  bool is_safe;
  int64_t priority;
  double release, finish;
  Cost quotes;
} Outcome;

static inline Outcome outcome_of_offer(const Description *description, shopsim_Terms terms) {
  Cost quote = cost_of_quote(description);
  shopsim_Shop shop = with_open_orders(description);
  clock_t start = start_counting();
  shopsim_AnswerOrProblem answer = shopsim_Shop_offer(&shop, &description->orders[description->order_count - 1], &terms);
  Cost cost = cost_since(start);
  if (answer.kind != shopsim_AnswerOrProblem_ok) exit(1);

  Outcome outcome = {
    .is_safe = answer.ok.kind == shopsim_Answer_offer,
    .quotes.seconds = cost.seconds / quote.seconds,
    .quotes.most_bytes = cost.most_bytes / quote.most_bytes,
    .quotes.allocations = cost.allocations / quote.allocations,
  };
  if (outcome.is_safe) {
    outcome.priority = answer.ok.offer.priority;
    outcome.release = (double)answer.ok.offer.release / DAY;
    outcome.finish = (double)answer.ok.offer.quote.finish.at / DAY;
  }
  shopsim_drop_Answer(&answer.ok);
  shopsim_drop_Shop(&shop);
  return outcome;
}

static inline void expect_plan(const char *test, Outcome outcome, int64_t priority, double release, double finish) {
  if (outcome.is_safe && outcome.priority == priority && outcome.release == release
      && fabs(outcome.finish - finish) <= 0.005) return;
  fprintf(stderr, "%s: the offer isn't priority %d from day %.2f to %.2f\n", test, (int)priority, release, finish);
  failures++;
}
