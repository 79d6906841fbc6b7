// Tests what only a caller in C can see: who owns which memory, and that bad data doesn't abort.
#include <pthread.h>
#include <stdio.h>
#include <stdlib.h>
#include <string.h>
#include "literals.h"

#define EXPECT(condition) \
  do { \
    if (!(condition)) { \
      fprintf(stderr, "%s:%d: failed: %s\n", __FILE__, __LINE__, #condition); \
      exit(1); \
    } \
  } while (0)

static shopsim_Step one_second_cut[] = {
  {.machines = NUMBERS(0), .work = CUT(.skill = 1, .seconds_per_piece = 1)},
};

static const shopsim_Order rush = {.id = 2, .pieces = 20, .priority = 1, .steps = {one_second_cut, 1, 0}};

// One machine with a job of 100 seconds, promised for 110. The caller's data is spoiled afterward,
// so every test also shows that the shop has its own copy.
static shopsim_Shop busy_shop(void) {
  shopsim_Plant plant = {
    .machines = LIST(shopsim_Machine, {.free_at = 0}),
    .operators = LIST(shopsim_Operator, {NUMBERS(1), LIST(shopsim_Shift, {0, 1000})}),
  };
  shopsim_Order job = {
    .id = 1, .pieces = 100, .promised = SOME(110),
    .steps = LIST(shopsim_Step, {.machines = NUMBERS(0), .work = CUT(.skill = 1, .seconds_per_piece = 1)}),
  };

  shopsim_ShopOrProblem made = shopsim_Shop_new(0, &plant);
  EXPECT(made.kind == shopsim_ShopOrProblem_ok);
  EXPECT(shopsim_Shop_add_order(&made.ok, &job).kind == shopsim_NothingOrProblem_ok);
  plant.operators.data[0].shifts.data[0].end = 0;
  job.steps.data[0].machines.data[0] = 99;
  return made.ok;
}

static bool is_at(shopsim_Finish finish, int64_t time) {
  return finish.kind == shopsim_Finish_at && finish.at == time;
}

static void expect_only_the_open_job(const shopsim_Shop *shop) {
  shopsim_Schedule schedule = shopsim_Shop_schedule(shop);
  EXPECT(schedule.finishes.size == 1 && is_at(schedule.finishes.data[0], 100));
  EXPECT(schedule.runs.data[0].size == 1 && schedule.runs.data[0].data[0].portions.data[0].pieces == 100);
  EXPECT(schedule.stints.data[0].size == 1 && schedule.stints.data[0].data[0].end == 100);
  shopsim_drop_Schedule(&schedule);
}

static void *quote_many_times(void *shop) {
  for (int i = 0; i < 1000; i++) {
    shopsim_QuoteOrProblem quote = shopsim_Shop_quote(shop, &rush);
    EXPECT(quote.kind == shopsim_QuoteOrProblem_ok && is_at(quote.ok.finish, 20));
    EXPECT(quote.ok.delays.size == 1 && quote.ok.undated.size == 0);
    shopsim_Delay delay = quote.ok.delays.data[0];
    EXPECT(delay.id == 1 && delay.was == 100 && is_at(delay.becomes, 120));
    EXPECT(delay.promise == shopsim_Promise_slips);
    shopsim_drop_Quote(&quote.ok);
  }
  return NULL;
}

static void test_several_threads_can_quote_and_the_shop_is_unchanged(void) {
  shopsim_Shop shop = busy_shop();
  pthread_t threads[4];
  for (int i = 0; i < 4; i++) EXPECT(pthread_create(&threads[i], NULL, quote_many_times, &shop) == 0);
  for (int i = 0; i < 4; i++) EXPECT(pthread_join(threads[i], NULL) == 0);
  expect_only_the_open_job(&shop);
  shopsim_drop_Shop(&shop);
}

static void test_an_accepted_order_keeps_its_quoted_date(void) {
  shopsim_Shop shop = busy_shop();
  EXPECT(shopsim_Shop_add_order(&shop, &rush).kind == shopsim_NothingOrProblem_ok);
  shopsim_Schedule schedule = shopsim_Shop_schedule(&shop);
  shopsim_drop_Shop(&shop);  // A result doesn't depend on the shop.
  EXPECT(is_at(schedule.finishes.data[0], 120) && is_at(schedule.finishes.data[1], 20));
  shopsim_drop_Schedule(&schedule);
}

static void test_bad_data_is_refused_with_a_reason(void) {
  shopsim_ShopOrProblem made = shopsim_Shop_new(INT64_MIN, &(shopsim_Plant){0});
  EXPECT(made.kind == shopsim_ShopOrProblem_failed && made.failed.kind == shopsim_Problem_bad_now);

  shopsim_Shop shop = busy_shop();
  shopsim_QuoteOrProblem quote = shopsim_Shop_quote(&shop, &(shopsim_Order){0});
  EXPECT(quote.kind == shopsim_QuoteOrProblem_failed && quote.failed.kind == shopsim_Problem_no_pieces);

  shopsim_Order huge = rush;
  huge.pieces = INT64_MAX;
  shopsim_NothingOrProblem added = shopsim_Shop_add_order(&shop, &huge);
  EXPECT(added.kind == shopsim_NothingOrProblem_failed);

  const char *expected = "step 0 has a number that's out of range";
  shopsim_Text message = shopsim_problem_message(&added.failed);
  EXPECT(message.size == strlen(expected) && memcmp(message.data, expected, message.size) == 0);
  shopsim_drop_Text(&message);

  expect_only_the_open_job(&shop);
  shopsim_drop_Shop(&shop);
}

static void test_a_running_lot_holds_its_machine_and_a_second_is_refused(void) {
  shopsim_Shop shop = busy_shop();
  shopsim_Order begun = {
    .id = 3, .pieces = 10, .steps = {one_second_cut, 1, 0},
    .running = LIST(shopsim_RunningLot, {.pieces = 10, .machine = 0, .seconds_left = 50, .tended_by = SOME(0)}),
  };
  EXPECT(shopsim_Shop_add_order(&shop, &begun).kind == shopsim_NothingOrProblem_ok);
  begun.running.data[0].seconds_left = 1;

  shopsim_QuoteOrProblem quote = shopsim_Shop_quote(&shop, &rush);
  EXPECT(quote.kind == shopsim_QuoteOrProblem_ok && is_at(quote.ok.finish, 70));
  shopsim_drop_Quote(&quote.ok);

  begun.id = 4;
  quote = shopsim_Shop_quote(&shop, &begun);
  EXPECT(quote.kind == shopsim_QuoteOrProblem_failed && quote.failed.kind == shopsim_Problem_bad_running_lot);
  EXPECT(quote.failed.bad_running_lot.lot == 0 && quote.failed.bad_running_lot.fault == shopsim_Fault_cutter_taken);

  const char *expected = "running lot 0 is on a cutter that already has a lot";
  shopsim_Text message = shopsim_problem_message(&quote.failed);
  EXPECT(message.size == strlen(expected) && memcmp(message.data, expected, message.size) == 0);
  shopsim_drop_Text(&message);
  shopsim_drop_Shop(&shop);
}

// Going first would break the open job's promise, so the rush order has to wait until that's begun.
static void *ask_many_times(void *shop) {
  shopsim_Terms terms = {.priorities = NUMBERS(1), .releases = NUMBERS(5), .margin = 3, .wanted = SOME(50)};
  for (int i = 0; i < 1000; i++) {
    shopsim_AnswerOrProblem answer = shopsim_Shop_offer(shop, &rush, &terms);
    EXPECT(answer.kind == shopsim_AnswerOrProblem_ok && answer.ok.kind == shopsim_Answer_offer);
    shopsim_Offer offer = answer.ok.offer;
    EXPECT(offer.priority == 1 && offer.release == 5 && offer.promise == 123 && is_at(offer.quote.finish, 120));
    EXPECT(offer.pieces_by_wanted.is_some && offer.pieces_by_wanted.value == 0);
    shopsim_drop_Answer(&answer.ok);
  }
  return NULL;
}

static void test_several_threads_can_ask_for_offers_while_others_quote(void) {
  shopsim_Shop shop = busy_shop();
  pthread_t threads[4];
  for (int i = 0; i < 4; i++) {
    EXPECT(pthread_create(&threads[i], NULL, i % 2 ? quote_many_times : ask_many_times, &shop) == 0);
  }
  for (int i = 0; i < 4; i++) EXPECT(pthread_join(threads[i], NULL) == 0);
  expect_only_the_open_job(&shop);
  shopsim_drop_Shop(&shop);
}

static void test_no_safe_plan_is_an_answer_and_bad_terms_are_refused(void) {
  shopsim_Shop shop = busy_shop();
  shopsim_AnswerOrProblem answer = shopsim_Shop_offer(&shop, &rush, &(shopsim_Terms){0});
  EXPECT(answer.kind == shopsim_AnswerOrProblem_failed && answer.failed.kind == shopsim_Problem_no_priorities);

  answer = shopsim_Shop_offer(&shop, &rush, &(shopsim_Terms){.priorities = NUMBERS(1), .margin = INT64_MIN});
  EXPECT(answer.kind == shopsim_AnswerOrProblem_failed && answer.failed.kind == shopsim_Problem_bad_margin);

  answer = shopsim_Shop_offer(&shop, &rush, &(shopsim_Terms){.priorities = NUMBERS(1)});
  shopsim_drop_Shop(&shop);
  EXPECT(answer.kind == shopsim_AnswerOrProblem_ok && answer.ok.kind == shopsim_Answer_no_safe_plan);
  EXPECT(answer.ok.no_safe_plan.delays.size == 1 && answer.ok.no_safe_plan.delays.data[0].id == 1);
  shopsim_drop_Answer(&answer.ok);
}

static void test_a_booking_names_the_order_that_it_would_harm(void) {
  shopsim_Shop shop = busy_shop();
  shopsim_Order order = rush;
  order.promised = (shopsim_IntOrNone)SOME(120);
  shopsim_NothingOrProblem booked = shopsim_Shop_book(&shop, &order, 0);
  EXPECT(booked.kind == shopsim_NothingOrProblem_failed && booked.failed.kind == shopsim_Problem_harms_order);
  EXPECT(booked.failed.harms_order == 1);
  expect_only_the_open_job(&shop);

  order.material_at = 5;
  EXPECT(shopsim_Shop_book(&shop, &order, 0).kind == shopsim_NothingOrProblem_ok);
  shopsim_Schedule schedule = shopsim_Shop_schedule(&shop);
  EXPECT(is_at(schedule.finishes.data[0], 100) && is_at(schedule.finishes.data[1], 120));
  shopsim_drop_Schedule(&schedule);
  shopsim_drop_Shop(&shop);
}

static void test_an_undated_promise_and_a_missed_part_have_their_own_reasons(void) {
  shopsim_Shop shop = busy_shop();
  shopsim_Order order = rush;
  order.promised = (shopsim_IntOrNone)SOME(120);
  order.part_promise = (shopsim_PartPromiseOrNone)PART(5, 19);
  shopsim_NothingOrProblem booked = shopsim_Shop_book(&shop, &order, 0);
  EXPECT(booked.kind == shopsim_NothingOrProblem_failed && booked.failed.kind == shopsim_Problem_misses_part_promise);

  shopsim_Order too_long = {.id = 7, .pieces = 5000, .promised = SOME(9000), .steps = {one_second_cut, 1, 0}};
  EXPECT(shopsim_Shop_add_order(&shop, &too_long).kind == shopsim_NothingOrProblem_ok);
  shopsim_AnswerOrProblem answer = shopsim_Shop_offer(&shop, &order, &(shopsim_Terms){.priorities = NUMBERS(1)});
  EXPECT(answer.kind == shopsim_AnswerOrProblem_failed && answer.failed.kind == shopsim_Problem_undated_promise);
  EXPECT(answer.failed.undated_promise == 7);
  shopsim_drop_Shop(&shop);
}

static void test_a_part_promise_gets_a_date_and_a_bad_one_is_refused(void) {
  shopsim_Shop shop = busy_shop();
  shopsim_Order order = rush;
  order.part_promise = (shopsim_PartPromiseOrNone)PART(INT64_MAX, 20);
  shopsim_NothingOrProblem added = shopsim_Shop_add_order(&shop, &order);
  EXPECT(added.kind == shopsim_NothingOrProblem_failed && added.failed.kind == shopsim_Problem_bad_part_pieces);
  expect_only_the_open_job(&shop);

  order.part_promise.value.pieces = 5;
  EXPECT(shopsim_Shop_add_order(&shop, &order).kind == shopsim_NothingOrProblem_ok);
  shopsim_Schedule schedule = shopsim_Shop_schedule(&shop);
  EXPECT(schedule.part_dates.size == 2 && !schedule.part_dates.data[0].is_some);
  EXPECT(schedule.part_dates.data[1].is_some && schedule.part_dates.data[1].value == 20);
  shopsim_drop_Schedule(&schedule);

  order.id = 3;
  order.priority = 2;
  shopsim_QuoteOrProblem quote = shopsim_Shop_quote(&shop, &order);
  shopsim_drop_Shop(&shop);
  EXPECT(quote.kind == shopsim_QuoteOrProblem_ok && quote.ok.part_date.is_some && quote.ok.part_date.value == 20);
  EXPECT(quote.ok.part_delays.size == 1);
  shopsim_PartDelay delay = quote.ok.part_delays.data[0];
  EXPECT(delay.id == 2 && delay.was == 20 && delay.becomes.value == 40 && delay.promise == shopsim_Promise_slips);
  shopsim_drop_Quote(&quote.ok);
}

int main(void) {
  test_several_threads_can_quote_and_the_shop_is_unchanged();
  test_an_accepted_order_keeps_its_quoted_date();
  test_bad_data_is_refused_with_a_reason();
  test_a_running_lot_holds_its_machine_and_a_second_is_refused();
  test_several_threads_can_ask_for_offers_while_others_quote();
  test_no_safe_plan_is_an_answer_and_bad_terms_are_refused();
  test_a_booking_names_the_order_that_it_would_harm();
  test_an_undated_promise_and_a_missed_part_have_their_own_reasons();
  test_a_part_promise_gets_a_date_and_a_bad_one_is_refused();
  puts("The C tests passed.");
}
