// A small quoting program. It keeps the customers and the prices, and asks the library when some
// brackets could ship, both in their turn and as a rush order. Then it asks for a date that breaks
// no promise, and books it with its part shipment. Usage: quote [QUANTITY]
#include <errno.h>
#include <inttypes.h>
#include <stdio.h>
#include <stdlib.h>
#include <time.h>
#include "literals.h"

enum { SAW, MILL, OLD_MILL, LATHE, OVEN };
enum { SAWING, MILLING, TURNING, HEAT_TREATING };
enum { ANN, BO, CY };
enum { BLADE, BRACKET_FIXTURE, FLANGE_FIXTURE, COLLET };
enum { STRESS_RELIEF, HARDEN };
enum { FLANGES, SHAFTS, PINS, BRACKETS };

static const char *const jobs[] = {
  [FLANGES] = "Alder Pumps' flanges",
  [SHAFTS] = "Birch Marine's shafts",
  [PINS] = "Cedar Farm's pins",
};

enum { PRICE_CENTS = 1450, RUSH_PRICE_CENTS = 1800 };

// The demo always takes place at 9:00 on Monday, 11 January 2027. A real program would use time().
enum { TODAY = 11, WORKDAYS = 20 };

// The time to keep in hand before every promise.
enum { MARGIN = 2 * HOUR };

// A local time on a day of January 2027, which may run on into later months.
static int64_t at(int day, int hour) {
  struct tm local = {.tm_year = 2027 - 1900, .tm_mday = day, .tm_hour = hour, .tm_isdst = -1};
  return mktime(&local);
}

// Fills `shifts` with one for each weekday. This is also the place to leave out holidays.
static shopsim_ShiftList weekdays(shopsim_Shift shifts[WORKDAYS], int start_hour, int end_hour) {
  for (int i = 0; i < WORKDAYS; i++) {
    int day = TODAY + i / 5 * 7 + i % 5;
    shifts[i] = (shopsim_Shift){.start = at(day, start_hour), .end = at(day, end_hour)};
  }
  return (shopsim_ShiftList){shifts, WORKDAYS, 0};
}

static _Noreturn void give_up(const shopsim_Problem *problem) {
  shopsim_Text message = shopsim_problem_message(problem);
  fprintf(stderr, "quote: %.*s\n", (int)message.size, message.data);
  shopsim_drop_Text(&message);
  exit(1);
}

static shopsim_Shop empty_shop(void) {
  shopsim_Shift days[WORKDAYS], evenings[WORKDAYS];
  shopsim_Plant plant = {
    .machines = LIST(shopsim_Machine,
      [SAW] = {.tool = SOME(BLADE)},
      [MILL] = {.tool = SOME(FLANGE_FIXTURE)},
      [OLD_MILL] = {.free_at = at(TODAY + 2, 7)},  // It's being repaired.
      [LATHE] = {.tool = SOME(COLLET)},
      [OVEN] = {.oven_capacity = SOME(300)}),
    .operators = LIST(shopsim_Operator,
      [ANN] = {.skills = NUMBERS(SAWING, TURNING, HEAT_TREATING), .shifts = weekdays(days, 7, 15)},
      [BO] = {.skills = NUMBERS(MILLING), .shifts = weekdays(days, 7, 15)},
      [CY] = {.skills = NUMBERS(SAWING, MILLING, HEAT_TREATING), .shifts = weekdays(evenings, 15, 20)}),
    .recipes = LIST(shopsim_Recipe,
      [STRESS_RELIEF] = {HEAT_TREATING, .load_seconds = 15 * MINUTE, .bake_seconds = 3 * HOUR},
      [HARDEN] = {HEAT_TREATING, .load_seconds = 20 * MINUTE, .bake_seconds = 5 * HOUR}),
  };

  shopsim_ShopOrProblem made = shopsim_Shop_new(at(TODAY, 9), &plant);
  if (made.kind == shopsim_ShopOrProblem_failed) give_up(&made.failed);
  return made.ok;
}

static void add_open_jobs(shopsim_Shop *shop) {
  shopsim_Order orders[] = {
    // 20 of these are milled, and Bo is partway through the next 30.
    {.id = FLANGES, .pieces = 120, .promised = SOME(at(TODAY + 2, 17)),
     .steps = LIST(shopsim_Step,
       {NUMBERS(MILL, OLD_MILL), CUT(MILLING, FLANGE_FIXTURE, 45 * MINUTE, 12 * MINUTE), SOME(30)},
       {NUMBERS(OVEN), BAKE(STRESS_RELIEF, .space_per_piece = 2), SOME(60)}),
     .started = LIST(shopsim_Lot, {.pieces = 20, .steps_done = 1}),
     .running = LIST(shopsim_RunningLot,
       {.pieces = 30, .step = 0, .machine = MILL, .seconds_left = 4 * HOUR, .tended_by = SOME(BO)})},

    // 30 of these are in the oven now, which needs nobody.
    {.id = SHAFTS, .pieces = 90, .promised = SOME(at(TODAY + 4, 17)),
     .steps = LIST(shopsim_Step,
       {NUMBERS(LATHE), CUT(TURNING, COLLET, 30 * MINUTE, 10 * MINUTE), SOME(30)},
       {NUMBERS(OVEN), BAKE(HARDEN, .space_per_piece = 5), SOME(30)}),
     .running = LIST(shopsim_RunningLot, {.pieces = 30, .step = 1, .machine = OVEN, .seconds_left = 2 * HOUR})},

    // The first 100 of these were promised early.
    {.id = PINS, .pieces = 400, .promised = SOME(at(TODAY + 8, 17)), .material_at = at(TODAY + 1, 10),
     .part_promise = PART(100, at(TODAY + 2, 17)),
     .steps = LIST(shopsim_Step,
       {NUMBERS(SAW), CUT(SAWING, BLADE, 10 * MINUTE, 30), SOME(200)},
       {NUMBERS(LATHE), CUT(TURNING, COLLET, 30 * MINUTE, 90), SOME(100)})},
  };

  for (size_t i = 0; i < sizeof orders / sizeof *orders; i++) {
    shopsim_NothingOrProblem added = shopsim_Shop_add_order(shop, &orders[i]);
    if (added.kind == shopsim_NothingOrProblem_failed) give_up(&added.failed);
  }
}

static void print_time(time_t time) {
  char text[40];
  strftime(text, sizeof text, "%a %d %b %H:%M", localtime(&time));
  fputs(text, stdout);
}

static void print_finish(shopsim_Finish finish) {
  if (finish.kind == shopsim_Finish_at) print_time(finish.at);
  else printf("no date (the shifts run out at step %" PRId64 ")", finish.stuck_at);
}

static void print_part_date(shopsim_IntOrNone date) {
  if (date.is_some) print_time(date.value);
  else printf("no date");
}

static void print_outcome(const shopsim_Quote *quote) {
  static const char *const verdicts[] = {
    [shopsim_Promise_not_made] = "no date was promised",
    [shopsim_Promise_kept] = "still on time",
    [shopsim_Promise_slips] = "THE PROMISE SLIPS",
    [shopsim_Promise_already_late] = "it was late already",
  };

  print_finish(quote->finish);
  puts(quote->delays.size || quote->part_delays.size ? "" : "\n  Nothing is delayed.");
  for (size_t i = 0; i < quote->delays.size; i++) {
    shopsim_Delay delay = quote->delays.data[i];
    printf("  %s: ", jobs[delay.id]);
    print_time(delay.was);
    printf(" becomes ");
    print_finish(delay.becomes);
    printf(", %s\n", verdicts[delay.promise]);
  }
  for (size_t i = 0; i < quote->part_delays.size; i++) {
    shopsim_PartDelay delay = quote->part_delays.data[i];
    printf("  %s, first shipment: ", jobs[delay.id]);
    print_time(delay.was);
    printf(" becomes ");
    print_part_date(delay.becomes);
    printf(", %s\n", verdicts[delay.promise]);
  }
  for (size_t i = 0; i < quote->undated.size; i++) {
    printf("  %s: no date even without this order\n", jobs[quote->undated.data[i]]);
  }
}

static void print_quote(const shopsim_Shop *shop, const shopsim_Order *order, const char *title, int cents) {
  shopsim_QuoteOrProblem answer = shopsim_Shop_quote(shop, order);
  if (answer.kind == shopsim_QuoteOrProblem_failed) give_up(&answer.failed);

  printf("%" PRId64 " brackets %s, at $%d.%02d each: ", order->pieces, title, cents / 100, cents % 100);
  print_outcome(&answer.ok);
  shopsim_drop_Quote(&answer.ok);
}

static void print_offer(const shopsim_Offer *offer) {
  printf("we can promise ");
  print_time(offer->promise);
  if (offer->pieces_by_wanted.is_some) printf(", and ship %" PRId64 " in time", offer->pieces_by_wanted.value);
  printf("\n  At priority %" PRId64 ", released ", offer->priority);
  print_time(offer->release);
  printf(", they're ready ");
  print_outcome(&offer->quote);
}

// The schedule lists the orders as they were added, so the one that was just booked is last.
static void print_part_shipment(const shopsim_Shop *shop, shopsim_PartPromise part) {
  shopsim_Schedule schedule = shopsim_Shop_schedule(shop);
  printf("  The first %" PRId64 " are promised for ", part.pieces);
  print_time(part.date);
  printf(", and ready ");
  print_part_date(schedule.part_dates.data[schedule.part_dates.size - 1]);
  puts("");
  shopsim_drop_Schedule(&schedule);
}

static void book(shopsim_Shop *shop, shopsim_Order order, const shopsim_Offer *offer, int64_t wanted) {
  order.priority = offer->priority;
  order.material_at = offer->release;
  order.promised = (shopsim_IntOrNone)SOME(offer->promise);

  // If none or all of the pieces are in time, there's only one shipment.
  int64_t in_time = offer->pieces_by_wanted.value;
  if (0 < in_time && in_time < order.pieces) order.part_promise = (shopsim_PartPromiseOrNone)PART(in_time, wanted);

  // A real program would ask for a fresh offer here, if other orders had made this one stale.
  shopsim_NothingOrProblem booked = shopsim_Shop_book(shop, &order, MARGIN);
  if (booked.kind == shopsim_NothingOrProblem_failed) give_up(&booked.failed);
  puts("Booked.");
  if (order.part_promise.is_some) print_part_shipment(shop, order.part_promise.value);
}

// The brackets may go in their turn or as a rush order, and be released now or on a later morning.
static void offer_and_book(shopsim_Shop *shop, const shopsim_Order *order, int64_t wanted) {
  shopsim_Terms terms = {
    .priorities = NUMBERS(0, 1),
    .releases = NUMBERS(at(TODAY + 1, 7), at(TODAY + 2, 7), at(TODAY + 3, 7), at(TODAY + 4, 7)),
    .margin = MARGIN,
    .wanted = SOME(wanted),
  };
  shopsim_AnswerOrProblem answer = shopsim_Shop_offer(shop, order, &terms);
  if (answer.kind == shopsim_AnswerOrProblem_failed) give_up(&answer.failed);

  printf("%" PRId64 " brackets wanted by ", order->pieces);
  print_time(wanted);
  printf(": ");
  if (answer.ok.kind == shopsim_Answer_offer) {
    print_offer(&answer.ok.offer);
    book(shop, *order, &answer.ok.offer, wanted);
  } else {
    printf("no plan is safe\n  In their turn, and released last: ");
    print_outcome(&answer.ok.no_safe_plan);
  }
  shopsim_drop_Answer(&answer.ok);
}

static bool parse_number(const char *text, int64_t *number) {
  char *end;
  errno = 0;
  *number = strtoll(text, &end, 10);
  return !errno && end != text && !*end;
}

int main(int argc, char **argv) {
  int64_t quantity = 200;
  if (argc > 2 || (argc == 2 && !parse_number(argv[1], &quantity))) {
    fputs("usage: quote [QUANTITY]\n", stderr);
    return 2;
  }

  shopsim_Shop shop = empty_shop();
  add_open_jobs(&shop);

  shopsim_Order brackets = {
    .id = BRACKETS,
    .pieces = quantity,
    .steps = LIST(shopsim_Step,
      {.machines = NUMBERS(SAW), .lot_size = SOME(100),
       .work = CUT(.skill = SAWING, .tool = BLADE, .tool_change_seconds = 10 * MINUTE, .seconds_per_piece = 40)},
      {.machines = NUMBERS(MILL, OLD_MILL), .lot_size = SOME(50),
       .work = CUT(.skill = MILLING, .tool = BRACKET_FIXTURE, .tool_change_seconds = HOUR, .seconds_per_piece = 5 * MINUTE)},
      {.machines = NUMBERS(OVEN), .work = BAKE(.recipe = STRESS_RELIEF, .space_per_piece = 1)}),
  };
  print_quote(&shop, &brackets, "in their turn", PRICE_CENTS);
  brackets.priority = 1;
  print_quote(&shop, &brackets, "as a rush order", RUSH_PRICE_CENTS);
  offer_and_book(&shop, &brackets, at(TODAY + 2, 17));

  shopsim_drop_Shop(&shop);
}
