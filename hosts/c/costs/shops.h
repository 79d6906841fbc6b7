// Variations on the large shop, and terms to ask it for an offer on.
#pragma once
#include <string.h>
#include "../large_shop.h"

// Returns how many lots there are, counting each once for each of its steps.
static inline double set_lot_size(Description *shop, int64_t lot_size) {
  int64_t lots = 0;
  for (size_t i = 0; i < shop->order_count; i++) {
    shopsim_Order *order = &shop->orders[i];
    for (size_t k = 0; k < order->steps.size; k++) {
      order->steps.data[k].lot_size = (shopsim_IntOrNone)SOME(lot_size);
      lots += (order->pieces + lot_size - 1) / lot_size;
    }
  }
  return (double)lots;
}

// Operators are signed off for each step of each part. The same people can still do each one.
static inline void with_a_skill_for_each_cut(Description *shop) {
  int64_t cuts = (int64_t)shop->order_count * STEPS;
  for (size_t i = 0; i < shop->plant.operators.size; i++) {
    shopsim_IntList *skills = &shop->plant.operators.data[i].skills;
    shopsim_IntList all = NEW_NUMBERS(skills->size * (size_t)(cuts + 1));
    all.size = 0;
    for (size_t k = 0; k < skills->size; k++) {
      all.data[all.size++] = skills->data[k];
      for (int64_t n = 0; n < cuts; n++) {
        shopsim_Work work = shop->orders[n / STEPS].steps.data[n % STEPS].work;
        if (work.kind == shopsim_Work_cut && work.cut.skill == skills->data[k]) all.data[all.size++] = -1 - n;
      }
    }
    *skills = all;
  }

  for (int64_t n = 0; n < cuts; n++) {
    shopsim_Work *work = &shop->orders[n / STEPS].steps.data[n % STEPS].work;
    if (work->kind == shopsim_Work_cut) work->cut.skill = -1 - n;
  }
}

// Every operator also has many skills that no step needs, listed ahead of the useful ones.
static inline void with_unneeded_skills(Description *shop) {
  enum { UNNEEDED = 2000 };
  for (size_t i = 0; i < shop->plant.operators.size; i++) {
    shopsim_IntList *skills = &shop->plant.operators.data[i].skills, all = NEW_NUMBERS(UNNEEDED + skills->size);
    for (int k = 0; k < UNNEEDED; k++) all.data[k] = 1000 + k;
    memcpy(all.data + UNNEEDED, skills->data, skills->size * sizeof *skills->data);
    *skills = all;
  }
}

// Every cut also lists some cutters that are out of service until after the last shift.
static inline void with_broken_cutters(Description *shop) {
  enum { BROKEN = 20 };
  shopsim_MachineList own = shop->plant.machines, all = NEW_LIST(shopsim_Machine, own.size + BROKEN);
  memcpy(all.data, own.data, own.size * sizeof *own.data);
  for (size_t i = own.size; i < all.size; i++) all.data[i].free_at = 2 * (int64_t)WORKDAYS * DAY;
  shop->plant.machines = all;

  for (size_t n = 0; n < shop->order_count * STEPS; n++) {
    shopsim_Step *step = &shop->orders[n / STEPS].steps.data[n % STEPS];
    if (step->work.kind != shopsim_Work_cut) continue;
    shopsim_IntList listed = NEW_NUMBERS(BROKEN + step->machines.size);
    for (size_t k = 0; k < BROKEN; k++) listed.data[k] = (int64_t)(own.size + k);
    memcpy(listed.data + BROKEN, step->machines.data, step->machines.size * sizeof *listed.data);
    step->machines = listed;
  }
}

// The queue is in the same order, but no two orders have the same priority.
static inline void with_a_priority_for_each_order(Description *shop) {
  for (size_t i = 0; i + 1 < shop->order_count; i++) shop->orders[i].priority = -(int64_t)i;
}

// The plant also has many recipes that no step uses.
static inline void with_unused_recipes(Description *shop) {
  shopsim_RecipeList own = shop->plant.recipes, all = NEW_LIST(shopsim_Recipe, 10000);
  for (size_t i = 0; i < all.size; i++) all.data[i] = own.data[i % own.size];
  shop->plant.recipes = all;
}

// Every cutter has a lot, and each order whose recipe has an oven has a piece in it.
static inline void with_every_machine_running(Description *shop) {
  bool is_taken[CUTTERS] = {0};
  for (size_t i = 0; i + 1 < shop->order_count; i++) {
    shopsim_Order *order = &shop->orders[i];
    shopsim_RunningLotList lots = NEW_LIST(shopsim_RunningLot, 2);
    lots.size = 0;

    int64_t cutter = order->steps.data[0].machines.data[i % 3];
    if (!is_taken[cutter]) lots.data[lots.size++] = (shopsim_RunningLot){.pieces = 25, .machine = cutter, .seconds_left = HOUR};
    is_taken[cutter] = true;

    int64_t recipe = order->steps.data[STEPS / 2].work.bake.recipe;
    if (recipe < OVENS) {
      lots.data[lots.size++] =
        (shopsim_RunningLot){.pieces = 1, .step = STEPS / 2, .machine = CUTTERS + recipe, .seconds_left = HOUR};
    }
    order->running = lots;
  }
}

// Promises each open order for some time after its date in the schedule.
static inline void with_promises(Description *description, int64_t slack) {
  shopsim_Shop shop = with_open_orders(description);
  shopsim_Schedule schedule = shopsim_Shop_schedule(&shop);
  for (size_t i = 0; i < schedule.finishes.size; i++) {
    description->orders[i].promised = (shopsim_IntOrNone)SOME(schedule.finishes.data[i].at + slack);
  }
  shopsim_drop_Schedule(&schedule);
  shopsim_drop_Shop(&shop);
}

// A shop of 30 orders whose new one has none, half or all of its pieces started.
static inline Description with_some_started(int halves_started) {
  Description shop = large_shop(30);
  shopsim_Order *order = &shop.orders[30];
  order->started = NEW_LIST(shopsim_Lot, 1);
  order->started.data[0].pieces = order->pieces * halves_started / 2;
  return shop;
}

// A margin of an hour, and a release at 6:00 on each workday for a year.
static inline shopsim_Terms for_a_year(shopsim_IntList priorities) {
  shopsim_Terms terms = {.priorities = priorities, .releases = NEW_NUMBERS(260), .margin = HOUR};
  for (int64_t i = 0; i < 260; i++) terms.releases.data[i] = (i / 5 * 7 + i % 5) * DAY + 6 * HOUR;
  return terms;
}

static const shopsim_IntList priority_lists[] = {NUMBERS(1), NUMBERS(1, 2, 3), NUMBERS(0, 1), NUMBERS(-1, 0, 5)};
enum { PRIORITY_LISTS = sizeof priority_lists / sizeof *priority_lists };
