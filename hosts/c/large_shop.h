// Describes a large, overloaded shop. It has 60 cutters, 6 ovens and 80 operators on two shifts.
#pragma once
#include <stdlib.h>
#include "literals.h"

enum { GROUPS = 20, CUTTERS = 3 * GROUPS, OVENS = 6, OPERATORS = 80, RECIPES = 8, STEPS = 8 };
enum { OVEN_SKILL = GROUPS, DAY = 24 * HOUR, WORKDAYS = 5000 };

// The last of the orders is the one to quote, and the others are open.
typedef struct {
  shopsim_Plant plant;
  shopsim_Order *orders;
  size_t order_count;
} Description;

// Zeroed memory that lasts as long as the program. The blocks are linked, so that none has leaked.
static void *lasting(size_t size) {
  static void *volatile latest;
  void **block = calloc(1, sizeof *block + size);
  if (!block) exit(1);
  *block = latest;
  latest = block;
  return block + 1;
}

#define NEW_LIST(type, size) (type##List){lasting((size) * sizeof(type)), (size), 0}
#define NEW_NUMBERS(size) (shopsim_IntList){lasting((size) * sizeof(int64_t)), (size), 0}

static int64_t below(uint64_t *seed, int64_t limit) {
  *seed = *seed * 6364136223846793005u + 1442695040888963407u;
  return (int64_t)(*seed >> 33) % limit;
}

static shopsim_Plant large_plant(uint64_t *seed) {
  static shopsim_Shift shifts[2][WORKDAYS];
  for (int turn = 0; turn < 2; turn++) {
    for (int64_t i = 0; i < WORKDAYS; i++) {
      int64_t start = (i / 5 * 7 + i % 5) * DAY + (6 + 8 * turn) * HOUR;
      shifts[turn][i] = (shopsim_Shift){start, start + 8 * HOUR};
    }
  }

  shopsim_OperatorList operators = NEW_LIST(shopsim_Operator, OPERATORS);
  for (int i = 0; i < OPERATORS; i++) {
    shopsim_IntList skills = NEW_NUMBERS(3);
    skills.data[0] = i / 2 % GROUPS;
    skills.data[1] = below(seed, GROUPS);
    skills.data[2] = i % 5 ? below(seed, GROUPS) : OVEN_SKILL;
    operators.data[i] = (shopsim_Operator){skills, {shifts[i % 2], WORKDAYS, 0}};
  }

  shopsim_MachineList machines = NEW_LIST(shopsim_Machine, CUTTERS + OVENS);
  for (int i = 0; i < OVENS; i++) machines.data[CUTTERS + i].oven_capacity = (shopsim_IntOrNone)SOME(1000);

  shopsim_RecipeList recipes = NEW_LIST(shopsim_Recipe, RECIPES);
  for (int i = 0; i < RECIPES; i++) recipes.data[i] = (shopsim_Recipe){OVEN_SKILL, 15 * MINUTE, (2 + i) * HOUR};

  return (shopsim_Plant){machines, operators, recipes};
}

static shopsim_Order random_order(uint64_t *seed, int64_t id) {
  shopsim_StepList steps = NEW_LIST(shopsim_Step, STEPS);
  for (int i = 0; i < STEPS; i++) {
    bool is_bake = i == STEPS / 2;
    int64_t group = below(seed, GROUPS), first = is_bake ? CUTTERS : 3 * group;
    shopsim_IntList machines = NEW_NUMBERS(is_bake ? OVENS : 3);
    for (size_t k = 0; k < machines.size; k++) machines.data[k] = first + (int64_t)k;

    shopsim_Step *step = &steps.data[i];
    *step = (shopsim_Step){.machines = machines, .lot_size = SOME(25)};
    if (is_bake) step->work = (shopsim_Work)BAKE(below(seed, RECIPES), 1 + below(seed, 5));
    else step->work = (shopsim_Work)CUT(group, below(seed, 30), 30 * MINUTE, 20 + below(seed, 200));
  }
  return (shopsim_Order){.id = id, .pieces = 50 + below(seed, 400), .steps = steps};
}

// The order to quote is a rush order. The same count always gives the same shop.
static Description large_shop(size_t open_orders) {
  uint64_t seed = 1;
  Description shop = {large_plant(&seed), lasting((open_orders + 1) * sizeof(shopsim_Order)), open_orders + 1};
  for (size_t id = 0; id <= open_orders; id++) shop.orders[id] = random_order(&seed, (int64_t)id);
  shop.orders[open_orders].priority = 1;
  return shop;
}

static shopsim_Shop with_open_orders(const Description *description) {
  shopsim_ShopOrProblem made = shopsim_Shop_new(0, &description->plant);
  if (made.kind != shopsim_ShopOrProblem_ok) exit(1);
  for (size_t i = 0; i + 1 < description->order_count; i++) {
    if (shopsim_Shop_add_order(&made.ok, &description->orders[i]).kind != shopsim_NothingOrProblem_ok) exit(1);
  }
  return made.ok;
}
