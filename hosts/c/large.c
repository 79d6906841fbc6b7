// Quotes an order in a large, overloaded shop, and prints how long that took. The shop has 60
// cutters, 6 ovens and 80 operators on two shifts. Usage: large OPEN_ORDERS
#include <stdio.h>
#include <stdlib.h>
#include <time.h>
#include "literals.h"

enum { GROUPS = 20, CUTTERS = 3 * GROUPS, OVENS = 6, OPERATORS = 80, RECIPES = 8, STEPS = 8 };
enum { OVEN_SKILL = GROUPS, DAY = 24 * HOUR, WORKDAYS = 5000 };

static int64_t below(int64_t limit) {
  static uint64_t state = 1;
  state = state * 6364136223846793005u + 1442695040888963407u;
  return (int64_t)(state >> 33) % limit;
}

static shopsim_Shop empty_shop(void) {
  static shopsim_Shift shifts[2][WORKDAYS];
  for (int turn = 0; turn < 2; turn++) {
    for (int64_t i = 0; i < WORKDAYS; i++) {
      int64_t start = (i / 5 * 7 + i % 5) * DAY + (6 + 8 * turn) * HOUR;
      shifts[turn][i] = (shopsim_Shift){start, start + 8 * HOUR};
    }
  }

  int64_t skills[OPERATORS][3];
  shopsim_Operator operators[OPERATORS];
  for (int i = 0; i < OPERATORS; i++) {
    skills[i][0] = i / 2 % GROUPS;
    skills[i][1] = below(GROUPS);
    skills[i][2] = i % 5 ? below(GROUPS) : OVEN_SKILL;
    operators[i] = (shopsim_Operator){{skills[i], 3, 0}, {shifts[i % 2], WORKDAYS, 0}};
  }

  shopsim_Machine machines[CUTTERS + OVENS] = {0};
  for (int i = 0; i < OVENS; i++) machines[CUTTERS + i].oven_capacity = (shopsim_IntOrNone)SOME(1000);

  shopsim_Recipe recipes[RECIPES];
  for (int i = 0; i < RECIPES; i++) recipes[i] = (shopsim_Recipe){OVEN_SKILL, 15 * MINUTE, (2 + i) * HOUR};

  shopsim_Plant plant = {{machines, CUTTERS + OVENS, 0}, {operators, OPERATORS, 0}, {recipes, RECIPES, 0}};
  shopsim_ShopOrProblem made = shopsim_Shop_new(0, &plant);
  if (made.kind != shopsim_ShopOrProblem_ok) exit(1);
  return made.ok;
}

// The order's steps last until the next call.
static shopsim_Order random_order(int64_t id) {
  static int64_t machines[STEPS][OVENS];
  static shopsim_Step steps[STEPS];
  for (int i = 0; i < STEPS; i++) {
    bool is_bake = i == STEPS / 2;
    int64_t group = below(GROUPS), first = is_bake ? CUTTERS : 3 * group;
    size_t count = is_bake ? OVENS : 3;
    for (size_t k = 0; k < count; k++) machines[i][k] = first + (int64_t)k;

    steps[i] = (shopsim_Step){.machines = {machines[i], count, 0}, .lot_size = SOME(25)};
    if (is_bake) steps[i].work = (shopsim_Work)BAKE(below(RECIPES), 1 + below(5));
    else steps[i].work = (shopsim_Work)CUT(group, below(30), 30 * MINUTE, 20 + below(200));
  }
  return (shopsim_Order){.id = id, .pieces = 50 + below(400), .steps = {steps, STEPS, 0}};
}

int main(int argc, char **argv) {
  int open_orders = argc == 2 ? atoi(argv[1]) : 0;
  if (open_orders <= 0) return 2;

  shopsim_Shop shop = empty_shop();
  for (int id = 0; id < open_orders; id++) {
    shopsim_Order order = random_order(id);
    if (shopsim_Shop_add_order(&shop, &order).kind != shopsim_NothingOrProblem_ok) return 1;
  }

  shopsim_Order rush = random_order(open_orders);
  rush.priority = 1;
  clock_t start = clock();
  shopsim_QuoteOrProblem quote = shopsim_Shop_quote(&shop, &rush);
  double seconds = (double)(clock() - start) / CLOCKS_PER_SEC;
  if (quote.kind != shopsim_QuoteOrProblem_ok || quote.ok.finish.kind != shopsim_Finish_at) return 1;
  if (quote.ok.undated.size > 0) return 1;

  printf("With %d open orders, a rush order is ready on day %d and delays %zu. That took %.2f s.\n",
         open_orders, (int)(quote.ok.finish.at / DAY), quote.ok.delays.size, seconds);
  shopsim_drop_Quote(&quote.ok);
  shopsim_drop_Shop(&shop);
}
