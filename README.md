# shopsim

When could we ship it? This library for C runs a machine shop forward, with and without a proposed order. It gives that order's finish date, the open orders that it would delay, and the promises that would slip. Prices and customers stay in your program.

## Build it, and try the demo
```sh
stet release shopsim.stet --lib c -o out
cc -O2 -iquote out hosts/c/quote.c out/libshopsim.a -pthread -o out/quote
out/quote 200
```
```text
200 brackets in their turn, at $14.50 each: Thu 14 Jan 12:35
  Birch Marine's shafts: Tue 12 Jan 23:30 becomes Wed 13 Jan 12:20, still on time
  Cedar Farm's pins: Thu 14 Jan 09:00 becomes Thu 14 Jan 09:20, still on time
200 brackets as a rush order, at $18.00 each: Wed 13 Jan 10:15
  Alder Pumps' flanges: Tue 12 Jan 18:10 becomes Thu 14 Jan 11:40, THE PROMISE SLIPS
  Cedar Farm's pins: Thu 14 Jan 09:00 becomes Thu 14 Jan 11:10, still on time
```

## Call it
out/shopsim.h describes every field. Copy hosts/c/literals.h if you want the macros that are used here.
```c
#include <stdio.h>
#include "literals.h"

enum { MILLING = 1, FIXTURE = 1 };

int main(void) {
  int64_t now = 1799658000;  // Times are in seconds since 1970, as a time_t is.
  shopsim_Plant plant = {
    .machines = LIST(shopsim_Machine, {.free_at = now}),
    .operators = LIST(shopsim_Operator,
      {.skills = NUMBERS(MILLING), .shifts = LIST(shopsim_Shift, {now, now + 8 * HOUR})}),
  };
  shopsim_ShopOrProblem shop = shopsim_Shop_new(now, &plant);
  if (shop.kind == shopsim_ShopOrProblem_failed) return 1;

  // Add each open job here, with shopsim_Shop_add_order.

  shopsim_Order brackets = {
    .id = 1, .pieces = 200,
    .steps = LIST(shopsim_Step, {
      .machines = NUMBERS(0),
      .work = CUT(.skill = MILLING, .tool = FIXTURE, .tool_change_seconds = HOUR, .seconds_per_piece = 90),
    }),
  };
  shopsim_QuoteOrProblem quote = shopsim_Shop_quote(&shop.ok, &brackets);
  if (quote.kind == shopsim_QuoteOrProblem_ok) {
    if (quote.ok.finish.kind == shopsim_Finish_at) {
      printf("Ready in %d hours\n", (int)((quote.ok.finish.at - now) / HOUR));  // Ready in 6 hours
    }
    shopsim_drop_Quote(&quote.ok);
  }
  shopsim_drop_Shop(&shop.ok);
}
```

| Call | What it does | Free the result with |
|-|-|-|
| `shopsim_Shop_new` | Makes a shop from its machines, operators and oven recipes | `shopsim_drop_Shop` |
| `shopsim_Shop_add_order` | Adds an open job, or an order whose quote was accepted | |
| `shopsim_Shop_quote` | Tries an order in a copy of the shop | `shopsim_drop_Quote` |
| `shopsim_Shop_schedule` | Gives each order's finish, and what each machine and operator will do | `shopsim_drop_Schedule` |
| `shopsim_problem_message` | Says why a call was refused | `shopsim_drop_Text` |

- A shop is a picture of one moment, and has its own copy of your data. When the real floor has moved on, make a new one, and say where each job's pieces are in its `started` lots.
- **A `started` lot holds no machine and no operator,** so the rule against double booking doesn't cover it. With a lot on the only mill until 12:00, a one-hour job for that mill is quoted at 9:00 as ready at 10:00. So for each lot that's on a machine now:
  - Count that step in its `steps_done`, and set its `ready_at` to when it will come off. Allow for any breaks or nights in between, since the library takes that time as given.
  - Set the machine's `free_at` to the same time, and a cutter's `tool` to the one that's mounted.
  - Take the time that an operator will spend on it out of their `shifts`, and out of each one if they overlap. Someone who's on it until 12:00 gets a shift that starts at 12:00. An oven that's already loaded needs nobody.
- Give every shift as real times, as far ahead as you want to quote. Holidays, overtime and clock changes then need nothing special. An order that can't be finished in those shifts has no date, and is `stuck_at` a step.
- Several threads may quote from one shop at once, but not while one adds an order.
- A bad number is refused with a `shopsim_Problem`. A `kind` that isn't one of the header's, or running out of memory, aborts the process.

## How the shop is run
Whenever anything changes, the shop starts all the work that it can. It doesn't search for the best plan, and never holds a machine back for work that's still to come. So a smaller order, or a higher priority, sometimes gets a later date. Quote again whenever the order changes.

- **The queue.** A lot that was left at the end of a shift gets an operator first, in the order that the machines are listed. Then orders go by priority, and equals in the order that they were added. Within an order the bakes go first, and then the cuts, each in the order of the route.
- **Lots.** A step waits until `lot_size` pieces have gathered, or all that are left. A lot's pieces move on together when it ends. A lot that has begun isn't taken off its machine, even for a rush order.
- **Operators.** The first one listed who is on shift, free and qualified takes the work, and stays until it's done or the shift ends. Shifts that touch or overlap count as one.
- **Cuts.** A lot goes to the first of its step's idle machines that has its tool mounted, or else to the first idle one, after a tool change. The operator is needed throughout.
- **Bakes.** An oven waits for a lot too, but for no more than it holds. It takes as many of the waiting pieces as fit, and is topped up from the whole queue with pieces that have the same recipe and may use that oven. The operator is needed only to load it.

A quote takes about 0.1 s against 200 open orders of 8 steps each on 66 machines, and about 0.6 s and 50 MB against 1,000 (hosts/c/large.c). The cost goes by lots, and not by pieces or by how many skills there are. Each lot takes about 160 bytes for each of its steps. Far past that size, the time grows with the square of the input: 10,000 open orders take about 15 s, and 20,000 that share a recipe, or 100,000 `started` lots with different times in one order, about 35 s.

## What's proved, and what's tested
A quote can't change the shop, because the compiler lets it only read. The rest of this list is proved for every shop and order, of the schedule or the quote that a caller is given:

- **Parts.** A step takes only pieces that have been delivered there, or have come off the step before, by the time that it starts. Nothing starts before the shop's `now`.
- **Piece counts.** No step is run on more pieces than need it. By an order's date, each of its steps has been done to exactly those that need it, which are all but the `started` ones that were past it.
- **Machines.** A run is on a machine that its step lists, no earlier than its `free_at`, and never beside another run. A cutter changes its tool just when the next lot needs another one.
- **Operators.** They work only on shift, only at their skills, and at one thing at a time. A run starts with an operator who has its skill. It ends when such operators, one at a time, have put in exactly the seconds that its tool change and pieces take. An oven's run ends when they've loaded it and it has then baked for its recipe's time.
- **Ovens.** A load has one recipe, and fits in its oven.
- **Dates.** An order's date is the first second, from `now` on, when all of its pieces are finished. An order with no date is `stuck_at` the first step that the schedule leaves undone.
- **Quotes.** A quote's finish is the one in the schedule if the order is added next. Its delays are just the orders that had a date and then have a later one or none, and every promise that would slip is marked. Its `undated` are just the orders that had no date.
- **Refusals.** A refused order leaves the shop as it was.
- **Crashes and hangs.** Nothing panics, short of a bad `kind` or running out of memory. Making a shop, adding an order, quoting and scheduling always come to an end.

The proofs stop in these places:

- **The rule against double booking covers only the work that the library schedules.** A `started` lot holds no machine and no operator, and its `ready_at` is believed. Block both out yourself, as "Call it" says. That this is enough is only tested.
- **A quote is proved to be kept only if the very same order is added.** That giving it a `promised` date first changes nothing is only tested.
- **A schedule is proved to be possible, and not to be prompt.** One that left machines idle, or called every order stuck, would meet all of those rules. That work starts as soon as it can, and the choices under "How the shop is run" (who goes first, lot sizes, which machine and operator, and what tops up an oven), are only tested. Random shops are compared with a plain model that follows every piece second by second, and their schedules are audited.
- **Which data counts as bad, and the reason that's given, are only tested,** on both sides of each limit.
- **The C callers, quoting from several threads, and time and memory** are only tested or measured. hosts/c/costs.c checks that describing the same work at greater length, as with many skills, costs little more.

The claims are on the calls in shopsim.stet, and in proved.stet. Their terms are defined in src/rules.stet, src/labor.stet, src/stock.stet and beside the types, and src/proofs/ has the reasoning.
