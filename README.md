# shopsim

When could we ship it? This library for C runs a machine shop forward, with and without a proposed order. It gives that order's finish date, the open orders that it would delay, and the promises that would slip. It can also offer the earliest date that breaks no promise, and book it, with an earlier promise for part of the order. Prices and customers stay in your program.

## Build it, and try the demo
```sh
stet release shopsim.stet --lib c -o out
cc -O2 -iquote out hosts/c/quote.c out/libshopsim.a -pthread -o out/quote
out/quote 200
```
```text
200 brackets in their turn, at $14.50 each: Thu 14 Jan 12:35
  Birch Marine's shafts: Tue 12 Jan 23:30 becomes Wed 13 Jan 12:20, still on time
  Cedar Farm's pins: Thu 14 Jan 09:00 becomes Thu 14 Jan 09:20, still on time
  Cedar Farm's pins, first shipment: Wed 13 Jan 09:30 becomes Wed 13 Jan 09:50, still on time
200 brackets as a rush order, at $18.00 each: Wed 13 Jan 10:15
  Alder Pumps' flanges: Tue 12 Jan 18:10 becomes Thu 14 Jan 11:40, THE PROMISE SLIPS
  Cedar Farm's pins: Thu 14 Jan 09:00 becomes Thu 14 Jan 11:10, still on time
  Cedar Farm's pins, first shipment: Wed 13 Jan 09:30 becomes Wed 13 Jan 11:25, still on time
200 brackets wanted by Wed 13 Jan 17:00: we can promise Thu 14 Jan 00:23, and ship 50 in time
  At priority 1, released Tue 12 Jan 07:00, they're ready Wed 13 Jan 22:23
  Alder Pumps' flanges: Tue 12 Jan 18:10 becomes Wed 13 Jan 10:15, still on time
  Birch Marine's shafts: Tue 12 Jan 23:30 becomes Wed 13 Jan 16:45, still on time
  Cedar Farm's pins: Thu 14 Jan 09:00 becomes Thu 14 Jan 11:15, still on time
  Cedar Farm's pins, first shipment: Wed 13 Jan 09:30 becomes Wed 13 Jan 11:25, still on time
Booked.
  The first 50 are promised for Wed 13 Jan 17:00, and ready Wed 13 Jan 10:15
```

## Call it
out/shopsim.h describes every field. Copy hosts/c/literals.h if you want the macros that are used here.
```c
#include <stdio.h>
#include "literals.h"

enum { MILLING = 1, FIXTURE = 1 };

int main(void) {
  int64_t now = 1799658000;  // Times are in seconds since 1970, as a time_t is.
  shopsim_Plant plant = {
    .machines = LIST(shopsim_Machine, {.free_at = now}),
    .operators = LIST(shopsim_Operator,
      {.skills = NUMBERS(MILLING), .shifts = LIST(shopsim_Shift, {now, now + 8 * HOUR})}),
  };
  shopsim_ShopOrProblem shop = shopsim_Shop_new(now, &plant);
  if (shop.kind == shopsim_ShopOrProblem_failed) return 1;

  // Add each open job here, with shopsim_Shop_add_order.

  shopsim_Order brackets = {
    .id = 1, .pieces = 200,
    .steps = LIST(shopsim_Step, {
      .machines = NUMBERS(0),
      .work = CUT(.skill = MILLING, .tool = FIXTURE, .tool_change_seconds = HOUR, .seconds_per_piece = 90),
    }),
  };
  shopsim_QuoteOrProblem quote = shopsim_Shop_quote(&shop.ok, &brackets);
  if (quote.kind == shopsim_QuoteOrProblem_ok) {
    if (quote.ok.finish.kind == shopsim_Finish_at) {
      printf("Ready in %d hours\n", (int)((quote.ok.finish.at - now) / HOUR));  // Ready in 6 hours
    }
    shopsim_drop_Quote(&quote.ok);
  }
  shopsim_drop_Shop(&shop.ok);
}
```

| Call | What it does | Free the result with |
|-|-|-|
| `shopsim_Shop_new` | Makes a shop from its machines, operators and oven recipes | `shopsim_drop_Shop` |
| `shopsim_Shop_add_order` | Adds an open job, or an order whose quote was accepted | |
| `shopsim_Shop_quote` | Tries an order in a copy of the shop | `shopsim_drop_Quote` |
| `shopsim_Shop_offer` | Finds a priority, a release and a date that break no promise | `shopsim_drop_Answer` |
| `shopsim_Shop_book` | Adds an order only if it keeps its promises and harms no other | |
| `shopsim_Shop_schedule` | Gives each order's finish and part date, and what each machine and operator will do | `shopsim_drop_Schedule` |
| `shopsim_problem_message` | Says why a call was refused | `shopsim_drop_Text` |

- A shop is a picture of one moment, and has its own copy of your data. When the real floor has moved on, make a new one, and say where each job's pieces are. Those that are on a machine go in its `running` lots (below). Those that are waiting, cooling or away go in its `started` lots, which hold no machine and no operator.
- Give every shift as real times, as far ahead as you want to quote. Holidays, overtime and clock changes then need nothing special. An order that can't be finished in those shifts has no date, and is `stuck_at` a step.
- Several threads may ask one shop for quotes and offers at once, but not while one adds or books an order.
- A bad number is refused with a `shopsim_Problem`. A `kind` that isn't one of the header's, or running out of memory, aborts the process.

### Offering a date, and booking it
```c
shopsim_Terms terms = {
  .priorities = NUMBERS(0, 1),                            // In place of the order's own.
  .releases = NUMBERS(now + 23 * HOUR, now + 47 * HOUR),  // When its material may go to the floor.
  .margin = HOUR,                                         // To keep in hand before every promise.
  .wanted = SOME(now + 8 * HOUR),                         // Optional.
};
shopsim_AnswerOrProblem answer = shopsim_Shop_offer(&shop.ok, &brackets, &terms);
if (answer.kind == shopsim_AnswerOrProblem_ok) {
  if (answer.ok.kind == shopsim_Answer_offer) {
    brackets.priority = answer.ok.offer.priority;
    brackets.material_at = answer.ok.offer.release;
    brackets.promised = (shopsim_IntOrNone)SOME(answer.ok.offer.promise);
    shopsim_NothingOrProblem booked = shopsim_Shop_book(&shop.ok, &brackets, terms.margin);
    puts(booked.kind == shopsim_NothingOrProblem_ok ? "Booked" : "Ask for a fresh offer");
  }
  shopsim_drop_Answer(&answer.ok);
}
```
A **plan** is one of the priorities with one release. The first release is always now, or when the material arrives if that's later, and earlier times count as that one. A release becomes the order's `material_at`, so it holds back only pieces that haven't started. Order and repeats in the lists don't matter.

A plan **harms** an open order if it delays it, and that order then has no date, or finishes later than its promise less the margin. So a late order may not be made later, and one that had no date anyway, and was promised nothing, blocks nothing. It also harms an order if it does the same to its promised part (below). A plan is **safe** if it harms none, and the new order gets a date that, with the margin, is before the year 10000. If the new order has a part promise already, the plan has to keep that too, with the margin.

| If | The answer | The date to promise |
|-|-|-|
| Some safe plans finish by the wanted date less the margin | The one of them with the lowest priority, then the earliest finish, then the earliest release | The wanted one |
| Only others are safe, or no date is wanted | The one with the earliest finish, then the lowest priority, then the earliest release | Its finish plus the margin |
| No plan is safe | `no_safe_plan`, with the quote for the lowest priority at the last release, to show what's in the way | None |

- **Only the plans that you give are tried.** Another priority, or a release between two of yours, may give an earlier date, or be safe when none of yours is.
- **A promise that can't be checked stops offers and bookings.** While an open order has a promise but no date, or a part promise but no part date, both are refused as `undated_promise`, with the id of the earliest added. Give the shifts or skills that it needs, or take its promise off. Quoting, adding and scheduling still work.
- **An offer** has its plan's ordinary quote. With a wanted date, `pieces_by_wanted` says how many pieces that plan has finished by then, less the margin, for a part shipment. Pieces that were done already count as finished now, so it's 0 if that time is before now.
- **An offer holds nothing,** and goes stale as other orders come in, so book it with `shopsim_Shop_book` and the same margin. That's refused for the first of these that applies: bad data, `no_promise`, `undated_promise`, `misses_promise` if it isn't finished by its promise less the margin, `misses_part_promise` if its part isn't finished by the part promise less the margin, and `harms_order`, with the id of the earliest added order that's harmed. `shopsim_Shop_add_order` looks at no promises.
- **The floor has to follow the plan.** Hold the material until its release, and give the order that `material_at` and priority whenever you make the shop again.

### What an offer costs
A booking costs about one quote, and so does an offer with one plan. Most other plans cost much less than the half of a quote that a whole run does:

- **A plan is skipped** if its release or its priority can't beat the best so far, or if it would repeat an earlier plan: its priority takes the same place among the open orders, or that plan's material wasn't used before this release.
- **A plan is cut short** as soon as it harms an order, misses its part promise, or is too late to win.
- **After the first five releases,** a plan is run only from its release on, in a copy of a run that the releases share. One that would win is then run again from the start.

So the cost goes by how many days each plan has to be run before it's seen to lose. These are for 1,000 open orders, where a quote takes about 0.6 s, with three priorities and a release on each of 260 workdays:

| The offer | Quotes' time |
|-|-|
| The lowest priority is a rush that harms nobody, whether a date is wanted or not, however far off | 1 |
| The lowest priority goes behind the open orders, and no date is wanted | 2 |
| The same, with a wanted date, since that priority then has to be tried up to it | 2 to 15 |
| A busy shop, with each open order promised one to three days after its date | 6 to 14 |
| The same, with six priorities that each take another place in the queue | 25 |
| No plan is safe, because a part is promised too soon | 2 |
| No plan is safe, because each harms an order within days (100 releases) | 5 |
| No plan is safe, because the new order never gets a date | 50 |

The last is the worst kind, since nothing shows until the end of a run. It's the same if an open order is left with no date, or is harmed only months later. Each release then costs up to half a quote for each place in the queue, so quote first if you suspect that skills or shifts are missing. A long list also keeps a shared run for each place, which takes most of a quote's memory. At most eight are kept, and plans for any other place are run from the start.

### Promising part of an order
```c
// Before booking an offer: the pieces that are in time go early, and the rest by `promised`.
int64_t in_time = answer.ok.offer.pieces_by_wanted.value;
if (terms.wanted.is_some && 0 < in_time && in_time < brackets.pieces) {
  brackets.part_promise = (shopsim_PartPromiseOrNone)PART(.pieces = in_time, .date = terms.wanted.value);
}
```
An order may have one `part_promise`: a number of pieces, and the date that they were promised for. Its **part date** is the first second, from now on, when at least that many of its pieces have finished the whole route. Pieces that are done already count as finished now.

- **The schedule's `part_dates`** has one for each order, and **a quote's `part_date`** is the new order's. It's none if there's no part promise, or if that many pieces are never finished in the given shifts. An order with no date may still have a part date.
- **It moves no work.** It doesn't change who goes first or how lots are made, so a part of 60 in lots of 50 waits for the second lot. With no `lot_size`, it may wait for the whole order.
- **Booking** needs the part to be finished by its promise less the margin, and still needs a `promised` date for the whole order. `shopsim_Shop_add_order` takes it either way.
- **Later orders have to respect it.** A quote's `part_delays` lists the open orders whose part would be later, and says which of those promises would slip. Read it as well as `delays`, since a part can slip while its order's date stays put. Offers and bookings treat harm to a part as harm to its order.
- **An offer keeps a part promise that the order already has,** so clear it first if you're asking what to promise afresh.
- **When the part has shipped,** leave the part promise out of the next shop that you make. If you took those pieces off the order and kept it, it would be about the next ones.

A part of fewer than one piece, or more than the order has, is refused as `bad_part_pieces`, and a date that's out of range as `bad_date`. Giving every open order a part promise adds little to the cost: less than 1% more instructions, measured with 200 orders.

### Lots that are on a machine now
```c
// Operator 1 is at machine 0, with 3 hours to go on the first step of 40 pieces.
.running = LIST(shopsim_RunningLot,
  {.pieces = 40, .step = 0, .machine = 0, .seconds_left = 3 * HOUR, .tended_by = SOME(1)}),
```
Give the work that's left, not counting breaks, and leave the machine's `free_at` and everyone's shifts as they are. The pieces count toward the order's quantity, and move on together when the work ends. Nothing else goes on that machine until then, whatever its priority.

- **On a cutter,** all of the time left needs an operator, and it may be more than the step's own times would give. The step's tool counts as mounted, whatever the plant says.
- **In an oven,** the last seconds, up to the recipe's baking time, need nobody, and any before those are loading. Lots that name the same oven are one load, also across orders, and nothing is added to it. They have to fit, and have the same recipe, time left and `tended_by`.
- **`tended_by`** is optional, and names an operator who's on shift and has the skill. They stay until the labor is done or their shift ends. After that, or if nobody is named, the lot waits for an operator, and gets one before any new work does. Name nobody for an oven that's already loaded.
- **The schedule** shows each as its machine's first run, from the shop's `now`, with no tool change, and with stints for the labor that's left.

An order with a lot that couldn't be there is refused as `bad_running_lot`, which gives the lot's position and a `shopsim_Fault`. NOTES.md lists the reasons.

### Two things to watch for
- **A lot can be stranded.** One that has begun stays on its machine even if nobody can go on with it. If the only operator with its skill has left, every order that needs that machine waits until they're back, or has no date.
- **A promise can slip just because the shifts ran out.** An order that a quote pushes past the last shift has no date, so its promise is said to slip, even if that's weeks later. Give shifts up to the latest promise, and far enough to finish every open order.

## How the shop is run
Whenever anything changes, the shop starts all the work that it can. It doesn't search for the best plan, and never holds a machine back for work that's still to come. So a smaller order, or a higher priority, sometimes gets a later date. Quote again whenever the order changes.

- **The queue.** A lot that's on a machine with nobody at it, as one that was left at the end of a shift is, gets an operator first, in the order that the machines are listed. Then orders go by priority, and equals in the order that they were added. Within an order the bakes go first, and then the cuts, each in the order of the route.
- **Lots.** A step waits until `lot_size` pieces have gathered, or all that are left. A lot's pieces move on together when it ends. A lot that has begun isn't taken off its machine, even for a rush order.
- **Operators.** The first one listed who is on shift, free and qualified takes the work, and stays until it's done or the shift ends. Shifts that touch or overlap count as one.
- **Cuts.** A lot goes to the first of its step's idle machines that has its tool mounted, or else to the first idle one, after a tool change. The operator is needed throughout.
- **Bakes.** An oven waits for a lot too, but for no more than it holds. It takes as many of the waiting pieces as fit, and is topped up from the whole queue with pieces that have the same recipe and may use that oven. The operator is needed only to load it.

A quote takes about 0.1 s against 200 open orders of 8 steps each on 66 machines, and about 0.6 s and 50 MB against 1,000 (hosts/c/large.c). The cost goes by lots, and not by pieces or by how many skills there are. Each lot takes about 160 bytes for each of its steps. Far past that size, the time grows with the square of the input: 10,000 open orders take about 15 s, and 20,000 that share a recipe, or 100,000 `started` lots with different times in one order, about 35 s. Adding an order with 10,000 `running` lots in one oven takes 0.2 s, and one with 100,000 about 30 s.

## What's proved, and what's tested
A quote or an offer can't change the shop, because the compiler lets it only read. These rules are proved for every shop and order. A **run** is one lot on a cutter, or one oven load.

- **Pieces come first.** A step takes only pieces that have reached it. Nothing starts before the shop's `now`.
- **Piece counts.** No step is run on more pieces than need it. By an order's date, each step has been done to every piece that wasn't past it already.
- **Machines.** A machine has one run at a time, only for steps that list it, and none before its `free_at`. A cutter changes its tool just when a new lot needs another one.
- **Operators.** They work only on shift, only at their skills, and at one thing at a time. A new run starts only with an operator who has its skill.
- **How long work takes.** A new cut ends when qualified operators, one at a time, have put in exactly the time for its tool change and pieces. A new oven load ends when they've loaded it and it has baked for its recipe's time.
- **Ovens.** A load has one recipe, and fits in its oven.
- **Running lots.** The lots that are on a machine now are its first run, with nothing added and no tool change. It ends when it has had exactly the work that was left. An operator who's named stays until the labor is done or their shift ends.
- **Dates.** An order's date is the first second, from `now` on, when all of its pieces are finished. An order with no date is `stuck_at` the first step that the schedule leaves undone.
- **Part dates.** A part date is the first second, from `now` on, when at least the promised number of pieces are finished. It's never after the order's own date. An order with a part promise lacks one only if the schedule never finishes that many.
- **Quotes.** If the order is added next, it gets the quoted finish and part date. The quote lists exactly the orders and promised parts that would be later or lose their date, and marks which of their promises would slip. Its `undated` are exactly the orders that had no date anyway.
- **Offers.** With good data, an offer is refused just if a promised order or part has no date, and the earliest added is named. An offer is one of the plans that you gave, and is safe, and its quote, date to promise and count of pieces are that plan's. With no offer, the quote is for the lowest priority at the last release.
- **The best plan.** Leaving out two shortcuts (below), there's an offer if any plan is safe, and none that's safe ranks ahead of it. That covers the plans that can't beat the best so far, and those that are run from the start and cut short.
- **Booking.** With good data, an order is booked just if it has a promise, keeps that and any part promise with the margin in hand, and harms no open order, and every promised order and part has a date. A refusal gives the first reason that applies, and if it names an order, the earliest added.
- **Earlier promises.** After a booking, every promised order and part has a date, and so does any other order that had one. If it was on time it still is, and if it was late it's no later.
- **Refusals.** A refused order or booking leaves the shop as it was.
- **Crashes and hangs.** Nothing panics, short of a bad `kind` or running out of memory. Making a shop, adding an order, quoting, offering, booking and scheduling always come to an end.

The proofs stop in these places:

- **An order with no date and no promise isn't protected.** If it can't be finished in the shifts that you gave, a quote can't tell whether it would be delayed, and a booking may push it back.
- **A schedule is proved to be possible, but not to be prompt.** One that left machines idle, or called every order stuck, would meet all of those rules. That work starts as soon as it can, and the choices under "How the shop is run", are only tested. Random shops are compared with a plain model that follows every piece second by second.
- **That recording a promise or a part promise moves no work is only tested,** on random shops. Two things depend on it: that an order keeps its quoted dates if you give it a promise before adding it, and that an offer can be booked straight away and then goes as quoted. Booking its `pieces_by_wanted` as a part promise is only tested too.
- **That a shop keeps its dates and part dates when it's made again partway through its schedule is only tested,** on random shops, with the orders added in the same sequence.
- **That two kinds of plan couldn't have won is only tested:** those that are skipped as repeats, and those that are cut short in a copy of a shared run, which src/search.stet marks as passed over. Offers in random shops are compared with trying every plan. A mistake there could cost you a better date, or give `no_safe_plan` wrongly, but couldn't make an offer unsafe.
- **Which data counts as bad, and the reason that's given, are only tested,** on both sides of each limit.
- **The C callers, quoting from several threads, and time and memory** are only tested or measured. hosts/c/costs/ has the tests of cost.

The claims are on the calls in shopsim.stet, and in proved.stet. Their terms are defined in src/rules.stet, src/labor.stet, src/ranking.stet, src/stock.stet, src/under_way.stet and beside the types, and src/proofs/ has the reasoning.
