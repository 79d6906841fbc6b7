# shopsim

When could we ship it? shopsim is a library for a machine shop's quoting program, which calls it from C. You describe the machines, the operators and the open orders. It simulates the shop with and without a new order, and tells you when that order would be ready and which promises would slip. It can also find a date that breaks no promise, and book the order for that date. Prices and customers stay in your program.

Read the next two sections first. They show the library's main job, and say how far you can trust its answers. [The detail](#the-detail) after them is for looking things up.

## Quote, offer and book an order
1. **Make the shop** as it is now, and add each open order.
2. **Quote** the new order, to see when it would be ready and whom it would delay. This changes nothing.
3. **Ask for an offer.** You list the priorities that the order may have, and the times when its material may be released to the floor. The library tries them, and offers the best plan that harms no open order, with a date to promise. This changes nothing either.
4. **Book** the order with that plan and date. The library checks every promise again, and adds the order only if none is harmed.

Save this as example.c in the project's folder:
```c
#include <stdio.h>
#include <stdlib.h>
#include <time.h>
#include "shopsim.h"

// Times are in seconds since 1970, as a time_t is. This is Monday, 11 January 2027.
enum { MINUTE = 60, HOUR = 3600, MONDAY = 1799625600 };
enum { MILLING = 1, FIXTURE = 1 };

static void say(const char *what, time_t time) {
  char text[20];
  strftime(text, sizeof text, "%a %H:%M", gmtime(&time));
  printf("%s %s.\n", what, text);
}

static _Noreturn void give_up(const shopsim_Problem *problem) {
  shopsim_Text message = shopsim_problem_message(problem);
  fprintf(stderr, "Refused: %.*s\n", (int)message.size, message.data);
  exit(1);
}

int main(void) {
  // 1. It's 9:00, and there's one mill and one operator. A list is {items, size, 0}.
  shopsim_Machine mill = {.tool = {.is_some = true, .value = FIXTURE}};
  shopsim_Shift shift = {.start = MONDAY + 8 * HOUR, .end = MONDAY + 16 * HOUR};
  shopsim_Operator ann = {.skills = {(int64_t[]){MILLING}, 1, 0}, .shifts = {&shift, 1, 0}};
  shopsim_Plant plant = {.machines = {&mill, 1, 0}, .operators = {&ann, 1, 0}};
  shopsim_ShopOrProblem made = shopsim_Shop_new(MONDAY + 9 * HOUR, &plant);
  if (made.kind == shopsim_ShopOrProblem_failed) give_up(&made.failed);
  shopsim_Shop shop = made.ok;

  shopsim_Step milling = {
    .machines = {(int64_t[]){0}, 1, 0},  // The plant's first machine.
    .work = {.kind = shopsim_Work_cut, .cut = {.skill = MILLING, .tool = FIXTURE, .seconds_per_piece = MINUTE}},
  };
  shopsim_Order flanges = {
    .id = 1, .pieces = 240, .steps = {&milling, 1, 0},
    .promised = {.is_some = true, .value = MONDAY + 14 * HOUR},
  };
  shopsim_NothingOrProblem added = shopsim_Shop_add_order(&shop, &flanges);
  if (added.kind == shopsim_NothingOrProblem_failed) give_up(&added.failed);

  // 2. Quote 120 brackets as a rush order.
  shopsim_Order brackets = {.id = 2, .pieces = 120, .steps = {&milling, 1, 0}, .priority = 1};
  shopsim_QuoteOrProblem quote = shopsim_Shop_quote(&shop, &brackets);
  if (quote.kind == shopsim_QuoteOrProblem_failed) give_up(&quote.failed);
  if (quote.ok.finish.kind == shopsim_Finish_at) say("A rush order would be ready on", quote.ok.finish.at);
  for (size_t i = 0; i < quote.ok.delays.size; i++) {
    shopsim_Delay delay = quote.ok.delays.data[i];
    if (delay.promise == shopsim_Promise_slips) printf("Order %d's promise would slip.\n", (int)delay.id);
  }
  shopsim_drop_Quote(&quote.ok);

  // 3. Ask for an offer, at either priority, with half an hour in hand before every promise.
  shopsim_Terms terms = {.priorities = {(int64_t[]){0, 1}, 2, 0}, .margin = 30 * MINUTE};
  shopsim_AnswerOrProblem answer = shopsim_Shop_offer(&shop, &brackets, &terms);
  if (answer.kind == shopsim_AnswerOrProblem_failed) give_up(&answer.failed);
  if (answer.ok.kind == shopsim_Answer_offer) {
    // 4. Book it just as it was offered, with the same margin.
    brackets.priority = answer.ok.offer.priority;
    brackets.material_at = answer.ok.offer.release;
    brackets.promised = (shopsim_IntOrNone){.is_some = true, .value = answer.ok.offer.promise};
    shopsim_NothingOrProblem booked = shopsim_Shop_book(&shop, &brackets, terms.margin);
    if (booked.kind == shopsim_NothingOrProblem_failed) give_up(&booked.failed);
    printf("It's booked at priority %d. ", (int)brackets.priority);
    say("We promised it for", brackets.promised.value);
  } else {
    puts("No plan is safe.");
  }
  shopsim_drop_Answer(&answer.ok);
  shopsim_drop_Shop(&shop);
}
```
Build the library, and then build and run the example:
```sh
stet build --lib c shopsim.stet -o out
cc -O2 -iquote out example.c out/libshopsim.a -pthread -o out/example
out/example
```
It prints this:
```text
A rush order would be ready on Mon 11:00.
Order 1's promise would slip.
It's booked at priority 0. We promised it for Mon 15:30.
```
out/shopsim.h describes every field. For a library to ship, use `stet release` in place of `stet build`, which takes a few minutes, since it runs the proofs and the tests first.

Four habits will get you better dates, and help you keep them:

- **Add the orders in the same sequence whenever you make the shop again,** or a promise can slip. Orders of equal priority go in the order that they were added.
- **List the operators with the fewest skills first.** The first one who's free and qualified takes the work. If that's the only person who can use the lathe, the lathe may stand idle for most of a day while they do milling that another could have done.
- **Give promises some days in hand.** In a busy shop, any new order reshuffles the dates. When the promises have little to spare, even a tiny order may be offered months late.
- **Give shifts up to the latest promise, and far enough to finish every open order.** An order that's pushed past the last shift has no date, so if it was on time, its promise is said to slip, even if that's weeks later.

## What's proved, and what's only tested
A quote or an offer can't change the shop, because the compiler lets it only read. These rules are proved for every shop and order:

- **The schedule is possible.** A step starts only when its pieces, its machine and a qualified operator are all there. No piece is lost or made up, no oven load mixes recipes, and each date is when the work is really finished. [The full list](#what-every-schedule-is-proved-to-do) is in the detail.
- **A quote is what then happens.** If the order is added next, it gets the quoted finish and part date. The quote lists exactly the orders and promised parts that would be later or lose their date, and marks which of their promises would slip. Its `undated` are exactly the orders that had no date anyway.
- **An offer is safe.** It's one of the plans that you gave, and its quote, date to promise and count of pieces are that plan's. With no offer, the quote is for the lowest priority at the last release. With good data, an offer is refused just if a promised order or part has no date, and the earliest added is named.
- **An offer is the best plan, leaving out two shortcuts** that are only tested. Among all the other plans, there's an offer if any is safe, and none that's safe ranks ahead of it.
- **A booking keeps every promise.** With good data, an order is booked just if it has a promise, keeps that and any part promise with the margin in hand, and harms no open order, and every promised order and part has a date. A refusal gives the first reason that applies, and if it names an order, that's the earliest added.
- **A booking lets nobody down.** Afterward, every promised order and part has a date, and so does any other order that had one. If it was on time it still is, and if it was late it's no later.
- **A refused order or booking leaves the shop as it was.**
- **Nothing crashes or hangs,** short of a bad `kind` or running out of memory. Making a shop, adding an order, quoting, offering, booking and scheduling always come to an end.

Those rules don't protect an order that has no date and no promise. If it can't be finished in the shifts that you gave, a quote can't tell whether it would be delayed, and a booking may push it back.

These are only tested:

- **Work starts as soon as it can, and in the order that's described below.** A schedule that left machines idle, or called every order stuck, would meet all of the proved rules. So random shops are compared with a plain model that follows every piece second by second.
- **Recording a promise or a part promise moves no work.** Two things depend on that. An order keeps its quoted dates if you give it a promise before adding it, and an offer can be booked straight away and then goes as quoted. Booking its `pieces_by_wanted` as a part promise is only tested too.
- **A shop keeps its dates and part dates when it's made again partway through its schedule,** with the orders added in the same sequence.
- **The two shortcuts lose no better plan.** An offer skips a plan that would repeat an earlier one, and drops one that fails in a copy of a shared simulation. Offers in random shops are compared with trying every plan. A mistake there could cost you a better date, or give `no_safe_plan` wrongly, but couldn't make an offer unsafe.
- **The right data is refused as bad, and for the right reason.** That's tested on both sides of each limit.
- **The library works from C and from several threads,** and takes the time and memory that are given below.

## The detail

### The calls
| Call | What it does | Free the result with |
|-|-|-|
| `shopsim_Shop_new` | Makes a shop from its machines, operators and oven recipes | `shopsim_drop_Shop` |
| `shopsim_Shop_add_order` | Adds an open order, or one whose quote was accepted, and looks at no promises | |
| `shopsim_Shop_quote` | Tries an order in a copy of the shop | `shopsim_drop_Quote` |
| `shopsim_Shop_offer` | Finds a priority, a release and a date that break no promise | `shopsim_drop_Answer` |
| `shopsim_Shop_book` | Adds an order only if it keeps its promises and harms no other | |
| `shopsim_Shop_schedule` | Gives each order's finish and part date, and what each machine and operator will do | `shopsim_drop_Schedule` |
| `shopsim_problem_message` | Says why a call was refused | `shopsim_drop_Text` |

A bad number is refused with a `shopsim_Problem`. A `kind` that isn't one of the header's, or running out of memory, aborts the process. Several threads may ask one shop for quotes and offers at once, but not while one adds or books an order.

hosts/c/quote.c is a larger caller, with an oven, work under way and a part shipment. It builds as the example does, and writes its lists with the macros in hosts/c/literals.h, which you may copy.

### Describing the shop
A shop is a picture of one moment, its `now`, and has its own copy of your data. When the real floor has moved on, make a new one, and say where each order's pieces are. Those that are waiting, cooling or away go in its `started` lots, which hold no machine and no operator. Pieces that are done already count as finished now.

Give every shift as real times, as far ahead as you want to quote. Holidays, overtime and clock changes then need nothing special. An order that can't be finished in those shifts has no date, and is `stuck_at` a step. If an open order has no date even without the new one, a quote lists it as `undated`, and not among its delays.

Pieces that are on a machine go in the order's `running` lots. Give the work that's left, not counting breaks, and leave the machine's `free_at` and everyone's shifts as they are. The pieces count toward the order's quantity, and move on together when the work ends, whatever the step's `lot_size`. Nothing else goes on that machine until then, whatever its priority.

- **On a cutter,** all of the time left needs an operator, and it may be more than the step's own times would give. The step's tool counts as mounted, whatever the plant says.
- **In an oven,** the last seconds, up to the recipe's baking time, need nobody, and any before those are loading. Lots that name the same oven are one load, also across orders, and nothing is added to it. They have to fit, and have the same recipe, time left and `tended_by`.
- **`tended_by`** is optional, and names an operator who's on shift and has the skill. They stay until the labor is done or their shift ends. After that, or if nobody is named, the lot waits for an operator, and gets one before any new work does. Name nobody for an oven that's already loaded.

An order with a lot that couldn't be there is refused as `bad_running_lot`, which gives the lot's position and a `shopsim_Fault`. NOTES.md lists the reasons.

### How work is scheduled
Whenever anything changes, the shop starts all the work that it can. It doesn't search for the best schedule, and never holds a machine back for work that's still to come. So a smaller order, or a higher priority, sometimes gets a later date. Quote again whenever the order changes.

- **The queue.** A lot that's on a machine with nobody at it, as one that was left at the end of a shift is, gets an operator first, in the order that the machines are listed. Then orders go by priority, and equals in the order that they were added. Within an order the bakes go first, and then the cuts, each in the order of the route.
- **Lots.** A step waits until `lot_size` pieces have gathered, or all that are left. A lot's pieces move on together when it ends.
- **Operators.** The first one listed who is on shift, free and qualified takes the work, and stays until it's done or the shift ends. Shifts that touch or overlap count as one.
- **Cuts.** A lot goes to the first of its step's idle machines that has its tool mounted, or else to the first idle one, after a tool change. The operator is needed throughout.
- **Bakes.** An oven waits for a lot too, but for no more than it holds. It takes as many of the waiting pieces as fit, and is topped up from the whole queue with pieces that have the same recipe and may use that oven. The operator is needed only to load it.

A lot that has begun isn't taken off its machine, even for a rush order, or if nobody can go on with it. So a lot can be stranded. If the only operator with its skill has left, every order that needs that machine waits until they're back, or has no date.

### Offers
A **plan** is one of your `priorities` with one of your `releases`. The first release is always now, or when the material arrives if that's later, and earlier times count as that one. A release becomes the order's `material_at`, so it holds back only pieces that haven't started. Order and repeats in the lists don't matter. The `margin` is the time to keep in hand before every promise, and `wanted` is the date that the customer asked for, if they did.

A plan **harms** an open order if it delays it, and that order then has no date, or finishes later than its promise less the margin. The same goes for a promised part, and harm to a part is harm to its order. So a late order may not be made later, and one that had no date anyway, and was promised nothing, blocks nothing.

A plan is **safe** if it harms no order, and the new order gets a date that, with the margin, is before the year 10000. If the new order has a part promise already, the plan has to keep that too, with the margin.

| If | The answer | The date to promise |
|-|-|-|
| Some safe plans finish by the wanted date less the margin | The one of them with the lowest priority, then the earliest finish, then the earliest release | The wanted one |
| Only others are safe, or no date is wanted | The one with the earliest finish, then the lowest priority, then the earliest release | Its finish plus the margin |
| No plan is safe | `no_safe_plan`, with the quote for the lowest priority at the last release, to show what's in the way | None |

Only the plans that you give are tried. Another priority, or a release between two of yours, may give an earlier date, or be safe when none of yours is.

An offer has its plan's ordinary quote. With a wanted date, `pieces_by_wanted` says how many pieces that plan has finished by then, less the margin, for a part shipment. It's 0 if that time is before now.

A promise that has no date to check it by stops both offers and bookings. While an open order has a promise but no date, or a part promise but no part date, they're refused as `undated_promise`, with the id of the earliest added. Give the shifts or skills that it needs, or take its promise off. Quoting, adding and scheduling still work.

### Booking
An offer holds nothing, and goes stale as other orders come in, so book it with `shopsim_Shop_book` and the same margin. A booking is refused for the first of these that applies:

1. The data is bad.
2. The whole order has no `promised` date (`no_promise`).
3. An open order has a promise but no date, as above (`undated_promise`).
4. The order isn't finished by its promise less the margin, or gets no date (`misses_promise`).
5. Its part isn't finished by the part promise less the margin (`misses_part_promise`).
6. It harms an open order (`harms_order`, with the id of the earliest added).

The floor then has to follow the plan. Hold the material until its release, and give the order that `material_at` and priority whenever you make the shop again.

### Promising part of an order
An order may have one `part_promise`, which is a number of pieces and the date that they were promised for. To promise an offer's part shipment, book the order with `pieces_by_wanted` and the wanted date as its part promise. Leave that out if none or all of the pieces are in time.

The order's **part date** is the first second, from now on, when at least that many of its pieces have finished the whole route. The schedule's `part_dates` has one for each order, and a quote's `part_date` is the new order's. It's none if there's no part promise, or if that many pieces are never finished in the given shifts. An order with no date may still have a part date.

- **A part promise moves no work.** It doesn't change who goes first or how lots are made, so a part of 60 in lots of 50 waits for the second lot. With no `lot_size`, it may wait for the whole order.
- **Read a quote's `part_delays` as well as its `delays`,** since a part can slip while its order's date stays put. It lists the open orders whose part would be later, and says which of those promises would slip.
- **An offer keeps a part promise that the order already has,** so clear it first if you're asking what to promise afresh. If its date has passed, no plan is safe and the order can't be booked, even if those pieces were done in time.
- **When the part has shipped,** leave the part promise out of the next shop that you make. If you took those pieces off the order and kept it, it would be about the next ones.

A part of fewer than one piece, or more than the order has, is refused as `bad_part_pieces`, and a date that's out of range as `bad_date`.

### Time and memory
A quote takes about 0.1 s against 200 open orders of 8 steps each on 66 machines, and about 0.6 s and 50 MB against 1,000 (hosts/c/large.c). The cost goes by lots, and not by pieces or by how many skills there are. Each lot takes about 160 bytes for each of its steps. Giving every open order a part promise adds less than 1% to the instructions, measured with 200 orders.

Far past that size, the time grows with the square of the input. 10,000 open orders take about 15 s. 20,000 that share a recipe, or 100,000 `started` lots with different times in one order, take about 35 s. Adding an order with 10,000 `running` lots in one oven takes 0.2 s, and one with 100,000 about 30 s.

A quote is two simulations of the shop. A booking costs about the same, and so does an offer with one plan. Most other plans cost much less than a whole simulation:

- **A plan is skipped** if its release or its priority can't beat the best so far. It's also skipped if it would repeat an earlier plan: its priority takes the same place among the open orders, and that plan's material wasn't used before this release.
- **A plan is cut short** as soon as it harms an order, misses its part promise, or is too late to win.
- **After the first five releases,** a plan is simulated only from its release on, in a copy of a simulation that the releases share. One that would win is then simulated again from the start.

So an offer's cost goes by how many days of each plan have to be simulated before it's seen to lose. These are for 1,000 open orders, with three priorities and a release on each of 260 workdays:

| The offer | Quotes' time |
|-|-|
| The lowest priority is a rush that harms nobody, whether a date is wanted or not, however far off | 1 |
| The lowest priority goes behind the open orders, and no date is wanted | 2 |
| The same, with a wanted date, since that priority then has to be tried up to it | 2 to 15 |
| A busy shop, with each open order promised one to three days after its date | 6 to 14 |
| The same, with six priorities that each take another place in the queue | 25 |
| No plan is safe, because a part is promised too soon | 1 to 2 |
| No plan is safe, because each harms an order within days (100 releases) | 5 |
| No plan is safe, because the new order never gets a date | 50 |

The last is the worst kind, since nothing shows until the end of a simulation. It's the same if an open order is left with no date, or is harmed only months later. Each release then costs up to half a quote for each place in the queue, so quote first if you suspect that skills or shifts are missing. A long list also keeps a shared simulation for each place, which takes most of a quote's memory. At most eight are kept, and plans for any other place are simulated from the start.

### What every schedule is proved to do
A **run** is one lot on a cutter, or one oven load.

- **Pieces come first.** A step takes only pieces that have reached it. Nothing starts before the shop's `now`.
- **Piece counts.** No step is done to more pieces than need it. By an order's date, each step has been done to every piece that wasn't past it already.
- **Machines.** A machine has one run at a time, only for steps that list it, and none before its `free_at`. A cutter changes its tool just when a new lot needs another one.
- **Operators.** They work only on shift, only at their skills, and at one thing at a time. A new run starts only with an operator who has its skill.
- **How long work takes.** A new cut ends when qualified operators, one at a time, have put in exactly the time for its tool change and pieces. A new oven load ends when they've loaded it and it has baked for its recipe's time.
- **Ovens.** A load has one recipe, and fits in its oven.
- **Running lots.** The lots that are on a machine now are its first run, from `now`, with nothing added and no tool change. It ends when it has had exactly the work that was left, and its stints are for that labor. An operator who's named stays until the labor is done or their shift ends.
- **Dates.** An order's date is the first second, from `now` on, when all of its pieces are finished. An order with no date is `stuck_at` the first step that the schedule leaves undone.
- **Part dates.** A part date is the first second, from `now` on, when at least the promised number of pieces are finished. It's never after the order's own date. An order with a part promise lacks one only if the schedule never finishes that many.

### Finding your way in the code
| To see | Read |
|-|-|
| The calls, and what's claimed of them | shopsim.stet, and proved.stet for rules about several calls |
| What data is refused | src/checks.stet and src/running.stet |
| The simulation | src/dispatch.stet and src/queue.stet choose what starts, and src/floor.stet keeps the rules |
| A quote's delays | src/delays.stet |
| What keeps a promise, for a booking or an offer | src/promises.stet |
| An offer | src/offers.stet, src/search.stet, and src/shortcuts.stet for the two that are only tested |
| The terms that the claims use | harm, labor, ranking, rules, stock and under_way in src/, with the reasoning in src/proofs/ |
| The tests | tests/, the .tests files in src/, and hosts/c/, whose costs/ has those of time and memory |

To check a change, run `stet prove --thorough`, and then `stet test --thorough --scripts`. NOTES.md has the rules that must always hold, and the smaller ones that aren't given here.
