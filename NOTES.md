# Notes

## Open questions
None.

## Rules that must always hold
1. Trying a quote, or asking for an offer, never changes the real shop.
2. A step starts only when its parts, its machine and a qualified operator are all available. No machine or operator does two things at once, counting the work that's under way.
3. No piece is lost or made up when lots are split and regrouped.
4. An oven load never mixes recipes, and always fits in its oven, counting the lots that are in it now.
5. A quote names every order that it would delay, and no other, and says which promises would slip, for a part or for the whole.
6. An order that's accepted straight after its quote finishes on the quoted date, and has the quoted part date.
7. Bad data is refused with a reason, and leaves the shop as it was.
8. A run ends only when all of its labor is done, and an order's date is when its last piece is finished.
9. If a shop is made again at any moment of its own schedule, with its running lots and their operators, every unfinished order keeps its date, and every unfinished part its part date.
10. Booking never makes a promise or a part promise slip, or a late order or part later, and books nothing while it can't tell. A refusal gives the first reason that applies, and changes nothing.
11. An offer that's booked straight away, with its priority, release, date to promise and margin, is accepted, and the schedule is then as its quote said.
12. An offer is the one that trying every plan would give: no safe plan ranks ahead of it, and there's one whenever any plan is safe.
13. A part date is the first second, from now on, when that many pieces are finished, and is never after the order's own date.
14. Recording a part promise moves no work in the schedule.

## Other rules
- The caller's priority orders the queue. A new order goes behind the open orders of the same priority, and a promised date doesn't move it.
- An operator tends one cutter at a time. Only an oven runs unattended, once it's loaded.
- Unloading an oven needs nobody, so a bake can end, and an order be called ready, at night, on a weekend or after the last shift.
- A lot that has begun stays on its machine, even if nobody can go on with it.
- A smaller order may be quoted a later date, since the shop never holds a machine for work that's about to arrive.
- A promise is kept if the order is finished at the promised second or earlier.
- An order that's pushed past the last shift counts as delayed. If it was on time, its promise slips, even one for a date after that shift.
- An order that has no date even without the new one is listed in the quote's `undated`, and not among its delays.
- Any delay is reported, however small. An order that would be finished sooner isn't.
- Even an order at the back of the queue can delay others, by holding a machine or an operator, or by changing a tool.
- A step whose skill nobody has isn't refused. Its order is stuck there, and the others still get dates.
- Pieces that are done already count as finished now: for an order's date, for its part date and in an offer's part shipment.
- Tools aren't counted, so two machines can have the same one mounted. A tool change takes the time that the new step gives, whatever was mounted before.
- A bake takes the same time however full the oven is, and nothing is added to a load once its loading has begun.
- Times that are given have to be between 1970 and 9999, and one step's cutting can't take longer than that span. A piece and an oven's loading each take at least a second.
- An order is refused if any machine that a step lists can't do it: an oven for a cut, a cutter for a bake, or an oven that's too small for one piece.

### Running lots
- A running lot is on a machine now, and holds it until its work ends, whatever the other orders' priorities. Its pieces count toward the order's quantity, and move on together, whatever the step's `lot_size`.
- On a cutter, all of the time left needs an operator, and it may be more than the step's own times would give, up to the span from 1970 to 9999. The step's tool counts as mounted, and no tool change is added.
- In an oven, the last seconds, up to the recipe's baking time, need nobody, and any before those are loading. Lots that name the same oven are one load, also across orders, and nothing is added to it.
- A named operator stays until the labor is done or their shift ends. After that, or if nobody is named, the lot gets an operator as one left at the end of a shift does.
- The schedule shows it as its machine's first run, which starts at the shop's `now` and has stints for the labor that's left.
- An order is refused, with the lot's position in its `running` list and the reason, if:
  - the lot has no pieces or no time left, a number is out of range, or its step doesn't list that machine;
  - the machine isn't free until after now, or is a cutter that already has a lot;
  - lots in one oven differ in recipe, time left or operator, or don't fit together, or have more time left than loading and baking take;
  - the operator lacks the skill, isn't on shift now, is named at another machine, or is named for an oven that's already loaded.
- Of two lots that clash, the one that's given later is refused. Naming an operator for one lot in an oven, and nobody for another, is a clash.
- If the started and running lots together have more pieces than the order, it's refused as `too_many_started`, which names no one lot.
- A quoted order's own running lots are left out of the shop that it's compared with, so the orders that they hold up are among its delays.

### Offers and booking
README.md defines plans, harm and safety, and says how plans rank.
- While an open order has a promise but no date, or a part promise but no part date, whatever the cause, offers and bookings are refused, naming the earliest added. An order with no date that was promised nothing blocks nothing.
- An order that's within the margin of its promise already blocks only the plans that delay it.
- A margin is from 0 up to the span from 1970 to 9999. A release or a wanted date may be in the past.
- An offer takes no notice of the order's own priority or `promised` date, but refuses a promise that's out of range, as quoting does.
- Bad terms are reported ahead of a bad order: no priorities, then the margin, the first bad release and the wanted date.
- A booking's bad margin is reported ahead of a bad order. An order that would get no date misses its promise.
- The shop doesn't remember a margin. Each offer or booking applies its own to every promise.

### Part promises
- An order may have one: a number of pieces, from 1 up to its quantity, and a date from 1970 to 9999. Any of its pieces count toward the part.
- The date may be in the past, or after the promise for the whole order, and only booking needs the whole order to have one.
- A bad date is reported as `bad_date`, ahead of a bad number of pieces, and both ahead of a bad step or lot.
- Booking refuses an order as missing its part promise if its part isn't finished by then less the margin. That comes after a missed promise for the whole order, and before harm.
- A part promise is protected from later orders, and an offer heeds one that the new order already has.
- A part is delayed and harmed just as a whole order is, going by its part date and its part promise, even if its order has no date.
