# Notes

## Open questions
None.

## Rules that must always hold
1. A quote, an offer or a refusal never changes the real shop. Bad data is refused with a reason.
2. A step starts only when its parts, its machine and a qualified operator are all available, and a run ends only when all of its labor is done. No machine or operator does two things at once, counting the work that's under way.
3. No piece is lost or made up when lots are split and regrouped.
4. An oven load never mixes recipes, and always fits in its oven, counting the lots that are in it now.
5. An order's date is the first second, from now on, when all of its pieces are finished. Its part date is the same for the promised number of pieces, and so is never later.
6. A quote names every order that it would delay, and no other, and says which promises would slip, for a part or for the whole.
7. An order that's added straight after its quote goes as quoted. So does an offer that's booked straight away, with its priority, release, date to promise and margin, and that booking is accepted.
8. An offer is the one that trying every plan would give: no safe plan ranks ahead of it, and there's one whenever any plan is safe.
9. Booking never makes a promise or a part promise slip, or a late order or part later, and books nothing while it can't tell. A refusal gives the first reason that applies.
10. Recording a promise or a part promise moves no work in the schedule.
11. If a shop is made again at any moment of its own schedule, with its running lots and their operators, and its orders in the same sequence, every unfinished order keeps its date, and every unfinished part its part date.

## Other rules
These are the ones that neither SPEC.md nor README.md gives.

### Work
- Unloading an oven needs nobody, so a bake can end, and an order be called ready, at night, on a weekend or after the last shift.
- A bake takes the same time however full the oven is, and nothing is added to a load once its loading has begun.
- Tools aren't counted, so two machines can have the same one mounted. A tool change takes the time that the new step gives, whatever was mounted before.
- A step whose skill nobody has isn't refused. Its order is stuck there, and the others still get dates.

### Delays and promises
- A promise is kept if the order or part is finished at the promised second or earlier.
- Any delay is reported, however small, and so is losing a date. An order that would be finished sooner isn't.
- Even an order at the back of the queue can delay others, by holding a machine or an operator, or by changing a tool.
- A quoted order's own running lots are left out of the shop that it's compared with, so the orders that they hold up are among its delays.
- A part can be delayed and harmed even if its order has no date.
- A part promise may be in the past, or after the promise for the whole order. Only booking needs the whole order to have one.
- The shop doesn't remember a margin. Each offer or booking applies its own to every promise.
- An offer takes no notice of the order's own priority or `promised` date, but refuses a promise that's out of range, as quoting does.

### Bad data
- Times that are given have to be between 1970 and 9999. A release or a wanted date may be in the past.
- A margin can't be negative. Neither it, nor one step's cutting, nor a running cut's time left, can be longer than the span from 1970 to 9999. A piece and an oven's loading each take at least a second.
- An order is refused if any machine that a step lists can't do it: an oven for a cut, a cutter for a bake, or an oven that's too small for one piece.
- Bad terms are reported ahead of a bad order: no priorities, then the margin, the first bad release and the wanted date. So is a booking's bad margin.
- A part promise's bad date is reported ahead of its bad number of pieces, and both ahead of a bad step or lot.
- If the started and running lots together have more pieces than the order, it's refused as `too_many_started`, which names no one lot.
- A running lot is refused if:
  - it has no pieces or no time left, a number is out of range, or its step doesn't list that machine;
  - the machine isn't free until after now, or is a cutter that already has a lot;
  - lots in one oven differ in recipe, time left or operator, or don't fit together, or have more time left than loading and baking take;
  - the operator lacks the skill, isn't on shift now, is named at another machine, or is named for an oven that's already loaded.
- Of two running lots that clash, the one that's given later is refused. Naming an operator for one lot in an oven, and nobody for another, is a clash.
