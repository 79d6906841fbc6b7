# Notes

## Open questions
SPEC.md is a brief, so these were decided without the owner.

- **Where does a new order go in the queue?** The caller says, with a priority. It goes behind the open orders of the same priority, so it's last if nobody sets one. A promised date doesn't move an order in the queue, because promising the quoted date would then change that date.
- **Can an operator tend several machines?** No. Cutting keeps one operator for its whole length. Only an oven runs unattended, once it's loaded.
- **Does unloading an oven need an operator?** No, so a bake can end, and an order be called ready, at night, on a weekend or after the last shift. If that matters, end the route with a step for inspection or packing.
- **Should a `started` lot hold its machine and operator?** It names neither, so it doesn't, and a caller who forgets that gets a date that's too early. README.md says what to give instead. The alternative is for a lot to name its machine and the work that's left, which changes the C interface.
- **Should a lot come off its machine if nobody can go on with it?** It doesn't. If the only operator with a skill leaves partway through a lot, every order that needs that machine waits until they're back, or has no date. The alternative is to set the lot aside, and pay for another tool change.
- **May a smaller order be quoted a later date?** Yes, since the shop never holds a machine for work that's about to arrive. In the demo, 184 rush brackets are ready on Tuesday night, and 183 on Wednesday morning. The alternative is to search among plans, which is slower and has to say whose dates matter most.

## Rules that must always hold
1. Trying a quote never changes the real shop.
2. A step starts only when its parts, its machine and a qualified operator are all available. No machine or operator does two things at once, provided that the caller has blocked out those that `started` lots are using.
3. No piece is lost or made up when lots are split and regrouped.
4. An oven load never mixes recipes, and always fits in its oven.
5. A quote names every order that it would delay, and no other, and says which promises would slip.
6. An order that's accepted straight after its quote finishes on the quoted date.
7. Bad data is refused with a reason, and leaves the shop as it was.
8. A run ends only when all of its labor is done, and an order's date is when its last piece is finished.

## Other rules
- A promise is kept if the order is finished at the promised second or earlier.
- An order that's pushed past the last shift counts as delayed. If it was on time, its promise slips, even one for a date after that shift.
- An order that has no date even without the new one is listed in the quote's `undated`, and not among its delays.
- Any delay is reported, however small. An order that would be finished sooner isn't.
- Even an order at the back of the queue can delay others, by holding a machine or an operator, or by changing a tool.
- A step whose skill nobody has isn't refused. Its order is stuck there, and the others still get dates.
- An order whose pieces are all done already is finished now.
- Tools aren't counted, so two machines can have the same one mounted. A tool change takes the time that the new step gives, whatever was mounted before.
- A bake takes the same time however full the oven is, and nothing is added to a load once its loading has begun.
- Times that are given have to be between 1970 and 9999, and one step's cutting can't take longer than that span. A piece and an oven's loading each take at least a second.
- An order is refused if any machine that a step lists can't do it: an oven for a cut, a cutter for a bake, or an oven that's too small for one piece.
