# Notes

## Open questions
SPEC.md is a brief, so these were decided without the owner.

- **Where does a new order go in the queue?** The caller says, with a priority. By default it goes last. A promised date doesn't move an order in the queue, because promising the quoted date would then change that date.
- **Can an operator tend several machines?** No. Cutting keeps one operator for its whole length. Only an oven runs unattended, once it's loaded.
- **Does unloading an oven need an operator?** No, so a bake can end, and its pieces move on, at night. If that matters, end the route with a step for inspection or packing.

## Rules that must always hold
1. Trying a quote never changes the real shop.
2. A step starts only when its parts, its machine and a qualified operator are all available. No machine or operator does two things at once.
3. No piece is lost or made up when lots are split and regrouped.
4. An oven load never mixes recipes, and always fits in its oven.
5. A quote names every order that it would delay, and no other, and says which promises would slip.
6. An order that's accepted straight after its quote finishes on the quoted date.
7. Bad data is refused with a reason, and leaves the shop as it was.
