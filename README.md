# shopsim

A library for C that runs a machine shop forward, with and without a proposed order.

## How the shop is run
Whenever anything changes, the shop starts all the work that it can. It doesn't search for the best plan, and never holds a machine back for work that's still to come.

- **The queue.** A lot that was left at the end of a shift gets an operator first, in the order that the machines are listed. Then orders go by priority, and equals in the order that they were added. Within an order the bakes go first, and then the cuts, each in the order of the route.
- **Lots.** A step waits until `lot_size` pieces have gathered, or all that are left. A lot's pieces move on together when it ends. A lot that has begun isn't taken off its machine, even for a rush order.
- **Operators.** The first one listed who is on shift, free and qualified takes the work, and stays until it's done or the shift ends. Shifts that touch or overlap count as one.
- **Cuts.** A lot goes to the first of its step's idle machines that has its tool mounted, or else to the first idle one, after a tool change. The operator is needed throughout.
- **Bakes.** An oven waits for a lot too, but for no more than it holds. It takes as many of the waiting pieces as fit, and is topped up from the whole queue with pieces that have the same recipe and may use that oven. The operator is needed only to load it.
