# Reviews

## 2027-01-07, at 942c61a
One bug, which costs time. I found no wrong date, lost piece or crash.

### What I tried
Everything went through the released C library.
- 93,000 random shops, against a second-by-second model that I wrote separately. They had many ties, running lots, part promises, and up to 73 machines and 200 operators. Every run, date, part date, quote, offer and booking agreed, and 3,000 of the shops ran clean under the address and undefined-behavior sanitizers.
- Half of those shops were made again partway through, and kept their dates. Every offer was booked straight away, with its part shipment if it had one, and went as quoted.
- Changing one argument at a time in the large shop, and comparing times: the wanted date, a part promise, a billion pieces, lots of one, tiny ovens, staggered breaks, and huge ids, skills and priorities.
- Eight threads asking one shop for offers, and the demo with quantities from -1 to the largest number.

### Bug: a far-off wanted date makes an offer take minutes
**Input.** `large_shop(1000)` from hosts/c/large_shop.h, where `now` is 0. Ask for an offer on its last order, with priorities 1, 2 and 3, a margin of an hour, and a release at 6:00 on each of the next 260 workdays, which is `(i / 5 * 7 + i % 5) * DAY + 6 * HOUR`. Change only `wanted`.

**The right answer** is priority 1, released now, in about 3 s whatever the wanted date. That plan is safe, has the lowest priority and finishes on day 1.55, so none that's released after then could rank ahead of it. README.md says that a long list of releases "costs little, unless no plan is safe". A customer who wants an order in six months is ordinary, and is waiting on the phone.

**What it did.** It gave that plan each time, but the easier the date was to meet, the longer it took. A plain quote takes 0.6 s.

| Wanted | Time |
|-|-|
| No date | 2.8 s |
| Day 30 | 20 s |
| Day 180 | 117 s |
| Day 360 | 230 s |

With 200 open orders, it's 0.55 s with no date and 43 s with day 360.

### For the owner to decide
These follow the rules as they're written, but could hurt a user. Unless a case says otherwise, it's Monday 9:00, there's one mill, Ann works 8:00 to 16:00 on weekdays, and a piece takes a minute, in lots of 50.

1. **Booking doesn't protect an order that outlasts the shifts, even if they reach the latest promise, as README.md advised.** A is 2,400 pieces, promised for Friday 16:00, and would be an hour late, on Monday at 9:00. J is 900 pieces at priority 1, promised for Wednesday 12:00. With two weeks of shifts, J is refused for harming A. With one week, J is offered and booked, and A is then really finished on Tuesday at 16:00. The same happens if A is promised for that Monday at 16:00, and would have been on time. The quote lists A as `undated`, but booking gives no sign. The ticket on offers asked for this, but rule 10 in NOTES.md has no such exception. Should booking refuse, or warn, while a promised order has no date?
2. **Making the shop again with its orders in another sequence can break a promise.** Book 120 pieces for 11:00, and then 240 for 15:00, at the same priority. Add them to a new shop the other way round, as a caller that reads them by id might, and the first is finished at 13:00. README.md tells callers to keep each order's priority and `material_at`, but doesn't tell them to keep the sequence.
3. **A missed part is reported as if the whole order were late.** 120 pieces are promised for 12:00, with 60 by 10:39. The message is "the order wouldn't be finished by its promise, less the margin", though the order is finished at 11:00. Nothing says that the part is the reason.
4. **A part that was finished on time blocks its order once its date has passed.** If those 60 are done already, and were promised for 8:00, booking is refused and no plan is safe, until the caller clears the part promise.
5. **An offer with no safe plan tries every release.** With 200 open orders, the releases above and three priorities, a part promise of 25 pieces by 8:00 on the first day takes 46 s to get `no_safe_plan`.
6. **A margin isn't remembered.** 120 pieces are booked for 12:00 with an hour in hand. A rush order of 60, booked with no margin, uses all of it.
7. **An offer can promise a time when nobody is there.** A 10-hour bake that's loaded on Friday at 15:00 is offered for Saturday at 1:10.
8. **Running out of shifts can refuse a harmless order.** With only Monday's shift, a rush order of 60 is refused for harming one of 400 that's promised four weeks later.
9. **A stranded lot blocks other orders.** If Ann works only on Monday, an order of 421 pieces stays on the mill with a minute to go. An order that Bob could cut there on Tuesday, with another skill, gets no date.
