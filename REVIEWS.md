# Reviews

## 2027-01-07, at 942c61a
One bug, which costs time. I found no wrong date, lost piece or crash.

### What I tried
Everything went through the released C library.
- 93,000 random shops, against a second-by-second model that I wrote separately. They had many ties, running lots, part promises, and up to 73 machines and 200 operators. Every run, date, part date, quote, offer and booking agreed, and 3,000 of the shops ran clean under the address and undefined-behavior sanitizers.
- Half of those shops were made again partway through, and kept their dates. Every offer was booked straight away, with its part shipment if it had one, and went as quoted.
- Changing one argument at a time in the large shop, and comparing times: the wanted date, a part promise, a billion pieces, lots of one, tiny ovens, staggered breaks, and huge ids, skills and priorities.
- Eight threads asking one shop for offers, and the demo with quantities from -1 to the largest number.

### Bug: a far-off wanted date makes an offer take minutes
**Input.** `large_shop(1000)` from hosts/c/large_shop.h, where `now` is 0. Ask for an offer on its last order, with priorities 1, 2 and 3, a margin of an hour, and a release at 6:00 on each of the next 260 workdays, which is `(i / 5 * 7 + i % 5) * DAY + 6 * HOUR`. Change only `wanted`.

**The right answer** is priority 1, released now, in about 3 s whatever the wanted date. That plan is safe, has the lowest priority and finishes on day 1.55, so none that's released after then could rank ahead of it. README.md says that a long list of releases "costs little, unless no plan is safe". A customer who wants an order in six months is ordinary, and is waiting on the phone.

**What it did.** It gave that plan each time, but the easier the date was to meet, the longer it took. A plain quote takes 0.6 s.

| Wanted | Time |
|-|-|
| No date | 2.8 s |
| Day 30 | 20 s |
| Day 180 | 117 s |
| Day 360 | 230 s |

With 200 open orders, it's 0.55 s with no date and 43 s with day 360.

### For the owner to decide
These follow the rules as they're written, but could hurt a user. Unless a case says otherwise, it's Monday 9:00, there's one mill, Ann works 8:00 to 16:00 on weekdays, and a piece takes a minute, in lots of 50.

1. **Booking doesn't protect an order that outlasts the shifts, even if they reach the latest promise, as README.md advised.** A is 2,400 pieces, promised for Friday 16:00, and would be an hour late, on Monday at 9:00. J is 900 pieces at priority 1, promised for Wednesday 12:00. With two weeks of shifts, J is refused for harming A. With one week, J is offered and booked, and A is then really finished on Tuesday at 16:00. The same happens if A is promised for that Monday at 16:00, and would have been on time. The quote lists A as `undated`, but booking gives no sign. The ticket on offers asked for this, but rule 10 in NOTES.md has no such exception. Should booking refuse, or warn, while a promised order has no date?
2. **Making the shop again with its orders in another sequence can break a promise.** Book 120 pieces for 11:00, and then 240 for 15:00, at the same priority. Add them to a new shop the other way round, as a caller that reads them by id might, and the first is finished at 13:00. README.md tells callers to keep each order's priority and `material_at`, but doesn't tell them to keep the sequence.
3. **A missed part is reported as if the whole order were late.** 120 pieces are promised for 12:00, with 60 by 10:39. The message is "the order wouldn't be finished by its promise, less the margin", though the order is finished at 11:00. Nothing says that the part is the reason.
4. **A part that was finished on time blocks its order once its date has passed.** If those 60 are done already, and were promised for 8:00, booking is refused and no plan is safe, until the caller clears the part promise.
5. **An offer with no safe plan tries every release.** With 200 open orders, the releases above and three priorities, a part promise of 25 pieces by 8:00 on the first day takes 46 s to get `no_safe_plan`.
6. **A margin isn't remembered.** 120 pieces are booked for 12:00 with an hour in hand. A rush order of 60, booked with no margin, uses all of it.
7. **An offer can promise a time when nobody is there.** A 10-hour bake that's loaded on Friday at 15:00 is offered for Saturday at 1:10.
8. **Running out of shifts can refuse a harmless order.** With only Monday's shift, a rush order of 60 is refused for harming one of 400 that's promised four weeks later.
9. **A stranded lot blocks other orders.** If Ann works only on Monday, an order of 421 pieces stays on the mill with a minute to go. An order that Bob could cut there on Tuesday, with another skill, gets no date.

## 2027-01-07, a second review, at a9b7ca7
One more bug, which also costs time. I found no wrong date, lost piece, leak or crash. The code is as it was at the review above, so that bug and those nine cases still stand.

### What I tried
Everything went through the released C library, and I kept to what the review above doesn't mention.
- 30,000 random shops, each described in several ways that must give the same quote, offer, booking and dates: moved across 2038, stretched and moved to near 9999, with oven sizes near the largest number, with shifts and started lots split, shuffled or empty, with a machine listed twice, and with a spare machine and operator. All agreed, and adding later shifts never changed an order's date.
- Making each of those shops again up to eight times in a row, with shipped pieces, finished orders and past shifts taken off. Every date and part date was kept.
- Calling from C++, with inputs that were read-only during a call and unmapped after it, garbage in unused fields, and results read after their shop was freed. 1,000 shops ran clean under valgrind. Memory didn't grow over 20,000 short-lived threads, each of which asked for an offer that another thread freed.
- Offers in the large shop once its orders have promises, and filling that shop by offers and bookings alone.
- Quote times with long routes, 800 operators, 566 machines, a started lot for each piece, and a stuck order among years of shifts. The slowest took 30 to 40 s, and were far-fetched: 250 machines listed for each step, or thousands of bakes that share a recipe, at 2 to 10 pieces a load.
- README.md's examples of calling it, pieced together and run, and the demo in five time zones and with every quantity up to 2,500.

### Bug: an offer in a busy shop takes minutes, with no wanted date and a safe plan
**Input.** `large_shop(1000)` from hosts/c/large_shop.h, where `now` is 0. Promise each open order for 24 hours after its date in the schedule, and make the shop again. Ask for an offer on the last order, with priorities 0, 1 and 2, a margin of an hour, no wanted date, and a release at 6:00 on each of the next 260 workdays, which is `(i / 5 * 7 + i % 5) * DAY + 6 * HOUR`.

**The right answer** is the one that it gave, but in seconds. README.md says that a long list of releases "costs little, unless no plan is safe", and here one is. Open orders that were promised with a day to spare are ordinary, and the customer is on the phone. No date is wanted, so mending the bug above may well leave this one. I have no faster program to compare with, since every earlier plan does have to be ruled out somehow.

**What it did.** A plain quote takes 0.6 s.

| Case | The offer | Time |
|-|-|-|
| As above | Priority 1, released on day 165.25 | 117 s |
| With only that release in the list | The same | 2.4 s |
| Promises 3 days after their dates | Priority 1, released on day 154.25 | 112 s |
| Promises 7 days after their dates | Priority 1, released now | 3.2 s |
| The new order is one piece, with only its first step | Priority 0, released now, promised for day 147.6 | 101 s |

With 500 open orders, the first case takes 26 s, and with 200 it takes 4.6 s.

### For the owner to decide
These follow the rules as they're written, but could hurt a user. They're numbered on from those above, and have the same setting.

10. **In a busy shop, a tiny order reshuffles every date, so offers turn work away.** In the bug's shop, quote one piece with only its first step, at priority 1. That's 3 minutes of cutting and at most a 30-minute tool change. It delays 321 orders, one of them by 5 days, and makes 32 promises slip, while the other 679 get earlier. So the piece is ready in 7 hours as a rush, but is offered for day 147.6. Should a promise be given several days in hand, or a small slip far in the future be allowed?
11. **A shop that's filled by offers gives much later dates.** Start with the plant of `large_shop(200)` and no orders, and offer and book each order in turn, with the bug's terms. After 161 orders, the promises reach day 64. If they're just added, all 200 are finished on day 36.
12. **An offer can give no part shipment when an equally early plan would.** An open order of 100 is promised for Friday. J is 200 pieces, of which 100 are a started lot that reaches the mill on Tuesday at 8:00, and it's wanted by 10:45 today. With priorities 0 and 1, it's offered for Tuesday 9:40 with 0 pieces in time. With only priority 1, it's offered for the same time with 100. The salesperson isn't told.
13. **The sequence of the operators can cost a day.** There's a mill and a lathe, with an order of 400 for each, and the mill's is first. Ann can run both, and Bob only the mill. If Ann is listed first, she takes the mill while Bob stands idle, and the lathe's order is finished on Tuesday at 14:20. If Bob is, it's Monday at 15:40. README.md gives the rule, but doesn't advise listing specialists first.
14. **Priority doesn't count among lots that are on a machine.** Ann has two mills. The first has an ordinary lot with 400 minutes left, and the second a rush lot with 10. If she's named for neither, as after any break, the rush lot is finished at 15:50. If she's named for it, it's 9:10.
15. **One missing piece holds up a promised part.** Of 50 pieces, 49 are at the mill, and the last one's material comes in three weeks. A part of 40, promised for today, gets a date in three weeks, while the mill stands idle. With a lot size of 49, it's 9:49.
