// Rules about several calls, which are proved for every shop and order.

import ./shopsim { Shop }
import ./src/delays { find_delays, find_undated }
import ./src/orders { Order }

// A quote says exactly what the schedule becomes if its order is then accepted.
pub fn is_quote_kept(shop: Shop, order: Order) -> Bool {
  claim if succeeds { result }

  quote = shop.quote(order)
  before = shop.schedule().finishes

  var accepted = copy shop
  accepted.add_order(order)
  after = accepted.schedule().finishes

  quote.finish == after[shop.orders.size]
    and quote.delays == find_delays(shop.orders, before, after[..shop.orders.size])
    and quote.undated == find_undated(shop.orders, before)
}
