// Rules about several calls, which are proved for every shop and order.

import ./shopsim { Shop }
import ./src/delays { are_the_delays, are_the_undated }
import ./src/orders { Order }

// A quote says exactly what the schedule becomes if its order is then accepted.
pub fn is_quote_kept(shop: Shop, order: Order) -> ProofOnly<Bool> {
  claim if succeeds { result }

  quote = shop.quote(order)
  before = shop.schedule().finishes

  var accepted = copy shop
  accepted.add_order(order)
  after = accepted.schedule().finishes

  proof_only(
    quote.finish == after[shop.orders.size]
      and are_the_delays(quote.delays, shop.orders, before, after[..shop.orders.size])
      and are_the_undated(quote.undated, shop.orders, before)
  )
}
