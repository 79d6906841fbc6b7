// Short ways to ask a shop for something in a test, and to see why it's refused.

import /shopsim { Offer, Shop }
import /src/checks { Problem }
import /src/offers { Terms }
import /src/orders { Order }

// Why an order is refused, if it is. Adding and quoting have to agree, and a refusal has to leave
// the schedule as it was.
pub fn refusal(shop: Shop, order: Order) -> Problem? {
  var tried = copy shop
  tried.add_order(order) catch problem {
    expect tried.schedule() == shop.schedule()
    expect problem_with_quote(shop, order) == problem
    return problem
  }

  expect problem_with_quote(shop, order) is none
  none
}

fn problem_with_quote(shop: Shop, order: Order) -> Problem? {
  _ = shop.quote(order) catch problem { return problem }
  none
}

// Why a booking is refused, if it is. It has to add just that order, or else change nothing.
pub fn booking_refusal(shop: Shop, order: Order, margin: Int = 0) -> Problem? {
  var booked = copy shop
  booked.book(order, margin) catch problem {
    expect booked.orders == shop.orders and booked.schedule() == shop.schedule()
    return problem
  }

  expect booked.orders == shop.orders + [order]
  none
}

pub fn offer_for(shop: Shop, order: Order, terms: Terms) -> Offer {
  :offer(offer) = shop.offer(order, terms) else panic("no plan is safe")
  offer
}

// Why an offer at the order's own priority is refused, if it is.
pub fn offer_refusal(shop: Shop, order: Order) -> Problem? {
  _ = shop.offer(order, Terms { priorities: [order.priority] }) catch problem { return problem }
  none
}
