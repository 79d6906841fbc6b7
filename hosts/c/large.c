// Quotes an order in a large, overloaded shop, and prints how long that took.
// Usage: large OPEN_ORDERS
#include <stdio.h>
#include <stdlib.h>
#include <time.h>
#include "large_shop.h"

int main(int argc, char **argv) {
  int open_orders = argc == 2 ? atoi(argv[1]) : 0;
  if (open_orders <= 0) return 2;

  Description description = large_shop((size_t)open_orders);
  shopsim_Shop shop = with_open_orders(&description);
  clock_t start = clock();
  shopsim_QuoteOrProblem quote = shopsim_Shop_quote(&shop, &description.orders[open_orders]);
  double seconds = (double)(clock() - start) / CLOCKS_PER_SEC;
  if (quote.kind != shopsim_QuoteOrProblem_ok || quote.ok.finish.kind != shopsim_Finish_at) return 1;
  if (quote.ok.undated.size > 0) return 1;

  printf("With %d open orders, a rush order is ready on day %d and delays %zu. That took %.2f s.\n",
         open_orders, (int)(quote.ok.finish.at / DAY), quote.ok.delays.size, seconds);
  shopsim_drop_Quote(&quote.ok);
  shopsim_drop_Shop(&shop);
}
