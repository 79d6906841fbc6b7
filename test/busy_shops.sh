#!/bin/sh
# Times offers in large shops whose orders are all promised. It runs in the package's folder.
set -eu

stet build --lib c shopsim.stet -o dist/busy
cc -O2 -Wall -Wextra -Werror -iquote dist/busy hosts/c/costs/busy_shops.c \
  dist/busy/libshopsim.a -pthread -o dist/busy/costs
dist/busy/costs
