#!/bin/sh
# Builds the library for C, and runs its callers. It runs in the package's folder.
set -eu

stet build --lib c shopsim.stet -o dist/c

# The sanitizers catch leaks, and memory that's used after it was freed.
compile() {
  cc -O1 -Wall -Wextra -Werror -fsanitize=address,undefined -fno-sanitize-recover=all \
    -iquote dist/c "${2:-hosts/c}/$1.c" dist/c/shopsim_rt.c dist/c/libshopsim.a -pthread -o "dist/$1"
}

compile tests
dist/tests

compile quote
TZ=UTC dist/quote > dist/quote.out
diff hosts/c/quote.expected dist/quote.out

# README.md's example has to print what it shows, with no header but the library's.
block() { sed -n "/^\`\`\`$1\$/,/^\`\`\`\$/p" README.md | sed '1d;$d'; }
block c > dist/example.c
compile example dist
dist/example > dist/example.out
block text | diff - dist/example.out

compile large
dist/large 1000

# These measure, so they have no sanitizers.
for name in quotes offers; do
  cc -O2 -Wall -Wextra -Werror -iquote dist/c "hosts/c/costs/$name.c" dist/c/libshopsim.a -pthread -o "dist/$name"
  "dist/$name"
done
