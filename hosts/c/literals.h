// Short ways to write the library's values in C. Each lasts until the end of its block.
#pragma once
#include "shopsim.h"

enum { MINUTE = 60, HOUR = 3600 };

// A list of the caller's own, as in LIST(int64_t, 1, 2, 3). Its capacity has to be 0.
#define LIST(type, ...) {(type[]){__VA_ARGS__}, sizeof((type[]){__VA_ARGS__}) / sizeof(type), 0}
#define NUMBERS(...) LIST(int64_t, __VA_ARGS__)
#define SOME(number) {.is_some = true, .value = (number)}
#define CUT(...) {.kind = shopsim_Work_cut, .cut = {__VA_ARGS__}}
#define BAKE(...) {.kind = shopsim_Work_bake, .bake = {__VA_ARGS__}}
#define PART(...) {.is_some = true, .value = {__VA_ARGS__}}
