// An allocator to give the library, which counts its calls, and the bytes that it holds.
#pragma once
#include <stddef.h>
#include <stdlib.h>
#include <string.h>
#include "shopsim.h"

typedef union { size_t size; max_align_t alignment; } Header;
static size_t allocations, held, most_held;

static void *resize(void *block, size_t size) {
  Header *header = block ? (Header *)block - 1 : NULL;
  allocations++;
  held += size - (header ? header->size : 0);
  if (held > most_held) most_held = held;
  header = realloc(header, sizeof *header + size);
  if (!header) exit(1);
  header->size = size;
  return header + 1;
}

static void *allocate(size_t size) { return resize(NULL, size); }
static void *allocate_zeros(size_t size) { return memset(allocate(size), 0, size); }

static void release(void *block) {
  if (!block) return;
  Header *header = (Header *)block - 1;
  held -= header->size;
  free(header);
}

static const shopsim_Allocator counting = {allocate, allocate_zeros, resize, release};
