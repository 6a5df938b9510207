// What the tests in C share. rehearse.c doesn't use this, so that it can be copied by itself.
#ifndef TESTING_H
#define TESTING_H

#include <stdint.h>
#include <stdio.h>
#include <stdlib.h>

enum { MILLION = 1000000, MINUTE = 60000, HOUR = 60 * MINUTE };

// Ends the program unless the condition holds. A string literal may follow, to say what it means.
#define EXPECT(condition, ...) \
  do { \
    if (!(condition)) { \
      printf("%s:%d: FAILED: %s\n  %s\n", __FILE__, __LINE__, "" __VA_ARGS__, #condition); \
      exit(1); \
    } \
  } while (0)

// Returns a random number from 0 to limit - 1. Every run gets the same ones, so a failure repeats.
static inline int64_t below(int64_t limit) {
  static uint64_t state = 1;
  state = state * 6364136223846793005u + 1442695040888963407u;

  // This generator's low bits soon repeat. The other 44 are enough for any volume.
  return (int64_t)(state >> 20) % limit;
}

#endif
