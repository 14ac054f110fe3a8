#include <stdbool.h>
#include <stdint.h>

// In this order, `and` is the lesser of two verdicts, and `or` the greater.
// Careful: unknown isn't 0, so compare a verdict with these names.
enum { TREMOR_FALSE, TREMOR_UNKNOWN, TREMOR_TRUE };

// A reading that's left as zeros is missing, and so is one whose level is NaN or infinite.
struct tremor_reading { bool present; double level; };

_Static_assert(sizeof(double) == 8, "the thresholds need 64-bit doubles");

#if defined(__FINITE_MATH_ONLY__) && __FINITE_MATH_ONLY__
#error "with -ffast-math or -ffinite-math-only, a NaN would count as a real reading"
#endif

static inline uint8_t v_not(uint8_t a) { return TREMOR_TRUE - a; }
static inline uint8_t v_and(uint8_t a, uint8_t b) { return a < b ? a : b; }
static inline uint8_t v_or(uint8_t a, uint8_t b) { return a > b ? a : b; }

static inline uint8_t judge(bool surely, bool possibly) {
  return surely ? TREMOR_TRUE : possibly ? TREMOR_UNKNOWN : TREMOR_FALSE;
}

static inline uint8_t if_present(struct tremor_reading reading, bool holds) {
  bool is_finite = reading.level - reading.level == 0;
  return reading.present && is_finite ? judge(holds, holds) : TREMOR_UNKNOWN;
}

static inline uint32_t next_age(uint32_t age, uint32_t limit, bool restarts) {
  return restarts ? 0 : age < limit ? age + 1 : limit;
}

// A queue is a ring with the slots 0 to `last`, packed four to a byte. This returns its new cursor.
static inline uint32_t push(uint8_t *ring, uint32_t last, uint32_t newest, uint8_t verdict) {
  uint32_t slot = newest == last ? 0 : newest + 1;
  unsigned shift = slot % 4 * 2;
  ring[slot / 4] = (ring[slot / 4] & ~(3u << shift)) | (unsigned)verdict << shift;
  return slot;
}

static inline uint8_t ago(const uint8_t *ring, uint32_t last, uint32_t newest, uint32_t age) {
  uint32_t slot = age <= newest ? newest - age : last - (age - newest - 1);
  return ring[slot / 4] >> (slot % 4 * 2) & 3;
}

static inline void fill_unknown(uint8_t *ring, uint32_t bytes) {
  for (uint32_t at = 0; at < bytes; at++) ring[at] = 0x55;
}
