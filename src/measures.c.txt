static inline int64_t bits_of(double level) {
  return (union { double level; int64_t bits; }){level}.bits;
}

// Rounds a level that's in range to the nearest step of numerator / denominator. It uses integers,
// since compilers differ in how they round floats. It starts from the outer edge of the numbers
// that are read as this double, so that a decimal tie such as 0.15 goes away from zero.
static inline int64_t to_steps(double level, int64_t numerator, int64_t denominator) {
  int64_t bits = bits_of(level) & 0x7fffffffffffffff;
  int64_t edge = ((bits & 0xfffffffffffff) + 0x10000000000000) * 2 + 1;

  // Twice that edge is edge / 2^(1075 - exponent). This multiplies its fraction, a bit at a time.
  int64_t carry = 0;
  for (int64_t exponent = bits >> 52; exponent < 1075 && edge + carry > 0; exponent++) {
    carry = (carry + (edge & 1) * denominator) >> 1;
    edge = edge >> 1;
  }
  int64_t steps = (edge * denominator + carry + numerator) / (2 * numerator);
  return level < 0 ? -steps : steps;
}

// A queue of readings is a ring with the slots 0 to `last`.
static inline uint32_t next_slot(uint32_t last, uint32_t newest) {
  return newest == last ? 0 : newest + 1;
}

static inline uint32_t slot_at(uint32_t last, uint32_t newest, uint32_t age) {
  return age <= newest ? newest - age : last - (age - newest - 1);
}

// A slot keeps 0 for a missing reading, 1 for the lowest step of the range, and so on.
static inline int64_t steps_or(int64_t kept, int64_t lowest, int64_t if_missing) {
  return kept == 0 ? if_missing : lowest + kept - 1;
}

// Whether a times one side is above b times the other. Rules that could overflow this are refused.
static inline uint8_t exceeds(int64_t a, int64_t a_least, int64_t a_greatest,
                              int64_t b, int64_t b_least, int64_t b_greatest) {
  return judge(a * a_least > b * b_greatest, a * a_greatest > b * b_least);
}
