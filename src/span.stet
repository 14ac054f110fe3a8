// The length of a window or a delay, which the rules, the monitor and direct evaluation all use.

// A number of ticks. A station counts them in at most 32 bits.
pub type Span = Int where 1 <= it <= 0xffff_ffff
