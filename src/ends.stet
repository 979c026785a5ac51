// The two ends of time, which are about 36,000 years either side of zero.

// Duration has no names for its ends, but `from_seconds` clamps to them. So these are its largest
// and smallest values, and no sample can be earlier than `beginning`.
pub const longest = Duration.from_seconds(Int.max_value())
pub const beginning = Duration.from_seconds(Int.min_value())

// The largest Duration in microseconds, for claims and proofs. It's written out, and not taken from
// `longest`, so that a slip in the code's limit can't move the limit that the code is judged by.
pub const max_micros = 1 << 60

expect longest.micros() == max_micros and beginning.micros() == -max_micros
