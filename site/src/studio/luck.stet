// Where the page gets its random numbers. The rules are only ever given a seed, so that what they
// make of it can be made again.
import random { Rng }
import ../rules/letters { Chance }

// A school's seed and a letter's chance are each saved as a u32, which has this many values.
const seed_count = 1 << 32

pub fn fresh_seed() -> u32 { u32(Random.below(seed_count)) }
pub fn fresh_rng() -> Rng { random.new(fresh_seed()) }

// This is never 0, which is `first_copy`.
pub fn fresh_chance() -> Chance { Chance(1 + Random.below(seed_count - 1)) }
