// Sampling rates, and which hashes each one selects.

const million = 1_000_000

pub type Rate = Int where 0 <= it <= million

// Whether a hash is in the lowest `rate` millionths of all hashes. The threshold for a million is
// 2^64, which no u64 holds, so this scales the hash down instead.
pub fn is_below_threshold(hash: u64, rate: Rate) -> Bool {
  claim result == (Int(hash) * 1_000_000 < rate * (1 << 64))

  hash.mul_high(million) < u64(rate)
}
