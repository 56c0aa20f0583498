// The arithmetic of hashing. A hash is a state that starts from the seed, and has words mixed in.

// The first bits of the fractions of the golden ratio and of pi. Any odd, irregular ones would do.
const multiplier: u64 = 0x9e37_79b9_7f4a_7c15
pub const salt: u64 = 0x243f_6a88_85a3_08d3

// More of pi, so that each word of a row counts differently.
const row_salts: [u64; 8] = [
  0x1319_8a2e_0370_7344,
  0xa409_3822_299f_31d0,
  0x082e_fa98_ec4e_6c89,
  0x4528_21e6_38d0_1377,
  0xbe54_66cf_34e9_0c6c,
  0xc0ac_29b7_c97c_50dd,
  0x3f84_d5b5_b547_0917,
  0x9216_d5d9_8979_fb1b,
]

pub inline fn start(seed: u64) -> u64 { mix(seed, salt) }

// One product leaves patterns in the last word's effect, so the result is mixed once more.
pub inline fn finish(state: u64) -> u64 { mix(state, salt) }

pub inline fn mix(state: u64, word: u64) -> u64 { folded_product(state ^ word, multiplier) }

pub inline fn mix_pair(state: u64, first: u64, second: u64) -> u64 {
  pair_product(state, 0, first ^ row_salts[0], second ^ row_salts[1])
}

// None of a row's products waits for another.
pub inline fn mix_row<n>(state: u64, row: [u8; n]) -> u64 {
  var words = [u64(0); n / 8], mixed = u64(0)
  for k in 0..n / 8 { words[k] = row.load_le64(8 * k) ^ row_salts[k] }
  for k in 0..n / 16 {
    mixed ^= pair_product(state, 2 * k, words[2 * k], words[2 * k + 1])
  }

  mixed
}

// Multiplies the words at `place` and `place + 1` of a row. Each place gets its own rotation of the
// state. So the word that would make a factor zero, or the same as another factor, depends on the
// seed and on all that came before.
inline fn pair_product(state: u64, place: Size, first: u64, second: u64) -> u64 {
  folded_product(first ^ state.rotate_left(9 * place), second ^ state.rotate_left(9 * place + 9))
}

// Folding the product's halves together lets high bits affect low ones.
inline fn folded_product(x: u64, y: u64) -> u64 { (x *% y) ^ x.mul_high(y) }
