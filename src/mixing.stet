// The arithmetic of hashing. A hash is a state that starts from the seed, and has words mixed in.
// A stranger knows the words and these constants, but not the state. So both factors of a product
// that takes in a word depend on the state, or its effect could be foreseen and undone.

// The first bits of the fractions of the golden ratio and of pi. Any odd, irregular ones would do.
const multiplier: u64 = 0x9e37_79b9_7f4a_7c15
pub const salt: u64 = 0x243f_6a88_85a3_08d3

// More of pi, made odd, so that each word of a row counts differently.
const row_salts: [u64; 8] = [
  0x1319_8a2e_0370_7345,
  0xa409_3822_299f_31d1,
  0x082e_fa98_ec4e_6c89,
  0x4528_21e6_38d0_1377,
  0xbe54_66cf_34e9_0c6d,
  0xc0ac_29b7_c97c_50dd,
  0x3f84_d5b5_b547_0917,
  0x9216_d5d9_8979_fb1b,
]

// The salt comes last too, so that a seed that's the salt doesn't leave a row's secrets all zero.
pub inline fn begin(seed: u64) -> u64 { scramble(seed) +% salt }

// One product leaves patterns in the last word's effect, so the result is mixed once more.
pub inline fn finish(state: u64) -> u64 { scramble(state) }

pub inline fn mix(state: u64, word: u64) -> u64 { folded_product(state ^ word, state ^ multiplier) }

pub inline fn mix_pair(state: u64, first: u64, second: u64) -> u64 {
  pair_product(state, 0, first, second)
}

// None of a row's products waits for another.
pub inline fn mix_row<n>(state: u64, row: [u8; n]) -> u64 {
  var mixed = u64(0)
  for k in 0..n / 16 {
    mixed ^= pair_product(state, 2 * k, row.load_le64(16 * k), row.load_le64(16 * k + 8))
  }

  mixed
}

// Multiplies the words at `place` and `place + 1` of a row, each with its own secret. A shift or a
// rotation of the state won't do for those. One factor would be a small multiple of the other, and
// a change to either word could make up for a change to the other.
inline fn pair_product(state: u64, place: Size, first: u64, second: u64) -> u64 {
  require place + 1 < row_salts.size

  folded_product(first ^ (state *% row_salts[place]), second ^ (state *% row_salts[place + 1]))
}

inline fn scramble(value: u64) -> u64 { folded_product(value ^ salt, multiplier) }

// Folding the product's halves together lets high bits affect low ones.
inline fn folded_product(x: u64, y: u64) -> u64 { (x *% y) ^ x.mul_high(y) }
