// A fixed sequence of numbers that look random.
//
// The perfect covers come from these numbers, and users' saved positions depend on the covers. So
// the package keeps its own generator, which a new release of a library can't change. It's Blackman
// and Vigna's xoshiro256**.

pub type Draws { state: [u64; 4] }

// The state is the first four numbers that SplitMix64 gives for a seed of 0.
pub fn Draws.new() -> Draws {
  Draws {
    state: [
      0xe220_a839_7b1d_cdaf, 0x6e78_9e6a_a1b9_65f4, 0x06c4_5d18_8009_454f, 0xf88b_b8a8_724c_81ec,
    ],
  }
}

pub fn Draws.below(edit self, limit: Int) -> Int {
  require limit >= 1

  claim 0 <= result < limit

  Int(@next().mul_high(u64(limit)))
}

fn Draws.next(edit self) -> u64 {
  [a, b, c, d] = @state
  @state = [a ^ b ^ d, a ^ b ^ c, a ^ c ^ (b <<% 17), (b ^ d).rotate_left(45)]
  (b *% 5).rotate_left(7) *% 9
}
