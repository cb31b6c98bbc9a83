// The places in a file that a wrapped offset may point to.

// The distance between two offsets that are stored alike: 2 to the power of the bits that were
// kept.
pub type Modulus = Int where 1 <= it <= 1 << 56

// The bytes from `start` up to `end`, which isn't one of them.
pub data Span { start: Size, end: Size } where start <= end

pub fn Span.size(self) -> Size { @end - @start }

// Returns the first offset at or after `floor` that has these low bits.
pub fn first_target(low_bits: Size, modulus: Modulus, floor: Size) -> Int {
  claim result % modulus == low_bits % modulus
  claim floor <= result < floor + modulus

  floor + (low_bits - floor).floor_mod(modulus)
}

expect first_target(5, 256, 0) == 5
expect first_target(5, 256, 5) == 5
expect first_target(5, 256, 6) == 261
expect first_target(0, 1 << 32, 1) == 1 << 32
