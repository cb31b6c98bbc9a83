// The places in a file that a wrapped offset may point to.

// The distance between two offsets that are stored alike: 2 to the power of the bits that were
// kept.
pub type Modulus = Int where 1 <= it <= 1 << 56

// The bytes from `start` up to `end`, which isn't one of them.
pub data Span { start: Size, end: Size } where start <= end

pub fn Span.size(self) -> Size {
  claim @start + result == @end

  @end - @start
}

// Returns the first offset at or after `floor` that has these low bits.
pub fn first_target(low_bits: Size, modulus: Modulus, floor: Size) -> Int {
  claim result % modulus == low_bits % modulus
  claim floor <= result < floor + modulus

  floor + (low_bits - floor).floor_mod(modulus)
}

expect first_target(5, 256, 0) == 5
expect first_target(5, 256, 5) == 5
expect first_target(5, 256, 6) == 261
expect first_target(0, 1 << 32, 1) == 1 << 32

// Returns every offset that has these low bits, as far as `last`.
pub fn up_to(low_bits: Size, modulus: Modulus, last: Size) -> List<Size> {
  require low_bits < modulus

  // However narrow the field and large the file, the list is small enough to hold and to print.
  claim result.size <= 1 << 20
  claim every j in 0..result.size, i in 0..j { result[i] < result[j] }
  claim every offset: Size {
    result.has(offset) == (offset <= last and offset % modulus == low_bits)
  }

  var offsets = List<Size>(), next: Int = low_bits
  while next <= last {
    invariant next >= 0 and next % modulus == low_bits

    offsets.push(next)
    next += modulus
  }

  offsets
}

expect up_to(5, 256, 4) == [] and up_to(5, 256, 260) == [5] and up_to(5, 256, 261) == [5, 261]
