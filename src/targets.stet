// The places in a file that a wrapped offset may point to.

// The distance between two offsets that are stored alike: 2 to the power of the bits that were
// kept.
pub type Modulus = Int where 1 <= it <= 1 << 56

// The bytes from `start` up to `end`, which isn't one of them.
pub data Span { start: Size, end: Size } where start <= end

pub fn Span.size(self) -> Size {
  claim @start + result == @end

  @end - @start
}

pub spec fn Span.has(self, offset: Int) -> Bool { @start <= offset < @end }

pub spec fn Span.overlaps(self, other: Span) -> Bool {
  max(@start, other.start) < min(@end, other.end)
}

// Returns the first offset at or after `floor` that has these low bits.
pub fn first_target(low_bits: Size, modulus: Modulus, floor: Size) -> Int {
  claim result % modulus == low_bits % modulus
  claim floor <= result < floor + modulus

  floor + (low_bits - floor).floor_mod(modulus)
}

expect first_target(5, 256, 0) == 5
expect first_target(5, 256, 5) == 5
expect first_target(5, 256, 6) == 261
expect first_target(0, 1 << 32, 1) == 1 << 32

// Enough for a field of 16 bits in a file of 64 GiB, or one of 32 bits in 4 PiB.
const max_listed = 1 << 20

pub data TooMany { count: Int }

// Returns every offset that has these low bits, as far as `last`.
pub fn up_to(low_bits: Size, modulus: Modulus, last: Size) -> List<Size> {
  require low_bits < modulus

  // However narrow the field and large the file, the list is small enough to hold and to print.
  claim if succeeds { result.size <= 1 << 20 }
  claim fails == (low_bits + (1 << 20) * modulus <= last)

  claim if succeeds {
    every j in 0..result.size, i in 0..j { result[i] < result[j] }
  }

  claim every offset: Size {
    if succeeds {
      result.has(offset) == (offset <= last and offset % modulus == low_bits)
    }
  }

  count = (last - low_bits).floor_div(modulus) + 1
  if count > max_listed { fail TooMany { count } }

  var offsets = List<Size>(), next: Int = low_bits
  while next <= last {
    invariant next == low_bits + offsets.size * modulus

    offsets.push(next)
    next += modulus
  }

  offsets
}

expect up_to(5, 256, 4) == [] and up_to(5, 256, 260) == [5] and up_to(5, 256, 261) == [5, 261]
expect up_to(5, 256, 4 + (256 << 20)).size == 1_048_576
expect up_to(5, 256, 5 + (256 << 20)) fails TooMany { count: 1_048_577 }
