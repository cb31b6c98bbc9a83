// Numbers and marks at fixed places in a table entry, a record header or the file.
import codec
import json { Json }

pub type ByteOrder = little | big

pub ByteOrder is Json

// An unsigned number. In a field of the file itself, a negative `at` counts from the file's end.
pub data Field { at: Position, bytes: ByteCount, bits: BitCount? = none }
  where (bits else 0) <= 8 * bytes, "has more bits than its bytes hold"

pub type Position = Int where -(1 << 56) <= it <= 1 << 56
pub type ByteCount = Int where 1 <= it <= 8
pub type BitCount = Int where 1 <= it <= 64

pub Field is Json

// How many of the low bits belong to the number. Any others may be flags.
pub fn Field.width(self) -> BitCount { @bits else (8 * @bytes) }

pub fn Field.fits_in(self, size: Size) -> Bool { 0 <= @at <= size - @bytes }

pub fn Field.value_in(self, block: [u8], order: ByteOrder) -> u64 {
  require @fits_in(block.size)

  stored = block[@at..@at + @bytes]
  var value = u64(0)
  match order {
    :big => for byte in stored { value = (value << 8) | u64(byte) }
    :little => for byte in reverse stored { value = (value << 8) | u64(byte) }
  }

  value & (u64.max_value() >> (64 - @width()))
}

// Bytes that are always the same, such as a sync word.
pub data Magic { at: Size = 0, hex: HexBytes }

pub data HexBytes { bytes: List<u8> }

pub Magic is Json

pub HexBytes is Shown {
  fn text(self) -> Text { codec.hex(@bytes) }
}

pub HexBytes is FromText {
  misfit = "must be pairs of hex digits"

  fn read(text: Str) -> HexBytes? { HexBytes { bytes: try codec.from_hex(text) } }
}

pub fn Magic.fits_in(self, size: Size) -> Bool { @at <= size - @hex.bytes.size }

pub fn Magic.is_in(self, block: [u8]) -> Bool {
  require @fits_in(block.size)

  block[@at..].starts_with(@hex.bytes)
}
