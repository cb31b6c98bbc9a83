// Numbers and marks at fixed places in a table entry, a record header or the file.
import codec
import json { Json }

pub type ByteOrder = little | big

pub ByteOrder is Json

// An unsigned number. In a field of the file itself, a negative `at` counts from the file's end.
pub data Field { at: Position, bytes: ByteCount, bits: BitCount? = none }
  where (bits else 0) <= 8 * bytes, "has more bits than its bytes hold"

pub type Position = Int where -(1 << 56) <= it <= 1 << 56
pub type ByteCount = Int where 1 <= it <= 8
pub type BitCount = Int where 1 <= it <= 64

pub Field is Json

// How many of the low bits belong to the number. Any others may be flags.
pub fn Field.width(self) -> BitCount {
  claim if @bits is some(given) { result == given } else { result == 8 * @bytes }

  @bits else (8 * @bytes)
}

pub fn Field.fits_in(self, size: Size) -> Bool { 0 <= @at <= size - @bytes }

// Where a field of the file itself starts, which may be outside the file.
pub fn Field.start_in(self, file_size: Size) -> Int {
  if @at < 0 { file_size + @at } else { @at }
}

// The number that the field's bytes stand for, or 0 if it lies outside the block.
pub spec fn Field.stored_in(self, block: [u8], order: ByteOrder) -> Int {
  claim 0 <= result < 1 << (@bits else (8 * @bytes))

  if @at < 0 or @at + @bytes > block.size { return 0 }
  stored = block[@at..@at + @bytes]
  whole = if order is :big { big_endian(stored) } else { little_endian(stored) }
  whole % (1 << (@bits else (8 * @bytes)))
}

pub fn Field.value_in(self, block: [u8], order: ByteOrder) -> u64 {
  require @fits_in(block.size)
  claim result == @stored_in(block, order)

  stored = block[@at..@at + @bytes]
  var value = u64(0)
  match order {
    :big => for byte in stored { value = (value << 8) | u64(byte) }
    :little => for byte in reverse stored { value = (value << 8) | u64(byte) }
  }

  value & (u64.max_value() >> (64 - @width()))
}

// Bytes that are always the same, such as a sync word.
pub data Magic { at: Size = 0, hex: HexBytes }
  where not hex.bytes.is_empty(), "needs at least one byte"

pub data HexBytes { bytes: List<u8> }

pub Magic is Json

pub HexBytes is Shown {
  fn text(self) -> Text { codec.hex(@bytes) }
}

pub HexBytes is FromText {
  misfit = "must be pairs of hex digits"

  fn read(text: Str) -> HexBytes? { HexBytes { bytes: try codec.from_hex(text) } }
}

pub fn Magic.fits_in(self, size: Size) -> Bool { @at <= size - @hex.bytes.size }

pub fn Magic.is_in(self, block: [u8]) -> Bool {
  require @fits_in(block.size)
  claim result == appears_at(block, @hex.bytes, @at)

  block[@at..].starts_with(@hex.bytes)
}

// Every magic is evidence: wherever it's found, some other byte there would have ruled it out.
pub proof fn magic_can_fail(magic: Magic, block: [u8], other: u8) {
  require appears_at(block, magic.hex.bytes, magic.at), block.get(magic.at) != other
  claim magic.at < block.size
    and not appears_at(block.with_item_at(magic.at, other), magic.hex.bytes, magic.at)
}
