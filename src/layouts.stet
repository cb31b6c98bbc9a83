// What the user tells us of the file's format. README.md explains each setting.
import io
import json { Json }
import ./fields { ByteOrder, Field, Magic }
import ./targets { Modulus }

pub type Positive = Int where 1 <= it <= 1 << 56

// A header is read whole at each target, so a mistyped size mustn't ask for much of the file.
pub type HeaderSize = Size where it <= 1 << 20, "a header takes at most 1 MiB"

pub data Layout {
  byte_order: ByteOrder,
  table: TableLayout,
  entry: EntryLayout,
  record: RecordLayout,
  matches: List<Match> = [],
}
  where matches.all(pair => pair.entry.fits_in(entry.size)), "a match lies outside the entry",
    matches.all(pair => pair.header.fits_in(record.header_size)), "a match lies outside the header",
    record.fixed_size is not none or record.size is not none or entry.record_size is not none,
    "needs record.size, record.fixed_size or entry.record_size"

// The table of links is a header, which may be empty, and then the entries.
pub data TableLayout {
  place: Place,
  count: Count,
  header_size: HeaderSize = 0,
  magic: Magic? = none,
} where magic?.fits_in(header_size) != false, "its magic lies outside header_size"

pub type Place =
  | at(Size)
  | before_end(Size)  // This many bytes follow the table.
  | pointer(OffsetField)

pub type Count = fixed(Size) | field(Field)

pub data EntryLayout {
  size: Positive,
  offset: OffsetField,
  sequence: Field? = none,
  ties_in_table_order: Bool = false,
  record_size: SizeField? = none,
}
  where offset.fits_in(size), "its offset lies outside the entry",
    sequence?.fits_in(size) != false, "its sequence lies outside the entry",
    record_size?.field.fits_in(size) != false, "its record_size lies outside the entry"

pub data RecordLayout {
  area_start: Size = 0,
  file_trailer: Size = 0,
  alignment: Positive = 1,
  header_size: HeaderSize = 0,
  magic: Magic? = none,
  size: SizeField? = none,
  fixed_size: Positive? = none,
  max_size: Positive? = none,
}
  where magic?.fits_in(header_size) != false, "its magic lies outside header_size",
    size?.field.fits_in(header_size) != false, "its size lies outside header_size",
    (fixed_size else header_size) >= header_size, "its fixed_size is below header_size",
    (max_size else header_size) >= header_size, "its max_size is below header_size"

// A number, such as a ping's, that's in both a link's entry and its record's header.
pub data Match { entry: Field, header: Field }

// A record's whole size is the field's value, times `unit`, plus `plus`.
pub data SizeField { field: Field, unit: Positive = 1, plus: Size = 0 }

// A field that holds the low bits of an offset.
pub type OffsetField = Field where it.width() <= 56, "a wrapped offset has at most 56 bits"

pub Layout is Json
pub TableLayout is Json
pub Place is Json
pub Count is Json
pub EntryLayout is Json
pub RecordLayout is Json
pub Match is Json
pub SizeField is Json

// A layout takes a few hundred bytes. A larger file than this is likely to be the recording.
const max_layout_bytes = 1 << 20

pub data LayoutTooLarge {}

pub fn load(path: Path) -> Layout {
  claim never uses files except [io.read]
  claim before io.read(from, limit) { from == path and limit <= 1_048_576 }

  text = io.read(path, max_bytes: max_layout_bytes) catch io.Error { reason: :too_large, .. } {
    fail LayoutTooLarge {}
  }

  parse(text)
}

pub fn parse(text: [u8]) -> Layout { json.decode_strict<Layout>(text) }

// Whether a record's size can be told without its entry.
pub fn RecordLayout.gives_size(self) -> Bool { @size is not none or @fixed_size is not none }

// Names the settings that it would take to recognize a record without its entry.
pub fn RecordLayout.missing_for_salvage(self) -> Str? {
  match (@magic is not none, @gives_size()) {
    (true, true) => none
    (false, true) => "record.magic"
    (true, false) => "record.size or record.fixed_size"
    (false, false) => "record.magic, and record.size or record.fixed_size"
  }
}

pub fn modulus_of(field: OffsetField) -> Modulus {
  claim result == 1 << (field.bits else (8 * field.bytes))

  1 << field.width()
}

pub spec fn SizeField.stated_in(self, block: [u8], order: ByteOrder) -> Int {
  @field.stored_in(block, order) * @unit + @plus
}

// The result is wide enough for any bytes, since most targets aren't really headers.
pub fn SizeField.size_in(self, block: [u8], order: ByteOrder) -> i128 {
  claim result == @stated_in(block, order)

  i128(@field.value_in(block, order)) * i128(@unit) + i128(@plus)
}
