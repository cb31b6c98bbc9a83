// Tests one target of one link by itself: its alignment, its header and its size.
import ./layouts { Layout }
import ./tables { Table }
import ./targets { Span }

pub data Evidence {
  layout: Layout,
  area: Span,    // where records may lie
  table: Table,  // which may be inside the area
}

pub type Outcome = passes(size: Size) | rejected(Rejection)

pub table Rejection | reason: Str {
  outside_area      | "outside the area for records"
  in_table          | "overlaps the table of links"
  misaligned        | "misaligned"
  wrong_magic       | "no magic"
  mismatch          | "the header doesn't match the link"
  sizes_disagree    | "the sizes disagree"
  too_small         | "too small for a record"
  too_large         | "larger than max_size"
}

// Whether this header, and the entry if there is one, agree on a record of this size, which is one
// that the layout allows.
pub spec fn is_header(layout: Layout, entry: [u8]?, header: [u8], size: Int) -> Bool {
  order = layout.byte_order
  record = layout.record
  (if record.magic is some(magic) { appears_at(header, magic.hex.bytes, magic.at) })
    and (if record.fixed_size is some(fixed) { size == fixed })
    and (if record.size is some(field) { size == field.stated_in(header, order) })
    and (if record.max_size is some(max_size) { size <= max_size })
    and size >= max(record.header_size, 1)
    and (if entry is some(bytes) {
      (if layout.entry.record_size is some(field) { size == field.stated_in(bytes, order) })
        and every pair in layout.matches {
          pair.entry.stored_in(bytes, order) == pair.header.stored_in(header, order)
        }
    })
}

// Whether these bytes lie in the area for records, clear of the table.
pub spec fn Evidence.has_room(self, start: Int, size: Int) -> Bool {
  @area.start <= start
    and start + size <= @area.end
    and max(start, @table.span.start) >= min(start + size, @table.span.end)
}

// Rejects a target without reading it, if no header could be there.
pub fn Evidence.objection_to_start(self, start: Size) -> Rejection? {
  if @objection_to_extent(start, @min_size()) is some(rejection) { return rejection }
  if (start - @area.start) % @layout.record.alignment != 0 { return :misaligned }
  none
}

// The first offset at or after `floor` where a record may start.
pub spec fn Evidence.aligned(self, floor: Int) -> Int {
  opaque

  claim floor <= result < floor + @layout.record.alignment
  claim (result - @area.start) % @layout.record.alignment == 0

  floor + (@area.start - floor).floor_mod(@layout.record.alignment)
}

pub fn Evidence.first_aligned(self, floor: Size) -> Int {
  claim result == @aligned(floor)

  targets.first_target(@area.start, @layout.record.alignment, floor)
}

// Tests the bytes at `start` as the header of the record that this table entry describes. With no
// entry, it makes all the tests that don't need one.
pub fn Evidence.test_header(self, entry: [u8]?, header: [u8], start: Size) -> Outcome {
  require entry is not none or @layout.record.gives_size()

  // Whatever a header says, its record is never empty, outside the area or on top of the table.
  claim if result is :passes(length) { length > 0 and @has_room(start, length) }

  // It passes just the headers that the layout allows, with the size that they state.
  claim every length: Size {
    (result == :passes(length))
      == (is_header(@layout, entry, header, length) and @has_room(start, length))
  }

  order = @layout.byte_order
  record = @layout.record
  if record.magic is some(magic) and not magic.is_in(header) { return :rejected(:wrong_magic) }
  if entry is some(bytes) {
    for pair in @layout.matches {
      if pair.entry.value_in(bytes, order) != pair.header.value_in(header, order) {
        return :rejected(:mismatch)
      }
    }
  }

  size = @agreed_size(entry, header) else return :rejected(:sizes_disagree)
  if size < @min_size() { return :rejected(:too_small) }
  if record.max_size is some(max_size) and size > max_size { return :rejected(:too_large) }
  if @objection_to_extent(start, size) is some(rejection) { return :rejected(rejection) }
  :passes(Size(size))
}

fn Evidence.min_size(self) -> Size { max(@layout.record.header_size, 1) }

// A layout has one to three ways to tell a record's size. Returns none if they differ.
fn Evidence.agreed_size(self, entry: [u8]?, header: [u8]) -> i128? {
  order = @layout.byte_order
  stated = [
    @layout.record.fixed_size.map(size => i128(size)),
    @layout.record.size?.size_in(header, order),
    if entry is some(bytes) { @layout.entry.record_size?.size_in(bytes, order) } else { none },
  ]
  first = stated[0] else stated[1] else stated[2] else panic("a layout always gives a size")
  if stated.all(size => size is none or size == first) { first } else { none }
}

fn Evidence.objection_to_extent(self, start: Size, size: i128) -> Rejection? {
  end = i128(start) + size
  if start < @area.start or end > @area.end { return :outside_area }
  if max(start, @table.span.start) < min(end, i128(@table.span.end)) { return :in_table }
  none
}
