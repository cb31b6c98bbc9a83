// Finds the table of links in a recording.
import ./evidence { TableState }
import ./fields { Field }
import ./layouts { Layout }
import ./misfits { Misfit }
import ./sources { Source }
import ./stored
import ./targets { Span }

// The pointer to the table may have wrapped too. As with a link, we don't guess among its targets.
pub fn find_table(edit source: Source, layout: Layout) -> Span {
  claim every contents: List<u8> {
    if succeeds and source.holds(contents) {
      stored.has_fields(layout, contents)
        and stored.is_only_table_start(layout, contents, result.start)
        and result.size() == stored.table_size(layout, contents)
    }
  }

  claim every contents: List<u8> {
    if fails Misfit and source.holds(contents) { not stored.has_table(layout, contents) }
  }

  claim every contents: List<u8> {
    if fails Misfit(misfit) and source.holds(contents) {
      match misfit {
        :table_too_large(_) | :table_not_found => not stored.has_whole_table(layout, contents)
        :table_uncertain(_) => stored.has_whole_table(layout, contents)
        else => not stored.has_fields(layout, contents)
      }
    }
  }

  count = read_count(edit source, layout)
  wide_size = i128(count) * i128(layout.entry.size) + i128(layout.table.header_size)
  if wide_size > source.size { fail Misfit.table_too_large(count) }
  size = Size(wide_size)

  start = find_table_start(edit source, layout, source.size - size) else fail Misfit.table_not_found
  Span { start, end: start + size }
}

// A place that holds the whole table outranks any that hold only part of one.
pub fn find_damaged_table(edit source: Source, layout: Layout) -> (Span, TableState) {
  claim every contents: List<u8> {
    if succeeds and source.holds(contents) {
      stored.has_fields(layout, contents) and stored.is_table(layout, contents, result.0, result.1)
    }
  }

  claim every contents: List<u8>, span: Span, state: TableState {
    if fails Misfit and source.holds(contents) {
      not stored.has_fields(layout, contents) or not stored.is_table(layout, contents, span, state)
    }
  }

  table = find_table(edit source, layout) catch Misfit.table_too_large(_) | Misfit.table_not_found {
    return find_cut_table(edit source, layout)
  }

  (table, :whole)
}

// It's only called once no place has been found to hold the whole table.
fn find_cut_table(edit source: Source, layout: Layout) -> (Span, TableState) {
  // The file has to hold the pointer, even if it has no room for anything to point to.
  if layout.table.place is :pointer(field) { _ = locate(source, field) }

  if layout.table.place is :at(_) | :pointer(_)
      and layout.table.header_size <= source.size
      and find_table_start(edit source, layout, source.size - layout.table.header_size)
        is some(start) {
    (Span { start, end: source.size }, :cut_short(read_count(edit source, layout)))
  } else {
    (Span { start: 0, end: 0 }, :not_found)
  }
}

fn read_count(edit source: Source, layout: Layout) -> u64 {
  match layout.table.count {
    :fixed(fixed) => u64(fixed)
    :field(field) => read_field(edit source, field, layout)
  }
}

// Returns the one place up to `last_start` that the layout allows, and that has the table's magic.
fn find_table_start(edit source: Source, layout: Layout, last_start: Size) -> Size? {
  proved require last_start + layout.table.header_size <= source.size
  claim if succeeds and result is some(start) { start <= last_start }
  claim every contents: List<u8>, start: Size {
    if succeeds and source.holds(contents) {
      (result == start) == stored.is_marked_target(layout, contents, last_start, start)
    }
  }

  claim every contents: List<u8> {
    if fails Misfit(misfit) and source.holds(contents) {
      if misfit is :table_uncertain(listed) {
        listed.size > 1 and listed[0] < listed[1] and every start: Size {
          listed.has(start) == stored.is_marked_target(layout, contents, last_start, start)
        }
      } else {
        misfit is :field_outside_file(_) and not stored.has_fields(layout, contents)
      }
    }
  }

  var starts = List<Size>()
  places = table_targets(edit source, layout, last_start)
  for tried, start in places {
    invariant every contents: List<u8> {
      if source.holds(contents) {
        starts == places[..tried].filter(place => stored.has_table_magic(layout, contents, place))
      }
    }

    if has_table_magic(edit source, layout, start) { starts.push(start) }
  }

  match starts {
    [] => none
    [start] => start
    else => fail Misfit.table_uncertain(starts)
  }
}

// Returns the places where the layout allows the table to start, up to `last_start`.
fn table_targets(edit source: Source, layout: Layout, last_start: Size) -> List<Size> {
  claim if succeeds {
    every j in 0..result.size, i in 0..j { result[i] < result[j] }
  }

  claim every contents: List<u8> {
    if succeeds and source.holds(contents) {
      every start: Size {
        result.has(start) == stored.is_table_target(layout, contents, last_start, start)
      }
    }
  }

  match layout.table.place {
    :at(start) => if start <= last_start { [start] } else { [] }
    :before_end(gap) => if gap <= last_start { [last_start - gap] } else { [] }
    :pointer(field) => {
      low_bits = Size(read_field(edit source, field, layout))
      targets.up_to(low_bits, layouts.modulus_of(field), last_start)
    }
  }
}

fn has_table_magic(edit source: Source, layout: Layout, start: Size) -> Bool {
  proved require start + layout.table.header_size <= source.size
  claim every contents: List<u8> {
    if succeeds and source.holds(contents) {
      result == stored.has_table_magic(layout, contents, start)
    }
  }

  magic = layout.table.magic else return true
  var header = List.filled(layout.table.header_size, u8(0))
  source.fill(start, edit header)
  magic.is_in(header)
}

fn read_field(edit source: Source, field: Field, layout: Layout) -> u64 {
  claim every contents: List<u8> {
    if succeeds and source.holds(contents) { result == stored.file_field(field, layout, contents) }
  }

  at = locate(source, field)
  var bytes = List.filled(field.bytes, u8(0))
  source.fill(at, edit bytes)
  Field { ..field, at: 0 }.value_in(bytes, layout.byte_order)
}

// Returns where the field starts, or fails if the file is too short for it.
fn locate(source: Source, field: Field) -> Size {
  at = if field.at < 0 { source.size + field.at } else { field.at }
  if at < 0 or at > source.size - field.bytes { fail Misfit.field_outside_file(field.at) }
  at
}
