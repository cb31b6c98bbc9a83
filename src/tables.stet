// Finds the table of links in a recording.
import ./fields { Field }
import ./layouts { Layout }
import ./misfits { Misfit }
import ./sources { Source }
import ./stored
import ./targets { Span }

pub data Table {
  state: TableState,
  span: Span,           // the bytes that it takes
  stated_count: u64,    // of links, as the file or the layout gives it
  whole_entries: Size,  // which are the links
} where whole_entries <= stated_count

pub type TableState =
  | whole
  | cut_short  // It takes the rest of the file.
  | not_found  // It takes no bytes, and has no count.

// Whether a command refuses a table that's cut short or not found, or makes do with it.
pub type Wanted = whole_table | any_table

const missing = Table {
  state: :not_found,
  span: Span { start: 0, end: 0 },
  stated_count: 0,
  whole_entries: 0,
}

// A place that holds the whole table outranks any that hold only part of one.
pub fn find(edit source: Source, layout: Layout, wanted: Wanted) -> Table {
  claim if succeeds and wanted is :whole_table { result.state is :whole }
  claim every contents: List<u8> {
    if succeeds and source.holds(contents) {
      stored.has_fields(layout, contents) and stored.is_table(layout, contents, result)
    }
  }

  claim every contents: List<u8> {
    if fails Misfit and source.holds(contents) { not has_wanted(layout, contents, wanted) }
  }

  // If it has to be whole, the misfit names what's wrong.
  claim every contents: List<u8> {
    if fails Misfit(misfit) and wanted is :whole_table and source.holds(contents) {
      match misfit {
        :table_too_large(_) | :table_not_found => not stored.has_whole_table(layout, contents)
        :table_uncertain(_) => stored.has_whole_table(layout, contents)
        else => not stored.has_fields(layout, contents)
      }
    }
  }

  count = read_count(edit source, layout)
  size = i128(count) * i128(layout.entry.size) + i128(layout.table.header_size)
  fits = size <= source.size
  if fits and find_start(edit source, layout, source.size - Size(size)) is some(start) {
    span = Span { start, end: start + Size(size) }
    return Table { state: :whole, span, stated_count: count, whole_entries: Size(count) }
  }

  match wanted {
    :whole_table => fail if fits { Misfit.table_not_found } else { Misfit.table_too_large(count) }
    :any_table => {
      check_fields(source, layout)
      find_cut(edit source, layout) else missing
    }
  }
}

// Whether the file has the fields that lead to its table, and they leave no doubt about it.
pub spec fn has_wanted(layout: Layout, contents: [u8], wanted: Wanted) -> Bool {
  match wanted {
    :whole_table => stored.has_table(layout, contents)
    :any_table => stored.has_fields(layout, contents)
      and any table: Table { stored.is_table(layout, contents, table) }
  }
}

// Refuses a file that's too short for the count's field or the pointer's, even if it has no room
// for a table either.
fn check_fields(source: Source, layout: Layout) {
  claim every contents: List<u8> {
    if contents.size == source.size { succeeds == stored.has_fields(layout, contents) }
  }

  if layout.table.count is :field(field) { check_field(source, field) }
  if layout.table.place is :pointer(field) { check_field(source, field) }
}

// It's only called once no place has been found to hold the whole table.
fn find_cut(edit source: Source, layout: Layout) -> Table? {
  last_start = source.size - layout.table.header_size
  if layout.table.place is :before_end(_) or last_start < 0 { return none }

  start = try find_start(edit source, layout, last_start)
  whole_entries = (last_start - start) / layout.entry.size

  // This reads the count a second time, which the bytes in the summary include.
  stated_count = read_count(edit source, layout)
  if stated_count < whole_entries { fail source.changed() }  // It didn't fit the first time.

  Table { state: :cut_short, span: Span { start, end: source.size }, stated_count, whole_entries }
}

fn read_count(edit source: Source, layout: Layout) -> u64 {
  match layout.table.count {
    :fixed(fixed) => u64(fixed)
    :field(field) => read_field(edit source, field, layout)
  }
}

// Returns the one place up to `last_start` that the layout allows, and that has the table's magic.
// The pointer to the table may have wrapped too. As with a link, we don't guess among its targets.
fn find_start(edit source: Source, layout: Layout, last_start: Size) -> Size? {
  proved require last_start + layout.table.header_size <= source.size
  claim if succeeds and result is some(start) { start <= last_start }
  claim every contents: List<u8>, start: Size {
    if succeeds and source.holds(contents) {
      stored.has_pointer(layout, contents)
        and (result == start) == stored.is_marked_target(layout, contents, last_start, start)
    }
  }

  claim every contents: List<u8> {
    if fails Misfit(misfit) and source.holds(contents) {
      if misfit is :table_uncertain(listed) {
        listed.size > 1 and listed[0] < listed[1] and every start: Size {
          listed.has(start) == stored.is_marked_target(layout, contents, last_start, start)
        }
      } else {
        misfit is :field_outside_file(_) and not stored.has_fields(layout, contents)
      }
    }
  }

  var starts = List<Size>()
  places = table_targets(edit source, layout, last_start)
  for tried, start in places {
    invariant every contents: List<u8> {
      if source.holds(contents) {
        starts == places[..tried].filter(place => stored.has_table_magic(layout, contents, place))
      }
    }

    if has_table_magic(edit source, layout, start) { starts.push(start) }
  }

  match starts {
    [] => none
    [start] => start
    else => fail Misfit.table_uncertain(starts)
  }
}

// Returns the places where the layout allows the table to start, up to `last_start`.
fn table_targets(edit source: Source, layout: Layout, last_start: Size) -> List<Size> {
  claim if succeeds {
    every j in 0..result.size, i in 0..j { result[i] < result[j] }
  }

  claim every contents: List<u8> {
    if succeeds and source.holds(contents) {
      stored.has_pointer(layout, contents) and every start: Size {
        result.has(start) == stored.is_table_target(layout, contents, last_start, start)
      }
    }
  }

  match layout.table.place {
    :at(start) => if start <= last_start { [start] } else { [] }
    :before_end(gap) => if gap <= last_start { [last_start - gap] } else { [] }
    :pointer(field) => {
      low_bits = Size(read_field(edit source, field, layout))
      targets.up_to(low_bits, layouts.modulus_of(field), last_start)
    }
  }
}

fn has_table_magic(edit source: Source, layout: Layout, start: Size) -> Bool {
  proved require start + layout.table.header_size <= source.size
  claim every contents: List<u8> {
    if succeeds and source.holds(contents) {
      result == stored.has_table_magic(layout, contents, start)
    }
  }

  magic = layout.table.magic else return true
  var header = List.filled(layout.table.header_size, u8(0))
  source.fill(start, edit header)
  magic.is_in(header)
}

fn read_field(edit source: Source, field: Field, layout: Layout) -> u64 {
  claim every contents: List<u8> {
    if succeeds and source.holds(contents) {
      stored.has_field(contents, field) and result == stored.file_field(field, layout, contents)
    }
  }

  check_field(source, field)
  var bytes = List.filled(field.bytes, u8(0))
  source.fill(field.start_in(source.size), edit bytes)
  Field { ..field, at: 0 }.value_in(bytes, layout.byte_order)
}

fn check_field(source: Source, field: Field) {
  start = field.start_in(source.size)
  if start < 0 or start > source.size - field.bytes { fail Misfit.field_outside_file(field.at) }
}
