// Reads the few parts of a recording that are needed: the table of links, and single headers.
import io
import ./counts { DoubtfulCount }
import ./evidence { Evidence, Outcome }
import ./layouts { Layout }
import ./misfits { Misfit }
import ./recovery { Link }
import ./sources { Source }
import ./stored
import ./tables { Table, Wanted }
import ./targets { Modulus, Span }

pub type Recording {
  source: Source,
  pub readonly evidence: Evidence,
  entries: List<u8>,
  header: List<u8> = [],  // reused for each header that's read
}
  claim @header.size <= @evidence.layout.record.header_size

pub spec fn Recording.name(self) -> Str { @source.name() }

// Whether what it keeps in memory is true of a file that has these contents.
pub spec fn Recording.is_of(self, contents: [u8]) -> Bool {
  first_entry = @evidence.table.span.start + @evidence.layout.table.header_size
  entry_bytes = @evidence.table.whole_entries * @evidence.layout.entry.size
  @size() == contents.size
    and stored.describes(@evidence, contents)
    and @entries.size == entry_bytes
    and @entries == stored.bytes_at(contents, first_entry, @entries.size)
}

// Whether what it keeps in memory, and every read so far, agree with these contents.
pub spec fn Recording.agrees_with(self, contents: [u8]) -> Bool {
  io.holds(@name(), contents) and @is_of(contents)
}

// Whether it has the same file, layout and table, whatever headers have been read since.
pub spec fn Recording.is_same_as(self, other: Recording) -> Bool {
  @name() == other.name()
    and @size() == other.size()
    and identical(@evidence, other.evidence)
    and @entries == other.entries
}

// Whether this is the answer for any such file that has, at `start`, the header that it last read.
pub spec fn Recording.would_answer(
  self,
  contents: [u8],
  number: Size,
  start: Size,
  size: Size?,
) -> Bool {
  opaque
  if @is_of(contents)
      and (not @needs_header(start) or @header == stored.bytes_at(contents, start, @header.size)) {
    stored.all_answers(@evidence, contents).at(number, start) == size
  }
}

spec fn Recording.needs_header(self, start: Size) -> Bool {
  @evidence.objection_to_start(start) is none
}

// Whether the header that it holds was read from `start`, or none could be there.
pub spec fn Recording.has_read_header(self, start: Size) -> Bool {
  not @needs_header(start) or any io.File.read_at(file, at, buffer) returned count {
    file.name == @name() and at == start and count == buffer.size and buffer == @header
  }
}

pub fn open(path: Path, take layout: Layout, wanted: Wanted) -> Recording {
  claim if succeeds {
    result.name() == path.display() and result.evidence.layout == layout
  }

  claim if succeeds and wanted is :whole_table { result.evidence.table.state is :whole }
  claim every contents: List<u8> {
    if succeeds and io.holds(path.display(), contents) { result.is_of(contents) }
  }

  // A file is only a misfit if it has no room for records, or no table of the kind that's wanted.
  claim every contents: List<u8> {
    if fails Misfit and io.holds(path.display(), contents) {
      contents.size < layout.record.area_start + layout.record.file_trailer
        or not tables.has_wanted(layout, contents, wanted)
    }
  }

  claim every contents: List<u8> {
    if fails DoubtfulCount and io.holds(path.display(), contents) {
      stored.is_count_doubtful(layout, contents)
    }
  }

  var source = sources.open(path)
  area = area_in(source, layout)
  table = tables.find(edit source, layout, wanted)
  if counts.is_doubtful(layout, table) { fail DoubtfulCount { count: table.stated_count } }

  entries = read_entries(edit source, layout, table)
  Recording { source, evidence: Evidence { layout, area, table }, entries }
}

pub fn Recording.size(self) -> Size { @source.size }
pub fn Recording.bytes_read(self) -> Int { @source.bytes_read }
pub fn Recording.link_count(self) -> Size { @entries.size / @evidence.layout.entry.size }
pub fn Recording.area(self) -> Span { @evidence.area }
pub fn Recording.modulus(self) -> Modulus { layouts.modulus_of(@evidence.layout.entry.offset) }

// Returns the links in the table's order.
pub fn Recording.links(self) -> List<Link> {
  claim every contents: List<u8> {
    if @is_of(contents) { stored.are_links(result, @evidence, contents) }
  }

  layout = @evidence.layout
  List.filled_by(@link_count(), number => Link {
    low_bits: Size(layout.entry.offset.value_in(@entry(number), layout.byte_order)),
    sequence: layout.entry.sequence?.value_in(@entry(number), layout.byte_order) else u64(number),
  })
}

// Tests whether the link with this number could point to `start`, without regard to other links.
pub fn Recording.test_target(edit self, number: Size, start: Size) -> Outcome {
  // It reads no more than the one header.
  claim io.File.read_at.calls.size <= 1
  claim before io.File.read_at(_, at, buffer) {
    at == start and buffer.size == old @evidence.layout.record.header_size
  }

  claim every contents: List<u8> {
    if succeeds and io.holds(@name(), contents) and @is_of(contents) {
      every size: Size {
        (result == :passes(size)) == stored.passes(@evidence, contents, number, start, size)
      }
    }
  }

  if @evidence.objection_to_start(start) is some(rejection) { return :rejected(rejection) }

  @read_header(start)
  @evidence.test_header(@entry(number), @header, start)
}

// Returns the record at the start of `room`, if one passes there with no entry and ends within it.
pub fn Recording.record_in(edit self, room: Span) -> Span? {
  claim @is_same_as(old self)
  claim before io.File.read_at(_, _, buffer) {
    buffer.size == old @evidence.layout.record.header_size
  }

  claim if succeeds {
    @bytes_read() <= (old self).bytes_read() + @evidence.layout.record.header_size
  }

  claim if succeeds and result is some(record) {
    room.start == record.start and record.start < record.end <= room.end
  }

  claim every contents: List<u8> {
    if succeeds and io.holds(@name(), contents) and @evidence.has_room(room.start, room.size()) {
      every length in 1..=room.size() {
        (result?.size() == length)
          == stored.passes_alone(@evidence.layout, contents, room.start, length)
      }
    }
  }

  if room.size() < @evidence.layout.record.header_size { return none }

  @read_header(room.start)
  :passes(size) = @evidence.test_header(none, @header, room.start) else return none
  if size <= room.size() { Span { start: room.start, end: room.start + size } } else { none }
}

// Returns each offset in the file that has these low bits, with its outcome.
pub fn Recording.test_every_target(
  edit self,
  number: Size,
  low_bits: Size,
) -> List<(Size, Outcome)> {
  claim @is_same_as(old self)
  claim if succeeds {
    @bytes_read() <= (old self).bytes_read() + result.size * @evidence.layout.record.header_size
  }

  claim every contents: List<u8> {
    if succeeds
        and io.holds(@name(), contents)
        and @is_of(contents)
        and stored.is_target(@evidence, contents, number, low_bits)
        and (every tested in result { tested.1 is :rejected(_) }) {
      stored.has_no_header(@evidence, contents, number)
    }
  }

  starts = targets.up_to(low_bits, @modulus(), @size() - 1)
  var outcomes = List<(Size, Outcome)>()
  for done, start in starts {
    invariant @is_same_as(old self) and outcomes.size == done
    invariant @bytes_read() <= (old self).bytes_read() + done * @evidence.layout.record.header_size
    invariant every contents: List<u8> {
      if io.holds(@name(), contents) and @is_of(contents) {
        every i in 0..done, size: Size {
          (outcomes[i].1 == :passes(size))
            == stored.passes(@evidence, contents, number, starts[i], size)
        }
      }
    }

    outcomes.push((start, @test_target(number, start)))
  }

  outcomes
}

// Returns the size of the link's record if it passes its tests at `start`.
pub fn Recording.record_size(edit self, number: Size, start: Size) -> Size? {
  require number < @link_count()
  claim @is_same_as(old self)
  claim if succeeds { @has_read_header(start) }
  claim every contents: List<u8> {
    if succeeds { @would_answer(contents, number, start, result) }
  }

  if @test_target(number, start) is :passes(size) { size } else { none }
}

// Callers have found that a header fits in the file there.
fn Recording.read_header(edit self, start: Size) {
  @header.grow_to(@evidence.layout.record.header_size, 0)
  @source.fill(start, edit @header)
}

fn Recording.entry(self, number: Size) -> [u8] {
  size = @evidence.layout.entry.size
  @entries[number * size..(number + 1) * size]
}

fn area_in(source: Source, layout: Layout) -> Span {
  end = source.size - layout.record.file_trailer
  if end < layout.record.area_start { fail Misfit.no_room_for_records }
  Span { start: layout.record.area_start, end }
}

// Returns the bytes of the table's whole entries.
fn read_entries(edit source: Source, layout: Layout, table: Table) -> List<u8> {
  spec is_fixed = layout.table.count is :fixed(_)
  proved require not counts.is_doubtful(layout, table)
  claim before io.File.read_at(_, _, buffer) { buffer.size <= 1 << 30 or is_fixed }
  claim if succeeds { result.size / layout.entry.size < 1 << 24 or is_fixed }

  if table.state is :not_found { return [] }

  var entries = List.filled(table.whole_entries * layout.entry.size, u8(0))
  source.fill(table.span.start + layout.table.header_size, edit entries)
  entries
}
