// What a recording's bytes mean under its layout. Only claims use this module, and they suppose
// that `contents` is the whole file.
import ./answers { Answers }
import ./evidence { Evidence, is_header }
import ./fields { Field }
import ./layouts { Layout }
import ./recovery { Link }
import ./tables { Table }
import ./verdicts { Verdict, named_targets }

// All that's promised of a file's links and their verdicts.
pub spec fn is_recovery(
  links: [Link],
  judged: [Verdict],
  evidence: Evidence,
  contents: [u8],
) -> Bool {
  opaque
  modulus = layouts.modulus_of(evidence.layout.entry.offset)
  describes(evidence, contents)
    and are_links(links, evidence, contents)
    and have_low_bits(judged, evidence, contents)
    and have_headers(judged, evidence, contents)
    and recovery.are_apart(judged)
    and recovery.are_verdicts(
      judged,
      links,
      modulus,
      evidence.area,
      all_answers(evidence, contents),
    )
}

// Whether the evidence has this file's area for records and its table, and the file has the fields
// that lead to the table.
pub spec fn describes(evidence: Evidence, contents: [u8]) -> Bool {
  opaque
  layout = evidence.layout
  evidence.area.start == layout.record.area_start
    and evidence.area.end == contents.size - layout.record.file_trailer
    and has_fields(layout, contents)
    and is_table(layout, contents, evidence.table)
}

// Whether this is the file's table.
pub spec fn is_table(layout: Layout, contents: [u8], table: Table) -> Bool {
  (start, end) = (table.span.start, table.span.end)
  match table.state {
    :whole => is_only_table_start(layout, contents, start)
      and end == start + table_size(layout, contents)
      and table.stated_count == link_count(layout, contents)
      and table.whole_entries == table.stated_count
    :cut_short => not has_whole_table(layout, contents)
      and is_cut_start(layout, contents, start)
      and (every other: Size { other == start or not is_cut_start(layout, contents, other) })
      and end == contents.size
      and table.stated_count == link_count(layout, contents)
      and table.whole_entries == (end - start - layout.table.header_size) / layout.entry.size
    :not_found => not has_whole_table(layout, contents)
      and (every other: Size { not is_cut_start(layout, contents, other) })
      and start == 0
      and end == 0
      and table.stated_count == 0
      and table.whole_entries == 0
  }
}

pub spec fn has_whole_table(layout: Layout, contents: [u8]) -> Bool {
  any start: Size { is_table_start(layout, contents, start) }
}

// Whether `at` or `pointer` allows this place, and the table's header is whole there.
pub spec fn is_cut_start(layout: Layout, contents: [u8], start: Size) -> Bool {
  layout.table.place is :at(_) | :pointer(_)
    and is_marked_target(layout, contents, contents.size - layout.table.header_size, start)
}

// Whether the file has the fields that lead to its table, and they leave just one place for it.
pub spec fn has_table(layout: Layout, contents: [u8]) -> Bool {
  has_fields(layout, contents) and any start: Size { is_only_table_start(layout, contents, start) }
}

pub spec fn has_fields(layout: Layout, contents: [u8]) -> Bool {
  (if layout.table.count is :field(field) { has_field(contents, field) })
    and has_pointer(layout, contents)
}

// Whether the file has the pointer's field, if the layout has one.
pub spec fn has_pointer(layout: Layout, contents: [u8]) -> Bool {
  if layout.table.place is :pointer(field) { has_field(contents, field) }
}

pub spec fn has_field(contents: [u8], field: Field) -> Bool {
  if field.at < 0 {
    field.bytes <= -field.at <= contents.size
  } else {
    field.at + field.bytes <= contents.size
  }
}

pub spec fn is_only_table_start(layout: Layout, contents: [u8], start: Size) -> Bool {
  is_table_start(layout, contents, start) and every other: Size {
    other == start or not is_table_start(layout, contents, other)
  }
}

pub spec fn is_table_start(layout: Layout, contents: [u8], start: Size) -> Bool {
  is_marked_target(layout, contents, contents.size - table_size(layout, contents), start)
}

pub spec fn is_marked_target(layout: Layout, contents: [u8], last_start: Int, start: Size) -> Bool {
  is_table_target(layout, contents, last_start, start) and has_table_magic(layout, contents, start)
}

// The table would end with the file if it began at `last_start`.
pub spec fn is_table_target(layout: Layout, contents: [u8], last_start: Int, start: Size) -> Bool {
  start <= last_start and match layout.table.place {
    :at(given) => start == given
    :before_end(gap) => start + gap == last_start
    :pointer(field) => start % (1 << field.width()) == file_field(field, layout, contents)
  }
}

pub spec fn has_table_magic(layout: Layout, contents: [u8], start: Size) -> Bool {
  magic = layout.table.magic else return true
  appears_at(contents, magic.hex.bytes, start + magic.at)
}

pub spec fn table_size(layout: Layout, contents: [u8]) -> Int {
  layout.table.header_size + link_count(layout, contents) * layout.entry.size
}

pub spec fn link_count(layout: Layout, contents: [u8]) -> Int {
  match layout.table.count {
    :fixed(count) => count
    :field(field) => file_field(field, layout, contents)
  }
}

// Whether the count of links is in the file, and is past a limit.
pub spec fn is_count_doubtful(layout: Layout, contents: [u8]) -> Bool {
  stated = link_count(layout, contents)
  layout.table.count is :field(_) and (stated >= 1 << 24 or stated * layout.entry.size > 1 << 30)
}

// Whether the file's count of links looks like the low bits of `count`. The verdicts are on the
// links that it counts.
pub spec fn is_unwrapped_count(
  count: Size,
  judged: [Verdict],
  evidence: Evidence,
  contents: [u8],
) -> Bool {
  opaque
  (layout, stated) = (evidence.layout, link_count(evidence.layout, contents))
  end = evidence.table.span.start + layout.table.header_size + count * layout.entry.size
  evidence.table.state is :whole
    and layout.table.count is :field(field)
    and layout.table.place is :at(_) | :pointer(_)
    and count > stated
    and (count - stated) % (1 << field.width()) == 0
    and end + layout.record.file_trailer == contents.size
    and every verdict in judged, target in named_targets(verdict) {
      target.start < evidence.table.span.end
    }
}

// Whether the file counts no links, though its area for records has a byte outside the table.
pub spec fn is_count_blank(evidence: Evidence, contents: [u8]) -> Bool {
  opaque
  evidence.layout.table.count is :field(_)
    and link_count(evidence.layout, contents) == 0
    and any offset: Size {
      evidence.area.has(offset) and not evidence.table.span.has(offset)
    }
}

pub spec fn file_field(field: Field, layout: Layout, contents: [u8]) -> Int {
  at = if field.at < 0 { contents.size + field.at } else { field.at }
  Field { ..field, at: 0 }.stored_in(bytes_at(contents, at, field.bytes), layout.byte_order)
}

// Whether these are all the links in the file's table, in its order.
pub spec fn are_links(links: [Link], evidence: Evidence, contents: [u8]) -> Bool {
  opaque
  links.size == evidence.table.whole_entries and every number, link in links {
    is_link(link, evidence.layout, entry(evidence, contents, number), number)
  }
}

pub spec fn is_link(link: Link, layout: Layout, bytes: [u8], number: Int) -> Bool {
  link.low_bits == layout.entry.offset.stored_in(bytes, layout.byte_order)
    and link.sequence == (layout.entry.sequence?.stored_in(bytes, layout.byte_order) else number)
}

// Whether the link with this number passes its own tests at `start`, as a record of this size.
pub spec fn passes(evidence: Evidence, contents: [u8], number: Int, start: Int, size: Int) -> Bool {
  layout = evidence.layout
  header = bytes_at(contents, start, layout.record.header_size)
  evidence.has_room(start, size)
    and (start - evidence.area.start) % layout.record.alignment == 0
    and is_header(layout, entry(evidence, contents, number), header, size)
}

// Whether the header at `start` passes the tests that need no entry, for a record of this size.
pub spec fn passes_alone(layout: Layout, contents: [u8], start: Int, size: Int) -> Bool {
  opaque
  is_header(layout, none, bytes_at(contents, start, layout.record.header_size), size)
}

// Whether every offset that has the link's low bits fails its tests.
pub spec fn has_no_header(evidence: Evidence, contents: [u8], number: Int) -> Bool {
  opaque
  every start: Size, size: Size {
    if is_target(evidence, contents, number, start) {
      not passes(evidence, contents, number, start, size)
    }
  }
}

// Whether the offset ends in the bits that are stored in the link's entry.
pub spec fn is_target(evidence: Evidence, contents: [u8], number: Int, offset: Size) -> Bool {
  (field, order) = (evidence.layout.entry.offset, evidence.layout.byte_order)
  offset % (1 << field.width()) == field.stored_in(entry(evidence, contents, number), order)
}

// The size with which a target passes, if there is one.
pub spec fn record_size(evidence: Evidence, contents: [u8], number: Int, start: Int) -> Int? {
  opaque

  claim if result is some(size) { 0 <= size <= evidence.area.end }
  claim every size: Size {
    (result == size) == passes(evidence, contents, number, start, size)
  }

  range_list(0, evidence.area.end + 1)
    .find_where(size => passes(evidence, contents, number, start, size))
}

pub spec fn all_answers(evidence: Evidence, contents: [u8]) -> Answers {
  opaque

  claim every number in 0..evidence.table.whole_entries, start: Size {
    result.at(number, start) == record_size(evidence, contents, number, start)
  }

  numbers = range_list(0, evidence.table.whole_entries)
  starts = range_list(0, evidence.area.end)
  Answers {
    sizes: numbers.map(
      number => starts.map(start => record_size(evidence, contents, number, start))
    ),
  }
}

// Every restored offset, and every candidate, ends in the bits that are stored in its link's entry.
pub spec fn have_low_bits(judged: [Verdict], evidence: Evidence, contents: [u8]) -> Bool {
  every number in 0..judged.size, target in named_targets(judged[number]) {
    is_target(evidence, contents, number, target.start)
  }
}

// The file has a header for every restored record and every candidate, and it passes with that
// size.
pub spec fn have_headers(judged: [Verdict], evidence: Evidence, contents: [u8]) -> Bool {
  opaque
  every number in 0..judged.size, target in named_targets(judged[number]) {
    passes(evidence, contents, number, target.start, target.end - target.start)
  }
}

pub proof fn recovery_is_of_file(
  links: [Link],
  judged: [Verdict],
  evidence: Evidence,
  contents: [u8],
) {
  spec modulus = layouts.modulus_of(evidence.layout.entry.offset)
  spec answers = all_answers(evidence, contents)

  require describes(evidence, contents), are_links(links, evidence, contents)
  require judged.size == links.size, recovery.are_apart(judged)
  require every i in 0..judged.size { recovery.has_low_bits(judged[i], links[i].low_bits, modulus) }
  require recovery.have_answered_sizes(judged, answers)
  require recovery.are_verdicts(judged, links, modulus, evidence.area, answers)

  claim is_recovery(links, judged, evidence, contents)

  prove have_headers(judged, evidence, contents)
}

// A file has just one recovery. So wherever `recover` gives verdicts, `salvage` can only give the
// same ones.
pub proof fn recoveries_agree(
  links: [Link],
  judged: [Verdict],
  evidence: Evidence,
  other_links: [Link],
  other_judged: [Verdict],
  other: Evidence,
  contents: [u8],
) {
  require is_recovery(links, judged, evidence, contents)
  require is_recovery(other_links, other_judged, other, contents), other.layout == evidence.layout
  claim other == evidence and other_links == links and other_judged == judged

  prove identical(other, evidence)
  prove are_links(links, evidence, contents) and are_links(other_links, evidence, contents)

  modulus = layouts.modulus_of(evidence.layout.entry.offset)
  recovery.verdicts_are_unique(
    judged,
    other_judged,
    links,
    modulus,
    evidence.area,
    all_answers(evidence, contents),
  )
}

pub spec fn entry(evidence: Evidence, contents: [u8], number: Int) -> [u8] {
  size = evidence.layout.entry.size
  bytes_at(
    contents,
    evidence.table.span.start + evidence.layout.table.header_size + number * size,
    size,
  )
}

// It's empty unless all the bytes are there.
pub spec fn bytes_at(contents: [u8], at: Int, size: Int) -> [u8] {
  if 0 <= at <= at + size <= contents.size { contents[at..at + size] } else { [] }
}
