import ./fixtures/samples
import ./layouts
import ./targets { Span }

// The table starts at 100, with a header of 2 bytes and entries of 2. The count has `bits` bits.
fn wrap_in(stated: Size, spare_bytes: Int, judged: [Verdict] = [], bits: Int = 8) -> WrappedCount? {
  layout = layouts.parse(
    samples.layout_text.replace(
      `"field": {"at": 1, "bytes": 1`,
      "\"field\": \{\"at\": 1, \"bytes\": 8, \"bits\": {bits}",
    )
  )
  span = Span { start: 100, end: 102 + 2 * stated }
  table = Table { state: :whole, span, stated_count: u64(stated), whole_entries: stated }
  area = Span { start: 2, end: span.end + spare_bytes }
  find_wrap(Evidence { layout, area, table }, judged)
}

test "the bytes after the table have to hold a whole number of wraps" {
  expect wrap_in(1, 512) == WrappedCount { stated: 1, raised: 257 }
  expect wrap_in(0, 1536) == WrappedCount { stated: 0, raised: 768 }
  expect wrap_in(1, each(0, 2, 256, 510, 511, 513, 514)) is none

  // This table runs a whole wrap into the trailer.
  expect wrap_in(1, -4, bits: 1) is none
}

test "a count may have any width" {
  expect wrap_in(1, 1 << 55, bits: 54) == WrappedCount { stated: 1, raised: 1 + (1 << 54) }
  expect wrap_in(1, 1 << 55, bits: each(55..=64)) is none
}

test "any survivor after the table clears the count, whatever its verdict" {
  (first, early) = (Span { start: 2, end: 6 }, Span { start: 96, end: 100 })
  late = Span { start: 106, end: 110 }
  for verdict in [Verdict.lost, :restored(early), :contested(early), :uncertain([first, early])] {
    expect wrap_in(2, 512, [verdict, :lost]) == WrappedCount { stated: 2, raised: 258 }
  }

  for verdict in [Verdict.restored(late), :contested(late), :uncertain([early, late])] {
    expect wrap_in(2, 512, [verdict, :lost]) is none and wrap_in(2, 512, [:lost, verdict]) is none
  }
}
