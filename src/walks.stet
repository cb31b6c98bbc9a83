// Finds records that no link names, by stepping through a gap from each one to the next.
import io
import ./evidence { Evidence }
import ./recordings { Recording }
import ./stored
import ./targets { Span }

pub data Walk {
  room: Span,  // from where the walk starts to its gap's end
  found: List<Span>,
  unaccounted: Span,  // from the first failure to the next walk or the gap's end, and may be empty
}

// Each record starts at the first aligned offset after the one before, and so does what's
// unaccounted.
pub spec fn Walk.follows_room(self, evidence: Evidence) -> Bool {
  are_chained(@found, @room, evidence)
    and @unaccounted.start == min(evidence.aligned(reached(@found, @room, @found.size)), @room.end)
    and @unaccounted.end <= @room.end
}

// Whether the offset lies between the walk's start and the end of what it leaves unaccounted.
pub spec fn Walk.has(self, offset: Int) -> Bool { @room.start <= offset < @unaccounted.end }

// It starts with the gap, or else exactly at a record that it finds.
pub spec fn Walk.lies_in(self, gap: Span, evidence: Evidence) -> Bool {
  @follows_room(evidence)
    and gap.start <= @room.start < @unaccounted.end
    and @room.end == gap.end
    and (@room == gap or (@found.size > 0 and evidence.aligned(@room.start) == @room.start))
}

// Each walk ends before the next begins.
pub spec fn are_in_order(walked: [Walk]) -> Bool {
  every j in 0..walked.size, i in 0..j { walked[i].unaccounted.end <= walked[j].room.start }
}

// One walk starts with the gap, and each of its bytes belongs to some walk.
pub spec fn cover(walked: [Walk], gap: Span) -> Bool {
  (any walk in walked { walk.room == gap }) and every offset in gap.start..gap.end {
    any walk in walked { walk.has(offset) }
  }
}

pub spec fn are_chained(found: [Span], room: Span, evidence: Evidence) -> Bool {
  lie_in_order(found, room)
    and every i, record in found { record.start == evidence.aligned(reached(found, room, i)) }
}

pub spec fn lie_in_order(found: [Span], room: Span) -> Bool {
  (every record in found { room.start <= record.start < record.end <= room.end })
    and every j in 0..found.size, i in 0..j { found[i].end <= found[j].start }
}

// Where the first `count` records end.
pub spec fn reached(found: [Span], room: Span, count: Int) -> Int {
  if 1 <= count <= found.size { found[count - 1].end } else { room.start }
}

// Each record passes its tests, and where the walk stops, none does that ends within the gap.
pub spec fn Walk.is_of(self, evidence: Evidence, contents: [u8]) -> Bool {
  opaque
  (every record in @found {
    stored.passes_alone(evidence.layout, contents, record.start, record.size())
  }) and has_no_record(@unaccounted.start, @room.end, evidence, contents)
}

// If the walk leaves this offset unaccounted, then a walk from there would find nothing.
pub spec fn Walk.hides_nothing_at(self, start: Int, evidence: Evidence, contents: [u8]) -> Bool {
  if @unaccounted.has(start) and evidence.aligned(start) == start {
    has_no_record(start, @room.end, evidence, contents)
  }
}

// No record passes its tests at `start`, and ends by `end`.
pub spec fn has_no_record(start: Int, end: Int, evidence: Evidence, contents: [u8]) -> Bool {
  every size in 1..=end - start {
    not stored.passes_alone(evidence.layout, contents, start, size)
  }
}

// Returns the walk from the gap's start, and then each walk that finds records from one of these
// offsets. They're in rising order, with no repeats.
pub fn walk_gap(edit recording: Recording, gap: Span, starts: [Size]) -> List<Walk> {
  spec evidence = old recording.evidence
  spec header_size = evidence.layout.record.header_size
  proved require every j in 0..starts.size, i in 0..j { starts[i] < starts[j] }
  proved require gap.start < gap.end and recording.evidence.has_room(gap.start, gap.size())
  claim recording.is_same_as(old recording)
  claim if succeeds { are_in_order(result) and cover(result, gap) }
  claim if succeeds {
    every each_walk in result {
      each_walk.lies_in(gap, evidence)
        and (each_walk.room == gap or starts.has(each_walk.room.start))
    }
  }

  claim every contents: List<u8> {
    if succeeds and io.holds(recording.name(), contents) {
      every each_walk in result {
        each_walk.is_of(evidence, contents)
          and every start in starts { each_walk.hides_nothing_at(start, evidence, contents) }
      }
    }
  }

  // It reads one header for each found record, and at most one more for the gap and for each
  // offset.
  claim if succeeds {
    recording.bytes_read()
      <= (old recording).bytes_read()
        + (found_in(result) + 1 + inside(starts, gap).size) * header_size
  }

  var walked = List<Walk>(), latest = walk(edit recording, gap)
  candidates = inside(starts, gap)
  for done, start in candidates {
    // The finished walks cover the gap up to the latest one, which has all the rest for now.
    invariant recording.is_same_as(old recording)
    invariant latest.lies_in(gap, evidence) and latest.unaccounted.end == gap.end
    invariant latest.room == gap or starts.has(latest.room.start)
    invariant latest.room == gap or any each_walk in walked { each_walk.room == gap }
    invariant are_in_order(walked) and every each_walk in walked {
      each_walk.lies_in(gap, evidence)
        and (each_walk.room == gap or starts.has(each_walk.room.start))
        and each_walk.unaccounted.end <= latest.room.start
    }

    invariant every offset in gap.start..latest.room.start {
      any each_walk in walked { each_walk.has(offset) }
    }

    invariant every contents: List<u8> {
      if io.holds(recording.name(), contents) {
        latest.is_of(evidence, contents)
          and (every i in 0..done { latest.hides_nothing_at(candidates[i], evidence, contents) })
          and every each_walk in walked {
            each_walk.is_of(evidence, contents) and every other in candidates {
              each_walk.hides_nothing_at(other, evidence, contents)
            }
          }
      }
    }

    invariant recording.bytes_read()
      <= (old recording).bytes_read()
        + (found_in(walked) + latest.found.size + 1 + done) * header_size

    // An earlier walk has passed this offset, or has failed there.
    if start <= latest.unaccounted.start { continue }
    if recording.evidence.first_aligned(start) != start { continue }

    next = walk(edit recording, Span { start, end: gap.end })
    if next.found.is_empty() { continue }

    latest.unaccounted = Span { start: latest.unaccounted.start, end: start }
    walked.push(latest)
    latest = next
  }

  walked.push(latest)
  walked
}

spec fn found_in(walked: [Walk]) -> Int { walked.sum(each_walk => each_walk.found.size) }

fn inside(starts: [Size], gap: Span) -> [Size] {
  proved require every j in 0..starts.size, i in 0..j { starts[i] < starts[j] }
  claim every j in 0..result.size, i in 0..j { result[i] < result[j] }
  claim every start: Size { result.has(start) == (starts.has(start) and gap.has(start)) }

  rest = starts[starts.partition_point(start => start < gap.start)..]
  rest[..rest.partition_point(start => start < gap.end)]
}

pub fn walk(edit recording: Recording, room: Span) -> Walk {
  spec evidence = old recording.evidence
  spec header_size = evidence.layout.record.header_size
  claim recording.is_same_as(old recording)
  claim if succeeds { result.room == room and result.follows_room(evidence) }
  claim if succeeds { result.unaccounted.end == room.end }
  claim every contents: List<u8> {
    if succeeds
        and io.holds(recording.name(), contents)
        and evidence.has_room(room.start, room.size()) {
      result.is_of(evidence, contents)
    }
  }

  // It reads one header for each found record, and at most one more.
  claim if succeeds {
    recording.bytes_read() <= (old recording).bytes_read() + (result.found.size + 1) * header_size
  }

  var found = List<Span>(), rest = without_padding(recording.evidence, room)
  while recording.record_in(rest) is some(record) {
    // If it stopped here, it would be a whole walk.
    invariant Walk { room, found, unaccounted: rest }.follows_room(evidence)

    found.push(record)
    rest = without_padding(recording.evidence, Span { start: record.end, end: room.end })
  }

  Walk { room, found, unaccounted: rest }
}

// Returns the part of the span from its first aligned offset on, which is empty if it has none.
pub fn without_padding(evidence: Evidence, span: Span) -> Span {
  Span { start: min(evidence.first_aligned(span.start), span.end), end: span.end }
}
