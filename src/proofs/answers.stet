// The steps that lead from the search's tests back to the file's bytes, in the order that they're
// proved. The first four leave out `io.holds`, which is hard to carry through the search's loops.
part of judging

spec fn has_only_asked(recording: Recording) -> Bool {
  every Recording.record_size(asked, _, _) returned _ { asked.is_same_as(recording) }
}

spec fn did_answers_follow_headers() -> Bool {
  every Recording.record_size(asked, number, start) returned size {
    every contents: List<u8> { asked.would_answer(contents, number, start, size) }
  }
}

spec fn were_headers_read() -> Bool {
  every Recording.record_size(asked, _, start) returned _ { asked.has_read_header(start) }
}

spec fn were_answers_passed_on() -> Bool {
  every readings.test_target(_, number, start, _) returned record {
    any Recording.record_size(_, link, offset) returned size {
      link == number and offset == start and size == record?.size()
    }
  }
}

spec fn were_answers_stored(recording: Recording) -> Bool {
  every contents: List<u8> {
    if recording.agrees_with(contents) {
      every Recording.record_size(_, number, start) returned size {
        stored.all_answers(recording.evidence, contents).at(number, start) == size
      }
    }
  }
}

spec fn has_searched_file(recording: Recording) -> Bool {
  every contents: List<u8> {
    if recording.agrees_with(contents) {
      readings.were_given(stored.all_answers(recording.evidence, contents))
    }
  }
}
