// The steps that the commands share, from a recording's file to a verdict on each of its links.
part proofs/answers

import io
import ./counts { WrappedCount }
import ./layouts { Layout }
import ./readings
import ./recordings { Recording }
import ./recovery { Link }
import ./stored
import ./tables { Wanted }
import ./verdicts { Verdict }

// Both lists are in the table's order.
pub data Judged { recording: Recording, links: List<Link>, verdicts: List<Verdict> }

// Refuses a tie that the layout doesn't settle, and then a count that seems to have wrapped.
pub fn judge_file(file: Path, take layout: Layout, wanted: Wanted) -> Judged {
  var recording = recordings.open(file, layout, wanted)
  links = recording.links()
  check_ties(recording.evidence.layout, links)
  verdicts = judge_links(edit recording, links)
  if counts.find_wrap(recording.evidence, verdicts) is some(wrap) { fail wrap }

  Judged { recording, links, verdicts }
}

// The file can't say which of two tied links came first, so only the layout can.
pub fn check_ties(layout: Layout, links: [Link]) {
  if not layout.entry.ties_in_table_order and recovery.lowest_tie(links) is some(tie) { fail tie }
}

pub fn judge_links(edit recording: Recording, links: [Link]) -> List<Verdict> {
  spec evidence = old recording.evidence
  claim never uses files except [files.read]
  claim every contents: List<u8> {
    if succeeds
        and (old recording).agrees_with(contents)
        and stored.are_links(links, evidence, contents) {
      stored.is_recovery(links, result, evidence, contents)
    }
  }

  verdicts = recovery.recover(
    links,
    recording.modulus(),
    recording.area(),
    (number, start) => recording.record_size(number, start),
  )

  // Each answer that the search got came from this recording, and so from the file's bytes.
  prove has_only_asked(old recording)
  prove did_answers_follow_headers()
  prove were_headers_read()
  prove were_answers_passed_on()
  prove were_answers_stored(old recording)
  prove has_searched_file(old recording)
  prove every contents: List<u8> {
    if (old recording).agrees_with(contents) and stored.are_links(links, evidence, contents) {
      stored.is_recovery(links, verdicts, evidence, contents)
    }
  } by {
    stored.recovery_is_of_file(links, verdicts, evidence, contents)
  }

  verdicts
}

// Whether each call of `judge_links` was right for what the file holds, so long as that didn't
// change between reads.
pub spec fn has_judged_rightly(file: Path) -> Bool {
  every judge_links(recording, links) returned verdicts {
    every contents: List<u8> {
      if io.holds(file.display(), contents) {
        stored.is_recovery(links, verdicts, recording.evidence, contents)
      }
    }
  }
}

// Whether the links were loaded, and have a tie that the layout doesn't settle.
pub spec fn has_forbidden_tie() -> Bool {
  last layouts.load returned settings
    and not settings.entry.ties_in_table_order
    and last Recording.links returned links
    and recovery.has_tie(links)
}

pub spec fn has_no_wrapped_count(file: Path) -> Bool {
  last judge_links(opened, _) returned judged and every contents: List<u8>, count: Size {
    if io.holds(file.display(), contents) {
      not stored.is_unwrapped_count(count, judged, opened.evidence, contents)
    }
  }
}

pub spec fn has_wrapped_count(file: Path, wrap: WrappedCount) -> Bool {
  last judge_links(opened, _) returned judged and every contents: List<u8> {
    if io.holds(file.display(), contents) {
      wrap.stated == stored.link_count(opened.evidence.layout, contents)
        and stored.is_unwrapped_count(wrap.raised, judged, opened.evidence, contents)
    }
  }
}
