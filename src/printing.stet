// Prints the lines that reports.stet words. Each claim says just what its function prints.
import big { Nat }
import io
import system
import ./recordings { Recording }
import ./recovery { Link }
import ./reports
import ./tables { Table }
import ./verdicts { Verdict }
import ./walks { Walk }

pub fn print_table_state(table: Table) {
  claim if succeeds { io.printed() == reports.table_line(table).bytes }

  io.with_stdout(add => add(reports.table_line(table)))
}

pub fn print_unresolved(links: [Link], verdicts: [Verdict]) {
  claim if succeeds { io.printed() == lines_of_unresolved(links, verdicts) }

  io.with_stdout(
    add => for number in 0..verdicts.size {
      if verdicts[number] is :restored(_) { continue }
      add(reports.verdict_line(number, links[number].low_bits, verdicts[number]))
    }
  )
}

pub spec fn lines_of_unresolved(links: [Link], verdicts: [Verdict]) -> [u8] {
  range_list(0, verdicts.size).flat_map(number => {
    if verdicts[number] is :restored(_) or number >= links.size {
      []
    } else {
      reports.verdict_line(number, links[number].low_bits, verdicts[number]).bytes
    }
  })
}

pub fn print_walks(walked: [Walk]) {
  claim if succeeds { io.printed() == lines_of_walks(walked) }

  io.with_stdout(add => for walk in walked { add(reports.walk_lines(walk)) })
}

pub spec fn lines_of_walks(walked: [Walk]) -> [u8] {
  walked.flat_map(walk => reports.walk_lines(walk).bytes)
}

pub fn print_missed(missed: [Nat]) {
  claim if succeeds { io.printed() == lines_of_missed(missed) }

  io.with_stdout(add => for offset in missed { add(reports.missed_line(offset)) })
}

pub spec fn lines_of_missed(missed: [Nat]) -> [u8] {
  missed.flat_map(offset => reports.missed_line(offset).bytes)
}

// Prints the message on standard error, and returns the code.
pub fn report(exit_code: u8, message: Str) -> u8 {
  claim result == exit_code

  io.report(exit_code, "unwrap: {system.unquoted_line(message)}")
}

// Ends a run with its summary, and how much of the file it read.
pub fn report_summary(exit_code: u8, summary: Str, recording: Recording) -> u8 {
  claim result == exit_code

  (share, size) = (recording.bytes_read().with_commas(), recording.size().with_commas())
  report(exit_code, "{summary}; read {share} of {size} bytes")
}
