// `unwrap recover` writes a wide index. The claims on main.stet's `run` cover it too.
import io
import ../counts { BlankCount }
import ../judging { Judged }
import ../layouts
import ../out_files
import ../printing
import ../reports
import ../stored

// Returns the exit code, which is 1 if any link is unresolved.
pub fn run(layout: Path, file: Path, out: Path) -> u8 {
  // The index, the printed lines and the exit code all come from the right verdicts.
  claim if succeeds { io.save(out) returned _ }
  claim before io.save(_, bytes) {
    judging.has_judged_rightly(file)
      and last judging.judge_links returned judged
      and reports.is_index_of(bytes, judged)
  }

  claim if succeeds {
    any judging.judge_links(_, links) returned judged {
      io.printed() == printing.lines_of_unresolved(links, judged)
        and result == (if every verdict in judged { verdict is :restored(_) } { 0 } else { 1 })
    }
  }

  // An empty index is only saved if the layout asks for one, or the file has no byte for a record.
  claim before io.save(_, _) { has_blank_count(file, is_blank: false) }

  // No other count is called blank, and nor is one that seems to have wrapped.
  claim if fails BlankCount(_) {
    has_blank_count(file, is_blank: true) and judging.has_no_wrapped_count(file)
  }

  out_files.check(out, layout, file)
  Judged { recording, links, verdicts } =
    judging.judge_file(file, layouts.load(layout), :whole_table)
  if counts.is_blank(recording.evidence) { fail BlankCount {} }

  out_files.save(out, reports.wide_index(verdicts))
  printing.print_unresolved(links, verdicts)

  exit_code: u8 = if verdicts.all(verdict => verdict is :restored(_)) { 0 } else { 1 }
  printing.report_summary(exit_code, reports.summary(verdicts), recording)
}

// Whether the count of the file that was judged is blank, or isn't.
spec fn has_blank_count(file: Path, is_blank: Bool) -> Bool {
  last judging.judge_links(opened, _) returned _ and every contents: List<u8> {
    if io.holds(file.display(), contents) {
      stored.is_count_blank(opened.evidence, contents) == is_blank
    }
  }
}
