// `unwrap salvage` also indexes unlinked records. The claims on main.stet's `run` cover it too.
import big { Nat }
import io
import ../accounts
import ../inventories
import ../judging { Judged }
import ../layouts
import ../out_files
import ../printing
import ../reports

pub data MissingSettings { names: Text }

// Returns the exit code, which is 1 unless the table is whole, every link is restored, nothing is
// unaccounted and a record starts at each offset in `from`.
pub fn run(layout: Path, file: Path, out: Path, from: [Nat]) -> u8 {
  // The index, the printed lines and the exit code all come from one inventory, the right one.
  claim inventories.make.calls.size <= 1
  claim if succeeds { io.save(out) returned _ }
  claim before io.save(_, bytes) {
    last inventories.make(opened, judged, _) returned made
      and last layouts.load(layout) returned settings
      and settings == opened.evidence.layout
      and reports.is_record_index_of(bytes, made.rows)
      and last judging.judge_links(_, links) returned _
      and every contents: List<u8> {
        if io.holds(file.display(), contents) {
          accounts.is_salvage(made, from, links, judged, opened.evidence, contents)
        }
      }
  }

  claim if succeeds {
    last inventories.make(opened, judged, _) returned made
      and last judging.judge_links(_, links) returned _
      and io.printed()
        == reports.table_line(opened.evidence.table).bytes
          + printing.lines_of_unresolved(links, judged)
          + printing.lines_of_walks(made.walks)
          + printing.lines_of_missed(made.missed)
      and result == (if accounts.is_complete(made, judged, opened.evidence) { 0 } else { 1 })
  }

  out_files.check(out, layout, file)
  settings = layouts.load(layout)
  if settings.record.missing_for_salvage() is some(names) { fail MissingSettings { names } }

  var Judged { recording, links, verdicts } = take judging.judge_file(file, settings, :any_table)
  inventory = inventories.make(edit recording, verdicts, from)
  proof accounts.inventory_is_of_file(inventory, from, links, verdicts, recording.evidence)
  out_files.save(out, reports.record_index(inventory.rows))

  printing.print_table_state(recording.evidence.table)
  printing.print_unresolved(links, verdicts)
  printing.print_walks(inventory.walks)
  printing.print_missed(inventory.missed)

  exit_code: u8 = if inventory.is_complete(verdicts, recording.evidence) { 0 } else { 1 }
  summary = "{reports.summary(verdicts)}; {reports.inventory_summary(inventory)}"
  printing.report_summary(exit_code, summary, recording)
}
