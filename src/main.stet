// unwrap: restores the lost high bits of the offsets in a file that outgrew its format.
import big { Nat }
import cli
import io
import json
import system
import ./accounts
import ./counts { BlankCount, WrappedCount }
import ./inventories { Inventory }
import ./judging { Judged }
import ./layouts { Layout }
import ./misfits
import ./out_files
import ./printing
import ./readings
import ./recordings { Recording }
import ./recovery { Link, Tie }
import ./reports
import ./sources
import ./stored
import ./tables { Table }
import ./targets
import ./verdicts { Verdict }
import ./walks { Walk }

// Restores the lost high bits of offsets in a file that outgrew its format.
type Command =
  | recover(layout: cli.File, file: cli.File, Output)  // write a wide index
  | explain(layout: cli.File, file: cli.File, link: Size, Explain)  // list one link's targets
  | salvage(layout: cli.File, file: cli.File, Salvage)  // index the unlinked records too

data Output {
  index: cli.File,  // where to write the wide index
}

data Explain {
  quick: Bool,  // judge the targets by their own tests alone
}

data Salvage {
  index: cli.File,  // where to write the wide index
  from: List<Nat>,  // also walk from this offset, in decimal bytes
}

Command is cli.Cli
Output is cli.Cli { index as "--index OUT" }
Explain is cli.Cli
Salvage is cli.Cli { index as "--index OUT", from as "--from OFFSET" }

type MissingSettings { names: Text }
type NoSuchLink { number: Size, count: Size }

// Every read of the recording goes through `Source.fill`, which keeps the count that tests look at.
claim never uses files except [
  layouts.load,
  io.is_same_file,
  out_files.check_replaceable,
  io.open,
  io.File.size,
  sources.Source.fill,
  io.save,
]

// No run replaces an ordinary file that had anything in it, unless it began as an index does.
claim before io.save(path, _) { out_files.is_replaceable(path) }

// Whatever a file says, it can't have more than 1 GiB of itself loaded at once, or 2^24 links. Only
// the user can ask for more, by putting the count in the layout.
claim before io.File.read_at(_, _, buffer) { buffer.size <= 1 << 30 or has_fixed_count() }
claim before Recording.links(opened) { opened.link_count() < 1 << 24 or has_fixed_count() }

spec fn has_fixed_count() -> Bool {
  last layouts.load returned settings and settings.table.count is :fixed(_)
}

// The table's order never settles a tie between sequence numbers, unless the layout says that it
// may.
claim before recovery.recording_order(links) {
  last layouts.load returned settings
    and (settings.entry.ties_in_table_order or not recovery.has_tie(links))
}

// Returns the exit code, which is 1 if any link is unresolved.
fn recover(layout: Path, file: Path, out: Path) -> u8 {
  // The index, the printed lines and the exit code all come from the right verdicts.
  claim if succeeds { io.save(out) returned _ }
  claim before io.save(_, bytes) {
    judging.has_judged_rightly(file)
      and last judging.judge_links returned judged
      and reports.is_index_of(bytes, judged)
  }

  claim if succeeds {
    any judging.judge_links(_, links) returned judged {
      io.printed() == printing.lines_of_unresolved(links, judged)
        and result == (if every verdict in judged { verdict is :restored(_) } { 0 } else { 1 })
    }
  }

  // An empty index is only saved if the layout asks for one, or the file has no byte for a record.
  claim before io.save(_, _) { has_blank_count(file, is_blank: false) }

  // No other count is called blank, and nor is one that seems to have wrapped.
  claim if fails BlankCount(_) {
    has_blank_count(file, is_blank: true) and judging.has_no_wrapped_count(file)
  }

  out_files.check(out, layout, file)
  Judged { recording, links, verdicts } =
    judging.judge_file(file, layouts.load(layout), :whole_table)
  if counts.is_blank(recording.evidence) { fail BlankCount {} }

  out_files.save(out, reports.wide_index(verdicts))
  printing.print_unresolved(links, verdicts)

  exit_code: u8 = if verdicts.all(verdict => verdict is :restored(_)) { 0 } else { 1 }
  printing.report_summary(exit_code, reports.summary(verdicts), recording)
}

// Returns the exit code, which is 1 unless the table is whole, every link is restored, nothing is
// unaccounted and a record starts at each offset in `from`.
fn salvage(layout: Path, file: Path, out: Path, from: [Nat]) -> u8 {
  // The index, the printed lines and the exit code all come from one inventory, the right one.
  claim inventories.make.calls.size <= 1
  claim if succeeds { io.save(out) returned _ }
  claim before io.save(_, bytes) {
    last inventories.make(opened, judged, _) returned made
      and last layouts.load(layout) returned settings
      and settings == opened.evidence.layout
      and reports.is_record_index_of(bytes, made.rows)
      and last judging.judge_links(_, links) returned _
      and every contents: List<u8> {
        if io.holds(file.display(), contents) {
          accounts.is_salvage(made, from, links, judged, opened.evidence, contents)
        }
      }
  }

  claim if succeeds {
    last inventories.make(opened, judged, _) returned made
      and last judging.judge_links(_, links) returned _
      and io.printed()
        == reports.table_line(opened.evidence.table).bytes
          + printing.lines_of_unresolved(links, judged)
          + printing.lines_of_walks(made.walks)
          + printing.lines_of_missed(made.missed)
      and result == (if accounts.is_complete(made, judged, opened.evidence) { 0 } else { 1 })
  }

  out_files.check(out, layout, file)
  settings = layouts.load(layout)
  if settings.record.missing_for_salvage() is some(names) { fail MissingSettings { names } }

  Judged { recording: opened, links, verdicts } =
    take judging.judge_file(file, settings, :any_table)
  var recording = opened
  inventory = inventories.make(edit recording, verdicts, from)
  proof accounts.inventory_is_of_file(inventory, from, links, verdicts, recording.evidence)
  out_files.save(out, reports.record_index(inventory.rows))

  printing.print_table_state(recording.evidence.table)
  printing.print_unresolved(links, verdicts)
  printing.print_walks(inventory.walks)
  printing.print_missed(inventory.missed)

  exit_code: u8 = if inventory.is_complete(verdicts, recording.evidence) { 0 } else { 1 }
  summary = "{reports.summary(verdicts)}; {reports.inventory_summary(inventory)}"
  printing.report_summary(exit_code, summary, recording)
}

// Prints what became of each of a link's targets. Returns 1 if the link is unresolved or, in a
// quick run, if none of its targets passes.
fn explain(layout: Path, file: Path, number: Size, is_quick: Bool) -> u8 {
  claim never uses files except [files.read]

  // Beyond the layout and the table, a quick run only reads to test the link's targets, once.
  claim never uses files except [
    layouts.load,
    recordings.open,
    Recording.test_every_target,
    judging.judge_links,
  ]
  claim Recording.test_every_target.calls.size <= 1
  claim if is_quick { judging.judge_links never called }

  claim if succeeds { judging.has_judged_rightly(file) }

  // It gives the link the verdict that `recover` would, or calls it lost if no target passes.
  claim before reports.verdict_line(shown, _, finding) {
    shown == number
      and ((last judging.judge_links returned judged and judged.get(number) == finding)
        or (finding is :lost
          and any Recording.test_every_target(opened, _, _) returned _ {
            every contents: List<u8> {
              if io.holds(file.display(), contents) {
                stored.has_no_header(opened.evidence, contents, number)
              }
            }
          }))
  }

  claim if succeeds and not is_quick {
    any reports.verdict_line(_, _, finding) returned _ {
      result == (if finding is :restored(_) { 0 } else { 1 })
    }
  }

  var recording = recordings.open(file, layouts.load(layout), :whole_table)
  links = recording.links()
  link = links.get(number) else fail NoSuchLink { number, count: links.size }

  outcomes = recording.test_every_target(number, link.low_bits)
  judging.check_ties(recording.evidence.layout, links)  // The errors above come first.

  any_passes = outcomes.any(((_, outcome)) => outcome is :passes(_))
  if is_quick {
    io.with_stdout(
      add => for (start, outcome) in outcomes { add(reports.outcome_line(start, outcome)) }
    )
    return if any_passes { 0 } else { 1 }
  }

  // If nothing passes, the other links can't matter. That's usual with a mistaken layout, which is
  // also when judging them would take longest.
  verdict: Verdict = if any_passes {
    judging.judge_links(edit recording, links)[number]
  } else {
    :lost
  }

  io.with_stdout(add => {
    for (start, outcome) in outcomes { add(reports.target_line(start, outcome, verdict)) }
    add(reports.verdict_line(number, link.low_bits, verdict))
  })

  if verdict is :restored(_) { 0 } else { 1 }
}

spec fn has_blank_count(file: Path, is_blank: Bool) -> Bool {
  last judging.judge_links(opened, _) returned _ and every contents: List<u8> {
    if io.holds(file.display(), contents) {
      stored.is_count_blank(opened.evidence, contents) == is_blank
    }
  }
}

// These claims hold for every command. Each has more of its own.
fn run(command: Command) -> u8 {
  // The index is all that's written, and only once it's known not to be one of the inputs.
  claim never uses files except [files.read, io.save]
  claim before io.save(saved, _) {
    out_files.is_no_input(saved, command.layout(), command.file())
  }

  // A run that's refused leaves any older index as it was.
  claim if io.save called { succeeds or fails io.Error }

  // The links are judged at most once, under the user's layout. Only `salvage` makes do without the
  // whole table.
  claim judging.judge_links.calls.size <= 1
  claim before judging.judge_links(opened, _) {
    last layouts.load(path) returned layout
      and path == command.layout()
      and layout == opened.evidence.layout
      and (opened.evidence.table.state is :whole or command is :salvage(_, _, _))
  }

  // Once the table is loaded, a tie is refused exactly when the layout doesn't settle it. Only
  // `explain` may have another error to report first.
  claim if command is not :explain(_, _, _, _) or succeeds or fails Tie {
    (fails Tie) == judging.has_forbidden_tie()
  }

  claim if fails Tie(tie) {
    last Recording.links returned links and recovery.is_lowest_tie(tie, links)
  }

  // No index is saved with fewer links than the table seems to have, and no other count is called
  // wrapped.
  claim before io.save(_, _) { judging.has_no_wrapped_count(command.file()) }
  claim if fails WrappedCount(wrap) { judging.has_wrapped_count(command.file(), wrap) }

  (layout, file) = (command.layout(), command.file())
  match command {
    :recover(_, _, options) => recover(layout, file, options.index.path())
    :explain(_, _, link, options) => explain(layout, file, link, options.quick)
    :salvage(_, _, options) => salvage(layout, file, options.index.path(), options.from)
  }
}

fn Command.layout(self) -> Path {
  match self {
    :recover(layout, _, _) | :explain(layout, _, _, _) | :salvage(layout, _, _) => layout.path()
  }
}

fn Command.file(self) -> Path {
  match self {
    :recover(_, file, _) | :explain(_, file, _, _) | :salvage(_, file, _) => file.path()
  }
}

fn main() -> u8 {
  command = cli.read<Command>("unwrap") catch e { return cli.report(e) }
  run(command) catch failure {
    printing.report(2, match failure {
      io.Error(e) => "{e}"
      json.Error(e) => "in the layout: {e}"
      misfits.Misfit(misfit) => "{misfit}"
      counts.DoubtfulCount(e) =>
        "the file says that its table has {e.count} links: if so, give that count as `fixed`"
      targets.TooMany(e) =>
        "an offset has {e.count} targets, too many to list: does the layout give it too few bits?"
      Tie(e) =>
        "links {e.first} and {e.second} both have sequence number {e.sequence}, so the counter may "
          + "have wrapped: if tied links were recorded in the table's order, set "
          + "`entry.ties_in_table_order`"
      WrappedCount(e) => "the count of links may have wrapped: the file says {e.stated}, but {e.raised} would end the "
        + "table at the file's trailer: give the right count as `fixed`"
      BlankCount(_) => "the file says that its table has no links, but there's room for records: "
        + "try `salvage`, or give the right count as `fixed`"
      out_files.IndexIsInput(_) => "--index would overwrite an input"
      out_files.NotAnIndex { unreadable: some(e) } => "OUT isn't an index that can be read: {e}"
      out_files.NotAnIndex(_) =>
        "OUT isn't an index, so it won't be replaced: are FILE and OUT swapped?"
      layouts.LayoutTooLarge(_) => "the layout is larger than 1 MiB: are LAYOUT and FILE swapped?"
      MissingSettings(e) => "in the layout: salvage needs {e.names}"
      NoSuchLink(e) => "there's no link {e.number}: the table has {e.count}, counted from 0"
    })
  }
}
