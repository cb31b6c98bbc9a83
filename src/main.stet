// unwrap: restores the lost high bits of the offsets in a file that outgrew its format.
import big { Nat }
import cli
import io
import json
import ./commands/explain
import ./commands/recover
import ./commands/salvage
import ./counts { WrappedCount }
import ./judging
import ./layouts
import ./misfits
import ./out_files
import ./printing
import ./recordings { Recording }
import ./recovery { Tie }
import ./sources
import ./targets

// Restores the lost high bits of offsets in a file that outgrew its format.
type Command =
  | recover(layout: cli.File, file: cli.File, Output)  // write a wide index
  | explain(layout: cli.File, file: cli.File, link: Size, Explain)  // list one link's targets
  | salvage(layout: cli.File, file: cli.File, Salvage)  // index the unlinked records too

data Output {
  index: cli.File,  // where to write the wide index
}

data Explain {
  quick: Bool,  // judge the targets by their own tests alone
}

data Salvage {
  index: cli.File,  // where to write the wide index
  from: List<Nat>,  // also walk from this offset, in decimal bytes
}

Command is cli.Cli
Output is cli.Cli { index as "--index OUT" }
Explain is cli.Cli
Salvage is cli.Cli { index as "--index OUT", from as "--from OFFSET" }

// Every read of the recording goes through `Source.fill`, which keeps the count that tests look at.
claim never uses files except [
  layouts.load,
  io.is_same_file,
  out_files.check_replaceable,
  io.open,
  io.File.size,
  sources.Source.fill,
  io.save,
]

// No run replaces an ordinary file that had anything in it, unless it began as an index does.
claim before io.save(path, _) { out_files.is_replaceable(path) }

// Whatever a file says, it can't have more than 1 GiB of itself loaded at once, or 2^24 links. Only
// the user can ask for more, by putting the count in the layout.
claim before io.File.read_at(_, _, buffer) { buffer.size <= 1 << 30 or has_fixed_count() }
claim before Recording.links(opened) { opened.link_count() < 1 << 24 or has_fixed_count() }

spec fn has_fixed_count() -> Bool {
  last layouts.load returned layout and layout.table.count is :fixed(_)
}

// The table's order never settles a tie between sequence numbers, unless the layout says that it
// may.
claim before recovery.recording_order(links) {
  last layouts.load returned layout
    and (layout.entry.ties_in_table_order or not recovery.has_tie(links))
}

// These claims hold for every command. Each has more of its own.
fn run(command: Command) -> u8 {
  // The index is all that's written, and only once it's known not to be one of the inputs.
  claim never uses files except [files.read, io.save]
  claim before io.save(saved, _) {
    out_files.is_no_input(saved, command.layout(), command.file())
  }

  // A run that's refused leaves any older index as it was.
  claim if io.save called { succeeds or fails io.Error }

  // The links are judged at most once, under the user's layout. Only `salvage` makes do without the
  // whole table.
  claim judging.judge_links.calls.size <= 1
  claim before judging.judge_links(opened, _) {
    last layouts.load(path) returned layout
      and path == command.layout()
      and layout == opened.evidence.layout
      and (opened.evidence.table.state is :whole or command is :salvage(_, _, _))
  }

  // Once the table is loaded, a tie is refused exactly when the layout doesn't settle it. Only
  // `explain` may have another error to report first.
  claim if command is not :explain(_, _, _, _) or succeeds or fails Tie {
    (fails Tie) == judging.has_forbidden_tie()
  }

  claim if fails Tie(tie) {
    last Recording.links returned links and recovery.is_lowest_tie(tie, links)
  }

  // No index is saved with fewer links than the table seems to have, and no other count is called
  // wrapped.
  claim before io.save(_, _) { judging.has_no_wrapped_count(command.file()) }
  claim if fails WrappedCount(wrap) { judging.has_wrapped_count(command.file(), wrap) }

  (layout, file) = (command.layout(), command.file())
  match command {
    :recover(_, _, options) => recover.run(layout, file, options.index.path())
    :explain(_, _, link, options) if options.quick => explain.run_quickly(layout, file, link)
    :explain(_, _, link, _) => explain.run(layout, file, link)
    :salvage(_, _, options) => salvage.run(layout, file, options.index.path(), options.from)
  }
}

fn Command.layout(self) -> Path {
  match self {
    :recover(layout, _, _) | :explain(layout, _, _, _) | :salvage(layout, _, _) => layout.path()
  }
}

fn Command.file(self) -> Path {
  match self {
    :recover(_, file, _) | :explain(_, file, _, _) | :salvage(_, file, _) => file.path()
  }
}

fn main() -> u8 {
  command = cli.read<Command>("unwrap") catch e { return cli.report(e) }
  run(command) catch failure {
    printing.report(2, match failure {
      io.Error(e) => "{e}"
      json.Error(e) => "in the layout: {e}"
      misfits.Misfit(misfit) => "{misfit}"
      counts.DoubtfulCount(e) =>
        "the file says that its table has {e.count} links: if so, give that count as `fixed`"
      targets.TooMany(e) =>
        "an offset has {e.count} targets, too many to list: does the layout give it too few bits?"
      Tie(e) =>
        "links {e.first} and {e.second} both have sequence number {e.sequence}, so the counter may "
          + "have wrapped: if tied links were recorded in the table's order, set "
          + "`entry.ties_in_table_order`"
      WrappedCount(e) => "the count of links may have wrapped: the file says {e.stated}, but {e.raised} would end the "
        + "table at the file's trailer: give the right count as `fixed`"
      counts.BlankCount(_) =>
        "the file says that its table has no links, but there's room for records: "
          + "try `salvage`, or give the right count as `fixed`"
      out_files.IndexIsInput(_) => "--index would overwrite an input"
      out_files.NotAnIndex { unreadable: some(e) } => "OUT isn't an index that can be read: {e}"
      out_files.NotAnIndex(_) =>
        "OUT isn't an index, so it won't be replaced: are FILE and OUT swapped?"
      layouts.LayoutTooLarge(_) => "the layout is larger than 1 MiB: are LAYOUT and FILE swapped?"
      salvage.MissingSettings(e) => "in the layout: salvage needs {e.names}"
      explain.NoSuchLink(e) => "there's no link {e.number}: the table has {e.count}, counted from 0"
    })
  }
}
