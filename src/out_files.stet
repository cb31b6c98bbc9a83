// The rules for OUT, which is the file that an index is saved to.
import io
import ./reports

pub data IndexIsInput {}
pub data NotAnIndex { unreadable: io.Error? = none }

// Refuses an OUT that mustn't be replaced. A command calls this before it reads either input.
pub fn check(out: Path, layout: Path, file: Path) {
  if io.is_same_file(out, file) or io.is_same_file(out, layout) { fail IndexIsInput {} }
  check_replaceable(out)
}

// A search can be long, so this looks again at what it's about to replace.
pub fn save(out: Path, index: [u8]) {
  check_replaceable(out)
  io.save(out, index)
}

// Refuses an ordinary file, unless it's empty or begins as an index does.
pub fn check_replaceable(path: Path) {
  claim never uses files except [files.read]

  if io.stat(path)?.kind != :file { return }

  var start = [u8(0); 8]
  count = io.open(path).read_at(0, edit start) catch e { fail NotAnIndex { unreadable: e } }
  if count > 0 and not reports.is_index_magic(start[..count]) { fail NotAnIndex {} }
}

// Whether the path has been found to lead to neither input.
pub spec fn is_no_input(path: Path, layout: Path, file: Path) -> Bool {
  io.is_same_file(path, file) returned false and io.is_same_file(path, layout) returned false
}

// Whether the latest look at the path found no ordinary file there, or one that may be replaced.
pub spec fn is_replaceable(path: Path) -> Bool {
  last io.stat(path) returned found and (found?.kind != :file or has_just_read_index(path))
}

// Whether the latest read of any file showed that this one is empty, or begins as an index does.
spec fn has_just_read_index(path: Path) -> Bool {
  last io.File.read_at(file, at, buffer) returned count
    and file.name == path.display()
    and at == 0
    and buffer.size == 8
    and (count == 0 or (count == 8 and (buffer == "WIDEIDX1".bytes or buffer == "WIDEREC1".bytes)))
}
