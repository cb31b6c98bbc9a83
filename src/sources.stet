// An open file, with a count of what has been read from it.
import io
import ./stored

pub type Source { file: io.File, pub readonly size: Size, pub readonly bytes_read: Int = 0 }

pub fn open(path: Path) -> Source {
  file = io.open(path)
  size = file.size()
  Source { file, size }
}

pub spec fn Source.name(self) -> Str { @file.name }

// Whether its size, and every read so far, agree with a file that has these contents.
pub spec fn Source.holds(self, contents: [u8]) -> Bool {
  io.holds(@name(), contents) and contents.size == @size
}

// Callers stay inside the size that the file had when it was opened.
pub fn Source.fill(edit self, at: Size, edit buffer: [u8]) {
  claim never uses files except [io.File.read_at]
  claim if succeeds { @bytes_read == old @bytes_read + buffer.size }
  claim every contents: List<u8> {
    if succeeds and io.holds(@file.name, contents) {
      buffer == stored.bytes_at(contents, at, buffer.size)
    }
  }

  if @file.read_at(at, edit buffer) < buffer.size { fail @changed() }
  @bytes_read += buffer.size
}

// The failure for a file whose reads contradict its size, or each other.
pub fn Source.changed(self) -> io.Error { @file.error(:changed) }
