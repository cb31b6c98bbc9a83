// recordings.tests has the tests of each kind of table, since they go by its links.
import io
import system { FakeDisk }
import ./fixtures/samples

with Fs, Disk, FileInfo, FileControl = FakeDisk.new()

test "a count that shrinks between reads is an error, and not a way past the limits" {
  // The table has three entries, and its count is 2 by the time that it's read again.
  var file = samples.recording([200, 200, 200])
  file[1] = 2
  io.save("survey", file)

  var source = sources.open("survey")
  layout = layouts.parse(samples.layout_text)
  expect find_cut(edit source, layout) fails io.Error { reason: :changed, .. }
}
