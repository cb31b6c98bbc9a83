// Runs the real main on a simulated machine. The tests that do so are in scenes/, by topic.
import server/scenarios { CommandResult, read_file_bytes, run_command, write_file }
import ./fixtures/lettered
import ./fixtures/samples

pub const recover_command = "recover layout survey --index out"
pub const salvage_command = "salvage layout survey --index out"
pub const older_index = "WIDEIDX1, an older one"
pub const found = -1  // in a saved row, the link's number that's all ones

// The machine starts with the files `layout` and `survey`, which hold the four sample pings.
pub fn with_tool(scene: fn()) {
  scenarios.run(main, autostart: false, files: [("layout", samples.layout_text)], () => {
    write_file("survey", samples.four_pings())
    scene()
  })
}

pub fn write_inputs(layout: Str, survey: [u8]) {
  write_file("layout", layout)
  write_file("survey", survey)
}

// Expects exit code 2 and just this message, and that the file `out` is left as it was.
pub fn expect_refusal(command: Str, message: Str) {
  index = read_file_bytes("out")
  expect run_command(command) == CommandResult { exit_code: 2, stderr: "unwrap: {message}\n" }
  expect read_file_bytes("out") == index
}

// Returns each link's offset and size from the index that was saved, or none if it has no offset.
pub fn saved_index() -> List<(Int, Int)?> {
  index = read_file_bytes("out") else panic("there's no index")
  index[16..].chunks(16).map(entry => {
    if entry.load_le64(0) == u64.max_value() { return none }
    some((Int(entry.load_le64(0)), Int(entry.load_le64(8))))
  })
}

// Returns each record's offset, size and link from the index that was saved.
pub fn saved_rows() -> List<(Int, Int, Int)> {
  index = read_file_bytes("out") else panic("there's no index")
  expect index.starts_with("WIDEREC1") and index.size == 16 + 24 * Int(index.load_le64(8))
  index[16..].chunks(24).map(row => {
    (Int(row.load_le64(0)), Int(row.load_le64(8)), Int.wrap(row.load_le64(16)))
  })
}

// Salvages this survey, and returns the exit code and standard output.
pub fn salvaged(survey: [u8], layout: Str = lettered.layout_text, from: [Int] = []) -> (Int, Text) {
  write_inputs(layout, survey)
  ran = run_command(salvage_from(from))
  (ran.exit_code, ran.stdout)
}

pub fn salvage_from(offsets: [Int]) -> Text {
  salvage_command + offsets.map(offset => " --from {offset}").join("")
}
