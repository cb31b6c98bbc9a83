import ./fixtures/pings { PingRow }

// Takes 64 records of 4 bytes, which wrap every 64, and the bytes that follow them. Returns each
// link's ceiling, and how many targets were tested. A header only passes for its own link.
fn ceilings_of(wiped: [Int], spare: Size, max_unplaced: Size) -> (List<Int>?, Int) {
  var row = PingRow(List.filled(64, Size(4)), modulus: 64, wiped: wiped, spare: spare)
  space = copy row.space
  found = find(space, 0, max_unplaced, (link, start) => row.record_size(link, start))
  (found, row.tested.size)
}

test "the ceilings are the records themselves, and most links aren't tested" {
  (found, tests) = ceilings_of([], 0, 7)
  expect found == List.filled_by(64, number => 4 * number) and tests == 10
}

test "spare room at the end doesn't raise the ceilings" {
  expect ceilings_of([], 1000, 7).0 == List.filled_by(64, number => 4 * number)
}

test "there are no ceilings if too many links have no target" {
  expect ceilings_of([62, 63], 0, 1).0 is none and ceilings_of([62, 63], 0, 2).0 is not none
}
