// Takes 64 records of 4 bytes, which wrap every 64, and the bytes that follow them. Returns each
// link's ceiling, and how many targets were tested. A header only passes for its own link.
fn ceilings_of(wiped: [Int], spare: Size, max_unplaced: Size) -> (List<Int>?, Int) {
  space = SearchSpace {
    numbers: List.filled_by(64, number => Size(number)),
    low_bits: List.filled_by(64, number => Size(4 * number % 64)),
    modulus: 64,
    area: Span { start: 0, end: 256 + spare },
  }

  var tests = 0
  found = find(space, 0, max_unplaced, (number, start) => {
    tests += 1
    if start == 4 * number and not wiped.has(number) { 4 } else { none }
  })

  (found, tests)
}

test "the ceilings are the records themselves, and most links aren't tested" {
  (found, tests) = ceilings_of([], 0, 7)
  expect found == List.filled_by(64, number => 4 * number) and tests == 10
}

test "spare room at the end doesn't raise the ceilings" {
  expect ceilings_of([], 1000, 7).0 == List.filled_by(64, number => 4 * number)
}

test "there are no ceilings if too many links have no target" {
  expect ceilings_of([62, 63], 0, 1).0 is none and ceilings_of([62, 63], 0, 2).0 is not none
}
