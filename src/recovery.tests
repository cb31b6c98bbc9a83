// Recovers a file that wraps every 100 bytes, where any target passes as a record of 10.
fn recover_by_order(links: [(Size, u64)], file_size: Size) -> List<Verdict> {
  recover(
    links.map(((low_bits, sequence)) => Link { low_bits, sequence }),
    100,
    Span { start: 0, end: file_size },
    (_, start) => if start + 10 <= file_size { 10 } else { none },
  )
}

fn at(start: Size) -> Span { Span { start, end: start + 10 } }

test "sequence numbers give the recording order, and verdicts keep the table's" {
  expect recover_by_order([(20, 9), (70, 3), (50, 5)], 300)
    == [:restored(at(220)), :restored(at(70)), :restored(at(150))]
}

test "links with one sequence number are taken in the table's order" {
  expect recover_by_order([(70, 0), (70, 0), (20, 0)], 300)
    == [:restored(at(70)), :restored(at(170)), :restored(at(220))]
}

test "a spare wrap leaves the links uncertain" {
  expect recover_by_order([(70, 0), (20, 1)], 300)
    == [:uncertain([at(70), at(170)]), :uncertain([at(120), at(220)])]
}

test "a target is tested under its link's number in the table" {
  links = [Link { low_bits: 20, sequence: 1 }, Link { low_bits: 0, sequence: 0 }]
  expect recover(links, 100, Span { start: 0, end: 100 }, (number, _) => number + 1)
    == [:restored(Span { start: 20, end: 21 }), :restored(Span { start: 0, end: 2 })]
}

test "no links, or no room for records" {
  expect recover_by_order([], 300) == []
  expect recover_by_order([(0, 0)], 0) == [:lost]
}

fn tie_among(sequences: [u64]) -> Tie? {
  lowest_tie(sequences.map(sequence => Link { low_bits: 0, sequence }))
}

test "a tie is given by the lowest repeated number, and the first two links that have it" {
  expect tie_among([]) is none and tie_among([7]) is none and tie_among([3, 1, 2]) is none
  expect tie_among([9, 9, 5, 1, 5, 5]) == Tie { sequence: 5, first: 2, second: 4 }

  largest = u64.max_value()
  expect tie_among([largest, 0, largest]) == Tie { sequence: largest, first: 0, second: 2 }
  expect tie_among([largest, largest, 0, 0]) == Tie { sequence: 0, first: 2, second: 3 }
}
