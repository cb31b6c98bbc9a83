const first = Span { start: 0, end: 10 }
const second = Span { start: 10, end: 20 }
const third = Span { start: 20, end: 30 }

test "a link is restored, lost or uncertain by how many targets survived" {
  expect judge([]) == []
  expect judge([[first], [], [second, third]])
    == [:restored(first), :lost, :uncertain([second, third])]
}

test "records may touch, but not share a byte" {
  expect judge([[first], [second]]) == [:restored(first), :restored(second)]

  early = Span { start: 9, end: 20 }
  expect judge([[first], [early], [third]])
    == [:contested(first), :contested(early), :restored(third)]
}

test "neither of two links is favored when they want one record, or are out of order" {
  expect judge([[first], [first]]) == [:contested(first), :contested(first)]
  expect judge([[second], [], [first]]) == [:contested(second), :lost, :contested(first)]
}

test "a candidate of an uncertain link contests its neighbor" {
  expect judge([[first, third], [second]]) == [:uncertain([first, third]), :contested(second)]
}
