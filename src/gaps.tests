// The area runs from 10 to 50. Each pair is a start and an end.
fn gaps_between(taken: [(Size, Size)]) -> List<(Size, Size)> {
  between(Span { start: 10, end: 50 }, taken.map(((start, end)) => Span { start, end }))
    .map(gap => (gap.start, gap.end))
}

test "gaps come in file order, and are never empty" {
  expect gaps_between([]) == [(10, 50)]
  expect gaps_between([(30, 40), (20, 25), (25, 29)]) == [(10, 20), (29, 30), (40, 50)]
  expect gaps_between([(30, 50), (10, 30)]) == []
}

test "only bytes inside the area bound a gap" {
  expect gaps_between([(0, 5), (30, 30), (60, 70)]) == [(10, 50)]
  expect gaps_between([(5, 15), (45, 55)]) == [(15, 45)]
  expect gaps_between([(5, 55)]) == []
}
