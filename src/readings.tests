import random
import ./fixtures/pings { PingRow, in_table_order }
import ./verdicts

// Stands in for a file. For each link, it lists the records whose headers would pass.
data Puzzle { space: SearchSpace, passing: List<List<Span>> }

fn Puzzle.record_size(self, position: Size, start: Size) -> Size? {
  record = try @passing[position].first_where(each => each.start == start)
  record.size()
}

fn Puzzle.solve(self) -> List<List<Span>> {
  survivors(@space, (position, start) => @record_size(position, start))
}

// Solves a file of 400 bytes that wraps every 100, given where each link has a record of 10 bytes.
fn surviving_starts(passing: [List<Size>]) -> List<List<Size>> {
  low_bits: List<Size> = passing.map(starts => Size((starts.first() else 0) % 100))
  puzzle = Puzzle {
    space: in_table_order(low_bits, 100, Span { start: 0, end: 400 }),
    passing: passing.map(starts => starts.map(start => Span { start, end: start + 10 })),
  }

  puzzle.solve().map(records => records.map(record => record.start))
}

test "a settled link settles its neighbors on both sides" {
  expect surviving_starts([[10, 110], [20, 120], [30]]) == [[10], [20], [30]]
  expect surviving_starts([[310], [220, 320], [30, 330]]) == [[310], [320], [330]]
}

test "a link keeps every target that its neighbors leave room for" {
  expect surviving_starts([[50], [10, 110, 210, 310], [250]]) == [[50], [110, 210], [250]]
}

test "a target inside a neighbor's record is ruled out" {
  expect surviving_starts([[10], [19, 119]]) == [[10], [119]]
  expect surviving_starts([[10], [20, 120]]) == [[10], [20, 120]]
}

test "a choice spreads past a link that has no target" {
  expect surviving_starts([[210], [], [130, 230]]) == [[210], [], [230]]
}

test "a false header is outvoted, and doesn't mislead the links after it" {
  expect surviving_starts([[10], [320], [30, 330], [40], [50]]) == [[10], [], [30], [40], [50]]
}

test "both sides of a tie survive" {
  expect surviving_starts([[10], [30], [20], [40]]) == [[10], [30], [20], [40]]
}

// The model lists every reading, and keeps those that place the most links.
fn Puzzle.best_readings(self) -> List<List<Span?>> {
  var readings: List<List<Span?>> = [[]]
  for records in @passing {
    var longer = List<List<Span?>>()
    for reading in readings {
      longer.push(reading + [none])
      for record in records {
        if reading.all(earlier => (earlier?.end else 0) <= record.start) {
          longer.push(reading + [some(record)])
        }
      }
    }

    readings = longer
  }

  most = readings.map(reading => placed_count(reading)).max()
  readings.filter(reading => placed_count(reading) == most)
}

fn placed_count(reading: [Span?]) -> Int { reading.count(record => record is not none) }

fn random_puzzle(edit rng: random.Rng) -> Puzzle {
  modulus = 1 << rng.between(1, 4)
  area_start = rng.below(20)
  area = Span { start: area_start, end: area_start + rng.below(5 * modulus) }
  low_bits = List.filled_by(rng.below(8), _ => Size(rng.below(modulus)))
  pass_rate = rng.float()
  max_size = if rng.chance(0.3) { 3 * modulus } else { 3 }

  var passing = List.filled(low_bits.size, List<Span>())
  for position, low in low_bits {
    for start in area.start..area.end {
      end = start + rng.between(1, max_size)
      if start % modulus == low and end <= area.end and rng.chance(pass_rate) {
        passing[position].push(Span { start, end })
      }
    }
  }

  Puzzle { space: in_table_order(low_bits, modulus, area), passing }
}

test "survivors and restored links match a list of all the best readings" (seed: u64) {
  var rng = random.new(seed)
  for _ in 0..10 {
    puzzle = random_puzzle(edit rng)
    best = puzzle.best_readings()
    kept = puzzle.solve()
    for position, verdict in verdicts.judge(kept) {
      passing = puzzle.passing[position]
      in_some = passing.filter(record => best.any(reading => reading[position] == record))
      in_all = passing.filter(record => best.all(reading => reading[position] == record))
      restored: List<Span> = if verdict is :restored(record) { [record] } else { [] }
      expect kept[position] == in_some
      expect restored == in_all
    }
  }
}

fn PingRow.solve(edit self) -> List<List<Span>> {
  space = copy @space
  survivors(space, (link, start) => @record_size(link, start))
}

// Solves 4,096 records of 16 bytes, end to end over 64 wraps, and returns the offsets it tested.
// Unless headers name their links, every one that isn't damaged passes for every link.
fn tested_offsets(damaged: [Int], headers_name_links: Bool) -> List<Int> {
  period: Int? = if headers_name_links { none } else { 1 }
  var row = PingRow(List.filled(4096, Size(16)), modulus: 1024, wiped: damaged, period: period)
  for position, records in row.solve() {
    record = Span { start: 16 * position, end: 16 * position + 16 }
    if damaged.has(position) { expect records == [] } else { expect records == [record] }
  }

  row.tested.map(each_test => each_test.start)
}

const some_damage = [0, 700, 701, 3000, 4095]

test "an undamaged file takes one test for each link, of its 64 targets" {
  expect tested_offsets([], headers_name_links: each(false, true)).size == 4096
}

test "a few damaged headers cost at most a test of each of their links' targets" {
  expect tested_offsets(some_damage, headers_name_links: true).size <= 4096 + 5 * 64
}

// The forward sweep has to start again, and reach further back from each link.
test "many damaged headers cost a few times that" {
  step = each(2, 3, 10, 30, 60)
  first = each(0, 2048)
  damaged = List.filled_by((4096 - first) / step, i => first + i * step)
  expect tested_offsets(damaged, headers_name_links: true).size <= 4096 + 5 * damaged.size * 64
}

// A reading may jump a wrap at the damage, and until the ceilings refute it, each link is tested
// there too.
test "with order as the only evidence, damage repeats tests but reads nothing new" {
  expect Set.of(tested_offsets(some_damage, headers_name_links: false)).size == 4096
}

test "ten wiped headers take few tests, though their links have look-alikes" {
  var rng = random.new(1)
  wiped = List.filled_by(10, n => 300 * (n + 1))
  even = PingRow(List.filled(16_384, Size(16)), modulus: 1024, wiped: wiped, period: 256)
  sizes = List.filled_by(16_384, _ => Size(rng.between(1, 15)))
  var row = each(even, PingRow(sizes, modulus: 256, wiped: wiped, period: 1))

  kept = row.solve()
  expect wiped.all(ping => kept[ping].is_empty())
  expect kept.count(records => records.size == 1) == 16_384 - 10
  expect row.tested.size <= 2 * 16_384
}

// However far off the look-alikes lie, and however long they keep coming.
test "a few wiped headers cost at most one more test for each link, and two of their own targets" (
  seed: u64,
) {
  var rng = random.new(seed)
  (count, wraps) = (4096, rng.between(16, 48))
  largest = 1 << rng.between(1, 4)
  is_even = rng.chance(0.5)
  sizes =
    List.filled_by(count, _ => Size(if is_even { largest / 2 } else { rng.between(1, largest) }))
  wiped = List.filled_by(rng.between(1, 10), _ => rng.below(count >> rng.below(4)))
  var row = PingRow(
    sizes,
    modulus: 1 << (sizes.sum() / wraps).to_radix(2, 0).size,
    wiped: wiped,
    period: if rng.chance(0.3) { 1 } else { 1 << rng.below(11) },
    spare: if rng.chance(0.5) { 0 } else { rng.below(sizes.sum()) },
  )

  _ = row.solve()
  targets = row.space.area.size().ceil_div(row.space.modulus)
  expect row.tested.size <= 2 * count + 2 * wiped.size * targets
}

// Each ping's size is too large, so only every other link can be placed, and ceilings wouldn't
// help.
test "records that only clash with their neighbors don't have their links tested from the end" {
  var row = PingRow(List.filled(1024, Size(16)), modulus: 256, spare: 1, overrun: 1)
  _ = row.solve()
  tested = row.tested.map(each_test => each_test.link)

  // The sweep starts again from link 0, and otherwise goes a link at a time until it has done them
  // all.
  last = tested.find(1023) else panic("every link is tested")
  for i in 1..=last { expect tested[i] <= tested[i - 1] + 1 }
}
