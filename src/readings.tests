import random
import ./verdicts

// Stands in for a file. For each link, it lists the records whose headers would pass.
data Puzzle { space: SearchSpace, passing: List<List<Span>> }

fn in_table_order(low_bits: [Size], modulus: Modulus, area: Span) -> SearchSpace {
  SearchSpace {
    numbers: List.filled_by(low_bits.size, number => Size(number)),
    low_bits,
    modulus,
    area,
  }
}

fn Puzzle.record_size(self, position: Size, start: Size) -> Size? {
  record = try @passing[position].first_where(each => each.start == start)
  record.size()
}

fn Puzzle.solve(self) -> List<List<Span>> {
  survivors(@space, (position, start) => @record_size(position, start))
}

// Solves a file of 400 bytes that wraps every 100, given where each link has a record of 10 bytes.
fn surviving_starts(passing: [List<Size>]) -> List<List<Size>> {
  low_bits: List<Size> = passing.map(starts => Size((starts.first() else 0) % 100))
  puzzle = Puzzle {
    space: in_table_order(low_bits, 100, Span { start: 0, end: 400 }),
    passing: passing.map(starts => starts.map(start => Span { start, end: start + 10 })),
  }

  puzzle.solve().map(records => records.map(record => record.start))
}

test "a settled link settles its neighbors on both sides" {
  expect surviving_starts([[10, 110], [20, 120], [30]]) == [[10], [20], [30]]
  expect surviving_starts([[310], [220, 320], [30, 330]]) == [[310], [320], [330]]
}

test "a link keeps every target that its neighbors leave room for" {
  expect surviving_starts([[50], [10, 110, 210, 310], [250]]) == [[50], [110, 210], [250]]
}

test "a target inside a neighbor's record is ruled out" {
  expect surviving_starts([[10], [19, 119]]) == [[10], [119]]
  expect surviving_starts([[10], [20, 120]]) == [[10], [20, 120]]
}

test "a choice spreads past a link that has no target" {
  expect surviving_starts([[210], [], [130, 230]]) == [[210], [], [230]]
}

test "a false header is outvoted, and doesn't mislead the links after it" {
  expect surviving_starts([[10], [320], [30, 330], [40], [50]]) == [[10], [], [30], [40], [50]]
}

test "both sides of a tie survive" {
  expect surviving_starts([[10], [30], [20], [40]]) == [[10], [30], [20], [40]]
}

// Solves 4,096 records of 16 bytes, end to end over 64 wraps, and returns the offsets it tested.
// Unless headers name their links, every one that isn't damaged passes for every link.
fn tested_offsets(damaged: [Int], headers_name_links: Bool) -> List<Int> {
  low_bits = List.filled_by(4096, position => Size(16 * position % 1024))
  space = in_table_order(low_bits, 1024, Span { start: 0, end: 16 * 4096 })
  var tested = List<Int>()
  kept = survivors(space, (position, start) => {
    tested.push(start)
    owner = start / 16
    if damaged.has(owner) or (headers_name_links and owner != position) { none } else { 16 }
  })

  for position, records in kept {
    record = Span { start: 16 * position, end: 16 * position + 16 }
    if damaged.has(position) { expect records == [] } else { expect records == [record] }
  }

  tested
}

const some_damage = [0, 700, 701, 3000, 4095]

test "an undamaged file takes one test for each link, of its 64 targets" {
  expect tested_offsets([], headers_name_links: each(false, true)).size == 4096
}

test "a few damaged headers cost at most a test of each of their links' targets" {
  expect tested_offsets(some_damage, headers_name_links: true).size <= 4096 + 5 * 64
}

// The forward sweep has to start again, and reach further back from each link.
test "many damaged headers cost a few times that" {
  step = each(2, 3, 10, 30, 60)
  first = each(0, 2048)
  damaged = List.filled_by((4096 - first) / step, i => first + i * step)
  expect tested_offsets(damaged, headers_name_links: true).size <= 4096 + 5 * damaged.size * 64
}

// A reading may jump a wrap at the damage, and until the ceilings refute it, each link is tested
// there too.
test "with order as the only evidence, damage repeats tests but reads nothing new" {
  expect Set.of(tested_offsets(some_damage, headers_name_links: false)).size == 4096
}

// The model lists every reading, and keeps those that place the most links.
fn Puzzle.best_readings(self) -> List<List<Span?>> {
  var readings: List<List<Span?>> = [[]]
  for records in @passing {
    var longer = List<List<Span?>>()
    for reading in readings {
      longer.push(reading + [none])
      for record in records {
        if reading.all(earlier => (earlier?.end else 0) <= record.start) {
          longer.push(reading + [some(record)])
        }
      }
    }

    readings = longer
  }

  most = readings.map(reading => placed_count(reading)).max()
  readings.filter(reading => placed_count(reading) == most)
}

fn placed_count(reading: [Span?]) -> Int { reading.count(record => record is not none) }

fn random_puzzle(edit rng: random.Rng) -> Puzzle {
  modulus = 1 << rng.between(1, 4)
  area_start = rng.below(20)
  area = Span { start: area_start, end: area_start + rng.below(5 * modulus) }
  low_bits = List.filled_by(rng.below(8), _ => Size(rng.below(modulus)))
  pass_rate = rng.float()
  max_size = if rng.chance(0.3) { 3 * modulus } else { 3 }

  var passing = List.filled(low_bits.size, List<Span>())
  for position, low in low_bits {
    for start in area.start..area.end {
      end = start + rng.between(1, max_size)
      if start % modulus == low and end <= area.end and rng.chance(pass_rate) {
        passing[position].push(Span { start, end })
      }
    }
  }

  Puzzle { space: in_table_order(low_bits, modulus, area), passing }
}

test "survivors and restored links match a list of all the best readings" (seed: u64) {
  var rng = random.new(seed)
  for _ in 0..10 {
    puzzle = random_puzzle(edit rng)
    best = puzzle.best_readings()
    kept = puzzle.solve()
    for position, verdict in verdicts.judge(kept) {
      passing = puzzle.passing[position]
      in_some = passing.filter(record => best.any(reading => reading[position] == record))
      in_all = passing.filter(record => best.all(reading => reading[position] == record))
      restored: List<Span> = if verdict is :restored(record) { [record] } else { [] }
      expect kept[position] == in_some
      expect restored == in_all
    }
  }
}

// Pings that lie end to end. A header passes for any link whose number is the same as its own,
// apart from a multiple of `period`, so a period of 1 is a layout with no matches.
data Survey { sizes: List<Size>, wiped: List<Int>, period: Int, modulus: Modulus, spare: Size = 0 }

fn Survey.area(self) -> Span { Span { start: 0, end: @sizes.sum() + @spare } }

// Returns each link's survivors, and how many tests it took to find them.
fn Survey.solve(self) -> (List<List<Span>>, Int) {
  var pings = Map<Int, Int>(), low_bits = List<Size>(), start = 0
  for ping, size in @sizes {
    if not @wiped.has(ping) { pings[start] = ping }
    low_bits.push(start % @modulus)
    start += size
  }

  var tests = 0
  kept = survivors(in_table_order(low_bits, @modulus, @area()), (position, target) => {
    tests += 1
    ping = try pings.get(target)
    if (ping - position) % @period == 0 { @sizes[ping] } else { none }
  })

  (kept, tests)
}

test "ten wiped headers take few tests, though their links have look-alikes" {
  var rng = random.new(1)
  wiped = List.filled_by(10, n => 300 * (n + 1))
  even = Survey { sizes: List.filled(16_384, Size(16)), wiped, period: 256, modulus: 1024 }
  sizes = List.filled_by(16_384, _ => Size(rng.between(1, 15)))
  survey = each(even, Survey { sizes, wiped, period: 1, modulus: 256 })

  (kept, tests) = survey.solve()
  expect wiped.all(ping => kept[ping].is_empty())
  expect kept.count(records => records.size == 1) == 16_384 - 10
  expect tests <= 2 * 16_384
}

// However far off the look-alikes lie, and however long they keep coming.
test "a few wiped headers cost at most one more test for each link, and two of their own targets" (
  seed: u64,
) {
  var rng = random.new(seed)
  (count, wraps) = (4096, rng.between(16, 48))
  largest = 1 << rng.between(1, 4)
  is_even = rng.chance(0.5)
  sizes =
    List.filled_by(count, _ => Size(if is_even { largest / 2 } else { rng.between(1, largest) }))
  survey = Survey {
    sizes,
    wiped: List.filled_by(rng.between(1, 10), _ => rng.below(count >> rng.below(4))),
    period: if rng.chance(0.3) { 1 } else { 1 << rng.below(11) },
    modulus: 1 << (sizes.sum() / wraps).to_radix(2, 0).size,
    spare: if rng.chance(0.5) { 0 } else { rng.below(sizes.sum()) },
  }

  targets = survey.area().size().ceil_div(survey.modulus)
  expect survey.solve().1 <= 2 * count + 2 * survey.wiped.size * targets
}

// Each ping's size is too large, so only every other link can be placed, and ceilings wouldn't
// help.
test "records that only clash with their neighbors don't have their links tested from the end" {
  low_bits = List.filled_by(1024, position => Size(16 * position % 256))
  space = in_table_order(low_bits, 256, Span { start: 0, end: 16 * 1024 + 1 })
  var tested = List<Int>()
  _ = survivors(space, (position, start) => {
    tested.push(position)
    if start == 16 * position { 17 } else { none }
  })

  // The sweep starts again from link 0, and otherwise goes a link at a time until it has done them
  // all.
  last = tested.find(1023) else panic("every link is tested")
  for i in 1..=last { expect tested[i] <= tested[i - 1] + 1 }
}
