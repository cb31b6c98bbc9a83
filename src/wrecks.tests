// Damaged recordings in main.tests' lettered format, and a slow model of README.md's walk.
import random

pub data Wreck { file: List<u8>, alignment: Int, trailer: Int }

// Entries are skipped, the table may lie among the records, bytes are spoiled, and the end may be
// cut off.
pub fn random_wreck(edit rng: random.Rng) -> Wreck {
  (alignment, trailer) = (rng.between(1, 5), rng.below(3))
  is_linked = List.filled_by(rng.below(10), _ => rng.chance(0.6))
  count = is_linked.count(has_link => has_link)
  before_table = if rng.chance(0.6) { is_linked.size } else { rng.between(0, is_linked.size) }

  var file: List<u8> = [0, u8(count), 0, 0], table = copy "T".bytes, table_start = 0
  for ping in 0..=is_linked.size {
    if ping == before_table {
      table_start = file.size
      file.grow_by(1 + 2 * count, 0)
    }

    has_link = is_linked.get(ping) else break
    start = 4 + (file.size - 4).round_up(alignment)
    (size, letter) = (rng.between(3, 9), u8(rng.below(2)))
    file.grow_to(start + size, '.')
    file[start..start + 3].copy_from(['R', u8(size), letter])
    if has_link { table.extend([u8(start % 16), letter]) }
  }

  file[0] = u8(table_start % 16)
  file[table_start..table_start + table.size].copy_from(table)
  file.grow_by(trailer, '.')
  for _ in 0..rng.below(4) { file[rng.below(file.size)] = "RT.5".bytes[rng.below(4)] }
  if rng.chance(0.5) { file.truncate(max(file.size - rng.below(12), 4 + trailer)) }
  Wreck { file, alignment, trailer }
}

pub fn Wreck.count(self) -> Int { Int(@file[1]) % 16 }

// The places that hold the whole table or, if there are none, those that hold its header.
pub fn Wreck.table_starts(self) -> List<Int> {
  starts =
    List.filled_by(@file.size, at => at).filter(at => at % 16 == @file[0] % 16 and @file[at] == 'T')
  whole = starts.filter(at => at + 1 + 2 * @count() <= @file.size)
  if whole.is_empty() { starts } else { whole }
}

// Most of what looks like a header, and a few offsets anywhere, in any order and with repeats.
pub fn Wreck.random_offsets(self, edit rng: random.Rng) -> List<Int> {
  var offsets =
    List.filled_by(@file.size, at => at).filter(at => @file[at] == 'R' and rng.chance(0.7))
  for _ in 0..rng.below(4) { offsets.push(rng.below(@file.size + 3)) }
  rng.shuffle(edit offsets)
  offsets
}

// Takes the offset and size of the table and of each restored record, and the offsets given by
// --from. Returns the offset and size of each found record, and the lines about the gaps.
pub fn Wreck.walked(self, taken: [(Int, Int)], from: [Int]) -> (List<(Int, Int)>, Text) {
  is_free = List.filled_by(@file.size + 1, at => {
    4 <= at < @file.size - @trailer and not taken.any(((start, size)) => start <= at < start + size)
  })

  var found = List<(Int, Int)>(), lines = ""
  for start in 4..@file.size {
    if is_free[start - 1] or not is_free[start] { continue }
    var end = start, at = start
    while is_free[end] { end += 1 }

    while at < end {
      var records = List<(Int, Int)>()
      while at < end {
        if (at - 4) % @alignment != 0 {
          at += 1
        } else if @size_at(at, end) is some(size) {
          records.push((at, size))
          at += size
        } else {
          break
        }
      }

      if records.last() is some((last, size)) {
        noun = if records.size > 1 { "records" } else { "record" }
        lines.add("found {records.size} {noun}: {records[0].0}+{last + size - records[0].0}\n")
      }

      failure = at
      while at < end and not (from.has(at) and @size_at(at, end) is not none) { at += 1 }
      if failure < at { lines.add("unaccounted: {failure}+{at - failure}\n") }
      found.append(records)
    }
  }

  (found, lines)
}

fn Wreck.size_at(self, at: Int, end: Int) -> Int? {
  ['R', size, ..] = @file[at..end] else return none
  if (at - 4) % @alignment == 0 and 3 <= size % 16 <= end - at { Int(size % 16) } else { none }
}
