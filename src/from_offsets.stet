// The offsets that --from gives. They may be of any size, since none is too far to be named.
import big { Nat }

// Returns each offset once, lowest first.
pub fn in_order(from: [Nat]) -> List<Nat> {
  claim are_rising(result)
  claim every offset: Nat { result.has(offset) == from.has(offset) }

  var offsets = copy from
  offsets.sort_with((a, b) => a.compare(b) < 0)
  prove every a in offsets, b in offsets { (a == b) == (a.value() == b.value()) } by {
    a.equals_by_value(b)
  }

  offsets.dedup()
  offsets
}

pub spec fn are_rising(offsets: [Nat]) -> Bool {
  every j in 0..offsets.size, i in 0..j { offsets[i].value() < offsets[j].value() }
}

pub spec fn is_among(start: Int, from: [Nat]) -> Bool {
  any offset in from { offset.value() == start }
}

// Leaves out those that no file could reach.
pub fn as_sizes(ordered: [Nat]) -> List<Size> {
  proved require are_rising(ordered)
  claim every j in 0..result.size, i in 0..j { result[i] < result[j] }
  claim every start: Size { result.has(start) == is_among(start, ordered) }

  ordered.filter_map(offset => as_size(offset))
}

// It's none if no file could be that long.
pub fn as_size(offset: Nat) -> Size? {
  claim every start: Size { (result == start) == (offset.value() == start) }

  Size.of(try offset.to_u64())
}
