// The offsets that the user gives. They may be of any size, since none is too far to be named.
import big { Nat }

// Returns each offset once, lowest first.
pub fn in_order(given: [Nat]) -> List<Nat> {
  var offsets = copy given
  offsets.sort_with((a, b) => a.compare(b) < 0)
  offsets.dedup()
  offsets
}

// It's none if no file could be that long.
pub fn as_size(offset: Nat) -> Size? { Size.of(try offset.to_u64()) }
