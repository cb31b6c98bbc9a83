// Shows that every salvage of a file makes the same walks from the starts of its gaps.
import big { Nat }
import ../accounts { are_gaps, are_of_file, are_walks, is_found_row, is_inventory }
import ../evidence { Evidence }
import ../gaps { are_separate, covers }
import ../inventories { Inventory }
import ../stored
import ../targets { Span }
import ../verdicts { Verdict }
import ../walks { Walk }

proof fn gaps_agree(free: [Span], other: [Span], gap: Span) {
  require are_separate(free), are_separate(other), free.has(gap)
  require every offset: Size { covers(free, offset) == covers(other, offset) }
  claim other.has(gap)

  prove covers(free, gap.start) and not covers(free, gap.end) and not covers(free, gap.start - 1)
}

proof fn size_is_unique(evidence: Evidence, contents: [u8], start: Int, a: Int, b: Int) {
  require evidence.layout.record.gives_size()
  require stored.passes_alone(evidence.layout, contents, start, a)
  require stored.passes_alone(evidence.layout, contents, start, b)
  claim a == b
}

proof fn walks_agree(a: Walk, b: Walk, evidence: Evidence, contents: [u8], i: Int) {
  require evidence.layout.record.gives_size(), a.room == b.room, 0 <= i < a.found.size
  require a.follows_room(evidence), a.is_of(evidence, contents)
  require b.follows_room(evidence), b.is_of(evidence, contents)
  claim i < b.found.size and b.found[i] == a.found[i]

  if i > 0 { walks_agree(a, b, evidence, contents, i - 1) }
  size_is_unique(evidence, contents, a.found[i].start, a.found[i].size(), b.found[i].size())
}

proof fn walk_is_kept(
  plain: Walk,
  plain_free: [Span],
  walked: [Walk],
  free: [Span],
  judged: [Verdict],
  evidence: Evidence,
  contents: [u8],
) {
  require evidence.layout.record.gives_size()
  require are_gaps(plain_free, judged, evidence), plain_free.has(plain.room)
  require plain.follows_room(evidence), plain.is_of(evidence, contents)
  require are_gaps(free, judged, evidence), are_walks(walked, free, evidence)
  require every walk in walked { walk.is_of(evidence, contents) }
  claim every record in plain.found {
    any walk in walked { walk.found.has(record) }
  }

  gaps_agree(plain_free, free, plain.room)
  if walked.first_where(each => each.room == plain.room) is some(walk) {
    prove every i in 0..plain.found.size { walk.found.has(plain.found[i]) } by {
      walks_agree(plain, walk, evidence, contents, i)
    }
  }
}

pub proof fn rows_are_kept(
  plain: Inventory,
  inventory: Inventory,
  from: [Nat],
  judged: [Verdict],
  evidence: Evidence,
  contents: [u8],
) {
  require evidence.layout.record.gives_size()
  require is_inventory(plain, [], judged, evidence),
    are_of_file(plain.walks, [], evidence, contents)
  require is_inventory(inventory, from, judged, evidence)
  require are_of_file(inventory.walks, from, evidence, contents)
  claim every row in plain.rows { inventory.rows.has(row) }

  prove every walk in plain.walks, plain_free: List<Span>, free: List<Span> {
    if are_gaps(plain_free, judged, evidence)
        and plain_free.has(walk.room)
        and are_gaps(free, judged, evidence)
        and are_walks(inventory.walks, free, evidence) {
      every record in walk.found {
        any other in inventory.walks { other.found.has(record) }
      }
    }
  } by {
    walk_is_kept(walk, plain_free, inventory.walks, free, judged, evidence, contents)
  }
}
