// Makes up a format from README.md's settings, and writes a sound recording in it.
import random

pub data Survey {
  layout_text: Text,
  file: List<u8>,
  records: List<(Int, Int)>,  // each link's offset and size, in the table's order
}

type TablePlace = first | last | pointed_to
type SizePlace = header | entry | layout

// A file has the count of links (2 bytes), the table's offset (1), perhaps the table, the records,
// perhaps the table, and a trailer that ends with the count again.
//
//   entry   the offset (3 bytes, with flags above its bits), the ping's number (2) and the size (2)
//   header  a spare byte, FE FD FC, the ping's number (2) and the size (2)
data Format {
  is_big_endian: Bool,
  bits: Int,
  alignment: Int,
  unit: Int,
  is_shuffled: Bool,
  table_place: TablePlace,
  size_place: SizePlace,
  fixed_units: Int,
}

const header_size = 8
const trailer_size = 5
const area_start = 3 + 3 + 7 * max_pings
const max_pings = 12

pub fn random_survey(edit rng: random.Rng) -> Survey {
  format = Format {
    is_big_endian: rng.chance(0.5),
    bits: rng.between(3, 12),
    alignment: rng.between(1, 6),
    unit: rng.between(1, 3),
    is_shuffled: rng.chance(0.5),
    table_place: TablePlace.all[rng.below(3)],
    size_place: SizePlace.all[rng.below(3)],
    fixed_units: rng.below(200),
  }

  var file = List.filled(area_start, u8(0)), links = List<(List<u8>, (Int, Int))>()
  for ping in 0..rng.between(0, max_pings) {
    start = area_start + (file.size - area_start + rng.below(3)).round_up(format.alignment)
    units = if format.size_place is :layout { format.fixed_units } else { rng.below(200) }
    size = header_size + units * format.unit
    file.grow_to(start, 0)
    file.extend([0, 0xfe, 0xfd, 0xfc])
    file.extend(format.describe(ping, units, :header))
    file.grow_to(start + size, 0)

    flagged = start % (1 << format.bits) + (rng.below(4096) << format.bits)
    links.push((format.encode(flagged, 3) + format.describe(ping, units, :entry), (start, size)))
  }

  if format.is_shuffled { rng.shuffle(edit links) }
  table = concat([[0xfb, 0xfa, 0xf9], links.flat_map(((entry, _)) => entry)])
  table_start = if format.table_place is :first { 3 } else { file.size }
  file.grow_to(table_start + table.size, 0)
  file[table_start..table_start + table.size].copy_from(table)

  count = format.encode(links.size, 2)
  file[..2].copy_from(count)
  file[2] = u8.wrap(table_start)
  file.grow_by(trailer_size - 2, 0)
  Survey {
    layout_text: format.layout_text(),
    file: file + count,
    records: links.map(((_, record)) => record),
  }
}

// The ping's number, and its size if this is where the format keeps that.
fn Format.describe(self, ping: Int, units: Int, place: SizePlace) -> List<u8> {
  @encode(100 * ping, 2) + @encode(if place == @size_place { units } else { 0 }, 2)
}

fn Format.encode(self, number: Int, size: Size) -> List<u8> {
  bytes = List.filled_by(size, i => u8.wrap(number >> (8 * i)))
  if @is_big_endian { bytes.reversed() } else { bytes }
}

const template = `
  {
    "byte_order": "ORDER",
    "table": {"place": PLACE, "count": {"field": {"at": COUNT_AT, "bytes": 2}}, "header_size": 3},
    "entry": {
      "size": 7, "offset": {"at": 0, "bytes": 3, "bits": BITS},
      "sequence": SEQUENCE, "record_size": IN_ENTRY
    },
    "record": {
      "area_start": 90, "file_trailer": 5, "alignment": ALIGNMENT, "header_size": 8,
      "magic": {"at": 1, "hex": "fefdfc"}, "size": IN_HEADER, "fixed_size": FIXED
    },
    "matches": [{"entry": {"at": 3, "bytes": 2}, "header": {"at": 4, "bytes": 2}}]
  }
  `

fn Format.layout_text(self) -> Text {
  place = match @table_place {
    :first => `{"at": 3}`
    :last => `{"before_end": 5}`
    :pointed_to => `{"pointer": {"at": 2, "bytes": 1}}, "magic": {"hex": "fbfaf9"}`
  }

  fixed_size = header_size + @fixed_units * @unit
  template
    .replace("ORDER", if @is_big_endian { "big" } else { "little" })
    .replace("PLACE", place)
    .replace("COUNT_AT", if @table_place is :last { "-2" } else { "0" })
    .replace("BITS", "{@bits}")
    .replace("SEQUENCE", if @is_shuffled { `{"at": 3, "bytes": 2}` } else { "null" })
    .replace("ALIGNMENT", "{@alignment}")
    .replace("IN_ENTRY", if @size_place is :entry { @size_field(5) } else { "null" })
    .replace("IN_HEADER", if @size_place is :header { @size_field(6) } else { "null" })
    .replace("FIXED", if @size_place is :layout { "{fixed_size}" } else { "null" })
}

fn Format.size_field(self, at: Int) -> Text {
  `{"field": {"at": AT, "bytes": 2}, "unit": UNIT, "plus": 8}`
    .replace("AT", "{at}")
    .replace("UNIT", "{@unit}")
}
