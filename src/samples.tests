// A tiny format for tests, whose offsets wrap every 256 bytes.
//
//   file    the table's offset (1 byte), the count of links (1), the records, and then the table
//   record  AA, the ping's number (1 byte), the record's size (2), and padding
//   table   "TB", and for each link its offset (1 byte) and its ping's number (1)
pub const layout_text = `
  {
    "byte_order": "big",
    "table": {
      "place": {"pointer": {"at": 0, "bytes": 1}},
      "count": {"field": {"at": 1, "bytes": 1}},
      "header_size": 2, "magic": {"hex": "5442"}
    },
    "entry": {"size": 2, "offset": {"at": 0, "bytes": 1}},
    "record": {
      "area_start": 2, "header_size": 4, "magic": {"hex": "aa"},
      "size": {"field": {"at": 2, "bytes": 2}}
    },
    "matches": [{"entry": {"at": 1, "bytes": 1}, "header": {"at": 1, "bytes": 1}}]
  }
  `

// Returns a file with a record of each of these sizes. Its pings are numbered from 0.
pub fn recording(sizes: [u16]) -> List<u8> {
  var file: List<u8> = [0, u8(sizes.size)], table = copy "TB".bytes
  for ping, size in sizes {
    start = file.size
    file.grow_by(size, 0)
    put_header(edit file, start, u8(ping), size)
    table.extend([u8.wrap(start), u8(ping)])
  }

  file[0] = u8.wrap(file.size)
  file + table
}

pub fn put_header(edit file: [u8], start: Size, ping: u8, size: u16) {
  file[start] = 0xaa
  file[start + 1] = ping
  file.store_be16(start + 2, size)
}
