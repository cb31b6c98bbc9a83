{
  "byte_order": "little",
  "table": {
    "place": {"pointer": {"at": 4, "bytes": 4}},
    "count": {"field": {"at": 8, "bytes": 4}},
    "header_size": 4,
    "magic": {"hex": "4c494e4b"}
  },
  "entry": {
    "size": 6,
    "offset": {"at": 0, "bytes": 4}
  },
  "record": {
    "area_start": 16,
    "alignment": 8,
    "header_size": 10,
    "magic": {"hex": "50494e47"},
    "size": {"field": {"at": 4, "bytes": 4}, "plus": 10}
  },
  "matches": [{"entry": {"at": 4, "bytes": 2}, "header": {"at": 8, "bytes": 2}}]
}
