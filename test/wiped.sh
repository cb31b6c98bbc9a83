#!/bin/sh
# Ten wiped headers among a million pings of one size, whose numbers repeat every 16 wraps.
. "$(dirname "$0")/helpers.sh"

make_survey --pings 1000000 --max-size 10
for n in $(seq 10); do
  wipe_header $((16 * (1 + 30000 * n)))
done
awk 'NR == 1 || NR > 300001 || NR % 30000 != 1' truth > expected

# Sound, the file takes 16 MB of reads.
layout_with_bits 16 > narrow.json
sed 's/"matches": .*/"matches": []/' narrow.json > bare.json
for layout in narrow.json bare.json; do
  expect_exit 1 "$PROGRAM" salvage "$layout" survey --index index
  expect_text err '10 lost; 0 records found, 160 bytes unaccounted; read 18,'
  expect_rows expected
done
