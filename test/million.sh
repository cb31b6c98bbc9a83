#!/bin/sh
# A million links, of whose offsets only 16 bits are used, so that each has about 1,000 targets.
. "$(dirname "$0")/helpers.sh"

make_survey --pings 1000000 --max-size 100
layout_with_bits 16 > narrow.json
expect_text narrow.json '"bits": 16'
expect_exit 0 "$PROGRAM" recover narrow.json survey --index index
expect_index truth

# With a wrong `plus`, each ping runs into the next, and judging all the links takes many minutes.
sed 's/"plus": 10/"plus": 20/' narrow.json > wrong.json
expect_exit 0 timeout 10 "$PROGRAM" explain wrong.json survey 0 --quick
expect_text out "16+$(awk 'NR == 1 { print $2 + 10 }' truth): passes"

# Its 16-bit ping numbers repeat, so they can't give the order. Too many targets is reported first.
by_ping='s/"size": 6,/& "sequence": {"at": 4, "bytes": 2},/'
sed "$by_ping" "$demo/survey.json" > tied.json
layout_with_bits 4 | sed "$by_ping" > tied_offset.json
expect_refusal 'links 0 and 65536 both have sequence number 0' \
  recover tied.json survey --index old_index
expect_refusal 'too many to list' explain tied_offset.json survey 0
