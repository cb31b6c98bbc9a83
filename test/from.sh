#!/bin/sh
# Walks through a million pings with no table at all.
. "$(dirname "$0")/helpers.sh"

make_survey --pings 1000000 --max-size 100
truncate -s -6000004 survey
expect_exit 1 "$PROGRAM" salvage "$demo/survey.json" survey --index index
expect_text out 'table: not found'
expect_text out 'found 1000000 records: 16+'
expect_rows truth

# Ping 1,000's header is wiped too. A walk from the next ping gets all the others.
wiped=$(awk 'NR == 1001 { print $1 }' truth)
next=$(awk 'NR == 1002 { print $1 }' truth)
wipe_header "$wiped"
sed 1001d truth > expected
expect_exit 1 "$PROGRAM" salvage "$demo/survey.json" survey --index index --from "$next"
expect_text out 'found 1000 records: 16+'
expect_text out "unaccounted: $wiped+$((next - wiped))"
expect_text out "found 998999 records: $next+"
expect_rows expected

# With 20,000 offsets, highest first, half of which are a byte too far, it prints those same lines
# and then names that half.
many=$(awk 'NR % 100 == 2 { print "--from=" $1; print "--from=" $1 + 1 }' truth | sort -t= -k2 -nr)
awk 'NR % 100 == 2 { print "no record at", $1 + 1 }' truth | cat out - > lines
expect_exit 1 timeout 30 "$PROGRAM" salvage "$demo/survey.json" survey --index index $many
cmp out lines
expect_rows expected
