#!/bin/sh
# A count of 100,000 doesn't fit in two bytes, so it's refused until the layout gives it.
. "$(dirname "$0")/helpers.sh"

make_survey --pings 100000 --max-size 500
sed 's/"at": 8, "bytes": 4/"at": 8, "bytes": 2/' "$demo/survey.json" > short.json
expect_refusal 'the file says 34464, but 100000 would' recover short.json survey --index old_index

sed 's/"count": .*/"count": {"fixed": 100000},/' "$demo/survey.json" > fixed.json
expect_exit 0 "$PROGRAM" recover fixed.json survey --index index
expect_index truth
