#!/bin/sh
# One link with as many targets as explain will list, all of which survive. It takes under a second.
. "$(dirname "$0")/helpers.sh"

python3 -c 'open("blank", "wb").truncate(1 << 28)'
cat > blank.json <<END
{
  "byte_order": "big", "table": {"place": {"at": 1}, "count": {"fixed": 1}},
  "entry": {"size": 1, "offset": {"at": 0, "bytes": 1}}, "record": {"fixed_size": 1}
}
END
expect_exit 1 timeout 30 "$PROGRAM" explain blank.json blank 0
grep -c ': survives$' out > survivors
expect_text survivors 1048576
