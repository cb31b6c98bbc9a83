#!/bin/sh
# Times ten wiped headers in two large surveys, with 16-bit offsets. It takes a few minutes and 3 GB
# of disk. Run it from the project's top, after `stet build`.
set -eu
work=$(mktemp -d)
trap 'rm -r "$work"' EXIT

sed 's/"offset": {/&"bits": 16, /' demo/survey.json > "$work/narrow.json"
sed 's/"matches": .*/"matches": []/' "$work/narrow.json" > "$work/bare.json"

# Takes a layout, the count of pings and their largest size.
try_survey() {
  python3 demo/make_survey.py "$work/survey" --pings "$2" --max-size "$3" > "$work/truth"
  for ping in $(seq 100000 100000 1000000); do
    at=$(awk -v ping="$ping" 'NR == ping + 1 { print $1; exit }' "$work/truth")
    dd if=/dev/zero of="$work/survey" bs=1 seek="$at" count=10 conv=notrunc status=none
  done

  for command in recover salvage; do
    code=0
    timeout 45 tmp/main "$command" "$work/$1" "$work/survey" --index "$work/index" \
      > "$work/out" 2> "$work/err" || code=$?
    echo "$command of $2 pings ended with $code: $(cat "$work/err")"
    [ "$code" = 1 ]
    grep -q "$(($2 - 10)) restored, 0 uncertain, 0 contested, 10 lost" "$work/err"
  done
}

try_survey narrow.json 3000000 10
try_survey bare.json 10000000 500
