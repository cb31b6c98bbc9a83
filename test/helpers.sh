# What the scripts here share. Each tests the built program, $PROGRAM, in an empty folder of its own.
set -eu
demo=$(dirname "$0")/../demo

# Writes the file survey, and lists each ping's offset and size in the file truth. The arguments go
# to make_survey.py.
make_survey() {
  python3 "$demo/make_survey.py" survey "$@" > truth
}

# Prints the demo's layout, with only this many bits of each offset.
layout_with_bits() {
  sed "s/\"offset\": {/&\"bits\": $1, /" "$demo/survey.json"
}

# Wipes the ping's header that's at this offset in the file survey.
wipe_header() {
  dd if=/dev/zero of=survey bs=1 seek="$1" count=10 conv=notrunc status=none
}

# Runs a command, saves what it prints in the files out and err, and checks its exit code.
expect_exit() {
  expected_code=$1
  shift
  code=0
  "$@" > out 2> err || code=$?
  if [ "$code" != "$expected_code" ]; then
    echo "$*: expected exit code $expected_code, but got $code: $(cat err)"
    exit 1
  fi
}

expect_text() {
  grep -qF -- "$2" "$1" || { echo "expected '$2' in $1, but got: $(cat "$1")"; exit 1; }
}

# Takes a message and the program's arguments. Checks that it ends with 2 and that message, and
# leaves an older index in the file old_index as it was.
expect_refusal() {
  message=$1
  shift
  echo 'WIDEIDX1, an older one' > old_index
  expect_exit 2 "$PROGRAM" "$@"
  expect_text err "$message"
  echo 'WIDEIDX1, an older one' | cmp - old_index
}

# Compares the file index with a list of offsets and sizes.
expect_index() {
  od -A n -v -t u8 -j 16 index | awk 'NF { print $1, $2 }' | cmp - "$1"
}

# The same, for an index that salvage saved.
expect_rows() {
  od -A n -v -t u8 -j 16 -w24 index | awk 'NF { print $1, $2 }' | cmp - "$1"
}
