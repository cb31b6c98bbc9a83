#!/bin/sh
# Tests the output and exit codes of the built program, $PROGRAM. It runs in an empty folder.
set -eu
demo=$(dirname "$0")/../demo

# Runs a command, saves what it prints in the files out and err, and checks its exit code.
expect_exit() {
  expected_code=$1
  shift
  code=0
  "$@" > out 2> err || code=$?
  if [ "$code" != "$expected_code" ]; then
    echo "$*: expected exit code $expected_code, but got $code: $(cat err)"
    exit 1
  fi
}

expect_text() {
  grep -qF -- "$2" "$1" || { echo "expected '$2' in $1, but got: $(cat "$1")"; exit 1; }
}

# Compares the file index with a list of offsets and sizes.
expect_index() {
  od -A n -v -t u8 -j 16 index | awk 'NF { print $1, $2 }' | cmp - "$1"
}

# The same, for an index that salvage saved.
expect_rows() {
  od -A n -v -t u8 -j 16 -w24 index | awk 'NF { print $1, $2 }' | cmp - "$1"
}

# Checks that both commands refuse the file survey under this layout, with this message.
expect_refusal() {
  expect_exit 2 "$PROGRAM" recover "$1" survey --index index
  expect_text err "$2"
  expect_exit 2 "$PROGRAM" explain "$1" survey 0
  expect_text err "$2"
}

expect_exit 2 "$PROGRAM" recover missing missing --index index
expect_text err 'no such file or folder'

expect_exit 0 "$PROGRAM" --help
expect_text out usage

# The demo's survey is a sparse file of 45 GB, with three mishaps.
python3 "$demo/make_survey.py" survey --mishaps > truth
expect_exit 1 "$PROGRAM" recover "$demo/survey.json" survey --index index
expect_text err '1998 restored, 1 uncertain, 0 contested, 1 lost; read 33,052 of 45,038,965,076'
diff - out <<END
link 500 (stored 1497306056): lost
link 1500 (stored 376306408): uncertain: 30441077480+32140024, 34736044776+32140024
END
unresolved='18446744073709551615 0'
sed "501s/.*/$unresolved/; 1501s/.*/$unresolved/" truth > expected
expect_index expected

expect_exit 1 "$PROGRAM" explain "$demo/survey.json" survey 1500
expect_text out '30441077480+32140024: survives'
expect_text out '34736044776+32140024: survives'

# With LAYOUT and FILE swapped, the survey is refused as a layout, and so is a file with no end.
for layout in survey /dev/zero; do
  expect_exit 2 "$PROGRAM" recover "$layout" "$demo/survey.json" --index index
  expect_text err 'are LAYOUT and FILE swapped?'
  expect_exit 2 "$PROGRAM" explain "$layout" "$demo/survey.json" 0
  expect_text err 'are LAYOUT and FILE swapped?'
done
expect_index expected

# The survey is safe under its other names too.
ln -s survey soft
ln survey hard
for name in soft hard; do
  expect_exit 2 "$PROGRAM" recover "$demo/survey.json" survey --index "$name"
  expect_text err 'would overwrite an input'
done

# And it's safe when it isn't an input, as when FILE and OUT are swapped.
for name in survey soft hard; do
  expect_exit 2 "$PROGRAM" salvage "$demo/survey.json" index --index "$name"
  expect_text err "OUT isn't an index"
done

# A file that takes OUT's name during a run is kept too. The run waits for its layout until then.
mkfifo slow_layout
{ echo precious > late; cat "$demo/survey.json"; } > slow_layout &
expect_exit 2 "$PROGRAM" recover slow_layout survey --index late
wait
expect_text err "OUT isn't an index"
expect_text late precious

# A device, a pipe and a new file on standard output are all written directly.
expect_exit 1 "$PROGRAM" recover "$demo/survey.json" survey --index /dev/null
expect_exit 1 "$PROGRAM" recover "$demo/survey.json" survey --index /dev/stdout
cmp -n "$(wc -c < index)" out index
"$PROGRAM" recover "$demo/survey.json" survey --index /dev/stdout 2> err | cmp - out

# Sizes that are wrong, but fit in the survey, are refused before that much is read. In the wrong
# byte order, its count asks for a table of 21 GB.
sed 's/"little"/"big"/; s/{"pointer": .*/{"at": 0},/; s/4c494e4b/53525659/' "$demo/survey.json" \
  > count.json
sed 's/"header_size": 10/&000000000/' "$demo/survey.json" > record_header.json
sed 's/"header_size": 4/&000000000/' "$demo/survey.json" > table_header.json
expect_refusal count.json 'its table has 3490119680 links'
expect_refusal record_header.json '"record.header_size": a header takes at most 1 MiB'
expect_refusal table_header.json '"table.header_size": a header takes at most 1 MiB'

# A field of 4 bits, mistaken for 4 bytes, has too many targets to list.
sed 's/"pointer": {/&"bits": 4, /' "$demo/survey.json" > pointer.json
sed 's/"offset": {/&"bits": 4, /' "$demo/survey.json" > offset.json
expect_refusal pointer.json 'has 2814934568 targets, too many to list'
expect_exit 2 "$PROGRAM" explain offset.json survey 0
expect_text err 'has 2814935318 targets, too many to list'
expect_index expected

# A million links, of whose offsets only 16 bits are used, so that each has about 1,000 targets.
python3 "$demo/make_survey.py" dense --pings 1000000 --max-size 100 > truth
sed 's/"offset": {/&"bits": 16, /' "$demo/survey.json" > narrow.json
expect_text narrow.json '"bits": 16'
expect_exit 0 "$PROGRAM" recover narrow.json dense --index index
expect_index truth

# With a wrong `plus`, each ping runs into the next, and judging all the links takes many minutes.
sed 's/"plus": 10/"plus": 20/' narrow.json > wrong.json
expect_exit 0 timeout 10 "$PROGRAM" explain wrong.json dense 0 --quick
expect_text out "16+$(awk 'NR == 1 { print $2 + 10 }' truth): passes"

# Its 16-bit ping numbers repeat, so they can't give the order. Too many targets is reported first.
sed 's/"size": 6,/& "sequence": {"at": 4, "bytes": 2},/' "$demo/survey.json" > tied.json
expect_exit 2 "$PROGRAM" recover tied.json dense --index index
expect_text err 'links 0 and 65536 both have sequence number 0'
expect_index truth
sed 's/"offset": {/&"bits": 4, /' tied.json > tied_offset.json
expect_exit 2 "$PROGRAM" explain tied_offset.json dense 0
expect_text err 'too many to list'

# A count of 100,000 doesn't fit in two bytes.
python3 "$demo/make_survey.py" long --pings 100000 --max-size 500 > long_truth
sed 's/"at": 8, "bytes": 4/"at": 8, "bytes": 2/' "$demo/survey.json" > short_count.json
expect_exit 2 "$PROGRAM" recover short_count.json long --index index
expect_text err 'the file says 34464, but 100000 would'
expect_index truth
sed 's/"count": .*/"count": {"fixed": 100000},/' "$demo/survey.json" > fixed_count.json
expect_exit 0 "$PROGRAM" recover fixed_count.json long --index index
expect_index long_truth

# Salvage gets all 100,000 pings though the table's last 100 entries are cut off. It reads the two
# fields twice, the table, and one header for each ping.
truncate -s -600 long
expect_exit 1 "$PROGRAM" salvage "$demo/survey.json" long --index index
expect_text out 'table: cut short: 99900 of 100000'
expect_text out 'found 100 records: '
expect_text err '100 records found, 0 bytes unaccounted; read 1,599,420 of'
expect_rows long_truth

# It gets them all if the table skips every twentieth, too.
python3 "$demo/make_survey.py" skipping --pings 100000 --max-size 500 --skip-every 20 > long_truth
expect_exit 0 "$PROGRAM" salvage "$demo/survey.json" skipping --index index
expect_text err '95000 restored, 0 uncertain, 0 contested, 0 lost; 5,000 records found, 0 bytes'
expect_rows long_truth

# A million pings with no table at all.
truncate -s -6000004 dense
expect_exit 1 "$PROGRAM" salvage "$demo/survey.json" dense --index index
expect_text out 'table: not found'
expect_text out 'found 1000000 records: 16+'
expect_rows truth

# Ping 1,000's header is wiped too. A walk from the next ping gets all the others.
wiped=$(awk 'NR == 1001 { print $1 }' truth)
next=$(awk 'NR == 1002 { print $1 }' truth)
dd if=/dev/zero of=dense bs=1 seek="$wiped" count=10 conv=notrunc status=none
sed 1001d truth > expected
expect_exit 1 "$PROGRAM" salvage "$demo/survey.json" dense --index index --from "$next"
expect_text out 'found 1000 records: 16+'
expect_text out "unaccounted: $wiped+$((next - wiped))"
expect_text out "found 998999 records: $next+"
expect_rows expected

# With 20,000 offsets, highest first, half of which are a byte too far.
many=$(awk 'NR % 100 == 2 { print "--from=" $1; print "--from=" $1 + 1 }' truth | sort -t= -k2 -nr)
awk 'NR % 100 == 2 { print "no record at", $1 + 1 }' truth | cat out - > lines
expect_exit 1 timeout 30 "$PROGRAM" salvage "$demo/survey.json" dense --index index $many
cmp out lines
expect_rows expected

# Ten wiped headers among a million pings of one size, whose numbers repeat every 16 wraps. Sound, the
# file takes 16 MB of reads.
python3 "$demo/make_survey.py" even --pings 1000000 --max-size 10 > truth
for n in $(seq 10); do
  dd if=/dev/zero of=even bs=16 seek=$((1 + 30000 * n)) count=1 conv=notrunc status=none
done
awk 'NR == 1 || NR > 300001 || NR % 30000 != 1' truth > expected
sed 's/"matches": .*/"matches": []/' narrow.json > bare.json
for layout in narrow.json bare.json; do
  expect_exit 1 "$PROGRAM" salvage "$layout" even --index index
  expect_text err '10 lost; 0 records found, 160 bytes unaccounted; read 18,'
  expect_rows expected
done

# One link with as many targets as explain will list, all of which survive. It takes under a second.
python3 -c 'open("blank", "wb").truncate(1 << 28)'
cat > blank.json <<END
{
  "byte_order": "big", "table": {"place": {"at": 1}, "count": {"fixed": 1}},
  "entry": {"size": 1, "offset": {"at": 0, "bytes": 1}}, "record": {"fixed_size": 1}
}
END
expect_exit 1 timeout 30 "$PROGRAM" explain blank.json blank 0
grep -c ': survives$' out > survivors
expect_text survivors 1048576
