#!/bin/sh
# What OUT may be, among real links, pipes and devices.
. "$(dirname "$0")/helpers.sh"

make_survey --mishaps
expect_exit 1 "$PROGRAM" recover "$demo/survey.json" survey --index index

# The survey is safe under its other names.
ln -s survey soft
ln survey hard
for name in soft hard; do
  expect_refusal 'would overwrite an input' recover "$demo/survey.json" survey --index "$name"
done

# And it's safe when it isn't an input, as when FILE and OUT are swapped.
for name in survey soft hard; do
  expect_refusal "OUT isn't an index" salvage "$demo/survey.json" index --index "$name"
done

# A file that takes OUT's name during a run is kept too. The run waits for its layout until then.
mkfifo slow_layout
{ echo precious > late; cat "$demo/survey.json"; } > slow_layout &
expect_refusal "OUT isn't an index" recover slow_layout survey --index late
wait
expect_text late precious

# A device, a pipe and a new file on standard output are all written directly. The printed lines
# follow the index there.
expect_exit 1 "$PROGRAM" recover "$demo/survey.json" survey --index /dev/null
cat index out > mixed
expect_exit 1 "$PROGRAM" recover "$demo/survey.json" survey --index /dev/stdout
cmp out mixed
"$PROGRAM" recover "$demo/survey.json" survey --index /dev/stdout 2> err | cmp - mixed

# A named pipe isn't.
mkfifo named
expect_refusal "it's a pipe" recover "$demo/survey.json" survey --index named
