#!/bin/sh
# Mistakes that would have the program read or list much of a 45 GB survey.
. "$(dirname "$0")/helpers.sh"

# Takes a message, a layout and a file.
expect_both_refuse() {
  expect_refusal "$1" recover "$2" "$3" --index old_index
  expect_refusal "$1" explain "$2" "$3" 0
}

expect_both_refuse 'no such file or folder' missing missing

# With LAYOUT and FILE swapped, the survey is refused as a layout, and so is a file with no end.
make_survey --mishaps
for layout in survey /dev/zero; do
  expect_both_refuse 'are LAYOUT and FILE swapped?' "$layout" "$demo/survey.json"
done

# Sizes that are wrong, but fit in the survey, are refused before that much is read. In the wrong
# byte order, its count asks for a table of 21 GB.
sed 's/"little"/"big"/; s/{"pointer": .*/{"at": 0},/; s/4c494e4b/53525659/' "$demo/survey.json" \
  > count.json
sed 's/"header_size": 10/&000000000/' "$demo/survey.json" > record_header.json
sed 's/"header_size": 4/&000000000/' "$demo/survey.json" > table_header.json
expect_both_refuse 'its table has 3490119680 links' count.json survey
expect_both_refuse '"record.header_size": a header takes at most 1 MiB' record_header.json survey
expect_both_refuse '"table.header_size": a header takes at most 1 MiB' table_header.json survey

# A field of 4 bits, mistaken for 4 bytes, has too many targets to list.
sed 's/"pointer": {/&"bits": 4, /' "$demo/survey.json" > pointer.json
layout_with_bits 4 > offset.json
expect_both_refuse 'has 2814934568 targets, too many to list' pointer.json survey
expect_refusal 'has 2814935318 targets, too many to list' explain offset.json survey 0
