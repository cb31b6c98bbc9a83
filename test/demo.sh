#!/bin/sh
# README.md's survey, which is a sparse file of 45 GB with three mishaps.
. "$(dirname "$0")/helpers.sh"

expect_exit 0 "$PROGRAM" --help
expect_text out usage

make_survey --mishaps
expect_exit 1 "$PROGRAM" recover "$demo/survey.json" survey --index index
expect_text err '1998 restored, 1 uncertain, 0 contested, 1 lost; read 33,052 of 45,038,965,076'
diff - out <<END
link 500 (stored 1497306056): lost
link 1500 (stored 376306408): uncertain: 30441077480+32140024, 34736044776+32140024
END
unresolved='18446744073709551615 0'
sed "501s/.*/$unresolved/; 1501s/.*/$unresolved/" truth > expected
expect_index expected

expect_exit 1 "$PROGRAM" explain "$demo/survey.json" survey 1500
expect_text out '30441077480+32140024: survives'
expect_text out '34736044776+32140024: survives'
