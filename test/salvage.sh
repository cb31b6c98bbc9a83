#!/bin/sh
# Salvage gets all 100,000 pings, though the table lacks some.
. "$(dirname "$0")/helpers.sh"

# The table's last 100 entries are cut off. It reads the two fields twice, the table, and one header
# for each ping.
make_survey --pings 100000 --max-size 500
truncate -s -600 survey
expect_exit 1 "$PROGRAM" salvage "$demo/survey.json" survey --index index
expect_text out 'table: cut short: 99900 of 100000'
expect_text out 'found 100 records: '
expect_text err '100 records found, 0 bytes unaccounted; read 1,599,420 of'
expect_rows truth

# The table skips every twentieth.
make_survey --pings 100000 --max-size 500 --skip-every 20
expect_exit 0 "$PROGRAM" salvage "$demo/survey.json" survey --index index
expect_text err '95000 restored, 0 uncertain, 0 contested, 0 lost; 5,000 records found, 0 bytes'
expect_rows truth
