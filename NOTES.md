# Notes

## Open questions about the spec
None.

## Rules that must always hold
1. Every restored offset has exactly the low bits that were stored.
2. No two records in an index share a byte, whether they were restored or found, and none shares a
   byte with the table.
3. Nothing is guessed, and nothing is given up early. A link is restored exactly when every best
   reading of the file gives it the same target. One with several surviving targets is reported as
   uncertain, with all its candidates.
4. No run destroys data. The recording is never changed, and an ordinary file is only replaced if it
   was empty or began as an index does. The index is written whole or not at all, unless OUT is a
   device. A refused run leaves OUT as it was, and prints nothing on standard output.
5. Only small parts of the recording are read: its table, and headers where a link might point.
   `salvage` also reads one header for each found record, and at most one more for each gap and for
   each distinct `--from` offset.
6. A file is refused for ties, a wrapped count, a count of 0 or a missing field exactly when README.md
   says so. So the table's order never settles a tie unless the layout says that it may.
7. `salvage` passes over nothing in silence. Every byte of the area is in exactly one of the table, a
   record in the index, padding, or a stretch that's printed as unaccounted. Every `--from` offset
   either starts a record in the index, or is named in a `no record at` line.
8. `salvage` and `--from` only add records. Wherever `recover` gives verdicts, `salvage` gives the same
   ones, unless it refuses the layout. `--from` changes no verdict, and the index keeps every record
   that it has without the option.

## Other rules
- The links are the entries of one table. Links that are chained from record to record aren't followed.
- Each link names a record of its own. If two can only mean the same record, the one that fits better
  among its neighbors gets it, and the other is lost. If they fit equally well, both are left
  unresolved, and that record is listed for each.
- Sizes and sequence numbers are taken as stored, and never unwrapped.
- There's no budget for reads. A recovery is done once, and a slow answer is worth more than none.
- `recover` says nothing of gaps between records, or of records that no link names.
- A record that's cut off by the end of the file isn't restored.
- The index is saved before anything is printed, so it stays if printing fails.
- Of several errors, an OUT that's one of the inputs is reported first, and then one that isn't an
  index. Mistakes in the layout come before the file is opened, and several cut places for the table
  before a doubtful count. An index that can't be saved is only found out by saving it, so that's last.
- A cut table's entries run to the file's last byte, even through `file_trailer`, which only bounds
  the records.
- A table with no header and no entries has no bytes, so it doesn't split a gap.
- In the search for a cut table, the limit of 2^20 counts every target of the pointer that has room for
  the table's header.
- Numbers on standard output have no commas, as in `found 5076 records`.
- A negative OFFSET is a bad argument. One that's too large for 64 bits is just past the file's end.
