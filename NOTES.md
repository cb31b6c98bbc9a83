# Notes

## Open questions about the spec
None.

## Rules that must always hold
1. Every restored offset has exactly the low bits that were stored.
2. Two distinct records are never assigned overlapping bytes.
3. A link with more than one surviving target is reported as uncertain, with all its candidates.
4. Nothing is guessed, and nothing is given up early: a link is restored exactly when every best
   reading of the file gives it the same target.
5. The recording is never changed, and the index is written whole or not at all.
6. Only small parts of the recording are read: its table, and headers where a link might point.
   `salvage` also reads one header for each found record, and at most one more for each gap and for
   each distinct `--from` offset.
7. The table's order never settles a tie between sequence numbers unless the layout says that it may.
8. A file is refused for ties, a wrapped count or a count of 0 exactly when README.md's rules say so.
9. A refused run prints nothing on standard output, and leaves OUT as it was.
10. A found record never shares a byte with another record in `salvage`'s index, or with the table.
11. After `salvage`, every byte of the area is in exactly one of: the table, a record in the index,
    padding, or a stretch printed as unaccounted.
12. Wherever `recover` gives verdicts, `salvage` gives the same ones, unless it refuses the layout.
13. `salvage` refuses a file that's too short for the count's field or the pointer's, as `recover`
    does.
14. Every `--from` offset either starts a record in the index, or is named in a `no record at` line.
15. `--from` changes no link's verdict, and the index keeps every record that it has without the option.
16. No run replaces an ordinary file that had anything in it, unless it began as an index does.

## Other rules
- The links are the entries of one table. Links that are chained from record to record aren't followed.
- Each link names a record of its own. If two can only mean the same record, the one that fits better
  among its neighbors gets it, and the other is lost. If they fit equally well, both are left
  unresolved, and that record is listed for each.
- The readings that place the most links win, so that one damaged link doesn't cost the whole file.
- Sizes and sequence numbers are taken as stored, and never unwrapped.
- There's no budget for reads. A recovery is done once, and a slow answer is worth more than none.
- There may be gaps between records, and records that no link names.
- A record that's cut off by the end of the file isn't restored.
- If a wrapped pointer leaves several places for the table, the command lists them all and stops.
- An index is saved even if some links are unresolved. It's saved first, so it stays if printing fails.
- An OUT that's one of the inputs is reported as that, before it's asked whether it's an index.
- An index that can't be saved is only found out by saving it, so a tie, a wrapped count or a count of 0
  is reported before that.
- An empty magic is reported with the layout's other mistakes, before the file is opened.
- An `--index` that's a device, such as /dev/stdout, is written directly, so rule 5's "whole or not
  at all" can't cover it. If /dev/stdout leads to an ordinary file, rule 16 applies to that file.
- A cut table's entries run to the file's last byte, even through `file_trailer`, which only bounds
  the records.
- A table with no header and no entries has no bytes, so it doesn't split a gap.
- The limit of 2^20 on the pointer's targets also holds in the search for a cut table, where it counts
  every target with room for the table's header. Several cut places are reported before a doubtful count.
- Numbers on standard output have no commas, as in `found 5076 records`.
- A `--from` offset doesn't bound the walk from a lower one. The lower walk goes first, and runs on
  through higher offsets. One that starts a record of that walk gets no `found` line of its own, and one
  inside such a record gets `no record at`, even if a header there would pass.
- A `--from` offset that finds nothing doesn't split an unaccounted stretch.
- A negative OFFSET is a bad argument. One that's too large for 64 bits is just past the file's end.
