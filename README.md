# unwrap

Restores the lost high bits of the offsets in a file that outgrew its format.

The file has a table of links, each holding the low bits of a record's offset. Given the file's
layout, `unwrap` tests each link's possible targets against alignment, headers, sizes and recording
order. It writes an index with 64-bit offsets, and lists the links that it couldn't settle.
It can also [salvage](#salvage) the records that the table doesn't name.

## Try it

Build it, and make a sparse 45 GB survey with three mishaps, which takes 8 MB of disk:

    stet build -o tmp/unwrap
    python3 demo/make_survey.py tmp/survey --mishaps > tmp/truth

Then recover it:

    $ tmp/unwrap recover demo/survey.json tmp/survey --index tmp/index
    link 500 (stored 1497306056): lost
    link 1500 (stored 376306408): uncertain: 30441077480+32140024, 34736044776+32140024
    unwrap: 2,000 links: 1998 restored, 1 uncertain, 0 contested, 1 lost; read 33,052 of 45,038,965,076 bytes

Links are counted from 0, and a record is written as `OFFSET+SIZE`. `explain` says what became of
each of one link's targets:

    $ tmp/unwrap explain demo/survey.json tmp/survey 1000
    3044590464: no magic
    7339557760: no magic
    11634525056: no magic
    15929492352: no magic
    20224459648+19042311: survives
    24519426944: no magic
    28814394240+19042311: doesn't fit among the neighboring links
    33109361536: no magic
    37404328832: no magic
    41699296128: no magic
    link 1000 (stored 3044590464): restored: 20224459648+19042311

That judges all the links, so it can take as long as `recover`, which is minutes if the layout has a
mistake. **To try a new layout, use `explain --quick`.** It judges the link's targets by their own tests
alone, and beyond the table it reads at most one header for each. A target that passes gets
`OFFSET+SIZE: passes`, and there's no verdict. It refuses what `explain` refuses.

    $ tmp/unwrap explain demo/survey.json tmp/survey 1000 --quick | grep -v 'no magic'
    20224459648+19042311: passes
    28814394240+19042311: passes

The exit code is 0 if all that was asked about is restored, 1 if not, and 2 after an error. With
`--quick`, it's 0 if any target passes, and 1 if none does.
It's 141 if the output is a pipe that was closed, and 102 if memory ran out.

`--index OUT` only replaces an ordinary file, or one that a link leads to, if it's empty or begins
with `WIDEIDX1` or `WIDEREC1`, as the two kinds of index do. Any other, and one that can't be read, is
refused before either input is read. OUT is looked at again just before the index is saved.

## Verdicts

A *reading* of the file gives links targets that pass their own tests, so that the records lie in
recording order and share no bytes. The *best* readings place the most links, so a damaged link is
outvoted by its neighbors. A target *survives* if some best reading uses it.

| Verdict | Meaning |
|-|-|
| restored | Every best reading gives the link the same target. |
| uncertain | Several targets survive, and all are listed. |
| contested | One survives, but it clashes with another link's, which is just as good. |
| lost | None survives. |

This is only as good as the evidence. If a header is destroyed, and a look-alike fits among the
neighbors, the look-alike is restored. So put all that you know of the format in the layout.

## The layout

It's at most 1 MiB of JSON, like [demo/survey.json](demo/survey.json).
Offsets are bytes from the start of the file.

| Setting | Meaning | Default |
|-|-|-|
| `byte_order` | `"little"` or `"big"` | required |
| `table.place` | `{"at": N}`, `{"before_end": N}` if N bytes follow the table, or `{"pointer": FIELD}`, which may have wrapped too | required |
| `table.count` | `{"fixed": N}` or `{"field": FIELD}` | required |
| `table.header_size` | bytes before the first entry | 0 |
| `table.magic` | a MAGIC in that header | none |
| `entry.size` | bytes in each link's entry | required |
| `entry.offset` | the FIELD with the low bits, of which there are at most 56 | required |
| `entry.sequence` | a FIELD that rises in recording order, and doesn't wrap | the table's order |
| `entry.ties_in_table_order` | `true` if links with the same `sequence` were recorded in the table's order | `false` |
| `entry.record_size` | a SIZE in the entry | none |
| `record.area_start` | where records may begin | 0 |
| `record.file_trailer` | bytes at the file's end that hold no records | 0 |
| `record.alignment` | records start a multiple of this after `area_start` | 1 |
| `record.header_size` | bytes to read at each target, and the least size of a record | 0 |
| `record.magic` | a MAGIC in the header | none |
| `record.size` | a SIZE in the header | none |
| `record.fixed_size` | the size of every record | none |
| `record.max_size` | the largest size of a record | none |
| `matches` | a list of `{"entry": FIELD, "header": FIELD}` that have to be equal | `[]` |

- A FIELD is an unsigned number, `{"at": N, "bytes": 1 to 8}`, with `"bits": N` if only its low bits
  count. Those in `table` are placed from the file's start, or from its end if `at` is negative.
- A MAGIC is `{"at": N, "hex": "50494e47"}`, with at least one byte. `at` defaults to 0.
- A SIZE is `{"field": FIELD, "unit": 1, "plus": 0}`. The record, with its header, takes
  field × unit + plus bytes.
- Give at least one of `record.size`, `record.fixed_size` and `entry.record_size`. A target passes
  only if all that are given agree.
- Each `header_size` is at most 1 MiB.
- A count that's read from the file is taken for damage if it's 2^24 or more, or if its entries
  would take over 1 GiB. If it's right, give it as `fixed`, which has no limit.
- The table's pointer may have at most 2^20 targets, and so may a link that's given to `explain`.
  That allows 16 bits in a file of 64 GiB. The other commands have no such limit on links.

## Tied sequence numbers

If two links have the same `entry.sequence`, the file can't say which came first, and the counter may
have wrapped. Every command ends with 2, and gives the lowest repeated value and the
first two links that have it. Other errors in the arguments, the layout or the file come first.

If you know that tied links were recorded in the table's order, set `entry.ties_in_table_order`. That
doesn't unwrap a counter. If yours wrapped, and the table is in recording order, leave out
`entry.sequence`.

## A wrapped count

The count of links can outgrow its field too. After any other error in its inputs, and after ties,
`recover` and `salvage` end with 2 if all of these hold:

- The count comes from a field of W bits, and the table is placed by `at` or `pointer`.
- With the same start, and the count raised by a positive multiple of 2^W, the table would end exactly
  `record.file_trailer` bytes before the file's end.
- With the count as stored, no link has a surviving target after the table. So a table that comes
  before its records is still read.

The message has both counts. Give the right one as `fixed`, which is never doubted. `explain` doesn't
make this check.

**The rule can't notice every wrapped count.** The index is short, and the exit code can be 0, if:

- The whole table doesn't end exactly at the trailer. Records or padding may follow it, the file may
  be cut short, or `file_trailer` may be wrong.
- The table is placed by `before_end`. Only its last entries are then read, though a `table.magic`
  will usually show that the table doesn't start there.
- A look-alike survives among the entries that weren't counted, as it can if the layout has little
  evidence.
- The wrapped count was given as `fixed`.

## A count of 0

A recorder that stops early may never write the count. After all its other refusals, `recover` ends
with 2 if the count is read from the file and is 0, and the area for records has any byte outside the
table. Use `salvage`, or give the count as `fixed`. `salvage` and `explain` don't make this check.

**Other counts that are too low can still go unnoticed.** If the recorder last wrote the count part
way through, the index is short, and the exit code can be 0. `salvage` finds the other records.

## The wide index

It has the 8 bytes `WIDEIDX1`, the count of links, and then each link's offset and size, in the
table's order. Every number has 64 bits, little-endian. An unresolved link has an offset of all
ones and a size of 0. `od -A n -v -t u8 -j 16 tmp/index` prints it.

## Salvage

Recorders skip entries and lose power. `salvage` judges the links as `recover` does, and then finds
the records between them. Here the table's last 100 entries are cut off:

    $ python3 demo/make_survey.py tmp/cut --pings 100000 --max-size 500 > tmp/truth
    $ truncate -s -600 tmp/cut
    $ tmp/unwrap salvage demo/survey.json tmp/cut --index tmp/index
    table: cut short: 99900 of 100000
    found 100 records: 25805208+25688
    unwrap: 99,900 links: 99900 restored, 0 uncertain, 0 contested, 0 lost; 100 records found, 0 bytes unaccounted; read 1,599,420 of 26,430,300 bytes

The layout needs `record.magic`, and `record.size` or `record.fixed_size`. A file that's too short for
the count's field or the pointer's is refused.

**The table.** If no place holds the whole table, it's one of these:

- *Cut short*, if `at` or `pointer` allows a place where its header is whole, with its magic if it has
  one. The links are its whole entries, and it takes the rest of the file. Several such places are
  refused, and listed. Ties are among its whole entries, and a count's limits apply to the full count.
- *Not found* otherwise. There are no links, and the count is ignored.

**The walk.** A *gap* is a longest stretch of the area for records with no byte of the table or of a
restored record. An unresolved link's candidates don't bound one. From a gap's first aligned offset, a
record is *found* if it passes all the tests that need no entry, and ends within the gap. The walk goes
on at the next aligned offset, and stops at the first failure. The rest of the gap is *unaccounted*,
up to any [walk from an offset](#walking-from-an-offset) that finds records. Bytes that are skipped
for alignment are padding.

**The output** has the table's line unless it's whole, the unresolved links, and then for each walk
`found N records: OFFSET+SIZE` and `unaccounted: OFFSET+SIZE`, where they apply, in file order. Last is
`no record at OFFSET` for each `--from` offset where no record in the index starts, lowest first. The
exit code is 0 if the table is whole, every link is restored, nothing is unaccounted and there's no
such line, 1 if not, and 2 after an error.

**The index** has every restored or found record once, in file order. It's the 8 bytes `WIDEREC1`, the
count of records, and then each one's offset, size and link number, which is all ones for a found
record. Every number has 64 bits, little-endian. `od -A n -v -t u8 -j 16 -w24 tmp/index` prints it.

**Its limits:**

- **Nothing is searched for past a failure.** One bad header leaves the rest of its gap unaccounted,
  however many whole records follow. With no table, that's the rest of the area. If you can see where
  the next record starts, give that as `--from`.
- Found records don't clear a count that seems to have wrapped. Give the count as `fixed`.
- `file_trailer` always applies. If the trailer was cut off, set it to 0, or the last records may be
  left unaccounted.
- Without a `table.magic`, any place that the layout allows passes for the table. In a cut file, an
  earlier target of the pointer, or the place that `before_end` now gives, is taken for a whole table.

### Walking from an offset

This survey has no table, and ping 1,000's header is wiped, so the walk stops there:

    $ python3 demo/make_survey.py tmp/wiped --pings 100000 --max-size 500 > tmp/truth
    $ truncate -s -600004 tmp/wiped
    $ dd if=/dev/zero of=tmp/wiped bs=1 seek=261704 count=10 conv=notrunc status=none
    $ tmp/unwrap salvage demo/survey.json tmp/wiped --index tmp/index 2> /dev/null
    table: not found
    found 1000 records: 16+261686
    unaccounted: 261704+25569192

A hex viewer shows the next `PING` at 261872. `--from` starts another walk there:

    $ tmp/unwrap salvage demo/survey.json tmp/wiped --index tmp/index --from 261872
    table: not found
    found 1000 records: 16+261686
    unaccounted: 261704+168
    found 98999 records: 261872+25569024
    unwrap: 0 links: 0 restored, 0 uncertain, 0 contested, 0 lost; 99,999 records found, 168 bytes unaccounted; read 1,000,012 of 25,830,896 bytes

OFFSET is in decimal bytes from the file's start, with at most 5,000 digits. Give the option as often
as you like, in any order. The walk starts exactly there, so a misaligned offset finds nothing. It
tests and steps as the others do, and its records have to end within the gap.

An offset only starts a walk in bytes that are still unaccounted after the gap's own walk and those
from lower offsets. So it never displaces a record, and one that an earlier walk reaches adds no
`found` line. If a lower offset finds a look-alike that covers a higher one, leave the lower one out.

## Speed

A sound file takes its table and about one header for each link. From the page cache, 200,000 links
in a sparse terabyte took 0.3 s, and ten million links took 6 s and 1.3 GB of memory.

`salvage` reads one more header for each found record, and at most one more for each gap and each
`--from` offset. With ten million links it took a second longer than `recover`, and no more memory.
With those records and no table, it took 6 s and 0.65 GB. Among ten million records, 66,000 offsets
added about a second.

A wiped header costs up to a header in every wrap. If other pings can pass for its link, as they do
when there are no `matches` or the ping numbers repeat, the run also reads about a quarter more
headers, and at worst one more for each link besides. That's paid once, and not for each wiped header.
With 16-bit offsets, ten wiped headers took three million equal pings from 2 s and 48 MB of reads to
3 s and 56 MB. They took ten million varied pings with no `matches` from 9 s and 160 MB to 11 s and
186 MB. Some of those reads go backward, so from the disk that was 22 s, against 11 s when sound.

Once the links that can't be placed outnumber half of those in an average wrap, the search has to
start again, and each costs several headers in every wrap. So heavy damage, or a mistaken layout, is
slow on a file with many wraps. With a tenth of the links lost, 32-bit offsets in 105 GB took 11 MB of
reads. But 16-bit ones in 23 MB took 323 MB and 8 s, as the same places were read again and again.

Every target that passes its own tests is kept in memory, so a layout with little evidence can take
memory in proportion to the links times the wraps.

## What's proved

The proofs show that the answers follow from the file's bytes and the layout. In a damaged file, a
restored or found record can still be a look-alike, and a count that's too low can leave links out.

These hold for any file and any layout, whenever `recover` ends with 0 or 1, so long as nothing
changes the file while it's read:
- The table is at the one place that the layout allows, and its entries are the links.
- Every restored offset, and every candidate, has the low bits that are stored in its link's entry.
- The bytes at each of those offsets pass every test that the layout gives. The record has just the
  size that the layout, the header or the entry states.
- No two restored records overlap.
- A link's verdict names all its surviving targets and no others. It's uncertain exactly when several
  survive, and restored exactly when all best readings give it the same target.
- In an undamaged file, no look-alike can lose a link, misplace it, or keep its real record off the
  list of candidates. Undamaged means that every link's real record passes its tests, and that those
  records lie in recording order without overlap. One bad header voids this for every link.
- The index that's saved has each restored link's offset and size, and no offset for any other link.
- Standard output has a line for each unresolved link and nothing else. The line gives the link's
  verdict and all its candidates. The exit code is 0 exactly when every link is restored.

On the same terms, whenever `salvage` ends with 0 or 1:
- The file is long enough for the count's field and the pointer's.
- The table is whole, cut short or not found just as described above, and its whole entries are the
  links. All that's said above of the verdicts holds for them.
- If `recover` gives verdicts on the same file and layout, they're the same ones.
- The gaps, the found records and the unaccounted stretches are just those described above, with
  or without `--from`.
- Every `--from` offset either starts a record in the index or has a `no record at` line, and never
  both. Those lines name no other offset, and come once each, lowest first.
- `--from` changes no verdict, and the index keeps every record that it has without the option, with
  the same size and link. This is proved where both runs end with 0 or 1.
- The index that's saved has each restored or found record once, in file order, and no others.
- No record in the index shares a byte with another, or with the table.
- Every byte of the area is in exactly one of the table, a record in the index, padding, or a stretch
  that's printed as unaccounted.
- Every unresolved link, unaccounted stretch and `--from` offset with no record gets its line, in
  that order. The `table:` and `found` lines are only tested, as is that no other line is printed.
- The exit code is 0 exactly when the table is whole, every link is restored, nothing is unaccounted
  and a record starts at every `--from` offset.

Also:
- The table's order never settles a tie between sequence numbers unless the layout says that it may.
  Unless another error stops them, all commands refuse exactly the ties that it doesn't allow, and
  find the lowest repeated value and its first two links.
- Unless another error stops them, `recover` and `salvage` refuse a count as wrapped exactly when the
  table is whole and the three conditions above hold, and find both counts.
- Unless another error stops it, `recover` refuses a count of 0 exactly when it's from the file, doesn't
  seem to have wrapped, and the area has a byte outside the table.
- A run that's refused doesn't try to save an index. Only a failure to read or write can follow a save.
- A magic is never empty, so it always tests at least one byte.
- A file is refused as not fitting its layout only if it's too short for the area, the count's field
  or the pointer's, or if the table has no place or several.
- Unless the layout fixes the count, fewer than 2^24 links are loaded, and no read takes over 1 GiB.
  A count is taken for damage only if it's from the file, and past one of those limits.
- The table's pointer, or the link that's given to `explain`, is refused for having too many targets
  exactly when it has more than 2^20.
- `explain` reaches its verdict by `recover`'s search, or calls the link lost because no target passes.
  What it prints is only tested.
- `explain --quick` never makes that search. Beyond loading the table, it reads at most a header's
  bytes for each target.
- `recover` and `salvage` write files only by saving to a path that they've found to be neither input,
  and `explain` writes none.
- Nothing is saved over an ordinary file unless the last read before the save showed that it's empty,
  or begins as an index does. Another program could still change it between that read and the save.
- The layout is read with a limit of 1 MiB, and testing a target reads at most its one header.
- Walking a gap reads at most a header's bytes for each found record, one header more, and one for
  each distinct `--from` offset in the gap.

To see just what that means, read the claims on `recover` and `salvage` in
[src/main.stet](src/main.stet), and then the definitions in [src/stored.stet](src/stored.stet),
[src/model.stet](src/model.stet) and [src/accounts.stet](src/accounts.stet). The lemmas
in src/proofs/ needn't be read. The proofs begin once the command line and the layout are parsed, end
where bytes are handed over to be saved or printed, and trust Stet's standard library.

## What's only tested

- Parsing the command line and the layout, and passing on the exit code. Recordings in random formats
  are recovered, and compared with where their records were written.
- That a run finishes, and doesn't panic on a damaged file.
- The summary and the error messages, with their numbers.
- `explain`'s output, including each target's reason and whether it's said to survive.
- `explain --quick`'s output and exit code, and that it refuses just what `explain` does.
- That `salvage` prints its `table:` and `found` lines where they apply, with the right numbers, and
  no stray lines.
- That `salvage` refuses a layout just when it lacks a magic or a size, and a cut table whose full
  count is past the limits, and that it takes every file that `recover` does.
- That `--from` makes `salvage` refuse no file that it takes without it.
- That OUT is refused before the inputs are read, and that an older index or an empty file isn't.
- That a refusal prints nothing on standard output, and that other errors come before ties.
- How many targets are tested, and so how little is read in all, and how long `explain` takes.
  slow/wiped.sh tries the two large surveys with wiped headers.
- That the index is saved whole despite a crash or a failing disk.

The search is also compared with a list of every reading, on small random cases, which is a check on
the definitions that the proofs use. `salvage` is compared in the same way with a byte-by-byte model.

## What's checked at run time

- A layout's own rules, such as that a field lies inside its entry, as it's parsed.
- That each record which the search is given isn't empty, and ends inside the area.
- Indexes, arithmetic and `require` lines that the compiler couldn't prove safe.
