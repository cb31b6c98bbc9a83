# unwrap

`unwrap` recovers the records of a file that outgrew its format. Say that a survey ship's recorder
stores 32-bit offsets, and keeps writing past 4 GiB. Each *link* in the file's table then holds only the
low bits of its record's offset, so it could point to any of several *targets*, a *wrap* of 4 GiB apart.

You describe the format in a [layout](#the-layout). `unwrap` tests each link's targets against
alignment, headers, sizes and recording order, and reads little else of the file. It writes an index
with 64-bit offsets, and lists the links that it couldn't settle. It never changes the file.

## Recover a survey

From the project's top, build the program and make a survey with three mishaps. It's a sparse file of
45 GB, which takes 8 MB of disk, and its records are called pings.

    stet build -o tmp/unwrap
    python3 demo/make_survey.py tmp/survey --mishaps > tmp/truth

Then recover it, with the layout in [demo/survey.json](demo/survey.json):

    $ tmp/unwrap recover demo/survey.json tmp/survey --index tmp/index
    link 500 (stored 1497306056): lost
    link 1500 (stored 376306408): uncertain: 30441077480+32140024, 34736044776+32140024
    unwrap: 2,000 links: 1998 restored, 1 uncertain, 0 contested, 1 lost; read 33,052 of 45,038,965,076 bytes

Each link that isn't restored gets a line, and the summary goes to standard error. Links are counted
from 0, and a record is written as `OFFSET+SIZE`. The [index](#the-index) has each link's offset and
size, and these are its first two:

    $ od -A n -t u8 -j 16 -N 32 tmp/index
                       16              9017041
                  9017064             38198635

### Verdicts

A *reading* of the file gives links targets that pass their own tests, so that the records lie in
recording order and share no bytes. The *best* readings place the most links, so a damaged link is
outvoted by its neighbors. A target *survives* if some best reading uses it.

| Verdict | Meaning |
|-|-|
| restored | Every best reading gives the link the same target. |
| uncertain | Several targets survive, and all are listed. |
| contested | One survives, but it clashes with another link's, which is just as good. |
| lost | None survives. |

A verdict is only as good as its evidence, so put all that you know of the format in the layout, and
read the [limits](#limits) before you rely on an index.

## Which command to use

| Command | Use it when |
|-|-|
| `recover LAYOUT FILE --index OUT` | The table is whole, and you want the record of each link. |
| `salvage LAYOUT FILE --index OUT` | The table is cut short or missing, or it skips some records. |
| `salvage … --from OFFSET` | A salvage stopped at damage, and you can see where the next record starts. |
| `explain LAYOUT FILE LINK` | You want to know why one link got its verdict. |
| `explain … --quick` | You're trying a new layout. |

The exit code is 0 if all that was asked about is restored, 1 if not, and 2 after an error. `salvage`
and `explain --quick` have their own rules for 0 and 1, which are given below. The code is 141 if the
output is a pipe that was closed, and 102 if memory ran out.

## The layout

A layout is a JSON file with these settings. Offsets are bytes from the start of the file.

| Setting | Meaning | Default |
|-|-|-|
| `byte_order` | `"little"` or `"big"` | required |
| `table.place` | `{"at": N}`, `{"before_end": N}` if N bytes follow the table, or `{"pointer": FIELD}`, which may have wrapped too | required |
| `table.count` | `{"fixed": N}` or `{"field": FIELD}` | required |
| `table.header_size` | bytes before the first entry | 0 |
| `table.magic` | a MAGIC in that header | none |
| `entry.size` | bytes in each link's entry | required |
| `entry.offset` | the FIELD with the low bits, of which there are at most 56 | required |
| `entry.sequence` | a FIELD that rises in recording order, and doesn't wrap | the table's order |
| `entry.ties_in_table_order` | `true` if links with the same `sequence` were recorded in the table's order | `false` |
| `entry.record_size` | a SIZE in the entry | none |
| `record.area_start` | where records may begin | 0 |
| `record.file_trailer` | bytes at the file's end that hold no records | 0 |
| `record.alignment` | records start a multiple of this after `area_start` | 1 |
| `record.header_size` | bytes to read at each target, and the least size of a record | 0 |
| `record.magic` | a MAGIC in the header | none |
| `record.size` | a SIZE in the header | none |
| `record.fixed_size` | the size of every record | none |
| `record.max_size` | the largest size of a record | none |
| `matches` | a list of `{"entry": FIELD, "header": FIELD}` that have to be equal | `[]` |

- A FIELD is an unsigned number, `{"at": N, "bytes": 1 to 8}`, with `"bits": N` if only its low bits
  count. Those in `table` are placed from the file's start, or from its end if `at` is negative.
- A MAGIC is `{"at": N, "hex": "50494e47"}`, with at least one byte. `at` defaults to 0.
- A SIZE is `{"field": FIELD, "unit": 1, "plus": 0}`. The record, with its header, takes
  field × unit + plus bytes.
- Give at least one of `record.size`, `record.fixed_size` and `entry.record_size`. A target passes
  only if all that are given agree.

## Explain a link

`explain` says what became of each of one link's targets:

    $ tmp/unwrap explain demo/survey.json tmp/survey 1000
    3044590464: no magic
    7339557760: no magic
    11634525056: no magic
    15929492352: no magic
    20224459648+19042311: survives
    24519426944: no magic
    28814394240+19042311: doesn't fit among the neighboring links
    33109361536: no magic
    37404328832: no magic
    41699296128: no magic
    link 1000 (stored 3044590464): restored: 20224459648+19042311

That judges all the links, so it can take as long as `recover`, which is minutes if the layout has a
mistake. **To try a new layout, use `explain --quick`.** It judges the link's targets by their own tests
alone, and beyond the table it reads at most one header for each. A target that passes gets
`OFFSET+SIZE: passes`, and there's no verdict. It refuses what `explain` refuses.

    $ tmp/unwrap explain demo/survey.json tmp/survey 1000 --quick | grep -v 'no magic'
    20224459648+19042311: passes
    28814394240+19042311: passes

With `--quick`, the exit code is 0 if any target passes, and 1 if none does.

## Salvage a damaged file

Recorders skip entries and lose power. `salvage` judges the links as `recover` does, and then finds
the records between them. Here the table's last 100 entries are cut off:

    $ python3 demo/make_survey.py tmp/cut --pings 100000 --max-size 500 > tmp/truth
    $ truncate -s -600 tmp/cut
    $ tmp/unwrap salvage demo/survey.json tmp/cut --index tmp/index
    table: cut short: 99900 of 100000
    found 100 records: 25805208+25688
    unwrap: 99,900 links: 99900 restored, 0 uncertain, 0 contested, 0 lost; 100 records found, 0 bytes unaccounted; read 1,599,420 of 26,430,300 bytes

The layout needs `record.magic`, and `record.size` or `record.fixed_size`. A file that's too short for
the count's field or the pointer's is refused.

**The table.** If no place holds the whole table, it's one of these:

- *Cut short*, if `at` or `pointer` allows a place where its header is whole, with its magic if it has
  one. The links are its whole entries, and it takes the rest of the file. Several such places are
  refused, and listed. Ties are among its whole entries, and a count's limits apply to the full count.
- *Not found* otherwise. There are no links, and the count is ignored.

**The walk.** A *gap* is a longest stretch of the area for records with no byte of the table or of a
restored record. An unresolved link's candidates don't bound one. From a gap's first aligned offset, a
record is *found* if it passes all the tests that need no entry, and ends within the gap. The walk goes
on at the next aligned offset, and stops at the first failure. The rest of the gap is *unaccounted*,
up to any [walk from an offset](#walking-from-an-offset) that finds records. Bytes that are skipped
for alignment are padding.

**The output** has the table's line unless it's whole, the unresolved links, and then for each walk
`found N records: OFFSET+SIZE` and `unaccounted: OFFSET+SIZE`, where they apply, in file order. Last is
`no record at OFFSET` for each `--from` offset where no record in the index starts, lowest first. The
exit code is 0 if the table is whole, every link is restored, nothing is unaccounted and there's no
such line, 1 if not, and 2 after an error.

### Walking from an offset

This survey has no table, and ping 1,000's header is wiped, so the walk stops there:

    $ python3 demo/make_survey.py tmp/wiped --pings 100000 --max-size 500 > tmp/truth
    $ truncate -s -600004 tmp/wiped
    $ dd if=/dev/zero of=tmp/wiped bs=1 seek=261704 count=10 conv=notrunc status=none
    $ tmp/unwrap salvage demo/survey.json tmp/wiped --index tmp/index 2> /dev/null
    table: not found
    found 1000 records: 16+261686
    unaccounted: 261704+25569192

A hex viewer shows the next `PING` at 261872. `--from` starts another walk there:

    $ tmp/unwrap salvage demo/survey.json tmp/wiped --index tmp/index --from 261872
    table: not found
    found 1000 records: 16+261686
    unaccounted: 261704+168
    found 98999 records: 261872+25569024
    unwrap: 0 links: 0 restored, 0 uncertain, 0 contested, 0 lost; 99,999 records found, 168 bytes unaccounted; read 1,000,012 of 25,830,896 bytes

OFFSET is in decimal bytes from the file's start. Give the option as often as you like, in any order.
The walk starts exactly there, so a misaligned offset finds nothing. It tests and steps as the others
do, and its records have to end within the gap.

An offset only starts a walk in bytes that are still unaccounted after the gap's own walk and those
from lower offsets. So it never displaces a record, and one that an earlier walk reaches adds no
`found` line. If a lower offset finds a look-alike that covers a higher one, leave the lower one out.

## The index

Every number in an index has 64 bits, little-endian. An index is saved even if some links are
unresolved.

- **`recover`'s index** has the 8 bytes `WIDEIDX1`, the count of links, and then each link's offset and
  size, in the table's order. An unresolved link has an offset of all ones and a size of 0.
  `od -A n -v -t u8 -j 16 tmp/index` prints it.
- **`salvage`'s index** has every restored or found record once, in file order. It has the 8 bytes
  `WIDEREC1`, the count of records, and then each one's offset, size and link number, which is all ones
  for a found record. `od -A n -v -t u8 -j 16 -w24 tmp/index` prints it.

### What OUT may be

- OUT can't be either of the inputs.
- An ordinary file, or one that a symbolic link leads to, is only replaced if it's empty or begins with
  `WIDEIDX1` or `WIDEREC1`. Any other, and one that can't be read, is refused before either input is
  read. OUT is looked at again just before the index is saved.
- A device, such as /dev/null, is written directly. A named pipe is refused, though only when it's time
  to save.
- `--index /dev/stdout` mixes the printed lines into the index, after its last row. If standard output
  is an ordinary file, the rule for those applies to it.

## Files that are refused

A file is refused if it's too short for its layout, or if its table has several possible places, which
are listed. Only `salvage` takes one that lacks a whole table. Three more refusals guard against an
index that would be wrong.

### Tied sequence numbers

If two links have the same `entry.sequence`, the file can't say which came first, and the counter may
have wrapped. Every command ends with 2, and gives the lowest repeated value and the
first two links that have it. Other errors in the arguments, the layout or the file come first.

If you know that tied links were recorded in the table's order, set `entry.ties_in_table_order`. That
doesn't unwrap a counter. If yours wrapped, and the table is in recording order, leave out
`entry.sequence`.

### A wrapped count

The count of links can outgrow its field too. After any other error in its inputs, and after ties,
`recover` and `salvage` end with 2 if all of these hold:

- The count comes from a field of W bits, and the table is placed by `at` or `pointer`.
- With the same start, and the count raised by a positive multiple of 2^W, the table would end exactly
  `record.file_trailer` bytes before the file's end.
- With the count as stored, no link has a surviving target after the table. So a table that comes
  before its records is still read.

The message has both counts. Give the right one as `fixed`, which is never doubted. `explain` doesn't
make this check.

### A count of 0

A recorder that stops early may never write the count. After all its other refusals, `recover` ends
with 2 if the count is read from the file and is 0, and the area for records has any byte outside the
table. Use `salvage`, or give the count as `fixed`. `salvage` and `explain` don't make this check.

## Limits

### Sizes

- A layout takes at most 1 MiB, and so does each `header_size`.
- A count that's read from the file is taken for damage if it's 2^24 or more, or if its entries would
  take over 1 GiB. If it's right, give it as `fixed`, which has no limit.
- The table's pointer may have at most 2^20 targets, and so may a link that's given to `explain`. That
  allows 16 bits in a file of 64 GiB. The other commands have no such limit on links.
- An OFFSET has at most 5,000 digits.

### A restored record can be wrong

- If a header is destroyed, and a look-alike fits among the neighbors, the look-alike is restored.
- With little evidence, one wiped header can misplace nearly every link. In a cut survey with pings of
  one size, 16-bit offsets and no `matches`, `salvage` restored 18,823 links a wrap too far. It ended
  with 1, but didn't name those links.
- A `sequence` that wraps without a tie isn't noticed. The links on one side of the wrap are lost or,
  with little evidence, most links are restored to the wrong offset. The exit code is 1, but the
  misplaced links aren't named.
- A size that's damaged, but still fits, is restored as it stands, and `recover` can end with 0.
  `salvage` shows the rest of such a record as unaccounted.
- A change to the file during a run is seldom noticed, unless a read comes up short. The run can end
  with 0, and an index of the old contents.

### An index can be short

If the count of links is too low, `recover` leaves records out, and can still end with 0. `salvage`
can find those records. A low count goes unnoticed in these cases:

- The recorder last wrote it part way through.
- It wrapped, and the whole table doesn't end exactly at the trailer. Records or padding may follow it,
  the file may be cut short, or `file_trailer` may be wrong.
- It wrapped, and the table is placed by `before_end`. Only its last entries are then read, though a
  `table.magic` will usually show that the table doesn't start there.
- It wrapped, and a look-alike survives among the entries that weren't counted, as it can if the layout
  has little evidence.
- It was given as `fixed`.

### `salvage` can miss records

- Nothing is searched for past a failure. One bad header leaves the rest of its gap unaccounted, however
  many whole records follow. With no table, that's the rest of the area. If you can see where the next
  record starts, give that as `--from`.
- `--from` can't get past a size that's too large. The damaged record is found, and any sound ones that
  it covers get `no record at`.
- If the table comes first, one wrong bit in the count can hide every record. The table is then "cut
  short" and takes the whole file, so nothing is found or unaccounted. Give the right count as `fixed`.
- Without a `table.magic`, any place that the layout allows passes for the table. In a cut file, an
  earlier target of the pointer, or the place that `before_end` now gives, is taken for a whole table.
- `file_trailer` always applies. If the trailer was cut off, set it to 0, or the last records may be
  left unaccounted.

### Some damage stops a run

- One read that fails ends the run with 2 and no index, and the message doesn't give the offset. So one
  bad sector under a header stops even `salvage`.
- With a `sequence`, a zeroed stretch of the table is refused as a tie. `entry.ties_in_table_order` gets
  past that, but turns off the check for real ties too.
- Found records don't clear a count that seems to have wrapped. Give the count as `fixed`.

### Some files are slow

- Heavy damage, or a mistaken layout, is slow on a file with many wraps. Once the links that can't be
  placed outnumber half of those in an average wrap, the search has to start again, and each costs
  several headers in every wrap. With a tenth of the links lost, 32-bit offsets in 105 GB took 11 MB of
  reads. But 16-bit ones in 23 MB took 323 MB and 8 s, as the same places were read again and again.
- A cut file is slow if its table comes first, as the missing records count as heavy damage. With a
  tenth cut off a million pings with 16-bit offsets, `recover` took minutes instead of a second.
- Every target that passes its own tests is kept in memory, so a layout with little evidence can take
  memory in proportion to the links times the wraps.

## Speed

A sound file takes its table and about one header for each link. From the page cache, 200,000 links
in a sparse terabyte took 0.3 s, and ten million links took 6 s and 1.3 GB of memory.

`salvage` reads one more header for each found record, and at most one more for each gap and each
`--from` offset. With ten million links it took a second longer than `recover`, and no more memory.
With those records and no table, it took 6 s and 0.65 GB. Among ten million records, 66,000 offsets
added about a second.

A wiped header costs up to a header in every wrap. If other pings can pass for its link, as they do
when there are no `matches` or the ping numbers repeat, the run also reads about a quarter more
headers, and at worst one more for each link besides. That's paid once, and not for each wiped header.
With 16-bit offsets, ten wiped headers took three million equal pings from 2 s and 48 MB of reads to
3 s and 56 MB. They took ten million varied pings with no `matches` from 9 s and 160 MB to 11 s and
186 MB. Some of those reads go backward, so from the disk that was 22 s, against 11 s when sound.

## What's proved

The proofs show that the answers follow from the file's bytes and the layout. They don't rule out the
mistakes under [Limits](#limits). They hold for any file and any layout, so long as nothing changes the
file while it's read. What's said of a command's answers holds whenever it ends with 0 or 1.

**The verdicts of `recover` and `salvage` are right.**
- The table is at the one place that the layout allows, and its whole entries are the links. In
  `salvage`, it's whole, cut short or not found just as described above, and the file is long enough
  for the count's field and the pointer's.
- Every restored offset, and every candidate, has the low bits that are stored in its link's entry. The
  bytes there pass every test that the layout gives, and the record has just the size that's stated.
- No two restored records overlap.
- A link's verdict names all its surviving targets and no others. It's uncertain exactly when several
  survive, and restored exactly when all best readings give it the same target.
- In an undamaged file, no look-alike can lose a link, misplace it, or keep its real record off the
  list of candidates. Undamaged means that every link's real record passes its tests, and that those
  records lie in recording order without overlap. One bad header voids this for every link.
- Where both commands give verdicts, they give the same ones. `explain` reaches its verdict by the same
  search, or calls the link lost because no target passes.

**`salvage` accounts for the whole area.**
- The gaps, the found records and the unaccounted stretches are just those described above, with or
  without `--from`.
- Every byte of the area is in exactly one of the table, a record in the index, padding, or a stretch
  that's printed as unaccounted. No record in the index shares a byte with another, or with the table.
- Every `--from` offset either starts a record in the index or has a `no record at` line, and never
  both. Those lines name no other offset, and come once each, lowest first.
- `--from` changes no verdict, and the index keeps every record that it has without the option, with
  the same size and link. This is proved where both runs end with 0 or 1.

**The index, the output and the exit code tell you what was found.**
- `recover`'s index has each restored link's offset and size, and no offset for any other link.
  `salvage`'s has each restored or found record once, in file order, and no others.
- `recover` prints a line for each unresolved link and nothing else. The line gives the link's verdict
  and all its candidates.
- `salvage` prints a line for every unresolved link, unaccounted stretch and `--from` offset with no
  record, in that order.
- `recover` ends with 0 exactly when every link is restored. `salvage` does so exactly when the table is
  also whole, nothing is unaccounted and a record starts at every `--from` offset.

**Your files are safe.**
- `recover` and `salvage` write files only by saving to a path that they've found to be neither input,
  and `explain` writes none.
- Nothing is saved over an ordinary file unless the last read before the save showed that it's empty,
  or begins as an index does. Another program could still change it between that read and the save.
- A run that's refused doesn't try to save an index. Only a failure to read or write can follow a save.

**A file is refused just when the rules say so,** unless another error stops the run first.
- The table's order never settles a tie between sequence numbers unless the layout says that it may.
  All commands refuse exactly the ties that it doesn't allow, and find the lowest repeated value and its
  first two links.
- `recover` and `salvage` refuse a count as wrapped exactly when the table is whole and the
  [three conditions](#a-wrapped-count) hold, and find both counts.
- `recover` refuses a count of 0 exactly when it's from the file, doesn't seem to have wrapped, and the
  area has a byte outside the table.
- A file is refused as not fitting its layout only if it's too short for the area, the count's field or
  the pointer's, or if the table has no place or several. A count is taken for damage only if it's from
  the file, and past one of its [limits](#sizes).
- The table's pointer, or the link that's given to `explain`, is refused for having too many targets
  exactly when it has more than 2^20.
- No layout with an empty magic is accepted, so a magic always tests at least one byte.

**Each step reads a bounded amount.**
- The layout is read with a limit of 1 MiB. Unless it fixes the count, fewer than 2^24 links are loaded,
  and no read takes over 1 GiB.
- Testing a target reads at most its one header.
- Walking a gap reads at most a header's bytes for each found record, one header more, and one for each
  distinct `--from` offset in the gap.
- `explain --quick` never judges the links. Beyond loading the table, it reads at most a header's bytes
  for each target.

To see just what that means, read the claims in [src/main.stet](src/main.stet) and
[src/commands](src/commands), and then the definitions in [src/stored.stet](src/stored.stet),
[src/model.stet](src/model.stet) and [src/accounts.stet](src/accounts.stet). The lemmas in src/proofs/
needn't be read. The proofs begin once the command line and the layout are parsed, end where bytes are
handed over to be saved or printed, and trust Stet's standard library.

## What's only tested

- The command line and the layout are parsed rightly, and the exit code is passed on. Recordings in
  random formats are recovered, and compared with where their records were written.
- A run finishes, and doesn't panic on a damaged file.
- The summary and the error messages are right, with their numbers.
- `explain` prints the right lines, including each target's reason and whether it survives.
- `explain --quick` has the right output and exit code, and refuses just what `explain` does.
- `salvage` prints its `table:` and `found` lines where they apply, with the right numbers, and no stray
  lines.
- `salvage` refuses a layout just when it lacks a magic or a size, and a cut table whose full count is
  past the limits. It takes every file that `recover` does, and `--from` makes it refuse no more.
- OUT is refused before the inputs are read, and an older index or an empty file isn't. Devices and
  pipes are treated as described.
- A refusal prints nothing on standard output, and other errors come before ties.
- Few targets are tested, so little is read in all, and `explain` ends in good time.
- The index is saved whole despite a crash or a failing disk.

The search is also compared with a list of every reading, on small random cases, which is a check on
the definitions that the proofs use. `salvage` is compared in the same way with a byte-by-byte model.

## What's checked at run time

- A layout's own rules, such as that a field lies inside its entry, are checked as it's parsed.
- Each record that the search is given is checked to have some bytes, and to end inside the area.
- Any index, arithmetic or `require` line that the compiler couldn't prove safe has a guard.

## Working on it

`stet prove --thorough` proves the claims, and `stet test --thorough --scripts` runs the tests.
[NOTES.md](NOTES.md) has the rules that a change has to keep.

| Where | What's there |
|-|-|
| src/main.stet, src/commands/ | The command line, and a module for each command. |
| src/judging.stet | The steps that they share, from opening the file to the verdicts. |
| src/readings.stet | The search for the best readings. |
| src/inventories.stet | The gaps and walks of `salvage`. |
| src/scenes/ | Tests of the whole program on a simulated machine, by topic. |
| src/fixtures/ | The formats, fake files and messages that tests share. |
| test/ | Scripts that run the built program on large files. |
| slow/wiped.sh | A script that times the two large surveys with wiped headers. Run it by hand. |
