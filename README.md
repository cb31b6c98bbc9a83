# unwrap

Restores the lost high bits of the offsets in a file that outgrew its format.

The file has a table of links, each holding the low bits of a record's offset. Given the file's
layout, `unwrap` tests each link's possible targets against alignment, headers, sizes and recording
order. It writes an index with 64-bit offsets, and lists the links that it couldn't settle.

## Try it

Build it, and make a sparse 45 GB survey with three mishaps, which takes 8 MB of disk:

    stet build -o tmp/unwrap
    python3 demo/make_survey.py tmp/survey --mishaps > tmp/truth

Then recover it:

    $ tmp/unwrap recover demo/survey.json tmp/survey --index tmp/index
    link 500 (stored 1497306056): lost
    link 1500 (stored 376306408): uncertain: 30441077480+32140024, 34736044776+32140024
    unwrap: 2,000 links: 1998 restored, 1 uncertain, 0 contested, 1 lost; read 33,052 of 45,038,965,076 bytes

Links are counted from 0, and a record is written as `OFFSET+SIZE`. `explain` says what became of
each of one link's targets, which is also the quick way to try a new layout:

    $ tmp/unwrap explain demo/survey.json tmp/survey 1000
    3044590464: no magic
    7339557760: no magic
    11634525056: no magic
    15929492352: no magic
    20224459648+19042311: survives
    24519426944: no magic
    28814394240+19042311: doesn't fit among the neighboring links
    33109361536: no magic
    37404328832: no magic
    41699296128: no magic
    link 1000 (stored 3044590464): restored: 20224459648+19042311

The exit code is 0 if all that was asked about is restored, 1 if not, and 2 after an error.

## Verdicts

A *reading* of the file gives links targets that pass their own tests, so that the records lie in
recording order and share no bytes. The *best* readings place the most links, so a damaged link is
outvoted by its neighbors. A target *survives* if some best reading uses it.

| Verdict | Meaning |
|-|-|
| restored | Every best reading gives the link the same target. |
| uncertain | Several targets survive, and all are listed. |
| contested | One survives, but it clashes with another link's, which is just as good. |
| lost | None survives. |

This is only as good as the evidence. If a header is destroyed, and a look-alike fits among the
neighbors, the look-alike is restored. So put all that you know of the format in the layout.

## The layout

It's JSON, like [demo/survey.json](demo/survey.json). Offsets are bytes from the start of the file.

| Setting | Meaning | Default |
|-|-|-|
| `byte_order` | `"little"` or `"big"` | required |
| `table.place` | `{"at": N}`, `{"before_end": N}` if N bytes follow the table, or `{"pointer": FIELD}`, which may have wrapped too | required |
| `table.count` | `{"fixed": N}` or `{"field": FIELD}` | required |
| `table.header_size` | bytes before the first entry | 0 |
| `table.magic` | a MAGIC in that header | none |
| `entry.size` | bytes in each link's entry | required |
| `entry.offset` | the FIELD with the low bits, of which there are at most 56 | required |
| `entry.sequence` | a FIELD that rises in recording order, and doesn't wrap | the table's order |
| `entry.record_size` | a SIZE in the entry | none |
| `record.area_start` | where records may begin | 0 |
| `record.file_trailer` | bytes at the file's end that hold no records | 0 |
| `record.alignment` | records start a multiple of this after `area_start` | 1 |
| `record.header_size` | bytes to read at each target, and the least size of a record | 0 |
| `record.magic` | a MAGIC in the header | none |
| `record.size` | a SIZE in the header | none |
| `record.fixed_size` | the size of every record | none |
| `record.max_size` | the largest size of a record | none |
| `matches` | a list of `{"entry": FIELD, "header": FIELD}` that have to be equal | `[]` |

- A FIELD is an unsigned number, `{"at": N, "bytes": 1 to 8}`, with `"bits": N` if only its low bits
  count. Those in `table` are placed from the file's start, or from its end if `at` is negative.
- A MAGIC is `{"at": N, "hex": "50494e47"}`, where `at` defaults to 0.
- A SIZE is `{"field": FIELD, "unit": 1, "plus": 0}`. The record, with its header, takes
  field × unit + plus bytes.
- Give at least one of `record.size`, `record.fixed_size` and `entry.record_size`. A target passes
  only if all that are given agree.

## The wide index

It has the 8 bytes `WIDEIDX1`, the count of links, and then each link's offset and size, in the
table's order. Every number has 64 bits, little-endian. An unresolved link has an offset of all
ones and a size of 0. `od -A n -v -t u8 -j 16 tmp/index` prints it.

## Speed

A sound file takes its table and about one header for each link. A damaged link can take a header in
every wrap, so a layout that matches nothing is slow on a large file. From the page cache, 200,000
links in a sparse terabyte took 0.3 s, and ten million links took 6 s and 1.3 GB of memory.

## What's proved

These hold for any file and layout, in every run that finishes:
- Every restored offset, and every listed candidate, has the low bits that were read from its link.
- No two restored records overlap.
- A link with more than one surviving target gets the verdict uncertain, with all of them.
- A target passes its header test only if its record isn't empty, lies in the area for records, and
  is clear of the table.
- The index has each restored link's offset and size, and no offset for any other link.
- `recover` writes files only by saving to a path that it has found to be neither input, and
  `explain` writes none.

## What's only tested

- Which targets survive, and that a link is restored exactly when all best readings agree. Both are
  compared with a list of every reading, on small random cases.
- Reading the layout, the table and the fields, the other header tests, and the printed lines.
- How little is read, and that the index is saved whole despite a crash or a failing disk.

Indexes and arithmetic that the compiler couldn't prove safe are checked at run time.
