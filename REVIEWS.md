# Reviews

## 2027-01-08, at 0fd3206

One bug, in speed. No answer broke a rule in SPEC.md, README.md or NOTES.md.

### What was tried
- 10,000 small random files and layouts, many damaged or cut, against a model written for this review.
  `recover` and `salvage`, with and without `--from`, matched in output, index and exit code, and
  `explain` agreed with `recover`.
- 9,000 layouts with extreme numbers, some malformed ones, and odd OFFSETs. Nothing panicked.
- Inputs and indexes reached through links, pipes and /dev, odd file names, closed and full outputs,
  and a survey joined to itself.
- Up to 3 million links, and a sparse terabyte: sound, cut short, and with wiped headers.
- The gaps that README.md and NOTES.md name. Those that could hurt are listed last.

### Bug: a few wiped headers take minutes if the pings are all one size
Input: 3 million pings, 16 bytes apart, with 16-bit offsets and ten wiped headers.

    python3 demo/make_survey.py tmp/even --pings 3000000 --max-size 10 > tmp/truth
    sed 's/"offset": {/&"bits": 16, /' demo/survey.json > tmp/narrow.json
    for n in $(seq 10); do
      dd if=/dev/zero of=tmp/even bs=16 seek=$((1 + 100000 * n)) count=1 conv=notrunc status=none
    done
    tmp/main recover tmp/narrow.json tmp/even --index tmp/index

The right answer: ten lost links, in a few seconds. Before the wiping, this file takes 2.2 s and
48 MB of reads. README.md says that a link that can't be placed "costs about a header in every wrap",
which here is about 100 KB for all ten. It warns only of heavy damage, and SPEC.md has the command
read only small parts of the file. With pings of varied size (`--max-size 40`), ten wiped headers
do take 1.8 s and 48 MB.

What it did: the right index, after **197 s**, with 1.1 GB of memory. It said
`read 3,863,143,912 of 66,000,020 bytes`, which is the whole file 58 times.

It shows with 32-bit offsets and demo/survey.json unchanged too. Two million pings of 64 KiB each
(131 GB) take 3 s and 32 MB of reads. With 40 headers wiped, evenly spread, they take 23 s and
220 MB from the page cache. That's 19 million more headers, where README.md's rule gives about 1,200.

### Gaps for the owner to decide
These all follow README.md or NOTES.md, and each was seen. Worst first. Unless it says otherwise, the
survey is from `make_survey.py --pings 100000 --max-size 500`.

1. **Swapping FILE and OUT destroys the survey.** `salvage demo/survey.json index --index survey`, with
   an older index there, says `table: not found`, ends with 1, and leaves a survey of 16 bytes.
   `recover` refuses that slip, but `salvage` takes nearly any file as a recording. Should it refuse
   to replace a file that isn't an index?
2. **One wiped header can misplace nearly every link.** Take 20,000 pings of 64 bytes, 16-bit offsets
   and no `matches`. Cut 7,000 bytes off the table, and wipe ping 10's header. `salvage` calls 18,823
   links restored and none lost, and every one of them is a wrap too far. It ends with 1, but doesn't
   name those links. Without the wiping, it calls them all uncertain.
3. **A count that's too low gives a short index, and exit 0.** `recover` restores 34,464 links if the
   count has 2 bytes and 4 bytes of padding follow the table. It restores none if the count was left
   at 0. It warns of neither. In the first case, `salvage` finds the other pings.
4. **`--from` can't get past a damaged size.** Cut off the table, and set byte 261710 to 0x80. Ping
   1,000 is then found with a size of 8 MB, over some 30,000 whole pings. `--from 261872`, where ping
   1,001 really starts, gets `no record at 261872`. With the table whole, and the size field at 261708
   set to 200, links 1,000 and 1,001 are contested. The damaged ping is indexed as found, and the sound
   one can't be, even by `--from`. This bears on NOTES.md's first question.
5. **A cut file is slow if its table comes first,** as the missing pings count as heavy damage. With a
   tenth cut off a million pings (16-bit offsets, 65 MB), `recover` took 119 s, against 0.8 s whole.
   With half cut off 200,000 pings (32-bit offsets, 1 TB), `salvage` took 59 s.
6. **A cut table that's placed by `before_end`, with no magic, hides whole pings.** With 600 bytes cut,
   three pings are taken for entries, and the summary says `0 bytes unaccounted`. The exit code is 1,
   for 100 lost links.
7. **`--index /dev/stdout` mixes the printed lines into the index,** after its last row.
