# Reviews

## 2027-01-08, at 0fd3206

One bug, in speed. No answer broke a rule in SPEC.md, README.md or NOTES.md.

### What was tried
- 10,000 small random files and layouts, many damaged or cut, against a model written for this review.
  `recover` and `salvage`, with and without `--from`, matched in output, index and exit code, and
  `explain` agreed with `recover`.
- 9,000 layouts with extreme numbers, some malformed ones, and odd OFFSETs. Nothing panicked.
- Inputs and indexes reached through links, pipes and /dev, odd file names, closed and full outputs,
  and a survey joined to itself.
- Up to 3 million links, and a sparse terabyte: sound, cut short, and with wiped headers.
- The gaps that README.md and NOTES.md name. Those that could hurt are listed last.

### Bug: a few wiped headers take minutes if the pings are all one size
Input: 3 million pings, 16 bytes apart, with 16-bit offsets and ten wiped headers.

    python3 demo/make_survey.py tmp/even --pings 3000000 --max-size 10 > tmp/truth
    sed 's/"offset": {/&"bits": 16, /' demo/survey.json > tmp/narrow.json
    for n in $(seq 10); do
      dd if=/dev/zero of=tmp/even bs=16 seek=$((1 + 100000 * n)) count=1 conv=notrunc status=none
    done
    tmp/main recover tmp/narrow.json tmp/even --index tmp/index

The right answer: ten lost links, in a few seconds. Before the wiping, this file takes 2.2 s and
48 MB of reads. README.md says that a link that can't be placed "costs about a header in every wrap",
which here is about 100 KB for all ten. It warns only of heavy damage, and SPEC.md has the command
read only small parts of the file. With pings of varied size (`--max-size 40`), ten wiped headers
do take 1.8 s and 48 MB.

What it did: the right index, after **197 s**, with 1.1 GB of memory. It said
`read 3,863,143,912 of 66,000,020 bytes`, which is the whole file 58 times.

It shows with 32-bit offsets and demo/survey.json unchanged too. Two million pings of 64 KiB each
(131 GB) take 3 s and 32 MB of reads. With 40 headers wiped, evenly spread, they take 23 s and
220 MB from the page cache. That's 19 million more headers, where README.md's rule gives about 1,200.

### Gaps for the owner to decide
These all follow README.md or NOTES.md, and each was seen. Worst first. Unless it says otherwise, the
survey is from `make_survey.py --pings 100000 --max-size 500`.

1. **Swapping FILE and OUT destroys the survey.** `salvage demo/survey.json index --index survey`, with
   an older index there, says `table: not found`, ends with 1, and leaves a survey of 16 bytes.
   `recover` refuses that slip, but `salvage` takes nearly any file as a recording. Should it refuse
   to replace a file that isn't an index?
2. **One wiped header can misplace nearly every link.** Take 20,000 pings of 64 bytes, 16-bit offsets
   and no `matches`. Cut 7,000 bytes off the table, and wipe ping 10's header. `salvage` calls 18,823
   links restored and none lost, and every one of them is a wrap too far. It ends with 1, but doesn't
   name those links. Without the wiping, it calls them all uncertain.
3. **A count that's too low gives a short index, and exit 0.** `recover` restores 34,464 links if the
   count has 2 bytes and 4 bytes of padding follow the table. It restores none if the count was left
   at 0. It warns of neither. In the first case, `salvage` finds the other pings.
4. **`--from` can't get past a damaged size.** Cut off the table, and set byte 261710 to 0x80. Ping
   1,000 is then found with a size of 8 MB, over some 30,000 whole pings. `--from 261872`, where ping
   1,001 really starts, gets `no record at 261872`. With the table whole, and the size field at 261708
   set to 200, links 1,000 and 1,001 are contested. The damaged ping is indexed as found, and the sound
   one can't be, even by `--from`. This bears on NOTES.md's first question.
5. **A cut file is slow if its table comes first,** as the missing pings count as heavy damage. With a
   tenth cut off a million pings (16-bit offsets, 65 MB), `recover` took 119 s, against 0.8 s whole.
   With half cut off 200,000 pings (32-bit offsets, 1 TB), `salvage` took 59 s.
6. **A cut table that's placed by `before_end`, with no magic, hides whole pings.** With 600 bytes cut,
   three pings are taken for entries, and the summary says `0 bytes unaccounted`. The exit code is 1,
   for 100 lost links.
7. **`--index /dev/stdout` mixes the printed lines into the index,** after its last row.

## 2027-01-08, a second review, at d3c4c81

Two bugs, both in speed. The second is a wider case of the one above, which is still open. No answer
broke a rule in SPEC.md, README.md or NOTES.md.

### What was tried
- 3,000 files of 100 to 800 records, built from a known answer and often damaged, against a model that
  tests every target. `recover`'s lines, index, counts and exit code matched, as did all that `explain`
  printed, with each target's reason.
- Failing reads, writes, syncs and renames, a full disk, and signals during the search and the save.
  The index was always the old one or the new one, whole. Running out of memory gave 102.
- A survey that was cut, replaced, deleted, moved or written to during a run, and six runs saving one
  index at once.
- 2^24 - 1 links (11 s) and one more (refused). Three million links with `sequence`, in tables that
  were reversed, rotated, interleaved, shuffled or full of ties (2 to 3 s each, and right).
- 45 oddly written layouts, odd LINKs, and a pointer with 687,240 places, which were all listed.
- Layouts with one mistake, and damage to the count, the table and the sizes.

### Bug 1: `explain` takes minutes on a layout with one mistake
Input: an undamaged survey of 79 MB, and a layout whose `plus` counts the header twice.

    python3 demo/make_survey.py tmp/s --pings 300000 --max-size 500 > tmp/truth
    sed 's/"offset": {/&"bits": 16, /' demo/survey.json > tmp/narrow.json
    sed 's/"plus": 10/"plus": 20/' tmp/narrow.json > tmp/wrong.json
    tmp/main explain tmp/wrong.json tmp/s 0

The right answer: what's at the link's 1,211 targets, within seconds. README.md calls `explain` "the
quick way to try a new layout", and a new layout is likely to have a mistake. With tmp/narrow.json it
takes 0.2 s. The Speed section warns of "a layout that matches nothing", but this one matches every ping.

What it did: took **279 s**. It then called the link restored, with no hint that the layout is wrong.

It shows with 32-bit offsets too, on the sparse terabyte from `--pings 200000 --max-size 10000000`,
where demo/survey.json takes 2 to 6 s. With `"plus": 20`, link 0 took 291 s. With the match's entry
field given as 1 byte, link 0 took 402 s, though link 300 took 0.02 s. Those slow runs shared the machine.

### Bug 2: a few wiped headers take minutes with pings of varied size too, if there are no `matches`
Input: ten million pings in 2.6 GB, 16-bit offsets, and ten wiped headers. The layout still has the
magic, the size and the alignment.

    python3 demo/make_survey.py tmp/v --pings 10000000 --max-size 500 > tmp/truth
    sed 's/"offset": {/&"bits": 16, /; s/"matches": .*/"matches": []/' demo/survey.json > tmp/bare.json
    for at in $(awk 'NR > 1 && NR <= 1000001 && NR % 100000 == 1 { print $1 }' tmp/truth); do
      dd if=/dev/zero of=tmp/v bs=1 seek=$at count=10 conv=notrunc status=none
    done
    tmp/main recover tmp/bare.json tmp/v --index tmp/index

The right answer: ten lost links, in about the 6 s and 160 MB of reads that the file takes before the
wiping. README.md's "about a header in every wrap" adds 4 MB for all ten, and that's what it does add
if the layout keeps its `matches`.

What it did: the same index as with `matches`, after **151 s**, and it read 2,389,998,002 of the file's
2,644,787,636 bytes. One wiped header alone takes 21 s, and 230 MB more than none. So a cure for the
first review's bug should be tried on this file as well.

### More gaps for the owner to decide
These follow README.md or NOTES.md, and each was seen. Worst first.

8. **A counter that wraps without a tie isn't noticed, and can misplace most links.** Take 20,000
   undamaged pings whose 16-bit `sequence` starts at 60,000. The first 5,536 links are called lost. If
   the pings all have 64 bytes, with 16-bit offsets and no `matches`, 18,912 links are called restored,
   all at the wrong offset. The exit code is 1, but those links aren't named. README.md says that
   `sequence` mustn't wrap, but a user may count on the refusal of ties to find that out.
9. **A damaged size is restored, with exit 0.** In the first review's survey, zero the 4 bytes at 261708.
   `recover` gives ping 1,000 a size of 10 instead of 166, and says nothing. `salvage` does show the
   rest as unaccounted.
10. **If the table comes first, one wrong bit in the count hides every ping from `salvage`.** With bit 23
    set in a count of 100,000, the table is "cut short" and takes the whole file, past `area_start`.
    It reads all 26 MB, prints 4.4 million lost links, saves an empty index and says
    `0 bytes unaccounted`. `--from` at the first ping gets `no record at`. The right count as `fixed`
    gets them all, but nothing suggests that.
11. **One unreadable header ends the whole run.** A single failed read gives exit 2, no index, and
    `the system reported an error`, with no offset. So one bad sector under a header stops `salvage`.
12. **A change to the survey during a run is only noticed if a read comes up short.** With headers wiped
    just after they were read, or another file renamed over the survey, the run ends with 0 and an
    index of the old contents. A survey that's renamed to OUT during the run is replaced by its index.
13. **With `sequence`, a zeroed stretch of the table is refused as a tie.** With the last 600 bytes
    zeroed, `salvage` says that the counter may have wrapped. `ties_in_table_order` gets the pings,
    but turns off the check for real ties too.
