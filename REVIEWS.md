# Reviews

## 2027-01-06, of d1003fe, after `--trim`
**No bug was found.** All of this was tried on the built program:
- About 144,000 generated runs over all the options, with many ties and counts up to 2^52, against a
  separate model that tries every aligned size. Of those, 67,000 printed a design. Their losses,
  slabs, tables, SIZE_CLASS_MAX and numbers left out agreed. So did the refusals, though one for a
  table after the search, or for a slab, was only checked to be plausible.
- Seven histograms of a million lines, with budgets from 1 to 700,001. The slowest run took 7 s and
  702 MB, which is within what README.md says.
- Headers of 256, 257, 65,536 and 65,537 classes, compiled as C and C++, and tried on every size.
- Both sides of each threshold for a long test, numbers near 2^60 and 2^63, and odd option values.
- Odd line endings and spaces, a byte-order mark, a file given twice over or through a link, the
  program's own output as input, a full or closed output, and a region larger than the machine.
- README.md's sample numbers, and the 22 given cases.

### For the owner to decide
The first three are gaps that README.md or NOTES.md already names.
1. **`--trim` can cut short the range that `--require` was to cover.** Give it `24 300` and `5000 1`,
   with `--trim 1 --require 32K --max-step 25 -n 40 --format c`. The header has 34 classes, up to 32K,
   but SIZE_CLASS_MAX is 4999. So one stray request sends every size from 5000 to 32K to the page
   allocator. Standard error says only that one request was left out.
2. **`--trim` can leave out nothing, and not say why.** With `24 300` and `2000016 3`, `--trim 2` keeps
   all three strays, since it won't split a size. The run is then refused for a table of 125002
   bytes, and the message doesn't mention `--trim`.
3. **A tie can get a run refused at the default `--max-table`.** With `16 2`, `32`, `64` and `1048576`,
   `-n 3` is refused for a table of 65537 bytes. Adding `--require 32` loses the same 32 bytes, with a
   table of 32769. An earlier ticket accepted this.
4. **The report doesn't say where `--trim` cut.** With `100 1000` and `105 50`, `--trim 50` reports a
   class of 112, and a table that reaches it. An allocator that goes by the report would serve the
   trimmed requests too, and lose 12350 bytes where it says 12000. Only the header gives the limit of
   104. The ticket asked for no new line.

### Noticed, and not counted as bugs
- With `24`, `--require 16,2M --max-size 1K` is refused with "set --max-size, or raise --max-table".
  Only the second can help.
- A file that's cut inside its last number is read as it stands, so `3000 60` becomes `3000 6`. That
  follows from allowing a last line with no line ending.
- `0 1152921504606846976`, with `-a 1 --page 1 --max-pages 9223372036854775807 --no-test`, takes 57 s.
  No real heap is like that: 10^12 requests with the same `--max-pages` take 0.01 s.

## 2027-01-07, of 8ae668c, where the last review didn't look
**No bug was found.** I read the program's code, and tried all of this on the built program:
- About 3,500 generated runs with up to 1,500 aligned sizes, many ties and sums near 2^60, against
  the textbook table over every aligned size. Losses, classes' counts, rows, slabs, SIZE_CLASS_MAX
  and the smallest budget agreed. The two refusals that were only plausible before are exact: 2,990
  designs passed with `--max-table` at their table's size, and were refused at one byte less. So did
  2,287 with `--region` at or a little above their largest slab, and at one byte below it.
- 1,500 refusals before the search, word for word, with "or more" and the budget's line. Slabs for
  empty classes in 300 runs, on pages from 16 bytes to 1G.
- 1,500 histograms that were shuffled and split into one request a line, which changed no header.
  On each, `--trim` gave the same header as the matching `--max-size`.
- Ten shapes of a million sizes, such as power laws and saw teeth, with steps down to 0.01%. None
  took over 3 s. Also 200 million lines through a pipe (8 s), a line of 200 MB, 100,000 required
  sizes, and a header of 210 MB.
- Signals while it reads, tests and prints, including being stopped and continued. None made it
  exit with 0 on part of the input or the output.
- A writer or a reader that stalls for two minutes, a named pipe, non-blocking pipes, a terminal,
  a socket that's reset, closed input, a folder, UTF-16, gzip, NULs, odd file names, and a limit on
  the output file's size.
- About 50 spellings of a size, such as `1KB`, `.5K` and `4.35e2`, and repeated or joined options.

### For the owner to decide
The last review's four points still stand, since the code hasn't changed. One more:
1. **A count of requests left out can be lost, with exit 0.** Give it `24 100` and `99`, with
   `--trim 1 2>/dev/full`. The line about `--trim` can't be written, and nothing else says that a
   request was left out. README.md gives exit 3 "if output was lost", which holds only of standard
   output. Most commands treat standard error this way.

### Noticed, and not counted as bugs
- Every header has the same guard and names. If a C file includes two designs, the second is
  skipped without a warning.
- Apart from `--require`, an option that's given twice takes its last value, and a size drops any
  fraction of a byte. So `--max-size 1.1K` is 1126. README.md and NOTES.md mention neither.
- A tiny region with a huge number of classes slows the test, and that isn't announced. `16 3000000`
  takes 8 s with `--require 1000000 --max-step 0 -n 65536 --max-table 1M --region 256 --page 256
  --max-pages 1`. No real design is like that.
