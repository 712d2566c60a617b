# Reviews

## 2027-01-06, of d1003fe, after `--trim`
**No bug was found.** All of this was tried on the built program:
- About 144,000 generated runs over all the options, with many ties and counts up to 2^52, against a
  separate model that tries every aligned size. Of those, 67,000 printed a design. Their losses,
  slabs, tables, SIZE_CLASS_MAX and numbers left out agreed. So did the refusals, though one for a
  table after the search, or for a slab, was only checked to be plausible.
- Seven histograms of a million lines, with budgets from 1 to 700,001. The slowest run took 7 s and
  702 MB, which is within what README.md says.
- Headers of 256, 257, 65,536 and 65,537 classes, compiled as C and C++, and tried on every size.
- Both sides of each threshold for a long test, numbers near 2^60 and 2^63, and odd option values.
- Odd line endings and spaces, a byte-order mark, a file given twice over or through a link, the
  program's own output as input, a full or closed output, and a region larger than the machine.
- README.md's sample numbers, and the 22 given cases.

### For the owner to decide
The first three are gaps that README.md or NOTES.md already names.
1. **`--trim` can cut short the range that `--require` was to cover.** Give it `24 300` and `5000 1`,
   with `--trim 1 --require 32K --max-step 25 -n 40 --format c`. The header has 34 classes, up to 32K,
   but SIZE_CLASS_MAX is 4999. So one stray request sends every size from 5000 to 32K to the page
   allocator. Standard error says only that one request was left out.
2. **`--trim` can leave out nothing, and not say why.** With `24 300` and `2000016 3`, `--trim 2` keeps
   all three strays, since it won't split a size. The run is then refused for a table of 125002
   bytes, and the message doesn't mention `--trim`.
3. **A tie can get a run refused at the default `--max-table`.** With `16 2`, `32`, `64` and `1048576`,
   `-n 3` is refused for a table of 65537 bytes. Adding `--require 32` loses the same 32 bytes, with a
   table of 32769. An earlier ticket accepted this.
4. **The report doesn't say where `--trim` cut.** With `100 1000` and `105 50`, `--trim 50` reports a
   class of 112, and a table that reaches it. An allocator that goes by the report would serve the
   trimmed requests too, and lose 12350 bytes where it says 12000. Only the header gives the limit of
   104. The ticket asked for no new line.

### Noticed, and not counted as bugs
- With `24`, `--require 16,2M --max-size 1K` is refused with "set --max-size, or raise --max-table".
  Only the second can help.
- A file that's cut inside its last number is read as it stands, so `3000 60` becomes `3000 6`. That
  follows from allowing a last line with no line ending.
- `0 1152921504606846976`, with `-a 1 --page 1 --max-pages 9223372036854775807 --no-test`, takes 57 s.
  No real heap is like that: 10^12 requests with the same `--max-pages` take 0.01 s.
