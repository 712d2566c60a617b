# Notes

## Rules that must always hold
"The limit" is the number that the header gives as SIZE_CLASS_MAX.

1. Every request gets the smallest class that holds it, from one read of the table.
2. No other aligned choice of classes that meets my options and budget loses fewer bytes to
   rounding, and I'm told to raise the budget only if there's no such choice.
3. Every class is a multiple of my alignment, and there are no more of them than my budget.
4. The waste that's predicted is exactly the waste that's measured in the region.
5. No two live blocks share a byte, and each is aligned and inside its slab.
6. No line of my histogram is misread or silently dropped.
7. A request in my histogram is at most the limit if and only if the design counted it. So an
   allocator that goes by the header, or by the report, loses exactly the bytes that it says.
8. A long test says so before it starts, and that changes neither standard output nor the exit code.
9. Every size that I require is a class, and no step is above my bound. So with `--max-step`, no
   request up to SIZE_CLASS_MAX, seen or not, loses more than the alignment or that percentage of its
   size, whichever is more.
10. `--trim` leaves out at most N requests, and none of them is smaller than a request that's kept.
11. The numbers left out on standard error and the requests in the report's rows add up to all the
    requests in my histogram.
12. If `--trim` puts any size that I required above the limit, I'm told.
13. The limit is never above `--max-size`, or past the end of the table.

## Other rules
- A request for 0 bytes gets the smallest class, and all of that block counts as waste.
- A line with a count of 0 asks for nothing, so no class has to hold its size.
- Lines end with LF or CR LF. One with a CR in the middle is refused, even if that's in a comment.
- A histogram with no requests is refused.
- Of the choices that lose the fewest bytes, one with the fewest classes is taken. Any tie that's
  left may go either way, without regard to its table.
- A required size is written like any other size. One with a fraction, such as `1.5K`, has to be a
  whole number of bytes, and one with a negative exponent is refused. So is an empty list or item.
- PERCENT is digits, and then perhaps a point and one or two more. So `.5`, `12.500` and `25%` are
  refused.
- A budget that's too small is refused with the smallest one that would do, and that comes before
  the limit of 2^60 on the largest class.
- With `--max-step`, a table that's sure to be too large is refused before the search, and before
  that limit too. If the width of its entries isn't known yet, the message says "bytes or more".
  If the budget is too small as well, both refusals are written, the budget's first.
- A table is small if it's at most `--max-table`, which is 64K by default. A larger one is refused,
  and is never made coarser.
- The best slab size holds the class's live requests in the fewest pages.
- If several slab sizes take equally few pages, the smallest is chosen.
- A class with no requests gets the fewest pages that leave at most an eighth of a full slab unused.
  If no allowed size does, it gets the one that leaves the smallest share, and the fewest pages on a
  tie.
- A slab has no header in its pages. A class that's larger than `--max-pages` allows gets the fewest
  pages that hold one block.
- The alignment is at most the page size, which is a power of two of at most 1 GiB.
- So that sums fit in 64 bits, a histogram is refused if a number in it, its total count, or its
  largest class times that count is above 2^60.
- A table entry takes one byte for up to 256 classes, two for up to 65,536, and otherwise four.
- The number of requests that `--max-size` left out goes to standard error, if there were any.
- N in `--trim` is read like the one in `--classes`. It takes no unit, and one of 2^63 or more is
  refused as out of range.
- If `--max-size` leaves no requests, the refusal is its own, whatever `--trim` is. If it leaves some,
  its line comes before a refusal by `--trim`.
- The test is refused if one slab of a class with requests is larger than `--region`, or if both the
  heap and `--region` are above 2^48 bytes.
- The line about a long test follows any lines about `--max-size` and `--trim`. It isn't written in
  a run that's refused, even if that's for its slab or its region.
- The test makes every request, and is never refused or cut short for its length.
- A run that's refused, or whose test fails, prints nothing on standard output.
- K, M and G in options are powers of 1,024.
