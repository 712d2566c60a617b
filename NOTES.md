# Notes

## Rules that must always hold
1. Every request gets the smallest class that holds it, from one read of the table.
2. No other aligned choice of classes within my budget loses fewer bytes to rounding.
3. Every class is a multiple of my alignment, and there are no more of them than my budget.
4. The waste that's predicted is exactly the waste that's measured in the region.
5. No two live blocks share a byte, and each is aligned and inside its slab.
6. No line of my histogram is misread or silently dropped.
7. A request in my histogram is at most SIZE_CLASS_MAX if and only if the design counted it. So an
   allocator that goes by the header loses exactly the bytes that the header says.
8. A long test says so before it starts, and that changes neither standard output nor the exit code.

## Other rules
- A request for 0 bytes gets the smallest class, and all of that block counts as waste.
- A line with a count of 0 asks for nothing, so no class has to hold its size.
- Lines end with LF or CR LF. One with a CR in the middle is refused, even if that's in a comment.
- A histogram with no requests is refused.
- Fewer classes than the budget are used only when another wouldn't save a byte.
- Where choices of classes tie, any one of them may be taken, without regard to its table.
- A table is small if it's at most `--max-table`, which is 64K by default. A larger one is refused,
  and is never made coarser.
- The best slab size holds the class's live requests in the fewest pages.
- If several slab sizes take equally few pages, the smallest is chosen.
- A slab has no header in its pages. A class that's larger than `--max-pages` allows gets the fewest
  pages that hold one block.
- The alignment is at most the page size, which is a power of two of at most 1 GiB.
- So that sums fit in 64 bits, a histogram is refused if a number in it, its total count, or its
  largest class times that count is above 2^60.
- A table entry takes one byte for up to 256 classes, two for up to 65,536, and otherwise four.
- The number of requests that `--max-size` left out goes to standard error, if there were any.
- The test is refused if one slab is larger than `--region`, or if both the heap and `--region` are
  above 2^48 bytes.
- The line about a long test follows any line about requests that were left out. It isn't written in
  a run that's refused, even if that's for its slab or its region.
- The test makes every request, and is never refused or cut short for its length.
- A run that's refused, or whose test fails, prints nothing on standard output.
- K, M and G in options are powers of 1,024.
