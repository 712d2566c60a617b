# Notes

## Rules that must always hold
"The limit" is the number that the header gives as SIZE_CLASS_MAX.

1. Every request gets the smallest class that holds it, from one read of the table.
2. The classes meet my options. Each is a multiple of my alignment, there are no more of them than my
   budget, every size that I require is one, and no step is above my bound. So with `--max-step`, no
   request up to the limit, seen or not, loses more than the alignment or that percentage of its
   size, whichever is more.
3. No other choice of classes that meets my options loses fewer bytes to rounding, and I'm told to
   raise the budget only if no choice meets them.
4. The waste that's predicted is exactly the waste that's measured in the region.
5. No two live blocks share a byte, and each is aligned and inside its slab.
6. No line of my histogram is misread or silently dropped. The numbers left out on standard error
   and the requests in the report's rows add up to all its requests.
7. A request in my histogram is at most the limit if and only if the design counted it. So an
   allocator that goes by the header, or by the report, loses exactly the bytes that it says. The
   limit is never above `--max-size`, or past the end of the table.
8. `--trim` leaves out at most N requests, and none of them is smaller than a request that's kept.
   If it puts any size that I required above the limit, I'm told.
9. A long test says so before it starts, and that changes neither standard output nor the exit code.

## Other rules
**The histogram**
- Lines end with LF or CR LF. One with a CR in the middle is refused, even if that's in a comment.
- A request for 0 bytes gets the smallest class, and all of that block counts as waste.
- A line with a count of 0 asks for nothing, so no class has to hold its size. A histogram with no
  requests is refused.

**The options**
- The alignment is at most the page size, which is a power of two of at most 1 GiB.
- `--require` refuses an empty list or item, and a size with a negative exponent.
- PERCENT is digits, and then perhaps a point and one or two more. So `.5`, `12.500` and `25%` are
  refused.
- N in `--classes` and `--trim` takes no unit, and one of 2^63 or more is refused as out of range.

**The design**
- A slab has no header, and has from the fewest pages that hold one block up to `--max-pages`, or
  just those fewest if they're more. A class gets the size that holds its requests in the fewest
  pages. One with no requests gets the smallest size that leaves at most an eighth of a full slab
  unused, or else the one that leaves the smallest share. Any tie goes to the smaller slab.
- A table entry takes one byte for up to 256 classes, two for up to 65,536, and otherwise four.

**Refusals, and the order of the lines on standard error**
- If `--max-size` leaves no requests, the refusal is its own, whatever `--trim` is. Otherwise its
  line comes first, then any from `--trim`, and then a refusal or the line about a long test.
- A budget that's too small is refused with the smallest one that would do, and that comes before
  the refusal of a largest class whose product with the number of requests is above 2^60.
- With `--max-step`, a table that's sure to be too large is refused before both of those, and before
  the search. If the width of its entries isn't known yet, the message says "bytes or more". If the
  budget is too small as well, both refusals are written, the budget's first.
- The test is refused if one slab of a class with requests is larger than `--region`, or if both the
  heap and `--region` are above 2^48 bytes.
