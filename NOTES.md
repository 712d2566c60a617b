# Notes

## Open questions
- **How small is "one small table read"?** The best classes can lie anywhere, so the table needs an
  entry for each step of sizes up to the largest. We take small to mean at most 64 KiB, which
  `--max-table` changes. A design that needs more is refused. It's never made coarser to fit, since
  that would lose more bytes than the best choice.
- **What makes a slab size good?** The spec doesn't say. We take the one that holds the class's live
  requests in the fewest pages.

## Rules that must always hold
1. Every request gets the smallest class that holds it, from one read of the table.
2. No other aligned choice of classes within my budget loses fewer bytes to rounding.
3. Every class is a multiple of my alignment, and there are no more of them than my budget.
4. The waste that's predicted is exactly the waste that's measured in the region.
5. No two live blocks share a byte, and each is aligned and inside its slab.
6. No line of my histogram is misread or silently dropped.
