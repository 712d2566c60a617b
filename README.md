# sizeclass
Designs an allocator's size classes from a histogram of its live requests. It finds the classes that
lose the fewest bytes to rounding, picks a slab size for each, tests the design in real memory, and
prints a table that finds a request's class in one read.

    stet release -o out/sizeclass
    out/sizeclass examples/heap.txt --align 8 --classes 6

```
6 classes, aligned to 8, on pages of 4096
class  size  requests  rounding  pages/slab  blocks/slab  slabs
    0    24     14300     83200           2          341     42
    1    48     10900     26400           4          341     32
    2   136      5150    155600           1           30    172
    3   264      1030     39040           2           31     34
    4  1032       425    168960          10           39     11
    5  3000        60         0          11           15      4

bytes             predicted  measured    share
requested           1984120   1984120   79.93%
lost to rounding     473200    473200   19.06%
unused in slabs       24856     24856    1.00%
all slabs           2482176   2482176  100.00%
measured in a region of 2482176 bytes, in 1 round

lookup table of 376 bytes: class = table[(size + 7) >> 3]
  0*4 1*3 2*11 3*16 4*96 5*246
```

`0*4` stands for four entries that are all 0. To get the whole table, ready to compile:

    out/sizeclass examples/heap.txt --format c > tmp/size_classes.h

The header's `SIZE_CLASS_MAX` is *the limit*: the largest request that the classes are to serve. It's
the smaller of the largest class and `--max-size`, which is never rounded and may be 0. Without
`--max-size`, it's the largest class. Either way, it's lowered if need be to one less than the
smallest size that `--trim` left out. The classes are aligned, so the largest can be above it.
Whenever it is, the report ends with one more line, straight after the table's entries:

    the classes serve only requests of at most 104 bytes

Each line of the file, or of standard input, is `SIZE COUNT`, or just `SIZE` for one request. Sizes
may repeat and come in any order, and `#` begins a comment.

| Option | Default | |
|-|-|-|
| `-a`, `--align` | 16 | Every class is a multiple of this power of two |
| `-n`, `--classes` | 32 | The most classes to use |
| `--require` | | Sizes that must be classes, such as `64,4K,32K`. It may be repeated |
| `--max-step` | | The most that a class may exceed the one before it, as a percentage |
| `--max-size` | | Leaves out larger requests, for a page allocator to serve |
| `--trim` | 0 | Leaves out up to this many more requests, largest first |
| `--page` | 4K | The size of a page |
| `--max-pages` | 16 | The most pages in a slab, unless one block needs more |
| `--max-table` | 64K | The largest lookup table to accept |
| `--region` | 256M | The most memory to test in. A larger heap is tested in rounds |
| `--no-test` | | Skips the test, which writes every byte of every request |
| `--format` | `report` | Or `c`, for a header |

In a size, K, M and G are powers of 1,024, and any fraction of a byte is dropped, so `1.1K` is 1126.
An option that's given twice takes its last value. `--require` differs in both ways: it refuses a
size that isn't a whole number of bytes, and it adds up its lists.

A design whose table is above `--max-table` is refused. Where choices of classes tie, any one of them
may be taken, without regard to its table. So a run can be refused though other classes lose just as
few bytes and have a table that fits. Raising `--max-table` gets past that. The refusal also advises
setting `--max-size`, unless the largest class is a required size, which that can't lower:

    sizeclass: the lookup table would take 131073 bytes: lower the largest size in --require, or raise --max-table

It exits with 1 if the test disagrees with the design, with 2 if it refuses the input or the options,
and with 3 if the report or header can't be written. That's for standard output alone: a line that
can't be written to standard error is lost, and changes no exit code. A closed pipe on standard
output ends it with 141, and running out of memory, as with a `--region` that the machine doesn't
have, with 102.

Designing for a million different sizes takes about a second, whatever the budget. The test makes
every request, and takes about a second for each 2 GB or 100 million of them. If it has more than 100,000,000 requests, or
"all slabs" is more than 2 GiB, it first says so on standard error. Only the requests that
`--max-size` and `--trim` kept count.

    sizeclass: a long test is starting (requests: 100000001, bytes of slabs: 1600004096); --no-test skips it

## Leaving out a few stray large requests
`--trim N` leaves out up to N requests, largest first, for a page allocator to serve. N counts
requests, and not lines or sizes. `--max-size` goes first, and `--trim` takes from what remains. The
design, its refusals and its test are all for the requests that are kept. If any were left out,
standard error says how many:

    out/sizeclass examples/heap.txt --trim 100
    sizeclass: requests left out by --trim: 60

An allocator tells requests apart only by their size, so `--trim` leaves out all the requests of a
size or none, and stops at the first size that has too many. Here the 60 requests for 3000 bytes go,
and the 95 for 1032 bytes stay until N is 155. `SIZE_CLASS_MAX` is below every size that was trimmed,
even if a class that you required would hold it. If any request was trimmed, and the limit is then
below the largest required size, that's said straight after the count, in either format and even if
the run is then refused:

    out/sizeclass examples/heap.txt --trim 100 --require 4K
    sizeclass: requests left out by --trim: 60
    sizeclass: --trim lowered the limit to 2999, below the required size 4096

If N is at least 1 and nothing can go, that's said in place of the count, in either format and even
if the run is then refused. Both numbers are of the requests that `--max-size` kept:

    out/sizeclass examples/heap.txt --trim 59
    sizeclass: --trim took nothing: 60 requests have the largest size, 3000

If N is as many requests as remain, or more, the run is refused without that line:

    sizeclass: --trim would leave no requests

## Designing for requests that the histogram didn't see
Each size in `--require` becomes a class. It has to be a positive multiple of the alignment, and is
never rounded. With `--max-step`, the first class is the alignment, and each one after exceeds the
one before by at most the alignment or that percentage of the one before, whichever is more. The
percentage is from 0 to 100, with at most two decimals.

**To cover every size up to some size,** require that size and bound the steps:

    out/sizeclass examples/heap.txt --require 32K --max-step 25 --classes 40

Now no request up to 32K, seen or not, loses more than 16 bytes or a quarter of its size, whichever
is more. Add `--max-size 32K` if the histogram has larger requests that are served elsewhere. Every
class counts against the budget, so with the default of 32 this is refused:

    sizeclass: at least 34 classes are needed: raise --classes

**To score existing classes,** require them all, with a budget of just that many:

    out/sizeclass examples/heap.txt --require 32,64,128,256,512,1K,2K,4K --classes 8

The largest has to hold every request that's counted. The report says that these lose 1286920 bytes.
With either option, it also gives the least that the same budget could lose, whatever its table:

    without --require and --max-step, rounding would lose 339960 bytes

A class with no requests has 0 slabs, and the test carves nothing for it. Its slab size is the fewest
pages that leave at most an eighth of a full slab unused, or else the size that leaves the smallest
share.

With `--max-step`, the table has an entry for every aligned size, and the search may try as many
sizes. A million different sizes take about two seconds with a table of a million entries, and ten
seconds and 700 MB with one of 60 million.

## How far you can rely on it
**Checked on every run.** The search for the classes isn't proved. The program checks its answer, and
panics if the check fails. It's proved that classes pass that check only if:
- They're aligned, are within the budget, hold every request that's kept, include every required size
  and keep each step within `--max-step`.
- No other such choice loses fewer bytes, or as few with fewer classes.
- With `--max-step`, no size up to the largest class loses more than the alignment or that percentage
  of itself, whichever is more.

The loss without `--require` and `--max-step` comes from a second search, which is checked in the same
way. Unless you pass `--no-test`, the run also checks that the bytes requested, lost to rounding and
unused, as counted in the region's memory, are exactly those predicted.

**Proved of any design that's printed,** for the options that were given and the requests that were
read, less those that `--max-size` and `--trim` left out:
- The lookup gives the smallest class that holds the request. Its table reaches the largest class,
  and is within `--max-table`.
- Each class's row counts just the requests that it's the smallest fit for, and just what they lose.
  The predicted waste is the sum of what each request loses.
- Each class has just enough slabs for its requests. If it has any, no other slab size up to
  `--max-pages` holds them in fewer pages, and no smaller one holds them in as few. However large
  `--max-pages` is, the number of sizes tried is at most about twice the square root of the class's
  requests. If it has none, its slab size follows the rule of an eighth, above.
- A request that was read is at most the limit if and only if the design counted it. This covers the
  requests that were left out too. The limit is never above `--max-size`, or past the end of the table.

Those proofs stop at the design's numbers. Writing them out as a report or a header is only tested,
and so is whether the report ends with the limit.

**Proved of a run:**
- In either format, a design is printed only after it has passed its test, unless you pass
  `--no-test`. If the test reports a disagreement, the run exits with 1.
- Once its options have been accepted, a run that's refused or fails its test prints nothing on
  standard output, and doesn't exit with 0.
- `--trim` leaves out at most N requests, and each is larger than every request that's kept. It leaves
  out as many whole sizes as N allows, and refuses only if N is as many requests as remain, or more.
- `--max-size` and `--trim` each say once how many requests they left out, if there were any. The
  classes' rows add up to all the other requests.
- If `--trim` left out any request and a required size is above the limit, it says so once, with the
  limit and the largest required size. Otherwise it doesn't.
- If N is at least 1, and `--trim` neither leaves out a request nor refuses the run, it says so once,
  with the largest size and all the requests that have it. Otherwise it doesn't.
- By the time that the test sets up its region, a long test has been announced once, with its own
  numbers, and a short one hasn't. A run that's refused, or has `--no-test`, announces none.
- In the test's allocator, no two live blocks share a byte. Each is aligned from the region's start,
  is large enough for its request and lies inside a slab of its class, and the slabs are apart and
  inside the region.

**Proved of refusals:**
- Choosing the classes fails only if no choice within the budget meets the options, or if the largest
  class times the number of requests is above 2^60.
- When the budget is refused, no budget below the one that's named would do. That the named one is
  enough is only tested.
- Once the classes are chosen, their table is refused only if it's above `--max-table` with every shift
  that they allow. Other classes that lose just as few bytes might have had one that fits.

With `--max-step`, a table can also be refused before the search, and the budget along with it.
Deciding when to give those two refusals is only tested.

**Proved of each step of reading:**
- A line is accepted if and only if it has no CR in the middle, has nothing before any comment but up
  to two decimal numbers, and takes neither a number nor the total count past 2^60. It then adds just
  the requests that it spells. A line that's refused ends the run.
- The histogram has exactly the requests that were added, for each size.

Those proofs stop at one line. Splitting the input into lines, and passing each on once, is only
tested, on generated files and on one of a million lines.

**Only tested:**
- That the search always passes its check. It's compared with trying every subset, and with the
  textbook table.
- That the test makes every request, counts the region's bytes rightly and reports any disagreement.
- That a design always passes its test, and that nothing else panics.
- Which runs are refused, beyond what's proved above, and which advice a refused table gets.
- The text of the lines on standard error, including the numbers written in them, and their order.
- That a long test's announcement comes through a pipe at once, and changes neither standard output
  nor the exit code.
- Reading the options, their defaults, and refusing a bad one.
- The printed report and header. Their sizes and counts are compared with a plain model's, on
  generated histograms and options. The header is compiled, and its lookup is tried on every size.
  An allocator that goes by a generated header or report serves just the requests that were counted,
  and loses just the bytes that it says.
