# sizeclass
Designs an allocator's size classes from a histogram of its live requests. It finds the classes that
lose the fewest bytes to rounding, picks a slab size for each, tests the design in real memory, and
prints a table that finds a request's class in one read.

    stet release -o out/sizeclass
    out/sizeclass examples/heap.txt --align 8 --classes 6

```
6 classes, aligned to 8, on pages of 4096
class  size  requests  rounding  pages/slab  blocks/slab  slabs
    0    24     14300     83200           2          341     42
    1    48     10900     26400           4          341     32
    2   136      5150    155600           1           30    172
    3   264      1030     39040           2           31     34
    4  1032       425    168960          10           39     11
    5  3000        60         0          11           15      4

bytes             predicted  measured    share
requested           1984120   1984120   79.93%
lost to rounding     473200    473200   19.06%
unused in slabs       24856     24856    1.00%
all slabs           2482176   2482176  100.00%
measured in a region of 2482176 bytes, in 1 round

lookup table of 376 bytes: class = table[(size + 7) >> 3]
  0*4 1*3 2*11 3*16 4*96 5*246
```

`0*4` stands for four entries that are all 0. To get the whole table, ready to compile:

    out/sizeclass examples/heap.txt --format c > tmp/size_classes.h

The header's `SIZE_CLASS_MAX` is the largest request that the classes are to serve. It's the smaller
of the largest class and `--max-size`, which is never rounded and may be 0. Without `--max-size`,
it's the largest class. The classes are aligned, so the largest can be above it.

Each line of the file, or of standard input, is `SIZE COUNT`, or just `SIZE` for one request. Sizes
may repeat and come in any order, and `#` begins a comment.

| Option | Default | |
|-|-|-|
| `-a`, `--align` | 16 | Every class is a multiple of this power of two |
| `-n`, `--classes` | 32 | The most classes to use |
| `--max-size` | | Leaves out larger requests, for a page allocator to serve |
| `--page` | 4K | The size of a page |
| `--max-pages` | 16 | The most pages in a slab, unless one block needs more |
| `--max-table` | 64K | The largest lookup table to accept |
| `--region` | 256M | The most memory to test in. A larger heap is tested in rounds |
| `--no-test` | | Skips the test, which writes every byte of every request |
| `--format` | `report` | Or `c`, for a header |

A design whose table is above `--max-table` is refused. Where choices of classes tie, any one of them
may be taken, without regard to its table. So a run can be refused though other classes lose just as
few bytes and have a table that fits. Raising `--max-table` gets past that.

It exits with 1 if the test disagrees with the design, with 2 if it refuses the input or the options,
and with 3 if output was lost. A closed pipe ends it with 141, and running out of memory, as with a
`--region` that the machine doesn't have, with 102.

Designing for a million different sizes takes a second or two, whatever the budget. The test takes
about a second for each 2 GB or 100 million requests. If it has more than 100,000,000 requests, or
"all slabs" is more than 2 GiB, it first says so on standard error. Only the requests that
`--max-size` kept count.

    sizeclass: a long test is starting (requests: 100000001, bytes of slabs: 1600004096); --no-test skips it

## How far you can rely on it
**Proved of any design that's printed,** for the options that were given and the requests that were
read, less those above `--max-size`:
- The lookup gives the smallest class that holds the request. Its table reaches the largest class,
  and is within `--max-table`.
- Each class's row counts just the requests that it's the smallest fit for, and just what they lose.
  The predicted waste is the sum of what each request loses.
- Each class has just enough slabs for its requests. No other slab size up to `--max-pages` holds
  them in fewer pages, and no smaller one holds them in as few. However large `--max-pages` is, the
  number of sizes tried is at most about twice the square root of the class's requests.
- For a header, a request that was read is at most `SIZE_CLASS_MAX` if and only if the design counted
  it. This covers the requests above `--max-size` too.

Those proofs stop at the design's numbers. Writing them out as a report or a header is only tested.

**Proved of a run:**
- In either format, a design is printed only after it has passed its test, unless you pass
  `--no-test`. If the test disagrees with it, the run exits with 1.
- A run that refuses its input or fails its test prints nothing on standard output, and doesn't exit
  with 0.
- By the time that the test sets up its region, a long test has been announced once, with its own
  numbers, and a short one hasn't. A run that's refused, or has `--no-test`, announces none.
- In the test's allocator, no two live blocks share a byte. Each is aligned from the region's start,
  is large enough for its request and lies inside a slab of its class, and the slabs are apart and
  inside the region.

**Proved of each step of reading:**
- A line is parsed if and only if, before any comment, it has at most two decimal numbers of up to
  2^60, and there's no CR in the middle of it. It then adds just the requests that it spells, unless
  the total would pass 2^60. A line that's refused ends the run.
- The histogram has exactly the requests that were added, for each size.

Those proofs stop at one line. Splitting the input into lines, and passing each on once, is only
tested, on generated files and on one of a million lines.

**Checked on every run:**
- The classes are aligned, are within the budget and hold every request, and no other such choice
  loses fewer bytes. The search isn't proved. It hands over its table as evidence, and the program
  panics unless a check accepts that. The check is proved to accept only a best choice.
- Unless you pass `--no-test`, the bytes that are requested, lost to rounding and unused, as counted
  in the region's memory, are exactly those predicted.

**Only tested:**
- That the search always passes its check. It's compared with trying every subset, and with the
  textbook table.
- That a design always passes its test, that the test counts the region's bytes rightly, and that
  nothing else panics.
- Which runs are refused, and with what message. Two steps are proved: choosing the classes refuses
  only sums above 2^60, and building the table refuses only if those classes can't have one that's
  small enough. Other classes that lose just as few bytes might have had one.
- The announcement's wording, that it follows the line about requests that were left out, that it
  comes through a pipe at once, and that it changes neither standard output nor the exit code.
- Reading the options, and their defaults.
- The printed report and header. Their sizes and counts are compared with a plain model's, on
  generated histograms and options. The header is compiled, and its lookup is tried on every size.
  An allocator that goes by a generated header loses just the bytes that it says.
