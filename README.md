# sizeclass
Many allocators round every request up to one of a few fixed sizes, called *classes*, and poor choices
waste a great deal of memory. This command designs the classes from a histogram of your program's live
requests. It finds the classes that lose the fewest bytes to rounding, and picks how many pages to
carve up at a time for each, which is called a *slab*. It then tests the design in real memory, and
prints it with a table that finds a request's class in one read.

## Designing classes
A histogram is a text file. Each line has a size in bytes and the number of live requests for that
size, or just a size for one request. Sizes may repeat and come in any order, and `#` begins a comment.
The sample in examples/heap.txt begins like this:

```
# size  live requests
8       5200
24      9100
40      3300
```

Run these from the top of the checkout. The first builds the program, and the second asks for at most
six classes that are multiples of 8. If you name no file, or `-`, it reads standard input.

    stet release -o out/sizeclass
    out/sizeclass examples/heap.txt --align 8 --classes 6

It prints this report:

```
6 classes, aligned to 8, on pages of 4096
class  size  requests  rounding  pages/slab  blocks/slab  slabs
    0    24     14300     83200           2          341     42
    1    48     10900     26400           4          341     32
    2   136      5150    155600           1           30    172
    3   264      1030     39040           2           31     34
    4  1032       425    168960          10           39     11
    5  3000        60         0          11           15      4

bytes             predicted  measured    share
requested           1984120   1984120   79.93%
lost to rounding     473200    473200   19.06%
unused in slabs       24856     24856    1.00%
all slabs           2482176   2482176  100.00%
measured in a region of 2482176 bytes, in 1 round

lookup table of 376 bytes: class = table[(size + 7) >> 3]
  0*4 1*3 2*11 3*16 4*96 5*246
```

The first part has a row for each class.

| Column | What it gives |
|-|-|
| `class` | The class's number, which is what the lookup table holds |
| `size` | The bytes in each of its blocks |
| `requests` | How many requests it serves, because it's the smallest class that holds them |
| `rounding` | The bytes that those requests lose, in all, by being rounded up |
| `pages/slab` | The pages in one slab, chosen so that those requests take the fewest pages |
| `blocks/slab` | How many blocks fit in one slab |
| `slabs` | How many slabs those requests need |

The second part says where the bytes of all the slabs go. "Unused in slabs" is their spare blocks, and
the tails that are too short for a block. The `predicted` column is worked out from the histogram, and
`share` gives it as a percentage of all the slabs. The `measured` column comes from the test, which
makes every request in a region of real memory. A heap that's larger than the region takes several
rounds.

The last part is the lookup table, where `0*4` stands for four entries that are all 0. To get the
classes, their slab sizes and the whole table as a header for C, run:

    mkdir -p tmp
    out/sizeclass examples/heap.txt --format c > tmp/size_classes.h

Its function `size_class_of(size)` returns the class for any size up to `SIZE_CLASS_MAX`. Every header
has the same guard and names, so a C file can include only one.

## Options
| Option | Default | What it does |
|-|-|-|
| `-a`, `--align` | 16 | Makes every class a multiple of this power of two |
| `-n`, `--classes` | 32 | Sets the *budget*, which is the most classes to use |
| `--require` | | Makes these sizes classes, as in `64,4K,32K` |
| `--max-step` | | Sets the most that a class may exceed the one before it, as a percentage |
| `--max-size` | | Leaves out larger requests, for a page allocator to serve |
| `--trim` | 0 | Leaves out up to this many more requests, largest first |
| `--page` | 4K | Sets the size of a page |
| `--max-pages` | 16 | Sets the most pages in a slab, unless one block needs more |
| `--max-table` | 64K | Sets the largest lookup table to accept |
| `--region` | 256M | Sets the most memory to test in |
| `--no-test` | | Skips the test, which writes every byte of every request |
| `--format` | `report` | Prints a report, or with `c` a header |

An option that's given twice takes its last value, apart from `--require`, whose lists add up.

In a size, K, M and G are powers of 1,024, and any fraction of a byte is dropped, so `1.1K` is 1126.
Again `--require` differs, and refuses a size that isn't a whole number of bytes.

## Designing for requests that the histogram didn't see
Each size in `--require` becomes a class. It has to be a positive multiple of the alignment, and is
never rounded. With `--max-step`, the first class is the alignment, and each one after exceeds the
one before by at most the alignment or that percentage of the one before, whichever is more. The
percentage is from 0 to 100, with at most two decimals. A class that gets no requests still has a slab
size, but it has 0 slabs, and the test carves nothing for it.

**To cover every size up to 32K,** require that size and bound the steps:

    out/sizeclass examples/heap.txt --require 32K --max-step 25 --classes 40

Now no request up to 32K, seen or not, loses more than 16 bytes or a quarter of its size, whichever
is more. Add `--max-size 32K` if the histogram has larger requests that are served elsewhere. Every
class counts against the budget, so without `--classes 40` the run is refused:

```
sizeclass: at least 34 classes are needed: raise --classes
```

**To score existing classes,** require them all, with a budget of just that many:

    out/sizeclass examples/heap.txt --require 32,64,128,256,512,1K,2K,4K --classes 8

The largest has to hold every request that's counted. The report says that these lose 1286920 bytes.
With `--require` or `--max-step`, it also has a line with the least that the same budget could lose,
whatever its table:

```
without --require and --max-step, rounding would lose 339960 bytes
```

## Leaving out large requests
Two options leave requests out, for a page allocator to serve. `--max-size` goes first, and leaves out
all that are above it. `--trim N` then leaves out up to N of those that remain, largest first. N counts
requests, and not lines or sizes. The design, its refusals and its test are all for the requests that
are kept, and the run is refused if none would be.

    out/sizeclass examples/heap.txt --trim 100

This prints a report as usual. Each option that left anything out also says how many requests, on
standard error:

```
sizeclass: requests left out by --trim: 60
```

An allocator tells requests apart only by their size, so `--trim` leaves out all the requests of a
size or none, and stops at the first size that has too many. Here the 60 requests for 3000 bytes go,
and the 95 for 1032 bytes stay until N is 155.

    out/sizeclass examples/heap.txt --trim 59

This prints the report for the whole histogram, since nothing can go. If N is at least 1, standard
error says so in place of the count. Both numbers are of the requests that `--max-size` kept:

```
sizeclass: --trim took nothing: 60 requests have the largest size, 3000
```

If N is as many requests as remain, or more, the run is refused without that line.

### The limit
*The limit* is the largest request that the classes are to serve, and the header gives it as
`SIZE_CLASS_MAX`. It's the smallest of these:
- The largest class.
- `--max-size`, if you gave it. That's never rounded, and may be 0.
- One less than the smallest size that `--trim` left out, if it left out any.

So the largest class can be above the limit, because it's aligned or because you required it.

    out/sizeclass examples/heap.txt --trim 100 --require 4K

Whenever that's so, as it is here, the report ends with one more line, straight after the table:

```
the classes serve only requests of at most 2999 bytes
```

If `--trim` left out any request, and the limit is then below the largest required size, standard error
says so straight after the count. For the same run, it has:

```
sizeclass: requests left out by --trim: 60
sizeclass: --trim lowered the limit to 2999, below the required size 4096
```

All these lines on standard error are written in either format, and even if the run is then refused.

## Refusals, ties and exit codes
A design whose table is above `--max-table` is refused. The refusal advises raising that, or setting
`--max-size`. If the largest class is a required size, which `--max-size` can't lower, it names
`--require` instead:

    out/sizeclass examples/heap.txt --require 2M

That prints no report, and writes this to standard error:

```
sizeclass: the lookup table would take 131073 bytes: lower the largest size in --require, or raise --max-table
```

Of the choices of classes that lose the fewest bytes, one with the fewest classes is taken. Any tie
that's left may go either way, without regard to its table. So a run can be refused though other
classes lose just as few bytes and have a table that fits. Raising `--max-table` gets past that.

So that sums fit in 64 bits, a histogram is refused if a number in it, its total count, or its largest
class times that count is above 2^60.

| Exit code | What it means |
|-|-|
| 1 | The test disagreed with the design, and nothing was printed on standard output |
| 2 | The input or the options were refused, and nothing was printed on standard output |
| 3 | The report or the header couldn't be written |
| 102 | Memory ran out, as it can with a `--region` that the machine doesn't have |
| 141 | Standard output was a closed pipe |

A line that can't be written to standard error is lost, and changes no exit code.

## How long it takes
Designing for a million different sizes takes about a second, whatever the budget. With `--max-step`,
the table has an entry for every aligned size, and the search may try as many. A million different
sizes then take about two seconds with a table of a million entries, and ten seconds and 700 MB with
one of 60 million.

The test makes every request that was kept, however long that takes, at about a second for each 2 GB
or 100 million requests. If it has more than 100,000,000 requests, or "all slabs" is more than 2 GiB,
it first says so.

    echo '16 100000001' | out/sizeclass

That writes this line to standard error at once, and prints its report when the test is over:

```
sizeclass: a long test is starting (requests: 100000001, bytes of slabs: 1600004096); --no-test skips it
```

## How far you can rely on it
The search for the classes isn't proved, but every run checks its answer, and stops if the check fails.
It's proved that the check passes only classes that meet your options and lose the fewest bytes. It's
also proved that the lookup gives the smallest class that holds a request, and that the predicted waste
is just what the requests lose. Unless you pass `--no-test`, every run confirms that waste in real
memory. Reading the options, splitting the input into lines, and writing out the report or the header
are only tested.

The rest of this section has the details.

### Checked on every run
The program panics if the search's classes fail their check. It's proved that they pass only if:
- They're aligned, are within the budget, hold every request that's kept, include every required size
  and keep each step within `--max-step`.
- No other such choice loses fewer bytes, or as few with fewer classes.
- With `--max-step`, no size up to the largest class loses more than the alignment or that percentage
  of itself, whichever is more.

The loss without `--require` and `--max-step` comes from a second search, which is checked in the same
way. The test checks that the bytes requested, lost to rounding and unused, as counted in the region's
memory, are exactly those predicted.

### Proved
These hold for each step of reading the histogram:
- A line is accepted if and only if it has no CR in the middle, has nothing before any comment but up
  to two decimal numbers, and takes neither a number nor the total count past 2^60. It then adds just
  the requests that it spells. A line that's refused ends the run.
- The histogram has exactly the requests that were added, for each size.

These hold when requests are left out:
- `--trim` leaves out at most N requests, and each is larger than every request that's kept. It leaves
  out as many whole sizes as N allows, and refuses only if N is as many requests as remain, or more.
- `--max-size` and `--trim` each say once how many requests they left out, if there were any. The
  classes' rows add up to all the other requests.
- The lines that say that `--trim` took nothing, or lowered the limit, are each given once in just the
  cases that are described above, and for the numbers that are described there.

These hold for the numbers of any design that's printed, given your options and the requests that were
kept:
- The lookup gives the smallest class that holds the request. Its table reaches the largest class,
  and is within `--max-table`.
- Each class's row counts just the requests that it's the smallest fit for, and just what they lose.
  The predicted waste is the sum of what each request loses.
- Each class has just enough slabs, of the size that the rule in NOTES.md gives. So no other size up to
  `--max-pages` holds its requests in fewer pages. However large `--max-pages` is, a class with
  requests tries at most about twice as many sizes as the square root of their number.
- A request that was read, whether it was kept or left out, is at most the limit if and only if the
  design counted it. The limit is never above `--max-size`, or past the end of the table.

These hold for the test:
- In either format, a design is printed only after it has passed its test, unless you pass
  `--no-test`. If the test reports a disagreement, the run exits with 1.
- By the time that the test sets up its region, a long test has been announced once, with its own
  numbers, and a short one hasn't. A run that's refused, or has `--no-test`, announces none.
- In the test's allocator, no two live blocks share a byte. Each is aligned from the region's start,
  is large enough for its request and lies inside a slab of its class, and the slabs are apart and
  inside the region.

These hold for refusals:
- Once its options have been accepted, a run that's refused or fails its test prints nothing on
  standard output, and doesn't exit with 0.
- Choosing the classes fails only if no choice within the budget meets the options, or if the largest
  class times the number of requests is above 2^60.
- When the budget is refused, it's below the one that's named, and no budget below that would do.
- Once the classes are chosen, their table is refused only if it's above `--max-table` with every shift
  that they allow.

### Only tested
- The options are read rightly, have their defaults, and are refused when they're bad.
- The input is split into lines, and each is passed on once. That's tried on generated files, and on
  one of a million lines.
- The search always passes its check. It's compared with trying every subset, and with the textbook
  table.
- The test makes every request, counts the region's bytes rightly and reports any disagreement.
- A design always passes its test, and nothing else panics.
- The right runs are refused, beyond what's proved above. That includes the table that `--max-step` has
  refused before the search, and whether the budget is refused along with it.
- The budget that a refusal names is enough, and a refused table gets the right advice.
- The lines on standard error have the right text, including the numbers written in them, and come in
  the right order. A long test's line comes through a pipe at once, and changes neither standard output
  nor the exit code.
- The report and the header say what the design does, and the report ends with the limit when it
  should. Their sizes and counts are compared with a plain model's, on generated histograms and
  options. The header is compiled, and its lookup is tried on every size. An allocator that goes by a
  generated header or report serves just the requests that were counted, and loses just the bytes that
  it says.
