// These tests run the real main on a simulated machine.
import random
import server/scenarios { CommandResult, run_command }
import ./histogram { Bin }
import ./plain
import ./runs/drawn { DrawnRun, draw_lines, draw_run }
import ./runs/expected {
  Header, after_saying, index_formula, left_out_by, limit_line, lowered_limit, refused,
  refused_for_budget, refused_for_required, refused_for_sums, refused_for_table, took_nothing,
}
import ./runs/printed {
  Table, class_bytes_in, classes_in, largest_class_in, left_out_in, limit_in, lost_in, requested_in,
  rows_in, table_in, totals_in,
}

pub const sample = "# size count\n8 100\n24 50\n30 40\n100 10\n1000\n"

pub fn with_tool(scene: fn()) {
  scenarios.run(main, autostart: false, files: [("in", sample)], scene)
}

test "a report, worked by hand" with scenarios {
  expected = """
    3 classes, aligned to 8, on pages of 256
    class  size  requests  rounding  pages/slab  blocks/slab  slabs
        0    32       190      2880           1            8     24
        1   104        10        40           1            2      5
        2  1000         1         0           4            1      1

    bytes             predicted  measured    share
    requested              5200      5200   61.55%
    lost to rounding       2920      2920   34.56%
    unused in slabs         328       328    3.88%
    all slabs              8448      8448  100.00%
    measured in a region of 8448 bytes, in 1 round

    lookup table of 126 bytes: class = table[(size + 7) >> 3]
      0*5 1*9 2*112

    """
  with_tool(() => {
    expect run_command("in -a 8 -n 3 --page 256 --max-pages 4")
      == CommandResult { stdout: expected }
  })
}

test "a table of many classes is printed whole, with its size in wide entries" with scenarios {
  input = List.filled_by(300, at => "{at + 1}\n").join("")
  with_tool(() => {
    printed = run_command("-a 1 -n 300 --no-test", input: input).stdout
    expect printed.contains("lookup table of 602 bytes: class = table[(size + 0) >> 0]\n")
    expect table_in(printed)
      == Table { bytes: 602, shift: 0, entries: List.filled_by(301, size => max(size - 1, 0)) }
  })
}

test "a design whose table isn't small is refused" with scenarios {
  with_tool(() => {
    expect run_command("", input: "16\n2097152\n") == refused_for_table("131073 bytes")
    expect run_command("--max-table 129K", input: "16\n2097152\n").exit_code == 0
  })
}

test "a C header, worked by hand" with scenarios {
  header = Header {
    lost: 32,
    requested: 208,
    limit: 48,
    page: 64,
    sizes: [16, 48],
    pages: [1, 3],
    table: [0, 0, 1, 1],
    shift: 4,
  }

  with_tool(() => {
    expect run_command("--format c --page 64", input: "16 3\n40 4\n")
      == CommandResult { stdout: header.text() }
  })
}

fn expect_agreement(report: Str, model: plain.PlainDesign) {
  expect rows_in(report) == model.rows and totals_in(report) == model.totals
  expect table_in(report)
    == Table { bytes: model.table.size, shift: model.shift, entries: model.table }
  expect report.contains(" bytes: class = table[{index_formula(model.shift)}]\n")
}

// Several choices of classes can tie, so the model takes those from the report. classes.tests
// checks that they're the best.
test "every number that's printed agrees with a plain model" (seed: u32) with scenarios {
  var rng = random.new(seed)
  lines = draw_lines(edit rng, lines: 40, sizes: 400, counts: 20)
  (alignment, budget) = (1 << rng.below(6), 1 + rng.below(24))
  (page, max_pages) = (32 << rng.below(4), 1 + rng.below(20))
  drawn = DrawnRun { lines, alignment, budget, page, max_pages }
  with_tool(() => {
    printed = drawn.run().stdout
    sizes = classes_in(printed)
    model = plain.design(drawn.requests(), sizes, page, max_pages)
    expect_agreement(printed, model)
    expect sizes.all(size => size % alignment == 0)
    expect sizes.size
      == min(budget, Set.of(lines.map(line => max(line.size, 1).round_up(alignment))).size)

    header = Header {
      lost: model.totals.lost,
      requested: model.totals.requested,
      limit: largest_class_in(printed),
      alignment,
      page,
      sizes,
      pages: model.rows.map(row => row.pages),
      table: model.table,
      shift: model.shift,
    }

    expect drawn.run("--format c").stdout == header.text()
  })
}

test "requests above --max-size are left out, and counted" with scenarios {
  with_tool(() => {
    expect run_command("in --max-size 1000")
      == CommandResult { stdout: run_command("in").stdout + limit_line(1000) }
    expect run_command("in --max-size 99") == CommandResult {
      stdout: run_command("", input: "8 100\n24 50\n30 40\n").stdout,
      stderr: left_out_by("--max-size", 11),
    }

    expect run_command("in --max-size 7") == refused("every request is above --max-size")
  })
}

test "the header doesn't offer to serve requests that were left out" with scenarios {
  header = Header {
    lost: 12,
    requested: 100,
    limit: 100,
    sizes: [112],
    pages: [1],
    table: [0, 0, 0, 0, 0, 0, 0, 0],
    shift: 4,
  }

  with_tool(() => {
    expect run_command("--max-size 100 --format c", input: "100 1\n105 1000000\n")
      == CommandResult { stdout: header.text(), stderr: left_out_by("--max-size", 1000000) }
  })
}

test "--max-size lowers SIZE_CLASS_MAX, unrounded, and changes no other line" with scenarios {
  // The options, --max-size, the lines that it keeps and leaves out, the largest class, and
  // SIZE_CLASS_MAX.
  (options, max_size, kept, left_out, largest, expected) = each(
    ("", 1000, "24 10\n100 5\n", "2000 1\n", 112, 112),
    ("", 111, "40 3\n97 2\n", "", 112, 111),
    ("-a 64 -n 2", 1000, "60 9\n200 4\n990 2\n1000 1\n", "1001 77\n", 1024, 1000),
    ("", 0, "0 5\n", "1 7\n", 16, 0),
  )

  with_tool(() => {
    uncut = run_command("--format c {options}", input: kept).stdout
    cut = run_command("--format c --max-size {max_size} {options}", input: kept + left_out).stdout
    expect uncut.contains("#define SIZE_CLASS_MAX {largest}\n")
    expect cut == uncut.replace("_MAX {largest}\n", "_MAX {expected}\n")
  })
}

// Every --max-size keeps the first request. Many fall between a request and its class.
test "an allocator that goes by the header serves what was counted, and loses what it says" (
  seed: u32,
) with scenarios {
  var rng = random.new(seed)
  lines = draw_lines(edit rng, lines: 20, sizes: 200, counts: 20)
  max_size: Int? = if rng.below(5) == 0 {
    none
  } else {
    lines[0].size + rng.below(3) * rng.below(40)
  }

  drawn = DrawnRun { lines, alignment: 1 << rng.below(7), budget: 1 + rng.below(6), max_size }
  with_tool(() => {
    header = drawn.run("--format c").stdout
    (limit, sizes) = (limit_in(header), class_bytes_in(header))
    served = drawn.requests().filter(size => size <= limit)
    expect served == drawn.within()

    var lost = 0
    for size in served {
      class = sizes.filter(class => class >= size).min() else panic("no class holds {size}")
      lost += class - size
    }

    expect lost_in(header) == lost and requested_in(header) == served.sum()

    largest = sizes[sizes.size - 1]
    expect limit == min(largest, max_size else largest)
  })
}

test "required sizes are classes, with or without requests" with scenarios {
  input = "8 5200\n24 9100\n40 3300\n48 7600\n72 1900\n96 850\n"
    + "136 2400\n200 610\n264 420\n520 330\n1032 95\n3000 60\n"
  expected = """
    7 classes, aligned to 8, on pages of 4096
    class  size  requests  rounding  pages/slab  blocks/slab  slabs
        0    24     14300     83200           2          341     42
        1    48     10900     26400           4          341     32
        2    64         0         0           1           64      0
        3   136      5150    155600           1           30    172
        4   264      1030     39040           2           31     34
        5  1032       425    168960          10           39     11
        6  4096        60     65760           1            1     60

    bytes             predicted  measured    share
    requested           1984120   1984120   77.88%
    lost to rounding     538960    538960   21.15%
    unused in slabs       24632     24632    0.97%
    all slabs           2547712   2547712  100.00%
    measured in a region of 2547712 bytes, in 1 round
    without --require and --max-step, rounding would lose 304240 bytes

    lookup table of 513 bytes: class = table[(size + 7) >> 3]
      0*4 1*3 2*2 3*9 4*16 5*96 6*383

    """
  with_tool(() => {
    expect run_command("-a 8 -n 7 --require 64 --require 4K", input: input)
      == CommandResult { stdout: expected }
  })
}

test "requiring a whole budget of classes scores them" with scenarios {
  input = "0 2\n24 900\n65 300\n128 40\n520 7\n"
  expected = """
    6 classes, aligned to 16, on pages of 4096
    class  size  requests  rounding  pages/slab  blocks/slab  slabs
        0    32       902      7264           1          128      8
        1    64         0         0           1           64      0
        2   128       340     18900           1           32     11
        3   256         0         0           1           16      0
        4   512         0         0           1            8      0
        5  1024         7      3528           1            4      2

    bytes             predicted  measured    share
    requested             49860         -   57.97%
    lost to rounding      29692         -   34.52%
    unused in slabs        6464         -    7.51%
    all slabs             86016         -  100.00%
    not tested
    without --require and --max-step, rounding would lose 11788 bytes

    lookup table of 33 bytes: class = table[(size + 31) >> 5]
      0*2 1 2*2 3*4 4*8 5*16

    """
  with_tool(() => {
    expect run_command("-n 6 --require 1K,32,128,64,256,512,64 --no-test", input: input)
      == CommandResult { stdout: expected }
  })
}

test "a class with no requests has a slab size, which needn't fit in the region" with scenarios {
  input = "48 100\n"
  expected = """
    6 classes, aligned to 16, on pages of 4096
    class   size  requests  rounding  pages/slab  blocks/slab  slabs
        0     48       100         0           1           85      2
        1    896         0         0           1            4      0
        2   1376         0         0           3            8      0
        3   2064         0         0           3            5      0
        4   6160         0         0           2            1      0
        5  32768         0         0           8            1      0

    bytes             predicted  measured    share
    requested              4800      4800   58.59%
    lost to rounding          0         0    0.00%
    unused in slabs        3392      3392   41.41%
    all slabs              8192      8192  100.00%
    measured in a region of 8192 bytes, in 1 round
    without --require and --max-step, rounding would lose 0 bytes

    lookup table of 2049 bytes: class = table[(size + 15) >> 4]
      0*4 1*53 2*30 3*43 4*256 5*1663

    """
  with_tool(() => {
    expect run_command("--require 896,1376,2064,6160,32K --max-pages 3 --region 8K", input: input)
      == CommandResult { stdout: expected }
  })
}

test "required classes count against the budget, --max-table and 2^60" with scenarios {
  with_tool(() => {
    expect run_command("in -n 2 --require 32,64,32") == refused_for_budget(3)
    expect run_command("in --require 2M") == refused_for_required("131073 bytes")
    expect run_command("in -a 1 --require {Int.max_value()}") == refused_for_sums()
  })
}

test "the loss without --require is given even if its table would be too large" with scenarios {
  with_tool(() => {
    expect run_command("-n 2 --max-table 9", input: "16\n4096\n").exit_code == 2
    expect run_command("-n 2 --max-table 9 --require 2K", input: "16\n4096\n").stdout
      .contains("round\nwithout --require and --max-step, rounding would lose 0 bytes\n")
  })
}

test "a bound on the steps adds classes between the requests" with scenarios {
  input = "10 100\n40 500\n70 30\n380 20\n"
  expected = """
    6 classes, aligned to 16, on pages of 4096
    class  size  requests  rounding  pages/slab  blocks/slab  slabs
        0    16       100       600           1          256      1
        1    32         0         0           1          128      0
        2    48       500      4000           1           85      6
        3    96        30       780           1           42      1
        4   192         0         0           1           21      0
        5   384        20        80           1           10      2

    bytes             predicted  measured    share
    requested             30700     30700   74.95%
    lost to rounding       5460      5460   13.33%
    unused in slabs        4800      4800   11.72%
    all slabs             40960     40960  100.00%
    measured in a region of 40960 bytes, in 1 round
    without --require and --max-step, rounding would lose 4980 bytes

    lookup table of 25 bytes: class = table[(size + 15) >> 4]
      0*2 1 2 3*3 4*6 5*12

    """
  with_tool(() => {
    expect run_command("-n 6 --max-step 100", input: input) == CommandResult { stdout: expected }
  })
}

test "--require and --max-step go into a header, which stays within --max-size" with scenarios {
  input = "100 50\n1000 3\n1101 9\n"
  header = Header {
    lost: 1472,
    requested: 8000,
    limit: 1100,
    alignment: 64,
    sizes: [64, 128, 192, 256, 320, 384, 448, 512, 576, 640, 704, 768, 832, 896, 960, 1024, 1152],
    pages: [1, 1, 1, 1, 1, 1, 1, 1, 1, 1, 2, 1, 2, 1, 1, 1, 2],
    table: [0, 0, 1, 2, 3, 4, 5, 6, 7, 8, 9, 10, 11, 12, 13, 14, 15, 16, 16],
    shift: 6,
  }

  with_tool(() => {
    expect run_command(
      "-a 64 -n 18 --max-step 12.5 --require 1152 --max-size 1100 --format c",
      input: input,
    ) == CommandResult { stdout: header.text(), stderr: left_out_by("--max-size", 9) }
  })
}

test "a budget that's too small is refused with the smallest that would do" with scenarios {
  (options, input) = ("--max-step 25 --require 32K", "24 10\n6513 1\n")
  with_tool(() => {
    expect run_command("-n 33 {options}", input: input) == refused_for_budget(34)
    expect run_command("-n 34 {options}", input: input).stdout.starts_with("34 classes")
  })
}

test "with a bound on the steps, a huge size is refused for its table at once" with scenarios {
  huge = "24 10\n1000000000000 1\n"
  with_tool(() => {
    expect run_command("-n 200 --max-step 25", input: huge)
      == refused_for_table("62500000001 bytes")
    expect run_command("-n 257 --max-step 25", input: huge)
      == refused_for_table("62500000001 bytes or more")

    most = Int.max_value()
    expect run_command("in -a 1 -n {most} --max-step 0 --require {most}")
      == refused_for_required("36893488147419103232 bytes")

    both = run_command("--max-step 0", input: huge)
    expect both == after_saying(
      refused_for_budget(62500000000).stderr,
      refused_for_table("250000000004 bytes"),
    )
  })
}

test "with a bound on the steps, --max-table goes by the classes that are chosen" with scenarios {
  every_size = List.filled_by(300, at => "{at + 1}\n").join("")
  options = "-a 1 --max-step 100 --no-test"
  with_tool(() => {
    expect run_command("{options} -n 300 --max-table 301", input: "300").exit_code == 0
    expect run_command("{options} --max-table 300", input: "300") == refused_for_table("301 bytes")
    expect run_command("{options} -n 300 --max-table 301", input: every_size)
      == refused_for_table("602 bytes")
  })
}

// classes.tests checks that the classes are the best.
test "with --require and --max-step, the numbers agree with a plain model, and no size loses too much" (
  seed: u32,
) with scenarios {
  var rng = random.new(seed)
  lines = draw_lines(edit rng, lines: 20, sizes: 400, counts: 20)
  (alignment, percent, max_pages) = (4 << rng.below(4), 25 + rng.below(76), 1 + rng.below(8))
  required = List.filled_by(3, _ => alignment * (1 + rng.below(500 / alignment)))
  without = DrawnRun { lines, alignment, budget: 28 + rng.below(4), page: 32, max_pages }
  drawn = DrawnRun { ..without, required: [required[..2], required[2..]], max_step: percent }
  with_tool(() => {
    printed = drawn.run().stdout
    sizes = classes_in(printed)
    model = plain.design(drawn.requests(), sizes, drawn.page, max_pages)
    expect_agreement(printed, model)
    expect required.all(size => sizes.has(size))

    for size in 0..=largest_class_in(printed) {
      lost = sizes[model.table[size.ceil_div(alignment)]] - size
      expect 0 <= lost <= max(alignment, size * percent / 100)
    }

    baseline = totals_in(without.run().stdout).lost
    expect printed.contains("rounding would lose {baseline} bytes\n\nlookup")
  })
}

test "--trim counts requests, and not lines or sizes" with scenarios {
  input = "51904\n24 300\n415088 1\n40 200\n100 50\n73744\n51904 1\n900000 0\n"
  expected = """
    3 classes, aligned to 16, on pages of 4096
    class  size  requests  rounding  pages/slab  blocks/slab  slabs
        0    32       300      2400           1          128      3
        1    48       200      1600           1           85      3
        2   112        50       600           1           36      2

    bytes             predicted  measured    share
    requested             20200     20200   61.65%
    lost to rounding       4600      4600   14.04%
    unused in slabs        7968      7968   24.32%
    all slabs             32768     32768  100.00%
    measured in a region of 32768 bytes, in 1 round

    lookup table of 8 bytes: class = table[(size + 15) >> 4]
      0*3 1 2*4

    """
  with_tool(() => {
    expect run_command("--trim 4 -n 3", input: input)
      == CommandResult { stdout: expected, stderr: left_out_by("--trim", 4) }
  })
}

test "a header is for the requests that --trim kept" with scenarios {
  input = "24 300\n40 200\n100 50\n5000 2\n"
  header = Header {
    lost: 9400,
    requested: 20200,
    limit: 112,
    sizes: [48, 112],
    pages: [1, 1],
    table: [0, 0, 0, 0, 1, 1, 1, 1],
    shift: 4,
  }

  with_tool(() => {
    expect run_command("--trim 2 -n 2 --format c", input: input)
      == CommandResult { stdout: header.text(), stderr: left_out_by("--trim", 2) }
  })
}

test "--trim takes from what --max-size leaves" with scenarios {
  input = "24 300\n100 50\n700 1\n3000 2\n9000 5\n"
  expected = """
    2 classes, aligned to 16, on pages of 4096
    class  size  requests  rounding  pages/slab  blocks/slab  slabs
        0   112       350     27000           1           36     10
        1   704         1         4           1            5      1

    bytes             predicted  measured    share
    requested             12900     12900   28.63%
    lost to rounding      27004     27004   59.93%
    unused in slabs        5152      5152   11.43%
    all slabs             45056     45056  100.00%
    measured in a region of 45056 bytes, in 1 round

    lookup table of 45 bytes: class = table[(size + 15) >> 4]
      0*8 1*37

    """
  with_tool(() => {
    expect run_command("--trim 2 --max-size 4K -n 2", input: input) == CommandResult {
      stdout: expected,
      stderr: left_out_by("--max-size", 5) + left_out_by("--trim", 2),
    }
  })
}

test "--require and --max-step apply to what --trim kept" with scenarios {
  input = "20 10\n40 30\n90 5\n1152921504606846976 1\n"
  expected = """
    5 classes, aligned to 16, on pages of 4096
    class  size  requests  rounding  pages/slab  blocks/slab  slabs
        0    16         0         0           1          256      0
        1    32        10       120           1          128      1
        2    48        30       240           1           85      1
        3    96         5        30           1           42      1
        4   128         0         0           1           32      0

    bytes             predicted  measured    share
    requested              1850      1850   15.06%
    lost to rounding        390       390    3.17%
    unused in slabs       10048     10048   81.77%
    all slabs             12288     12288  100.00%
    measured in a region of 12288 bytes, in 1 round
    without --require and --max-step, rounding would lose 390 bytes

    lookup table of 9 bytes: class = table[(size + 15) >> 4]
      0*2 1 2 3*3 4*2

    """
  with_tool(() => {
    expect run_command("--trim 1 --require 128 --max-step 100 -n 5", input: input)
      == CommandResult { stdout: expected, stderr: left_out_by("--trim", 1) }
  })
}

test "--trim 0 changes nothing" with scenarios {
  input = "24 300\n100 50\n5000 1\n"
  expected = """
    2 classes, aligned to 16, on pages of 4096
    class  size  requests  rounding  pages/slab  blocks/slab  slabs
        0   112       350     27000           1           36     10
        1  5008         1         8           2            1      1

    bytes             predicted  measured    share
    requested             17200     17200   34.99%
    lost to rounding      27008     27008   54.95%
    unused in slabs        4944      4944   10.06%
    all slabs             49152     49152  100.00%
    measured in a region of 49152 bytes, in 1 round

    lookup table of 314 bytes: class = table[(size + 15) >> 4]
      0*8 1*306

    """
  with_tool(() => {
    expect run_command("--trim 0 -n 2", input: input) == CommandResult { stdout: expected }
  })
}

test "--trim has to be a whole number, and to leave a request" with scenarios {
  with_tool(() => {
    for count in ["1.5", "-1", "1K", "1e1", "5%", "x", "99999999999999999999"] {
      result = run_command("--trim {count}", input: "24 3\n100 2\n")
      expect result.exit_code == 2 and result.stdout == "" and result.stderr.contains("--trim")
      expect result.stderr.contains("--help")
    }

    none_left = refused("--trim would leave no requests")
    expect run_command("in --trim 200").exit_code == 0
    for count in [201, 202, Int.max_value()] {
      expect run_command("in --trim {count}") == none_left
    }

    expect run_command("--max-size 1K --trim 5", input: "24 3\n100 2\n5000 4\n")
      == after_saying(left_out_by("--max-size", 4), none_left)
    expect run_command("in --max-size 7 --trim 1") == refused("every request is above --max-size")
  })
}

test "--trim doesn't split a size, or pass over it for a smaller one" with scenarios {
  (format, kept) = ("--format {each("report", "c")}", "24 300\n700 1\n5000 3\n")
  with_tool(() => {
    untrimmed = run_command(format, input: kept)
    expect run_command("{format} --trim 2", input: kept)
      == CommandResult { stdout: untrimmed.stdout, stderr: took_nothing(3, 5000) }
    expect run_command("{format} --trim 3", input: kept + "9000\n")
      == CommandResult { stdout: untrimmed.stdout, stderr: left_out_by("--trim", 1) }
  })
}

test "SIZE_CLASS_MAX stays below a size that was trimmed, and no other line changes"
    with scenarios {
  // The options, the stray size, and SIZE_CLASS_MAX without and with that size in the histogram.
  (options, stray, without, expected) = each(
    ("", 101, 112, 100),
    ("", 112, 112, 111),
    ("", 113, 112, 112),
    ("--max-size 110", 105, 110, 104),
    ("--max-size 110", 111, 110, 110),
    ("--require 32K", 5000, 32_768, 4999),
  )

  with_tool(() => {
    untrimmed = run_command("--format c {options}", input: "100 5\n").stdout
    trimmed = run_command("--format c --trim 1 {options}", input: "100 5\n{stray}\n").stdout
    expect untrimmed.contains("#define SIZE_CLASS_MAX {without}\n")
    expect trimmed == untrimmed.replace("_MAX {without}\n", "_MAX {expected}\n")
  })
}

test "the budget, --max-table and 2^60 go by the requests that --trim kept" with scenarios {
  (kept, strays) = ("24 10\n100 1\n", "{1 << 60} {1 << 50}\n")
  (options, message) = each(
    ("", ""),
    ("--max-step 100 -n 3", refused_for_budget(4).stderr),
    ("--max-table 7", refused_for_table("8 bytes").stderr),
  )

  with_tool(() => {
    expect run_command("--trim {1 << 50} {options}", input: kept + strays) == CommandResult {
      ..run_command(options, input: kept),
      stderr: left_out_by("--trim", 1 << 50) + message,
    }
  })
}

// The sizes are close together, so N often ends inside a size, and a class often holds a stray.
test "--trim agrees with a plain model, and every request is accounted for" (seed: u32)
    with scenarios {
  var rng = random.new(seed)
  lines = draw_lines(edit rng, lines: 15, sizes: 100, counts: 4)
  common = DrawnRun { lines, is_one_per_line: true, alignment: 1 << rng.below(6) }
  uncut = match rng.below(4) {
    0 => DrawnRun { ..common, budget: 1 }
    1 => DrawnRun { ..common, budget: 4 }
    2 => DrawnRun { ..common, budget: 3, required: [[128]] }
    else => DrawnRun { ..common, budget: 9, max_step: 100 }
  }

  var drawn = DrawnRun { ..uncut, max_size: lines[0].size + rng.below(150) }
  drawn.trim = rng.below(drawn.within().size)
  (requests, kept) = (drawn.requests(), drawn.kept())
  just_kept = DrawnRun { ..uncut, lines: kept.map(size => Bin { size, count: 1 }) }
  with_tool(() => {
    (printed, header) = (drawn.run(), drawn.run("--format c"))
    (limit, rows) = (limit_in(header.stdout), rows_in(printed.stdout))
    ending = if limit < largest_class_in(printed.stdout) { limit_line(limit) } else { "" }
    expect printed == CommandResult {
      stdout: just_kept.run().stdout + ending,
      stderr: said_of_left_out(drawn, limit),
    }

    expect left_out_in(printed.stderr) + rows.sum(row => row.requests) == requests.size

    expect header.stderr == printed.stderr
    expect requests.filter(size => size <= limit) == kept
    expect lost_in(header.stdout) == rows.sum(row => row.rounding)
    expect requested_in(header.stdout) == kept.sum()
  })
}

test "--trim says when it cuts the required range short" with scenarios {
  // The options, the stray request, and what follows the count on standard error.
  (options, stray, said) = each(
    ("--require 32K", "5000 1", lowered_limit(4999, 32_768)),
    ("--require 32K --max-step 25 -n 40", "5000 1", lowered_limit(4999, 32_768)),
    ("--require 256,64 --format c", "256 1", lowered_limit(255, 256)),
    ("--require 256,64 --format c", "257 1", ""),
    ("--require 32K --max-size 8K", "5000 1", lowered_limit(4999, 32_768)),
  )

  with_tool(() => {
    result = run_command("--trim 1 {options}", input: "24 300\n{stray}\n")
    expect result.exit_code == 0 and result.stderr == left_out_by("--trim", 1) + said
  })
}

test "a header whose largest required size was trimmed, worked by hand" with scenarios {
  header = Header {
    lost: 2400,
    requested: 7200,
    limit: 255,
    sizes: [32, 64, 256],
    pages: [1, 1, 1],
    table: [0, 0, 1, 2, 2, 2, 2, 2, 2],
    shift: 5,
  }

  with_tool(() => {
    expect run_command("--trim 3 --require 256,64 --format c", input: "24 300\n256 1\n900 2\n")
      == CommandResult {
        stdout: header.text(),
        stderr: left_out_by("--trim", 3) + lowered_limit(255, 256),
      }
  })
}

// All that --max-size and --trim should write, given the header's limit.
fn said_of_left_out(drawn: DrawnRun, limit: Int) -> Text {
  left_out_by("--max-size", drawn.requests().size - drawn.within().size)
    + said_by_trim(drawn, limit)
}

fn said_by_trim(drawn: DrawnRun, limit: Int) -> Text {
  if (drawn.trim else 0) == 0 { return "" }

  (within, kept) = (drawn.within(), drawn.kept())
  if kept == within {
    largest = within.max() else panic("a run has requests")
    return took_nothing(within.count(size => size == largest), largest)
  }

  unserved = drawn.required_sizes().filter(size => size > limit)
  left_out_by("--trim", within.size - kept.size)
    + if unserved.max() is some(size) { lowered_limit(limit, size) } else { "" }
}

test "what --trim did is said in either format, and before any refusal" (seed: u32) with scenarios {
  drawn = draw_run(seed)
  with_tool(() => {
    header = drawn.run("--format c")
    said = said_of_left_out(drawn, limit_in(header.stdout))
    for result in [header, drawn.run()] { expect result.exit_code == 0 and result.stderr == said }

    for (options, reason) in [("--max-table 1", "the lookup table"), ("--region 1", "a slab")] {
      result = drawn.run(options)
      expect result.exit_code == 2 and result.stderr.starts_with("{said}sizeclass: {reason}")
    }
  })
}

test "a report ends with the limit, if that's below the largest class" with scenarios {
  design = """
    1 class, aligned to 16, on pages of 4096
    class  size  requests  rounding  pages/slab  blocks/slab  slabs
        0   112      1000     12000           1           36     28

    bytes             predicted  measured    share
    requested            100000    100000   87.19%
    lost to rounding      12000     12000   10.46%
    unused in slabs        2688      2688    2.34%
    all slabs            114688    114688  100.00%
    measured in a region of 114688 bytes, in 1 round

    lookup table of 8 bytes: class = table[(size + 15) >> 4]
      0*8

    """
  (option, value, stray, ending) = each(
    ("--trim", 50, 105, limit_line(104)),
    ("--trim", 50, 112, limit_line(111)),
    ("--trim", 50, 113, ""),
    ("--max-size", 100, 105, limit_line(100)),
    ("--max-size", 112, 113, ""),
  )

  with_tool(() => {
    expect run_command("{option} {value}", input: "100 1000\n{stray} 50\n")
      == CommandResult { stdout: design + ending, stderr: left_out_by(option, 50) }
  })
}

test "an untested report gives the limit too" with scenarios {
  expected = """
    2 classes, aligned to 16, on pages of 4096
    class  size  requests  rounding  pages/slab  blocks/slab  slabs
        0    32       300      2400           1          128      3
        1   112      1000     12000           1           36     28

    bytes             predicted  measured    share
    requested            107200         -   84.43%
    lost to rounding      14400         -   11.34%
    unused in slabs        5376         -    4.23%
    all slabs            126976         -  100.00%
    not tested

    lookup table of 8 bytes: class = table[(size + 15) >> 4]
      0*3 1*5
    the classes serve only requests of at most 111 bytes

    """
  with_tool(() => {
    expect run_command("--max-size 111 --no-test", input: "24 300\n100 1000\n112 50\n")
      == CommandResult { stdout: expected, stderr: left_out_by("--max-size", 50) }
  })
}

test "a report gives a limit that's below a required class" with scenarios {
  expected = """
    2 classes, aligned to 16, on pages of 4096
    class   size  requests  rounding  pages/slab  blocks/slab  slabs
        0     32       300      2400           1          128      3
        1  32768         0         0           8            1      0

    bytes             predicted  measured    share
    requested              7200      7200   58.59%
    lost to rounding       2400      2400   19.53%
    unused in slabs        2688      2688   21.88%
    all slabs             12288     12288  100.00%
    measured in a region of 12288 bytes, in 1 round
    without --require and --max-step, rounding would lose 2400 bytes

    lookup table of 1025 bytes: class = table[(size + 31) >> 5]
      0*2 1*1023
    the classes serve only requests of at most 4999 bytes

    """
  with_tool(() => {
    expect run_command("--trim 1 --require 32K", input: "24 300\n5000 1\n") == CommandResult {
      stdout: expected,
      stderr: left_out_by("--trim", 1) + lowered_limit(4999, 32_768),
    }
  })
}

test "the limit is in \"bytes\" whatever its number, even if nothing was left out" with scenarios {
  limit = each(0, 1)
  with_tool(() => {
    expect run_command("--max-size {limit}", input: "0 5\n")
      == CommandResult { stdout: run_command("", input: "0 5\n").stdout + limit_line(limit) }
  })
}

// It serves up to the table's end, unless the report names a limit.
test "an allocator that goes by the report serves what was counted, and loses what it says" (
  seed: u32,
) with scenarios {
  drawn = draw_run(seed)
  with_tool(() => {
    printed = drawn.run().stdout
    (sizes, table) = (classes_in(printed), table_in(printed))
    step = 1 << table.shift
    table_end = (table.entries.size - 1) * step
    limit = table.limit else table_end

    served = drawn.requests().filter(size => size <= limit)
    expect served == drawn.kept()
    expect served.sum(size => sizes[table.entries[size.ceil_div(step)]] - size)
      == totals_in(printed).lost

    expect limit == limit_in(drawn.run("--format c").stdout)
    expect limit <= table_end and limit <= (drawn.max_size else limit)
    expect printed.ends_with(limit_line(limit)) == (limit < largest_class_in(printed))
  })
}

test "a table that ends at a required size is refused with advice about --require" with scenarios {
  (options, input, expected) = each(
    ("--require 16,2M --max-size 1K", "24", refused_for_required("131073 bytes")),
    ("--require 2M --max-step 25 -n 300", "24", refused_for_required("131073 bytes or more")),
    ("--require 16,2M", "2097137", refused_for_required("131073 bytes")),
    ("--require 16,2M", "2097153", refused_for_table("131074 bytes")),
    ("--require 2M --max-step 25 -n 300", "2097153", refused_for_table("131074 bytes or more")),
  )

  with_tool(() => { expect run_command(options, input: input) == expected })
}

test "advice about --require follows a refusal of the budget" with scenarios {
  with_tool(() => {
    expect run_command("--require 2M --max-step 0", input: "24")
      == after_saying(refused_for_budget(131072).stderr, refused_for_required("524292 bytes"))
  })
}

// The same run with room for its table shows where that ends.
test "a table's refusal names the option that its largest class comes from" (seed: u32)
    with scenarios {
  drawn = draw_run(seed)
  with_tool(() => {
    accepted = drawn.run()
    bytes = table_in(accepted.stdout).bytes
    expected = if drawn.required_sizes().has(largest_class_in(accepted.stdout)) {
      refused_for_required("{bytes} bytes")
    } else {
      refused_for_table("{bytes} bytes")
    }

    expect drawn.run("--max-table {bytes - 1}") == after_saying(accepted.stderr, expected)
  })
}

test "--trim says why it took nothing, by the requests that --max-size kept" with scenarios {
  (input, said) = ("24 300\n2000016 3\n", took_nothing(3, 2_000_016))
  too_large = refused_for_table("125002 bytes")
  with_tool(() => {
    expect run_command("--trim 2", input: input) == after_saying(said, too_large)
    expect run_command("--trim 2 --max-size 2M", input: input + "5000000 1\n")
      == after_saying(left_out_by("--max-size", 1) + said, too_large)
  })
}

test "a slab goes above --max-pages only if one block needs more" with scenarios {
  header = Header {
    lost: 0,
    requested: 4536,
    limit: 1000,
    alignment: 8,
    page: 256,
    sizes: [96, 1000],
    pages: [3, 4],
    table: List.filled(13, 0) + List.filled(113, 1),
    shift: 3,
  }

  with_tool(() => {
    expect run_command("--page 256 --max-pages 3 -a 8 --format c", input: "96 16\n1000 3\n")
      == CommandResult { stdout: header.text() }
  })
}

test "a bound of 0 needs a class for every aligned size" with scenarios {
  with_tool(() => {
    expect run_command("--max-step 0", input: "24 10\n2097152 1\n")
      == after_saying(refused_for_budget(131072).stderr, refused_for_table("524292 bytes"))
  })
}
