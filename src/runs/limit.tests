// The limit: SIZE_CLASS_MAX in a header, the last line of a report, and --trim's warning about it.
import random
import server/scenarios { CommandResult, run_command }
import ../main { with_tool }
import ./drawn { DrawnRun, draw_lines, draw_run }
import ./expected { Header, left_out_by, limit_line, lowered_limit }
import ./printed {
  class_bytes_in, classes_in, largest_class_in, limit_in, lost_in, requested_in, table_in,
  totals_in,
}

test "the header doesn't offer to serve requests that were left out" with scenarios {
  header = Header {
    lost: 12,
    requested: 100,
    limit: 100,
    sizes: [112],
    pages: [1],
    table: [0, 0, 0, 0, 0, 0, 0, 0],
    shift: 4,
  }

  with_tool(() => {
    expect run_command("--max-size 100 --format c", input: "100 1\n105 1000000\n")
      == CommandResult { stdout: header.text(), stderr: left_out_by("--max-size", 1000000) }
  })
}

test "--max-size lowers SIZE_CLASS_MAX, unrounded, and changes no other line" with scenarios {
  // The options, --max-size, the lines that it keeps and leaves out, the largest class, and
  // SIZE_CLASS_MAX.
  (options, max_size, kept, left_out, largest, expected) = each(
    ("", 1000, "24 10\n100 5\n", "2000 1\n", 112, 112),
    ("", 111, "40 3\n97 2\n", "", 112, 111),
    ("-a 64 -n 2", 1000, "60 9\n200 4\n990 2\n1000 1\n", "1001 77\n", 1024, 1000),
    ("", 0, "0 5\n", "1 7\n", 16, 0),
  )

  with_tool(() => {
    uncut = run_command("--format c {options}", input: kept).stdout
    cut = run_command("--format c --max-size {max_size} {options}", input: kept + left_out).stdout
    expect uncut.contains("#define SIZE_CLASS_MAX {largest}\n")
    expect cut == uncut.replace("_MAX {largest}\n", "_MAX {expected}\n")
  })
}

test "SIZE_CLASS_MAX stays below a size that was trimmed, and no other line changes"
    with scenarios {
  // The options, the stray size, and SIZE_CLASS_MAX without and with that size in the histogram.
  (options, stray, without, expected) = each(
    ("", 101, 112, 100),
    ("", 112, 112, 111),
    ("", 113, 112, 112),
    ("--max-size 110", 105, 110, 104),
    ("--max-size 110", 111, 110, 110),
    ("--require 32K", 5000, 32_768, 4999),
  )

  with_tool(() => {
    untrimmed = run_command("--format c {options}", input: "100 5\n").stdout
    trimmed = run_command("--format c --trim 1 {options}", input: "100 5\n{stray}\n").stdout
    expect untrimmed.contains("#define SIZE_CLASS_MAX {without}\n")
    expect trimmed == untrimmed.replace("_MAX {without}\n", "_MAX {expected}\n")
  })
}

// Every --max-size keeps the first request. Many fall between a request and its class.
test "an allocator that goes by the header serves what was counted, and loses what it says" (
  seed: u32,
) with scenarios {
  var rng = random.new(seed)
  lines = draw_lines(edit rng, lines: 20, sizes: 200, counts: 20)
  max_size: Int? = if rng.below(5) == 0 {
    none
  } else {
    lines[0].size + rng.below(3) * rng.below(40)
  }

  drawn = DrawnRun { lines, alignment: 1 << rng.below(7), budget: 1 + rng.below(6), max_size }
  with_tool(() => {
    header = drawn.run("--format c").stdout
    (limit, sizes) = (limit_in(header), class_bytes_in(header))
    served = drawn.requests().filter(size => size <= limit)
    expect served == drawn.within()

    var lost = 0
    for size in served {
      class = sizes.filter(class => class >= size).min() else panic("no class holds {size}")
      lost += class - size
    }

    expect lost_in(header) == lost and requested_in(header) == served.sum()

    largest = sizes[sizes.size - 1]
    expect limit == min(largest, max_size else largest)
  })
}

test "a report ends with the limit, if that's below the largest class" with scenarios {
  design = """
    1 class, aligned to 16, on pages of 4096
    class  size  requests  rounding  pages/slab  blocks/slab  slabs
        0   112      1000     12000           1           36     28

    bytes             predicted  measured    share
    requested            100000    100000   87.19%
    lost to rounding      12000     12000   10.46%
    unused in slabs        2688      2688    2.34%
    all slabs            114688    114688  100.00%
    measured in a region of 114688 bytes, in 1 round

    lookup table of 8 bytes: class = table[(size + 15) >> 4]
      0*8

    """
  (option, value, stray, ending) = each(
    ("--trim", 50, 105, limit_line(104)),
    ("--trim", 50, 112, limit_line(111)),
    ("--trim", 50, 113, ""),
    ("--max-size", 100, 105, limit_line(100)),
    ("--max-size", 112, 113, ""),
  )

  with_tool(() => {
    expect run_command("{option} {value}", input: "100 1000\n{stray} 50\n")
      == CommandResult { stdout: design + ending, stderr: left_out_by(option, 50) }
  })
}

test "an untested report gives the limit too" with scenarios {
  expected = """
    2 classes, aligned to 16, on pages of 4096
    class  size  requests  rounding  pages/slab  blocks/slab  slabs
        0    32       300      2400           1          128      3
        1   112      1000     12000           1           36     28

    bytes             predicted  measured    share
    requested            107200         -   84.43%
    lost to rounding      14400         -   11.34%
    unused in slabs        5376         -    4.23%
    all slabs            126976         -  100.00%
    not tested

    lookup table of 8 bytes: class = table[(size + 15) >> 4]
      0*3 1*5
    the classes serve only requests of at most 111 bytes

    """
  with_tool(() => {
    expect run_command("--max-size 111 --no-test", input: "24 300\n100 1000\n112 50\n")
      == CommandResult { stdout: expected, stderr: left_out_by("--max-size", 50) }
  })
}

test "a report gives a limit that's below a required class" with scenarios {
  expected = """
    2 classes, aligned to 16, on pages of 4096
    class   size  requests  rounding  pages/slab  blocks/slab  slabs
        0     32       300      2400           1          128      3
        1  32768         0         0           8            1      0

    bytes             predicted  measured    share
    requested              7200      7200   58.59%
    lost to rounding       2400      2400   19.53%
    unused in slabs        2688      2688   21.88%
    all slabs             12288     12288  100.00%
    measured in a region of 12288 bytes, in 1 round
    without --require and --max-step, rounding would lose 2400 bytes

    lookup table of 1025 bytes: class = table[(size + 31) >> 5]
      0*2 1*1023
    the classes serve only requests of at most 4999 bytes

    """
  with_tool(() => {
    expect run_command("--trim 1 --require 32K", input: "24 300\n5000 1\n") == CommandResult {
      stdout: expected,
      stderr: left_out_by("--trim", 1) + lowered_limit(4999, 32_768),
    }
  })
}

test "the limit is in \"bytes\" whatever its number, even if nothing was left out" with scenarios {
  limit = each(0, 1)
  with_tool(() => {
    expect run_command("--max-size {limit}", input: "0 5\n")
      == CommandResult { stdout: run_command("", input: "0 5\n").stdout + limit_line(limit) }
  })
}

// It serves up to the table's end, unless the report names a limit.
test "an allocator that goes by the report serves what was counted, and loses what it says" (
  seed: u32,
) with scenarios {
  drawn = draw_run(seed)
  with_tool(() => {
    printed = drawn.run().stdout
    (sizes, table) = (classes_in(printed), table_in(printed))
    step = 1 << table.shift
    table_end = (table.entries.size - 1) * step
    limit = table.limit else table_end

    served = drawn.requests().filter(size => size <= limit)
    expect served == drawn.kept()
    expect served.sum(size => sizes[table.entries[size.ceil_div(step)]] - size)
      == totals_in(printed).lost

    expect limit == limit_in(drawn.run("--format c").stdout)
    expect limit <= table_end and limit <= (drawn.max_size else limit)
    expect printed.ends_with(limit_line(limit)) == (limit < largest_class_in(printed))
  })
}

test "--trim says when it cuts the required range short" with scenarios {
  // The options, the stray request, and what follows the count on standard error.
  (options, stray, said) = each(
    ("--require 32K", "5000 1", lowered_limit(4999, 32_768)),
    ("--require 32K --max-step 25 -n 40", "5000 1", lowered_limit(4999, 32_768)),
    ("--require 256,64 --format c", "256 1", lowered_limit(255, 256)),
    ("--require 256,64 --format c", "257 1", ""),
    ("--require 32K --max-size 8K", "5000 1", lowered_limit(4999, 32_768)),
  )

  with_tool(() => {
    result = run_command("--trim 1 {options}", input: "24 300\n{stray}\n")
    expect result.exit_code == 0 and result.stderr == left_out_by("--trim", 1) + said
  })
}

test "a header whose largest required size was trimmed, worked by hand" with scenarios {
  header = Header {
    lost: 2400,
    requested: 7200,
    limit: 255,
    sizes: [32, 64, 256],
    pages: [1, 1, 1],
    table: [0, 0, 1, 2, 2, 2, 2, 2, 2],
    shift: 5,
  }

  with_tool(() => {
    expect run_command("--trim 3 --require 256,64 --format c", input: "24 300\n256 1\n900 2\n")
      == CommandResult {
        stdout: header.text(),
        stderr: left_out_by("--trim", 3) + lowered_limit(255, 256),
      }
  })
}
