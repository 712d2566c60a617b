// Which requests --max-size and --trim leave out, and what's said about that.
import random
import server/scenarios { CommandResult, run_command }
import ../histogram { Bin }
import ../main { with_tool }
import ./drawn { DrawnRun, draw_lines, draw_run }
import ./expected {
  Header, after_saying, left_out_by, limit_line, lowered_limit, refused, refused_for_budget,
  refused_for_table, took_nothing,
}
import ./printed { largest_class_in, left_out_in, limit_in, lost_in, requested_in, rows_in }

test "requests above --max-size are left out, and counted" with scenarios {
  with_tool(() => {
    expect run_command("in --max-size 1000")
      == CommandResult { stdout: run_command("in").stdout + limit_line(1000) }
    expect run_command("in --max-size 99") == CommandResult {
      stdout: run_command("", input: "8 100\n24 50\n30 40\n").stdout,
      stderr: left_out_by("--max-size", 11),
    }

    expect run_command("in --max-size 7") == refused("every request is above --max-size")
  })
}

test "--trim counts requests, and not lines or sizes" with scenarios {
  input = "51904\n24 300\n415088 1\n40 200\n100 50\n73744\n51904 1\n900000 0\n"
  expected = """
    3 classes, aligned to 16, on pages of 4096
    class  size  requests  rounding  pages/slab  blocks/slab  slabs
        0    32       300      2400           1          128      3
        1    48       200      1600           1           85      3
        2   112        50       600           1           36      2

    bytes             predicted  measured    share
    requested             20200     20200   61.65%
    lost to rounding       4600      4600   14.04%
    unused in slabs        7968      7968   24.32%
    all slabs             32768     32768  100.00%
    measured in a region of 32768 bytes, in 1 round

    lookup table of 8 bytes: class = table[(size + 15) >> 4]
      0*3 1 2*4

    """
  with_tool(() => {
    expect run_command("--trim 4 -n 3", input: input)
      == CommandResult { stdout: expected, stderr: left_out_by("--trim", 4) }
  })
}

test "a header is for the requests that --trim kept" with scenarios {
  input = "24 300\n40 200\n100 50\n5000 2\n"
  header = Header {
    lost: 9400,
    requested: 20200,
    limit: 112,
    sizes: [48, 112],
    pages: [1, 1],
    table: [0, 0, 0, 0, 1, 1, 1, 1],
    shift: 4,
  }

  with_tool(() => {
    expect run_command("--trim 2 -n 2 --format c", input: input)
      == CommandResult { stdout: header.text(), stderr: left_out_by("--trim", 2) }
  })
}

test "--trim takes from what --max-size leaves" with scenarios {
  input = "24 300\n100 50\n700 1\n3000 2\n9000 5\n"
  expected = """
    2 classes, aligned to 16, on pages of 4096
    class  size  requests  rounding  pages/slab  blocks/slab  slabs
        0   112       350     27000           1           36     10
        1   704         1         4           1            5      1

    bytes             predicted  measured    share
    requested             12900     12900   28.63%
    lost to rounding      27004     27004   59.93%
    unused in slabs        5152      5152   11.43%
    all slabs             45056     45056  100.00%
    measured in a region of 45056 bytes, in 1 round

    lookup table of 45 bytes: class = table[(size + 15) >> 4]
      0*8 1*37

    """
  with_tool(() => {
    expect run_command("--trim 2 --max-size 4K -n 2", input: input) == CommandResult {
      stdout: expected,
      stderr: left_out_by("--max-size", 5) + left_out_by("--trim", 2),
    }
  })
}

test "--require and --max-step apply to what --trim kept" with scenarios {
  input = "20 10\n40 30\n90 5\n1152921504606846976 1\n"
  expected = """
    5 classes, aligned to 16, on pages of 4096
    class  size  requests  rounding  pages/slab  blocks/slab  slabs
        0    16         0         0           1          256      0
        1    32        10       120           1          128      1
        2    48        30       240           1           85      1
        3    96         5        30           1           42      1
        4   128         0         0           1           32      0

    bytes             predicted  measured    share
    requested              1850      1850   15.06%
    lost to rounding        390       390    3.17%
    unused in slabs       10048     10048   81.77%
    all slabs             12288     12288  100.00%
    measured in a region of 12288 bytes, in 1 round
    without --require and --max-step, rounding would lose 390 bytes

    lookup table of 9 bytes: class = table[(size + 15) >> 4]
      0*2 1 2 3*3 4*2

    """
  with_tool(() => {
    expect run_command("--trim 1 --require 128 --max-step 100 -n 5", input: input)
      == CommandResult { stdout: expected, stderr: left_out_by("--trim", 1) }
  })
}

test "--trim 0 changes nothing" with scenarios {
  input = "24 300\n100 50\n5000 1\n"
  expected = """
    2 classes, aligned to 16, on pages of 4096
    class  size  requests  rounding  pages/slab  blocks/slab  slabs
        0   112       350     27000           1           36     10
        1  5008         1         8           2            1      1

    bytes             predicted  measured    share
    requested             17200     17200   34.99%
    lost to rounding      27008     27008   54.95%
    unused in slabs        4944      4944   10.06%
    all slabs             49152     49152  100.00%
    measured in a region of 49152 bytes, in 1 round

    lookup table of 314 bytes: class = table[(size + 15) >> 4]
      0*8 1*306

    """
  with_tool(() => {
    expect run_command("--trim 0 -n 2", input: input) == CommandResult { stdout: expected }
  })
}

test "--trim doesn't split a size, or pass over it for a smaller one" with scenarios {
  (format, kept) = ("--format {each("report", "c")}", "24 300\n700 1\n5000 3\n")
  with_tool(() => {
    untrimmed = run_command(format, input: kept)
    expect run_command("{format} --trim 2", input: kept)
      == CommandResult { stdout: untrimmed.stdout, stderr: took_nothing(3, 5000) }
    expect run_command("{format} --trim 3", input: kept + "9000\n")
      == CommandResult { stdout: untrimmed.stdout, stderr: left_out_by("--trim", 1) }
  })
}

test "--trim has to be a whole number, and to leave a request" with scenarios {
  with_tool(() => {
    for count in ["1.5", "-1", "1K", "1e1", "5%", "x", "99999999999999999999"] {
      result = run_command("--trim {count}", input: "24 3\n100 2\n")
      expect result.exit_code == 2 and result.stdout == "" and result.stderr.contains("--trim")
      expect result.stderr.contains("--help")
    }

    none_left = refused("--trim would leave no requests")
    expect run_command("in --trim 200").exit_code == 0
    for count in [201, 202, Int.max_value()] {
      expect run_command("in --trim {count}") == none_left
    }

    expect run_command("--max-size 1K --trim 5", input: "24 3\n100 2\n5000 4\n")
      == after_saying(left_out_by("--max-size", 4), none_left)
    expect run_command("in --max-size 7 --trim 1") == refused("every request is above --max-size")
  })
}

test "the budget, --max-table and 2^60 go by the requests that --trim kept" with scenarios {
  (kept, strays) = ("24 10\n100 1\n", "{1 << 60} {1 << 50}\n")
  (options, message) = each(
    ("", ""),
    ("--max-step 100 -n 3", refused_for_budget(4).stderr),
    ("--max-table 7", refused_for_table("8 bytes").stderr),
  )

  with_tool(() => {
    expect run_command("--trim {1 << 50} {options}", input: kept + strays) == CommandResult {
      ..run_command(options, input: kept),
      stderr: left_out_by("--trim", 1 << 50) + message,
    }
  })
}

test "--trim says why it took nothing, by the requests that --max-size kept" with scenarios {
  (input, said) = ("24 300\n2000016 3\n", took_nothing(3, 2_000_016))
  too_large = refused_for_table("125002 bytes")
  with_tool(() => {
    expect run_command("--trim 2", input: input) == after_saying(said, too_large)
    expect run_command("--trim 2 --max-size 2M", input: input + "5000000 1\n")
      == after_saying(left_out_by("--max-size", 1) + said, too_large)
  })
}

// All that --max-size and --trim should write, given the header's limit.
fn said_of_left_out(drawn: DrawnRun, limit: Int) -> Text {
  left_out_by("--max-size", drawn.requests().size - drawn.within().size)
    + said_by_trim(drawn, limit)
}

fn said_by_trim(drawn: DrawnRun, limit: Int) -> Text {
  if (drawn.trim else 0) == 0 { return "" }

  (within, kept) = (drawn.within(), drawn.kept())
  if kept == within {
    largest = within.max() else panic("a run has requests")
    return took_nothing(within.count(size => size == largest), largest)
  }

  unserved = drawn.required_sizes().filter(size => size > limit)
  left_out_by("--trim", within.size - kept.size)
    + if unserved.max() is some(size) { lowered_limit(limit, size) } else { "" }
}

// The sizes are close together, so N often ends inside a size, and a class often holds a stray.
test "--trim agrees with a plain model, and every request is accounted for" (seed: u32)
    with scenarios {
  var rng = random.new(seed)
  lines = draw_lines(edit rng, lines: 15, sizes: 100, counts: 4)
  common = DrawnRun { lines, is_one_per_line: true, alignment: 1 << rng.below(6) }
  uncut = match rng.below(4) {
    0 => DrawnRun { ..common, budget: 1 }
    1 => DrawnRun { ..common, budget: 4 }
    2 => DrawnRun { ..common, budget: 3, required: [[128]] }
    else => DrawnRun { ..common, budget: 9, max_step: 100 }
  }

  var drawn = DrawnRun { ..uncut, max_size: lines[0].size + rng.below(150) }
  drawn.trim = rng.below(drawn.within().size)
  (requests, kept) = (drawn.requests(), drawn.kept())
  just_kept = DrawnRun { ..uncut, lines: kept.map(size => Bin { size, count: 1 }) }
  with_tool(() => {
    (printed, header) = (drawn.run(), drawn.run("--format c"))
    (limit, rows) = (limit_in(header.stdout), rows_in(printed.stdout))
    ending = if limit < largest_class_in(printed.stdout) { limit_line(limit) } else { "" }
    expect printed == CommandResult {
      stdout: just_kept.run().stdout + ending,
      stderr: said_of_left_out(drawn, limit),
    }

    expect left_out_in(printed.stderr) + rows.sum(row => row.requests) == requests.size

    expect header.stderr == printed.stderr
    expect requests.filter(size => size <= limit) == kept
    expect lost_in(header.stdout) == rows.sum(row => row.rounding)
    expect requested_in(header.stdout) == kept.sum()
  })
}

test "what --trim did is said in either format, and before any refusal" (seed: u32) with scenarios {
  drawn = draw_run(seed)
  with_tool(() => {
    header = drawn.run("--format c")
    said = said_of_left_out(drawn, limit_in(header.stdout))
    for result in [header, drawn.run()] { expect result.exit_code == 0 and result.stderr == said }

    for (options, reason) in [("--max-table 1", "the lookup table"), ("--region 1", "a slab")] {
      result = drawn.run(options)
      expect result.exit_code == 2 and result.stderr.starts_with("{said}sizeclass: {reason}")
    }
  })
}
