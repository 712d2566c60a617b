// The numbers in a report and in a header.
import random
import server/scenarios { CommandResult, run_command }
import ../main { with_tool }
import ../plain
import ./drawn { DrawnRun, draw_lines }
import ./expected { Header, index_formula }
import ./printed { Table, classes_in, largest_class_in, rows_in, table_in, totals_in }

test "a report, worked by hand" with scenarios {
  expected = """
    3 classes, aligned to 8, on pages of 256
    class  size  requests  rounding  pages/slab  blocks/slab  slabs
        0    32       190      2880           1            8     24
        1   104        10        40           1            2      5
        2  1000         1         0           4            1      1

    bytes             predicted  measured    share
    requested              5200      5200   61.55%
    lost to rounding       2920      2920   34.56%
    unused in slabs         328       328    3.88%
    all slabs              8448      8448  100.00%
    measured in a region of 8448 bytes, in 1 round

    lookup table of 126 bytes: class = table[(size + 7) >> 3]
      0*5 1*9 2*112

    """
  with_tool(() => {
    expect run_command("in -a 8 -n 3 --page 256 --max-pages 4")
      == CommandResult { stdout: expected }
  })
}

test "a C header, worked by hand" with scenarios {
  header = Header {
    lost: 32,
    requested: 208,
    limit: 48,
    page: 64,
    sizes: [16, 48],
    pages: [1, 3],
    table: [0, 0, 1, 1],
    shift: 4,
  }

  with_tool(() => {
    expect run_command("--format c --page 64", input: "16 3\n40 4\n")
      == CommandResult { stdout: header.text() }
  })
}

test "a table of many classes is printed whole, with its size in wide entries" with scenarios {
  input = List.filled_by(300, at => "{at + 1}\n").join("")
  with_tool(() => {
    printed = run_command("-a 1 -n 300 --no-test", input: input).stdout
    expect printed.contains("lookup table of 602 bytes: class = table[(size + 0) >> 0]\n")
    expect table_in(printed)
      == Table { bytes: 602, shift: 0, entries: List.filled_by(301, size => max(size - 1, 0)) }
  })
}

test "a slab goes above --max-pages only if one block needs more" with scenarios {
  header = Header {
    lost: 0,
    requested: 4536,
    limit: 1000,
    alignment: 8,
    page: 256,
    sizes: [96, 1000],
    pages: [3, 4],
    table: List.filled(13, 0) + List.filled(113, 1),
    shift: 3,
  }

  with_tool(() => {
    expect run_command("--page 256 --max-pages 3 -a 8 --format c", input: "96 16\n1000 3\n")
      == CommandResult { stdout: header.text() }
  })
}

fn expect_agreement(report: Str, model: plain.PlainDesign) {
  expect rows_in(report) == model.rows and totals_in(report) == model.totals
  expect table_in(report)
    == Table { bytes: model.table.size, shift: model.shift, entries: model.table }
  expect report.contains(" bytes: class = table[{index_formula(model.shift)}]\n")
}

// Several choices of classes can tie, so the model takes those from the report. classes.tests
// checks that they're the best.
test "every number that's printed agrees with a plain model" (seed: u32) with scenarios {
  var rng = random.new(seed)
  lines = draw_lines(edit rng, lines: 40, sizes: 400, counts: 20)
  (alignment, budget) = (1 << rng.below(6), 1 + rng.below(24))
  (page, max_pages) = (32 << rng.below(4), 1 + rng.below(20))
  drawn = DrawnRun { lines, alignment, budget, page, max_pages }
  with_tool(() => {
    printed = drawn.run().stdout
    sizes = classes_in(printed)
    model = plain.design(drawn.requests(), sizes, page, max_pages)
    expect_agreement(printed, model)
    expect sizes.all(size => size % alignment == 0)
    expect sizes.size
      == min(budget, Set.of(lines.map(line => max(line.size, 1).round_up(alignment))).size)

    header = Header {
      lost: model.totals.lost,
      requested: model.totals.requested,
      limit: largest_class_in(printed),
      alignment,
      page,
      sizes,
      pages: model.rows.map(row => row.pages),
      table: model.table,
      shift: model.shift,
    }

    expect drawn.run("--format c").stdout == header.text()
  })
}

// classes.tests checks that the classes are the best.
test "with --require and --max-step, the numbers agree with a plain model, and no size loses too much" (
  seed: u32,
) with scenarios {
  var rng = random.new(seed)
  lines = draw_lines(edit rng, lines: 20, sizes: 400, counts: 20)
  (alignment, percent, max_pages) = (4 << rng.below(4), 25 + rng.below(76), 1 + rng.below(8))
  required = List.filled_by(3, _ => alignment * (1 + rng.below(500 / alignment)))
  without = DrawnRun { lines, alignment, budget: 28 + rng.below(4), page: 32, max_pages }
  drawn = DrawnRun { ..without, required: [required[..2], required[2..]], max_step: percent }
  with_tool(() => {
    printed = drawn.run().stdout
    sizes = classes_in(printed)
    model = plain.design(drawn.requests(), sizes, drawn.page, max_pages)
    expect_agreement(printed, model)
    expect required.all(size => sizes.has(size))

    for size in 0..=largest_class_in(printed) {
      lost = sizes[model.table[size.ceil_div(alignment)]] - size
      expect 0 <= lost <= max(alignment, size * percent / 100)
    }

    baseline = totals_in(without.run().stdout).lost
    expect printed.contains("rounding would lose {baseline} bytes\n\nlookup")
  })
}
