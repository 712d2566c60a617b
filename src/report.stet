// The design, as text for a person to read.
import unicode { Align }
import ./design { Design, Totals }
import ./lookup { Lookup }
import ./trial { Trial }

pub fn of(plan: Design, tested: Trial?) -> Text {
  summary = totals(plan.predicted(), tested) + baseline(plan)
  [classes(plan), summary, lookup_table(plan.lookup) + limit_line(plan)].join("\n")
}

fn classes(plan: Design) -> Text {
  heading: List<Text> = [
    "class", "size", "requests", "rounding", "pages/slab", "blocks/slab", "slabs",
  ]
  var rows: List<List<Text>> = [heading]
  for index, class in plan.classes {
    slabs = class.slabs
    numbers = [
      index,
      class.size,
      class.usage.requests,
      class.usage.waste,
      slabs.pages,
      slabs.blocks,
      slabs.count,
    ]
    rows.push(numbers.map(number => "{number}"))
  }

  constraints = plan.constraints
  "{counted(plan.classes.size, "class", "classes")}, aligned to {constraints.rules.alignment}, on pages of {constraints.page_size}\n"
    + unicode.format_table(rows, [Align.right; 7])
}

fn totals(predicted: Totals, tested: Trial?) -> Text {
  row_names = ["requested", "lost to rounding", "unused in slabs", "all slabs"]
  var rows: List<List<Text>> = [["bytes", "predicted", "measured", "share"]]
  for at, bytes in amounts(predicted) {
    measured = if tested is some(done) { "{amounts(done.measured)[at]}" } else { "-" }
    share = 100.0 * F64(bytes) / F64(predicted.all())
    rows.push([row_names[at], "{bytes}", measured, "{share.to_fixed(2)}%"])
  }

  unicode.format_table(rows, [Align.left, :right, :right, :right]) + "{verdict(tested)}\n"
}

fn verdict(tested: Trial?) -> Text {
  done = tested else return "not tested"
  "measured in a region of {done.region_bytes} bytes, in {counted(done.rounds, "round", "rounds")}"
}

fn baseline(plan: Design) -> Text {
  waste = plan.baseline_waste else return ""
  "without --require and --max-step, rounding would lose {waste} bytes\n"
}

fn amounts(bytes: Totals) -> [Int; 4] {
  [bytes.requested, bytes.rounding, bytes.unused, bytes.all()]
}

// Lists the entries, with `3*5` for five entries in a row that are all 3.
fn lookup_table(table: Lookup) -> Text {
  var text = "lookup table of {table.bytes()} bytes: class = table[{table.index_formula()}]\n"
  var runs = List<Text>()
  for run in table.entries.chunks_by(entry => entry) {
    runs.push(if run.size == 1 { "{run[0]}" } else { "{run[0]}*{run.size}" })
  }

  for line in runs.chunks(12) { text.add("  {line.join(" ")}\n") }

  text
}

// The table reaches the largest class, which may hold requests that the design left out.
fn limit_line(plan: Design) -> Text {
  if plan.limit() == plan.largest_class() { return "" }

  "the classes serve only requests of at most {plan.limit()} bytes\n"
}

// The report's numbers have no commas, so that a script can read them.
fn counted(count: Int, one: Str, many: Str) -> Text {
  "{count} {if count == 1 { one } else { many }}"
}
