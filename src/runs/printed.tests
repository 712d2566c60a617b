// Reads the numbers back out of what the command printed.
import ../plain { Row, Totals }

pub fn rows_in(report: Str) -> List<Row> {
  numbers_in(part_of(report, "slabs\n", "\n\n")).map(numbers => {
    [class, size, requests, rounding, pages, blocks, slabs] = numbers else panic("a bad row")
    Row { class, size, requests, rounding, pages, blocks, slabs }
  })
}

pub fn classes_in(report: Str) -> List<Int> { rows_in(report).map(row => row.size) }

pub fn largest_class_in(report: Str) -> Int {
  classes_in(report).last() else panic("a report has a class")
}

// The predicted column, which has to be the same as the measured one.
pub fn totals_in(report: Str) -> Totals {
  amounts = numbers_in(part_of(report, "share\n", "measured")).map(numbers => {
    [predicted, measured] = numbers else panic("a bad total")
    expect predicted == measured
    predicted
  })

  [requested, lost, unused, all] = amounts else panic("a report has four totals")
  Totals { requested, lost, unused, all }
}

// The report's table, the shift that an allocator would index it by, and any limit that follows it.
pub data Table { bytes: Int, shift: Int, entries: List<Int>, limit: Int? = none }

pub fn table_in(report: Str) -> Table {
  // This expands `3*2 4` to 3, 3, 4.
  var entries = List<Int>()
  for run in part_of(report, "]\n", "the classes serve").words() {
    (entry, times) = run.cut('*')
    entries.grow_by(number_of(times else "1"), number_of(entry))
  }

  Table {
    bytes: number_after(report, "lookup table of "),
    shift: number_after(report, ">> "),
    entries,
    limit: if report.contains("the classes serve") {
      number_after(report, "at most ")
    } else {
      none
    },
  }
}

pub fn limit_in(header: Str) -> Int { number_after(header, "#define SIZE_CLASS_MAX ") }

pub fn lost_in(header: Str) -> Int { number_after(header, "Rounding loses ") }

pub fn requested_in(header: Str) -> Int { number_after(header, "on top of ") }

pub fn class_bytes_in(header: Str) -> List<Int> {
  numbers_in(part_of(header, "size_class_bytes", "};")).join([])
}

// All the requests that standard error says were left out.
pub fn left_out_in(stderr: Str) -> Int {
  numbers_in(stderr.lines().filter(line => line.contains("left out")).join("\n")).join([]).sum()
}

fn number_after(text: Str, label: Str) -> Int {
  rest = part_of(text, label, "\n")
  number_of(rest[..rest.skip(0, digits)])
}

const digits = ascii_set("0123456789")

fn number_of(word: Str) -> Int { word.to_int() else panic("{word} isn't a number") }

// The whole numbers on each line of the text that has any.
fn numbers_in(text: Str) -> List<List<Int>> {
  text.lines()
    .map(line => line.replace(",", "").words().filter_map(word => word.to_int()))
    .filter(numbers => not numbers.is_empty())
}

fn part_of(text: Str, after: Str, before: Str) -> Text {
  (text.cut_text(after).1 else panic("there's no {after}")).cut_text(before).0
}
