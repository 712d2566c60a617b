// Reading the histogram.
import random
import server/scenarios { CommandResult, run_command, write_file }
import ../main { sample, with_tool }
import ./expected { refused, refused_for_line, refused_for_sums }
import ./printed { rows_in }

test "a histogram comes from a file or from standard input" with scenarios {
  with_tool(() => {
    from_file = run_command("in")
    expect from_file.stdout.starts_with("4 classes, aligned to 16, on pages of 4096\n")
    expect run_command("", input: sample) == from_file
    expect run_command("-", input: sample.replace("\n", "\r\n")) == from_file
  })
}

test "a file may have comments, blank lines, repeated sizes and no last line ending"
    with scenarios {
  text = "# size count\r\n100\t10  # nodes\r\n\r\n024 50\r\n5000 0\r\n  24 25\r\n100"
  expected = """
    2 classes, aligned to 16, on pages of 4096
    class  size  requests  rounding  pages/slab  blocks/slab  slabs
        0    32        75       600           1          128      1
        1   112        11       132           1           36      1

    bytes             predicted  measured    share
    requested              2900      2900   35.40%
    lost to rounding        732       732    8.94%
    unused in slabs        4560      4560   55.66%
    all slabs              8192      8192  100.00%
    measured in a region of 8192 bytes, in 1 round

    lookup table of 8 bytes: class = table[(size + 15) >> 4]
      0*3 1*5

    """
  with_tool(() => {
    write_file("heaps/live.txt", text)
    expect run_command("heaps/live.txt") == CommandResult { stdout: expected }
  })
}

test "a line that's longer than one read is still one line" with scenarios {
  with_tool(() => {
    long = "8{" ".repeat(70_000)}100 #{" 7".repeat(40_000)}\n24 50"
    expect run_command("", input: long) == run_command("", input: "8 100\n24 50\n")
  })
}

test "input that can't be used is refused" with scenarios {
  with_tool(() => {
    expect run_command("x") == refused("\"x\": no such file or folder")
    expect run_command("", input: "8 1\n\n8 x\n") == refused_for_line(3)
    expect run_command("-", input: "# sizes\n24 10\n\n40 1 1\n") == refused_for_line(4)
    expect run_command("", input: "8 100 # a\r24 50\r4000 1\r")
      == refused("line 1: a carriage return is inside it: end lines with LF or CR LF")
    expect run_command("", input: "# nothing\n8 0\n")
      == refused("there are no requests to design for")
  })
}

test "numbers and sums above 2^60 are refused" with scenarios {
  with_tool(() => {
    most = 1 << 60
    expect run_command("--no-test -a 1", input: "1 {most}").exit_code == 0
    expect run_command("--no-test", input: "{most + 1}")
      == refused("line 1: a number is above 2^60")
    expect run_command("--no-test", input: "1 {most}\n1")
      == refused("line 2: the counts add up to more than 2^60")
    expect run_command("--no-test -a 2", input: "1 {most}") == refused_for_sums()
  })
}

// Returns one line, in any of the ways that it may be written, and adds what it asks for to
// `counts`.
fn random_line(edit rng: random.Rng, edit counts: List<Int>) -> Text {
  gap = ["", " ", "\t", " \t  "][rng.below(4)]
  comment = ["", "", "#", "# 7 7", "#é # 9"][rng.below(5)]
  (size, count) = (1 + rng.below(counts.size - 1), rng.below(3) * rng.below(1 << 30))
  (words, asked) = match rng.below(4) {
    0 => ("", 0)
    1 => ("{size}", 1)
    2 => ("{size} {gap}{count}", count)
    else => ("00{size}\t0{count}", count)
  }

  counts[size] += asked
  "{gap}{words}{gap}{comment}{if rng.below(2) == 0 { "" } else { "\r" }}"
}

// The longer files take several reads. With a class for each size, the report lists the histogram.
test "every line of a file is counted once, or is refused by its number" (seed: u32)
    with scenarios {
  var rng = random.new(seed), counts = List.filled(30, 0), lines: List<Text> = ["1"]
  counts[1] = 1
  for _ in 0..rng.below([4, 40, 1500][seed % 3]) { lines.push(random_line(edit rng, edit counts)) }

  (start, end) = (["", "\u{feff}"][rng.below(2)], ["", "\n"][rng.below(2)])
  good = start + lines.join("\n") + end
  bad_at = rng.below(lines.size + 1)
  lines.insert(bad_at, ["8 1 1", "8x", "-8", "8 1e3", "0x10", "8,1", "8\u{a0}1"][rng.below(7)])
  bad = start + lines.join("\n") + end
  expected =
    List.filled_by(counts.size, size => (size, counts[size])).filter(((_, count)) => count > 0)
  with_tool(() => {
    write_file("good", good)
    result = run_command("good -a 1 --no-test")
    expect rows_in(result.stdout).map(row => (row.size, row.requests)) == expected
    expect run_command("-a 1 --no-test", input: good) == result
    expect run_command("--no-test", input: bad) == refused_for_line(bad_at + 1)
  })
}
