import ./samples { histogram_of }

test "a line has a size, and may have a count and a comment" {
  expect parse_line("24 100") == Bin { size: 24, count: 100 }
  expect parse_line("\t 24\t100  # strings") == Bin { size: 24, count: 100 }
  expect parse_line("0") == Bin { size: 0, count: 1 }
  expect parse_line("1152921504606846976 0") == Bin { size: 1 << 60, count: 0 }
  expect parse_line(each("", "  ", "# 24 100")) is none
}

test "anything else is refused" {
  expect parse_line(each("x", "-8 1", "8 -1", "+8", "8 1.5", "8,1", "8 1 1")) fails :malformed
  expect parse_line(each("1152921504606846977", "8 99999999999999999999")) fails :too_large
}

test "lines that end with CR alone aren't taken for one line" {
  expect parse_line(each("8\r16\r", "8 100 # a\r24 50", "# sizes\r8 100")) fails :stray_return
  expect parse_line(each("8 100\r", "\r8 100", "8 100 # a\r\r")) == Bin { size: 8, count: 100 }
}

test "the counts can't overflow" {
  var builder = Builder.new()
  builder.add(Bin { size: 1, count: max_amount })
  expect builder.add(Bin { size: 2, count: 1 }) fails :too_many_requests
}

type Few = Int where 0 <= it <= 5

test "each size that's requested gets one bin, in order" (lines: List<(Few, Few)>) {
  var builder = Builder.new(), counts = [0; 6]
  for (size, count) in lines {
    builder.add(Bin { size, count })
    counts[size] += count
  }

  expected =
    List.filled_by(6, size => Bin { size, count: counts[size] }).filter(bin => bin.count > 0)
  if builder.finish() is some(histogram) {
    expect histogram.bins == expected and histogram.requests == counts.sum()
  } else {
    expect expected.is_empty()
  }
}

test "trimming stops at the first size that can't be spared whole" {
  requests = histogram_of([(0, 2), (24, 1), (100, 3), (5000, 1)])
  expect List.filled_by(7, spare => requests.largest_after_trim(spare))
    == [5000, 100, 100, 100, 24, 0, 0]
}

test "trimming takes no longer for large counts" {
  requests = histogram_of([(8, 1), (max_amount, max_amount - 1)])
  expect requests.largest_after_trim(max_amount - 2) == max_amount
  expect requests.largest_after_trim(max_amount - 1) == 8
}
