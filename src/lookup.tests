test "worked by hand" {
  table = Lookup.new([16, 32, 80], 100)
  expect table.shift == 4 and table.entries == [0, 0, 1, 2, 2, 2]
  expect [0, 16, 17, 32, 33, 80].map(size => table.class_of(size)) == [0, 0, 1, 1, 2, 2]
}

test "every size finds the smallest class that holds it" (steps: List<u8>, is_coarse: Bool) {
  scale = if is_coarse { 8 } else { 1 }
  classes = Set.of(steps.map(step => (Int(step) + 1) * scale) + [5 * scale]).keys().sorted()
  table = Lookup.new(classes, 257)
  for size in 0..=classes[classes.size - 1] {
    expect table.class_of(size) == classes.find_where(class => class >= size)
  }
}

test "large classes that are far apart have a small table" {
  table = Lookup.new([1 << 58, 1 << 60], 5)
  expect table.entries == [0, 0, 1, 1, 1] and table.class_of(1 << 60) == 1
}

test "a table that isn't small is refused before it's built" {
  expect Lookup.new([16, 32, 80], 5) fails TableTooLarge {
    bytes: 6,
    largest_class: 80,
    may_be_more: false,
  }

  expect Lookup.new([1, 1 << 60], 1 << 16) fails TableTooLarge { .. }
}

test "an entry is just wide enough for the last class's number" {
  for (count, width) in [(256, 1), (257, 2), (65_536, 2), (65_537, 4)] {
    expect entry_bytes(count) == width
  }

  table = Lookup.new(List.filled_by(257, i => i + 1), 516)
  expect table.bytes() == 516 and table.class_of(257) == 256
}
