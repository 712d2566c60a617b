test "each request is charged to the smallest class that holds it" {
  bins = [(0, 1), (16, 10), (17, 100), (40, 1000)].map(((size, count)) => Bin { size, count })
  expect predict(bins, [16, 32, 36, 48]) == [
    Usage { requests: 11, waste: 16 },
    Usage { requests: 100, waste: 1500 },
    Usage { requests: 0, waste: 0 },
    Usage { requests: 1000, waste: 8000 },
  ]
}

test "classes ascend only if none is repeated" {
  expect is_ascending([]) and is_ascending([8, 16, 24])
  expect not is_ascending([8, 8]) and not is_ascending([8, 24, 16])
}
