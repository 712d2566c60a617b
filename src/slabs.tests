import ./plain

test choose {
  64, 1000, 4096, 16     => Slabs { pages: 1, blocks: 64, count: 16 }
  3072, 1000, 4096, 16   => Slabs { pages: 3, blocks: 4, count: 250 }
  3072, 1000, 4096, 2    => Slabs { pages: 1, blocks: 1, count: 1000 }
  3072, 1, 4096, 1 << 60 => Slabs { pages: 1, blocks: 1, count: 1 }
  100_000, 3, 4096, 16   => Slabs { pages: 25, blocks: 1, count: 3 }
}

expect choose(1 << 60, 1, 4096, 1 << 60) == Slabs { pages: 1 << 48, blocks: 1, count: 1 }

test "it agrees with laying the blocks out one by one" {
  for class in 1..=40 {
    for requests in [1, 2, 7, 30] {
      slabs = choose(class, requests, 8, 6)
      expect (slabs.total_pages(), slabs.pages) == plain.best_slabs(class, requests, 8, 6)
    }
  }
}

test "a huge heap gets its slabs at once, however many pages they may have" {
  expect choose(1000, 10_000_000_000, 4096, 1_000_000_000_000)
    == Slabs { pages: 125, blocks: 512, count: 19_531_250 }
  expect choose(24, 1_000_000_000_000, 4096, 1_000_000_000_000)
    == Slabs { pages: 3, blocks: 512, count: 1_953_125_000 }
}

test choose_empty {
  896, 4096, 3    => Slabs { pages: 1, blocks: 4, count: 0 }  // Just an eighth.
  1376, 4096, 3   => Slabs { pages: 3, blocks: 8, count: 0 }
  2064, 4096, 3   => Slabs { pages: 3, blocks: 5, count: 0 }  // None is full enough.
  6160, 4096, 3   => Slabs { pages: 2, blocks: 1, count: 0 }
  3072, 4096, 2   => Slabs { pages: 1, blocks: 1, count: 0 }  // Both leave a quarter.
  32_768, 4096, 3 => Slabs { pages: 8, blocks: 1, count: 0 }
}

test "a class with no requests gets the slab that a plain model gives it" {
  for class in 1..=150 {
    for max_pages in 1..=12 {
      expect choose_empty(class, 16, max_pages).pages == plain.empty_slab(class, 16, max_pages)
    }
  }
}

test "a huge class with no requests gets its slab at once" {
  expect choose_empty((1 << 59) + 16, 4096, 1 << 60).pages == (1 << 47) + 1
}
