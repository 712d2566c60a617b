import ./samples { histogram_of }

test "each class gets its own requests, its own rounding and the best slabs that are allowed" {
  requests = histogram_of([(1000, 30), (1032, 9), (2990, 10), (3000, 5)])
  constraints = Constraints {
    rules: Rules { alignment: 8 },
    budget: 2,
    page_size: 4096,
    max_pages: 16,
    max_table_bytes: 376,
    cutoff: none,
  }

  plan = Design.new(requests, constraints)
  expect plan.classes.map(class => (class.size, class.usage, class.slabs)) == [
    (1032, Usage { requests: 39, waste: 960 }, Slabs { pages: 10, blocks: 39, count: 1 }),
    (3000, Usage { requests: 15, waste: 100 }, Slabs { pages: 11, blocks: 15, count: 1 }),
  ]

  expect plan.predicted() == Totals { requested: 84_188, rounding: 1060, unused: 768 }
}
