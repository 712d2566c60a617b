part of design

// The rules speak of classes in any order. In ascending order, they bound each step.
proof fn steps_are_bounded(rules: Rules, sizes: [Int]) {
  require sizes.size > 0, rounding.ascends(sizes), rules.are_met_by(sizes)
  claim if rules.max_step is some(bound) {
    steps_are_within(sizes, rules.alignment, bound.hundredths)
      and no_size_loses_more(sizes, rules.alignment, bound.hundredths)
  }

  if rules.max_step is some(bound) {
    prove every at in 1..sizes.size { rules.is_small_step(sizes[at - 1], sizes[at]) } by {
      step_from_nearer(rules, sizes, sizes[at - 1], sizes[at])
    }

    prove every size: Int {
      size < 0 or rules.is_small_step(size, rounding.smallest_fit(sizes, size))
    } by {
      class = rounding.smallest_fit(sizes, size)
      if 0 <= size < class { step_from_nearer(rules, sizes, size, class) }
    }
  }
}

proof fn step_from_nearer(rules: Rules, sizes: [Int], size: Int, class: Int) {
  require rules.are_met_by(sizes), sizes.has(class), size >= 0
  require every lower in sizes { lower >= class or lower <= size }
  claim rules.is_small_step(size, class)

  prove every lower in 0..=size {
    if rules.is_small_step(lower, class) { rules.is_small_step(size, class) }
  }
}

proof fn one_class_will_do(rules: Rules, largest: Int) {
  require rules.required.size == 0, rules.max_step is none, 0 <= largest <= histogram.max_amount
  claim every count: Int {
    if rules.take_at_least(count, largest) { count <= 1 }
  }

  only: List<Int> = [rules.need(largest)]
  prove rules.allow(only, largest)
}
