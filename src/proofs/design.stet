part of design

// The rules speak of classes in any order. In ascending order, they bound each step.
proof fn steps_are_bounded(rules: Rules, sizes: [Int]) {
  require sizes.size > 0, rounding.ascends(sizes), rules.are_met_by(sizes)
  claim if rules.max_step is some(bound) {
    steps_are_within(sizes, rules.alignment, bound.hundredths)
      and no_size_loses_more(sizes, rules.alignment, bound.hundredths)
  }
}

proof fn one_class_will_do(rules: Rules, largest: Int) {
  require rules.required.size == 0, rules.max_step is none, 0 <= largest <= histogram.max_amount
  claim every count: Int {
    if rules.take_at_least(count, largest) { count <= 1 }
  }

  only: List<Int> = [rules.need(largest)]
  prove rules.allow(only, largest)
}
