part of rules

// Whether `class` may come straight after `previous`, which is 0 for the first class.
pub spec fn Rules.may_follow(self, previous: Int, class: Int) -> Bool {
  @is_small_step(previous, class) and every size in @required { size <= previous or size >= class }
}

// Whether no aligned class that may follow `previous`, up to `last`, is above `reach`.
pub spec fn Rules.bounds_next(self, previous: Int, last: Int, reach: Int) -> Bool {
  every class: Int {
    if class % @alignment == 0 and class <= last and @may_follow(previous, class) { class <= reach }
  }
}

pub spec fn Rules.is_last_class(self, last: Int, largest: Int) -> Bool {
  last % @alignment == 0
    and last >= max(largest, 1)
    and (every size in @required { size <= last })
    and (@required.has(last) or last < max(largest, 1) + @alignment)
}

spec fn Rules.follows_on(self, classes: [Int], at: Int) -> Bool {
  if not (0 <= at < classes.size) { return false }

  previous = if at == 0 { 0 } else { classes[at - 1] }
  0 <= previous < classes[at]
    and classes[at] % @alignment == 0
    and @is_small_step(previous, classes[at])
}

// Whatever the classes are, the first that's above `size` could also follow `size` itself.
pub proof fn next_class_follows(rules: Rules, classes: [Int], largest: Int, last: Int, size: Int) {
  require rules.allow(classes, largest), rules.is_last_class(last, largest), 0 <= size < last

  spec next = smallest_fit(classes, size + 1)
  claim classes.has(next) and next % rules.alignment == 0 and rules.may_follow(size, next)

  prove any class in classes { class >= last }
}

// Whether every allowed choice has `count` classes up to `size`, or in all once that's `last`.
spec fn Rules.take_by(self, count: Int, largest: Int, size: Int, last: Int) -> Bool {
  every classes: List<Int> {
    if @allow(classes, largest) {
      classes.count(class => class <= size or size == last) >= count
    }
  }
}

proof fn one_more_is_taken(
  rules: Rules,
  largest: Int,
  last: Int,
  size: Int,
  reach: Int,
  count: Int,
) {
  require rules.is_last_class(last, largest), 0 <= size < last, size <= reach <= last
  require rules.bounds_next(size, last, reach), rules.take_by(count, largest, size, last)
  claim rules.take_by(count + 1, largest, reach, last)

  prove every classes: List<Int> {
    if rules.allow(classes, largest) {
      classes.count(class => class <= reach or reach == last) >= count + 1
    }
  } by {
    next_class_follows(rules, classes, largest, last, size)
    next = smallest_fit(classes, size + 1)
    prove rules.may_follow(size, min(next, last))
    prove min(next, last) <= reach
  }
}

proof fn every_size_is_taken(rules: Rules, largest: Int, last: Int, count: Int) {
  require rules.max_step is some(bound) and bound.hundredths == 0
  require rules.is_last_class(last, largest), 0 <= count, count * rules.alignment <= last
  claim rules.take_by(count, largest, count * rules.alignment, last)
  decreases count

  if count > 0 {
    every_size_is_taken(rules, largest, last, count - 1)
    size = (count - 1) * rules.alignment
    one_more_is_taken(rules, largest, last, size, size + rules.alignment, count - 1)
  }
}
