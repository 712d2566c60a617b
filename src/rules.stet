// What the classes have to be like, whatever the budget is and however many requests each serves.
part proofs/rules

import ./percent { Percent }
import ./rounding { smallest_fit }

pub data Rules {
  alignment: Int,
  required: List<Int> = [],  // Sizes that must be classes.
  // How far above the one before a class may be, if that's more than the alignment.
  max_step: Percent? = none,
}
  where alignment >= 1
    and rounding.is_ascending(required)
    and required.all(size => size > 0 and size % alignment == 0)

// Whether the classes, in any order, meet the rules.
pub spec fn Rules.are_met_by(self, classes: [Int]) -> Bool {
  (every class in classes { class > 0 and class % @alignment == 0 })
    and (every size in @required { classes.has(size) })
    and every class in classes {
      @is_small_step(0, class)
        or any lower in classes { lower < class and @is_small_step(lower, class) }
    }
}

// The first class steps up from 0, so with a bound it has to be the alignment.
pub spec fn Rules.is_small_step(self, previous: Int, class: Int) -> Bool {
  bound = @max_step else return true
  class - previous <= @alignment or (class - previous) * 10_000 <= previous * bound.hundredths
}

// Whether a request for `largest` bytes has a class among these, and they meet the rules.
pub spec fn Rules.allow(self, classes: [Int], largest: Int) -> Bool {
  @are_met_by(classes) and any class in classes { class >= largest }
}

// Whether the rules ask for more than aligned classes.
pub fn Rules.go_beyond_alignment(self) -> Bool { not @required.is_empty() or @max_step is not none }

// The smallest class that could hold `size`. Even an empty request needs an address of its own.
pub fn Rules.need(self, size: Int) -> Int { max(size, 1).round_up(@alignment) }

// The least that the last class can be. A larger one would only lose more.
pub fn Rules.last_class(self, largest: Int) -> Int {
  claim @is_last_class(result, largest)

  max(@need(largest), @required.last() else 0)
}

// The largest class, up to `last`, that may come straight after `previous`.
pub fn Rules.reach(self, previous: Int, last: Int) -> Int {
  require 0 <= previous <= last
  claim previous <= result <= last and @may_follow(previous, result)
  claim if previous % @alignment == 0 { @bounds_next(previous, last, result) }
  claim if previous % @alignment == 0 and last % @alignment == 0 { result % @alignment == 0 }

  next_required = @required.get(@required.partition_point(size => size <= previous))
  farthest = min(next_required else last, last)
  bound = @max_step else return farthest
  step = max(bound.of(previous) / @alignment, 1) * @alignment
  previous + min(step, farthest - previous)
}

// Whether no choice that the rules allow has fewer than `count` classes.
pub spec fn Rules.take_at_least(self, count: Int, largest: Int) -> Bool {
  every classes: List<Int> {
    if @allow(classes, largest) { classes.size >= count }
  }
}

// The smallest budget that would do. It's met by making every class as large as it may be.
pub fn Rules.fewest_classes(self, largest: Int) -> Int {
  claim @take_at_least(result, largest)

  last = @last_class(largest)

  // Any other bound lets the steps grow, so the loop takes at most a few hundred thousand.
  if @max_step is some(bound) and bound.hundredths == 0 {
    proof every_size_is_taken(self, largest, last, last / @alignment)
    return last / @alignment
  }

  var class = 0, count = 0
  while class < last {
    // No allowed choice gets this far with fewer classes. Keep this if you prune.
    invariant @take_by(count, largest, class, last)

    next = @reach(class, last)
    proof one_more_is_taken(self, largest, last, class, next, count)
    class = next
    count += 1
  }

  count
}

// The sizes that are worth trying, in ascending order, given those that the requests need. Any
// other class could be lowered without breaking a rule or losing a byte.
pub fn Rules.candidates(self, take needs: List<Int>) -> List<Int> {
  var sizes = needs
  sizes.extend(@required)
  sizes.sort()
  sizes.dedup()
  if @max_step is some(bound) { with_steps_below(sizes, bound, @alignment) } else { sizes }
}

// Adds the lowest class that can step up to each size, and the lowest that can step up to that, and
// so on. It merges from the top down, in which order the added sizes come too.
fn with_steps_below(sizes: [Int], bound: Percent, alignment: Int) -> List<Int> {
  var merged = List<Int>(), left = sizes.size, stepped = 0
  loop {
    given = if left > 0 { sizes[left - 1] } else { 0 }
    below = if merged.get(stepped) is some(size) {
      min(size - alignment, bound.base_for(size).round_up(alignment))
    } else {
      0
    }

    next = max(given, below)
    if next == 0 { break }

    if next == given { left -= 1 }
    if next == below { stepped += 1 }
    if merged.last() != next { merged.push(next) }
  }

  merged.reverse()
  merged
}

// Whether the classes ascend, meet the rules and hold a request for `largest` bytes.
pub fn Rules.accept(self, classes: [Int], largest: Int) -> Bool {
  claim if result { rounding.ascends(classes) and @allow(classes, largest) }

  last = classes.last() else return false
  if last != @last_class(largest) { return false }

  var previous = 0
  for at, class in classes {
    invariant 0 <= previous <= last and previous == if at == 0 { 0 } else { classes[at - 1] }
    invariant every earlier in 0..at { @follows_on(classes, earlier) }
    invariant every size in @required { size > previous or classes.has(size) }

    if not (previous < class <= @reach(previous, last) and class % @alignment == 0) { return false }

    previous = class
  }

  true
}
