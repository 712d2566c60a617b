// What the classes have to be like, whatever the budget is and however many requests each serves.
import ./rounding

pub data Rules {
  alignment: Int,
  required: List<Int> = [],  // Sizes that must be classes.
}
  where alignment >= 1
    and rounding.is_ascending(required)
    and required.all(size => size > 0 and size % alignment == 0)

// Whether the classes, in any order, meet the rules.
pub spec fn Rules.are_met_by(self, classes: [Int]) -> Bool {
  (every class in classes { class > 0 and class % @alignment == 0 })
    and every size in @required { classes.has(size) }
}

// Whether `class` may come straight after `previous`, which is 0 for the first class.
pub spec fn Rules.may_follow(self, previous: Int, class: Int) -> Bool {
  every size in @required { size <= previous or size >= class }
}

// Whether the rules ask for more than aligned classes.
pub fn Rules.go_beyond_alignment(self) -> Bool { not @required.is_empty() }

// The smallest class that could hold `size`. Even an empty request needs an address of its own.
pub fn Rules.need(self, size: Int) -> Int { max(size, 1).round_up(@alignment) }

// The least that the last class can be. A larger one would only lose more.
pub fn Rules.last_class(self, largest: Int) -> Int { max(@need(largest), @required.last() else 0) }

// The largest class, up to `last`, that may come straight after `previous`.
pub fn Rules.reach(self, previous: Int, last: Int) -> Int {
  next_required = @required.get(@required.partition_point(size => size <= previous))
  min(next_required else last, last)
}

// The smallest budget that would do. It's met by making every class as large as it may be.
pub fn Rules.fewest_classes(self, largest: Int) -> Int {
  last = @last_class(largest)
  var class = 0, count = 0
  while class < last {
    class = @reach(class, last)
    count += 1
  }

  count
}

// The sizes that are worth trying, in ascending order, given those that the requests need. Any
// other class could be lowered without breaking a rule or losing a byte.
pub fn Rules.candidates(self, take needs: List<Int>) -> List<Int> {
  var sizes = needs
  sizes.extend(@required)
  sizes.sort()
  sizes.dedup()
  sizes
}

// Whether the classes ascend, meet the rules and hold a request for `largest` bytes.
pub fn Rules.accept(self, classes: [Int], largest: Int) -> Bool {
  claim if result {
    rounding.ascends(classes) and @are_met_by(classes) and any class in classes { class >= largest }
  }

  last = classes.last() else return false
  if last != @last_class(largest) { return false }

  var previous = 0
  for class in classes {
    if not (previous < class <= @reach(previous, last) and class % @alignment == 0) { return false }

    previous = class
  }

  true
}
