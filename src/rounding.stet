// What a choice of classes loses to rounding.
import ./histogram { Bin }

// The smallest of the classes that holds `size`. The classes may be in any order.
pub spec fn smallest_fit(classes: [Int], size: Int) -> Int {
  claim result >= size
  claim every class in classes {
    if class >= size { result <= class and classes.has(result) }
  }

  classes.filter(class => class >= size).min() else size
}

pub spec fn bytes_lost(bins: [Bin], classes: [Int]) -> Int {
  bins.sum(bin => bin.count * (smallest_fit(classes, bin.size) - bin.size))
}

pub fn is_ascending(classes: [Int]) -> Bool {
  claim result == ascends(classes)

  every i in 1..classes.size { classes[i - 1] < classes[i] }
}

pub spec fn ascends(classes: [Int]) -> Bool {
  every j in 0..classes.size {
    every i in 0..j { classes[i] < classes[j] }
  }
}

// The requests that one class serves, and the bytes that they lose to rounding.
pub data Usage { requests: Int = 0, waste: Int = 0 }

// How many of the bin's requests go to `class`: all of them if it's their smallest fit, or else
// none.
pub spec fn served(bin: Bin, class: Int, classes: [Int]) -> Int {
  if smallest_fit(classes, bin.size) == class { bin.count } else { 0 }
}

// Whether `usage` counts just the requests that go to `class`, and just what they lose.
pub spec fn is_usage_of(usage: Usage, class: Int, bins: [Bin], classes: [Int]) -> Bool {
  usage.requests == bins.sum(bin => served(bin, class, classes))
    and usage.waste == bins.sum(bin => served(bin, class, classes) * (class - bin.size))
}

// Returns the usage of each class. Some class has to hold each request.
pub fn predict(bins: [Bin], classes: [Int]) -> List<Usage> {
  require is_ascending(classes)
  claim result.size == classes.size
  claim result.sum(usage => usage.waste) == bytes_lost(bins, classes)
  claim result.sum(usage => usage.requests) == bins.sum(bin => bin.count)
  claim every index, usage in result { is_usage_of(usage, classes[index], bins, classes) }

  var usages = List.filled(classes.size, Usage {})
  for at, bin in bins {
    // The rows so far account for the bins so far, in all and one by one.
    invariant usages.sum(usage => usage.waste) == bytes_lost(bins[..at], classes)
    invariant every index, usage in usages {
      is_usage_of(usage, classes[index], bins[..at], classes)
    }

    index = classes.partition_point(class => class < bin.size)
    usages[index].requests += bin.count
    usages[index].waste += bin.count * (classes[index] - bin.size)
    prove smallest_fit(classes, bin.size) == classes[index]
  }

  usages
}
