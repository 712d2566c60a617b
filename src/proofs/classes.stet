part of classes

// How many requests a class would hold if it were the only one. A class of 0 holds none.
spec fn held_by(bins: [Bin], class: Int) -> Int {
  bins.sum(bin => if max(bin.size, 1) <= class { bin.count } else { 0 })
}

proof fn holds_just_the_first(bins: [Bin], class: Int, count: Int) {
  require histogram.sizes_ascend(bins), 0 <= count <= bins.size
  require count == 0 or max(bins[count - 1].size, 1) <= class
  require count == bins.size or max(bins[count].size, 1) > class
  claim held_by(bins, class) == bins[..count].sum(bin => bin.count)
}

spec fn describes(demand: Demand, requests: Histogram, rules: Rules) -> Bool {
  last = demand.sizes.last() else return false
  rules.is_last_class(last, requests.largest())
    and describes_up_to(demand, requests.bins, rules, last)
}

spec fn describes_up_to(demand: Demand, bins: [Bin], rules: Rules, last: Int) -> Bool {
  sizes = demand.sizes
  demand.before.size == sizes.size + 1
    and demand.reaches.size == sizes.size
    and demand.before[sizes.size] == bins.sum(bin => bin.count)
    and every at, size in sizes {
      rules.alignment <= size <= last
        and size % rules.alignment == 0
        and demand.before[at] == held_by(bins, size - rules.alignment)
        and rules.bounds_next(size - rules.alignment, last, demand.reaches[at])
    }
}

// The bytes that the classes hand out for the requests that `size` doesn't hold.
spec fn handed_out_above(bins: [Bin], classes: [Int], size: Int) -> Int {
  bins.sum(bin => if max(bin.size, 1) > size {
    bin.count * smallest_fit(classes, bin.size)
  } else {
    0
  })
}

// If no class lies between `low` and `least`, each request above `low` gets at least that much.
proof fn run_hands_out_enough(bins: [Bin], classes: [Int], low: Int, high: Int, least: Int) {
  require 0 <= low <= high,
    every bin in bins {
      any class in classes { class >= bin.size }
    }

  require every class in classes { class > 0 and (class <= low or class >= least) }
  claim handed_out_above(bins, classes, low)
    >= handed_out_above(bins, classes, high) + least * (held_by(bins, high) - held_by(bins, low))
  decreases bins.size

  if bins.last() is some(bin) {
    run_hands_out_enough(bins[..bins.size - 1], classes, low, high, least)
    if max(bin.size, 1) > low {
      prove bin.count * smallest_fit(classes, bin.size) >= bin.count * least
    }
  }
}

proof fn multiples_are_apart(low: Int, high: Int, alignment: Int) {
  require alignment >= 1, low % alignment == 0, high % alignment == 0, low < high
  claim low + alignment <= high
}

proof fn counts_one_more(
  classes: [Int],
  fewer: fn(Int) -> Bool,
  more: fn(Int) -> Bool,
  extra: Int,
) {
  require classes.has(extra), more(extra), not fewer(extra)
  require every class in classes { not fewer(class) or more(class) }
  claim classes.count(fewer) < classes.count(more)
}

// Where a run ends if it's known to reach `end`, and takes in the sizes that `class` holds.
spec fn run_end(sizes: [Int], end: Int, class: Int) -> Int {
  claim result >= end
    and (result == end or (0 < result <= sizes.size and sizes[result - 1] <= class))
  claim end < 0 or result >= sizes.size or sizes[result] > class
  decreases sizes.size - end

  if 0 <= end < sizes.size and sizes[end] <= class { run_end(sizes, end + 1, class) } else { end }
}

// Walks up through the rival's classes. Each that holds more of the sizes makes a run that the
// reaches allow, and costs the rival at least what the table allows for that run.
proof fn runs_cost_enough(
  demand: Demand,
  table: Table,
  bins: [Bin],
  rules: Rules,
  largest: Int,
  last: Int,
  rival: [Int],
  start: Int,
) {
  require describes_up_to(demand, bins, rules, last), evidence.is_unbeaten(demand, table)
  require rules.is_last_class(last, largest), rules.allow(rival, largest)
  require every bin in bins { bin.size <= largest }
  require 0 <= start < demand.sizes.size

  spec low = demand.sizes[start] - rules.alignment
  claim table.costs[demand.sizes.size] - table.costs[start]
    <= handed_out_above(bins, rival, low) + table.price * rival.count(class => class > low)

  decreases demand.sizes.size - start

  next_class_follows(rules, rival, largest, last, low)
  next = smallest_fit(rival, low + 1)
  multiples_are_apart(low, next, rules.alignment)
  end = run_end(demand.sizes, start + 1, next)
  least = demand.sizes[end - 1]
  prove rules.may_follow(low, least)
  prove evidence.is_run(demand, start, end)
  prove evidence.beats(demand, table, start, end)
  if end < demand.sizes.size {
    high = demand.sizes[end] - rules.alignment
    multiples_are_apart(next, demand.sizes[end], rules.alignment)
    runs_cost_enough(demand, table, bins, rules, largest, last, rival, end)
    run_hands_out_enough(bins, rival, low, high, least)
    counts_one_more(rival, class => class > high, class => class > low, next)
    prove table.price * (rival.count(class => class > high) + 1)
      <= table.price * rival.count(class => class > low)
  } else {
    run_hands_out_enough(bins, rival, low, last, least)
    prove held_by(bins, last) == demand.before[end] and handed_out_above(bins, rival, last) == 0
    prove rival.count(class => class > low) >= 1
  }
}

proof fn no_rival_beats_table(
  demand: Demand,
  table: Table,
  bins: [Bin],
  rules: Rules,
  largest: Int,
  last: Int,
  rival: [Int],
) {
  require describes_up_to(demand, bins, rules, last), evidence.is_unbeaten(demand, table)
  require rules.is_last_class(last, largest), rules.allow(rival, largest)
  require every bin in bins { bin.size <= largest }
  claim table.costs[demand.sizes.size]
    <= bins.sum(bin => bin.count * bin.size) + bytes_lost(bins, rival) + table.price * rival.size

  if demand.sizes.size > 0 {
    runs_cost_enough(demand, table, bins, rules, largest, last, rival, 0)
  }
}

// What's lost if every request gets the smallest aligned class that could hold it.
spec fn least_loss(bins: [Bin], alignment: Int) -> Int {
  if alignment < 1 { return 0 }

  bins.sum(bin => bin.count * (max(bin.size, 1).ceil_div(alignment) * alignment - bin.size))
}

proof fn no_rival_loses_less(bins: [Bin], rules: Rules, budget: Int, rival: [Int]) {
  require is_allowed(rival, bins, rules, budget)
  claim least_loss(bins, rules.alignment) <= bytes_lost(bins, rival)

  prove every bin in bins {
    max(bin.size, 1).ceil_div(rules.alignment) * rules.alignment <= smallest_fit(rival, bin.size)
  }
}
