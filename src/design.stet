// Puts a whole design together.
part proofs/design

import ./classes { OverBudget }
import ./histogram { Bin, Histogram }
import ./lookup { Lookup, TableTooLarge }
import ./rounding { Usage }
import ./rules { Rules }
import ./slabs { Slabs }

pub data Constraints {
  rules: Rules,
  budget: Int,
  page_size: Int,
  max_pages: Int,
  max_table_bytes: Int,
  cutoff: Int?,  // Larger requests are served elsewhere, and were left out of the histogram.
}

pub data Class { size: Int, usage: Usage, slabs: Slabs }

pub data Design {
  constraints: Constraints,
  classes: List<Class>,
  lookup: Lookup,
  requested: Int,
  // The least that aligned classes lose, if the rules ask for more than that.
  baseline_waste: Int?,
}

// Where the bytes of all the slabs go.
pub data Totals {
  requested: Int = 0,
  rounding: Int = 0,  // The part of each block that its request didn't ask for.
  unused: Int = 0,    // Slabs' tails and spare blocks.
}

pub fn Totals.all(self) -> Int { @requested + @rounding + @unused }

pub fn Totals.add(edit self, more: Totals) {
  @requested += more.requested
  @rounding += more.rounding
  @unused += more.unused
}

// Whether a class's row has that class's own requests and rounding, and the best slabs for them.
pub spec fn is_right_row(
  class: Class,
  sizes: [Int],
  bins: [Bin],
  constraints: Constraints,
) -> Bool {
  rounding.is_usage_of(class.usage, class.size, bins, sizes)
    and if class.usage.requests == 0 {
      slabs.is_best_empty(class.slabs, class.size, constraints.page_size, constraints.max_pages)
    } else {
      slabs.is_best(
        class.slabs, class.size, class.usage.requests, constraints.page_size, constraints.max_pages,
      )
    }
}

// What an allocator relies on: the table is for these classes, each block fits in its slab, and
// blocks and pages are multiples of the alignment.
pub spec fn Design.can_be_carved(self) -> Bool {
  @constraints.page_size % @constraints.rules.alignment == 0
    and @lookup.classes == @classes.map(class => class.size)
    and every class in @classes {
      0 < class.size <= class.slabs.pages * @constraints.page_size
        and class.size % @constraints.rules.alignment == 0
    }
}

// Whether the first class is the alignment, and each step is at most that or the percentage.
pub spec fn steps_are_within(sizes: [Int], alignment: Int, hundredths: Int) -> Bool {
  sizes.first() == alignment and every at in 1..sizes.size {
    step = sizes[at] - sizes[at - 1]
    step <= alignment or step * 10_000 <= sizes[at - 1] * hundredths
  }
}

// Whether every request that has a class, seen or not, loses at most the alignment or the
// percentage of its own size.
pub spec fn no_size_loses_more(sizes: [Int], alignment: Int, hundredths: Int) -> Bool {
  every size: Int {
    lost = rounding.smallest_fit(sizes, size) - size
    size < 0 or lost <= alignment or lost * 10_000 <= size * hundredths
  }
}

// The budget is too small, and the table would be too large with any budget.
pub data OverBudgetAndTable { budget: OverBudget, table: TableTooLarge }

// With a bound on the steps, the first class is the alignment, so the table has an entry for every
// aligned size up to the last class. The search may try as many, so a table that's too large even
// with the fewest classes has to be refused before it.
fn check_table_before_search(requests: Histogram, constraints: Constraints) {
  rules = constraints.rules
  if rules.max_step is none { return }

  needed = rules.fewest_classes(requests.largest())
  largest_class = rules.last_class(requests.largest())
  width = lookup.entry_bytes(needed)
  bytes = (i128(largest_class / rules.alignment) + 1) * width
  if bytes <= constraints.max_table_bytes { return }

  may_be_more = lookup.entry_bytes(constraints.budget) > width
  table = TableTooLarge { bytes, largest_class, may_be_more }
  if needed > constraints.budget {
    fail OverBudgetAndTable { budget: OverBudget { needed }, table }
  }

  fail table
}

// Whether no choice is within the budget, or within any below the one that the refusal names.
pub spec fn is_justified(
  refusal: OverBudget,
  requests: Histogram,
  constraints: Constraints,
) -> Bool {
  refusal.needed > constraints.budget
    and constraints.rules.take_at_least(refusal.needed, requests.largest())
}

pub fn Design.new(requests: Histogram, constraints: Constraints) -> Design {
  claim if succeeds {
    classes.is_best(result.sizes(), requests.bins, constraints.rules, constraints.budget)
  }

  claim if succeeds {
    every size in constraints.rules.required { result.sizes().has(size) }
  }

  claim if succeeds and constraints.rules.max_step is some(bound) {
    steps_are_within(result.sizes(), constraints.rules.alignment, bound.hundredths)
      and no_size_loses_more(result.sizes(), constraints.rules.alignment, bound.hundredths)
  }

  claim if fails OverBudget(refusal) { is_justified(refusal, requests, constraints) }
  claim if fails OverBudgetAndTable(both) { is_justified(both.budget, requests, constraints) }

  claim if succeeds {
    result.waste() == rounding.bytes_lost(requests.bins, result.sizes())
  }

  claim if succeeds {
    result.classes.sum(class => class.usage.requests) == requests.requests
  }

  claim if succeeds {
    result.lookup.classes == result.sizes() and rounding.ascends(result.sizes())
  }

  claim if succeeds { result.lookup.bytes() <= constraints.max_table_bytes }

  claim if succeeds {
    every class in result.classes {
      is_right_row(class, result.sizes(), requests.bins, constraints)
    }
  }

  claim if succeeds {
    result.constraints == constraints
      and result.requested == requests.bins.sum(bin => bin.count * bin.size)
  }

  claim if succeeds and constraints.page_size % result.constraints.rules.alignment == 0 {
    result.can_be_carved()
  }

  claim if succeeds {
    if result.baseline_waste is some(waste) {
      is_least_waste(waste, requests.bins, constraints.rules.alignment, constraints.budget)
    } else {
      constraints.rules.required.size == 0 and constraints.rules.max_step is none
    }
  }

  check_table_before_search(requests, constraints)
  sizes = classes.choose(requests, constraints.rules, constraints.budget)
  proof steps_are_bounded(constraints.rules, sizes)
  table = Lookup.new(sizes, constraints.max_table_bytes)
  usages = rounding.predict(requests.bins, sizes)
  var chosen = List<Class>()
  for at, size in sizes {
    invariant chosen.map(class => class.size) == sizes[..at]
    invariant chosen.sum(class => class.usage.waste) == usages[..at].sum(usage => usage.waste)
    invariant chosen.sum(class => class.usage.requests) == usages[..at].sum(usage => usage.requests)
    invariant every class in chosen { is_right_row(class, sizes, requests.bins, constraints) }

    usage = usages[at]
    slab_plan = if usage.requests == 0 {
      slabs.choose_empty(size, constraints.page_size, constraints.max_pages)
    } else {
      slabs.choose(size, usage.requests, constraints.page_size, constraints.max_pages)
    }

    chosen.push(Class { size, usage, slabs: slab_plan })
  }

  Design {
    constraints,
    classes: chosen,
    lookup: table,
    requested: requests.bins.sum(bin => bin.count * bin.size),
    baseline_waste: if constraints.rules.go_beyond_alignment() {
      least_waste(requests, constraints.rules.alignment, constraints.budget)
    } else {
      none
    },
  }
}

// Whether a best choice loses that much, when it only has to be aligned and within the budget.
pub spec fn is_least_waste(waste: Int, bins: [Bin], alignment: Int, budget: Int) -> Bool {
  alignment >= 1 and any sizes: List<Int> {
    classes.is_best(sizes, bins, Rules { alignment }, budget)
      and rounding.bytes_lost(bins, sizes) == waste
  }
}

fn least_waste(requests: Histogram, alignment: Int, budget: Int) -> Int {
  claim if succeeds { is_least_waste(result, requests.bins, alignment, budget) }
  claim never (fails OverBudget(_))

  rules = Rules { alignment }
  proof one_class_will_do(rules, requests.largest())
  sizes = classes.choose(requests, rules, budget)
  rounding.predict(requests.bins, sizes).sum(usage => usage.waste)
}

pub fn Design.sizes(self) -> List<Int> { @classes.map(class => class.size) }

pub fn Design.largest_class(self) -> Int { @classes[@classes.size - 1].size }

// The largest request that the classes are to serve, which the header calls SIZE_CLASS_MAX.
// Alignment or a required size can put a class above it.
pub fn Design.limit(self) -> Int {
  largest = @largest_class()
  min(largest, @constraints.cutoff else largest)
}

pub fn Design.waste(self) -> Int { @classes.sum(class => class.usage.waste) }

pub fn Design.slab_bytes(self, class: Class) -> Int { class.slabs.pages * @constraints.page_size }

pub fn Design.predicted(self) -> Totals {
  claim result.rounding == @waste()
  claim result.all()
    == @classes.sum(class => class.slabs.count * class.slabs.pages) * @constraints.page_size

  carved = @classes.sum(class => class.slabs.total_pages()) * @constraints.page_size
  Totals { requested: @requested, rounding: @waste(), unused: carved - @requested - @waste() }
}
