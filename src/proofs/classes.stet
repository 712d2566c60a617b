part of classes

// How many requests a class would hold if it were the only one. A class of 0 holds none.
spec fn held_by(bins: [Bin], class: Int) -> Int {
  bins.sum(bin => if max(bin.size, 1) <= class { bin.count } else { 0 })
}

spec fn describes(demand: Demand, requests: Histogram, rules: Rules) -> Bool {
  sizes = demand.sizes
  last = rules.last_class(requests.largest())
  evidence.is_in_order(demand)
    and rounding.ascends(sizes)
    and sizes.last() == last
    and demand.before.size == sizes.size + 1
    and every at, size in sizes {
      size > 0
        and size % rules.alignment == 0
        and demand.before[at] == held_by(requests.bins, size - rules.alignment)
        and demand.before[at + 1] == held_by(requests.bins, size)
        and demand.limits[at] == rules.reach(size - rules.alignment, last)
    }
}
