part of classes

spec fn describes(demand: Demand, bins: [Bin], alignment: Int) -> Bool {
  alignment >= 1
    and histogram.is_sorted(bins)
    and demand.needs.size == bins.size
    and demand.before.size == bins.size + 1
    and (every at in 0..bins.size { is_need(demand.needs[at], bins[at].size, alignment) })
    and every at in 0..bins.size { demand.before[at + 1] == demand.before[at] + bins[at].count }
}

spec fn is_need(class: Int, size: Int, alignment: Int) -> Bool {
  alignment >= 1 and class % alignment == 0 and max(size, 1) <= class < max(size, 1) + alignment
}

spec fn handed_out(bins: [Bin], classes: [Int]) -> Int {
  bins.sum(bin => bin.count * smallest_fit(classes, bin.size))
}

// Walks back through the bins. `rival[last]` serves those in `start..end`, and its earlier classes
// are left for the rest. Each whole run costs the rival at least what the table allows for it.
proof fn runs_cost_enough(
  demand: Demand,
  table: Table,
  bins: [Bin],
  alignment: Int,
  rival: [Int],
  last: Int,
  start: Int,
  end: Int,
) {
  require describes(demand, bins, alignment), evidence.is_unbeaten(demand, table)
  require are_aligned(rival, alignment), evidence.rises(rival)
  require 0 <= last < rival.size, 0 <= start <= end <= bins.size
  require end == 0 or bins[end - 1].size <= rival[last]
  claim table.costs[end]
    <= handed_out(bins[..start], rival)
      + rival[last] * (demand.before[end] - demand.before[start])
      + table.price * (last + 1)
  decreases (last, start)

  if start > 0 and (last == 0 or bins[start - 1].size > rival[last - 1]) {
    runs_cost_enough(demand, table, bins, alignment, rival, last, start - 1, end)
    prove smallest_fit(rival, bins[start - 1].size) == rival[last]
  } else {
    if start > 0 {
      runs_cost_enough(demand, table, bins, alignment, rival, last - 1, start, start)
    }

    if start < end {
      requests = demand.before[end] - demand.before[start]
      prove demand.needs[end - 1] * requests <= rival[last] * requests
    }
  }
}

proof fn no_rival_beats_table(
  demand: Demand,
  table: Table,
  bins: [Bin],
  alignment: Int,
  budget: Int,
  rival: [Int],
) {
  require describes(demand, bins, alignment), evidence.is_unbeaten(demand, table)
  require bins.size > 0, is_allowed(rival, bins, alignment, budget)
  claim table.costs[bins.size]
    <= bins.sum(bin => bin.count * bin.size) + bytes_lost(bins, rival) + table.price * rival.size

  sorted = rival.sorted()
  runs_cost_enough(demand, table, bins, alignment, sorted, sorted.size - 1, bins.size, bins.size)
  prove every bin in bins {
    smallest_fit(rival, bin.size) == smallest_fit(sorted, bin.size)
  }
}
