part of classes

spec fn describes(demand: Demand, bins: [Bin], alignment: Int) -> Bool {
  alignment >= 1
    and histogram.is_sorted(bins)
    and demand.needs.size == bins.size
    and demand.before.size == bins.size + 1
    and (every at in 0..bins.size { is_need(demand.needs[at], bins[at].size, alignment) })
    and every at in 0..bins.size { demand.before[at + 1] == demand.before[at] + bins[at].count }
}

spec fn is_need(class: Int, size: Int, alignment: Int) -> Bool {
  alignment >= 1 and class % alignment == 0 and max(size, 1) <= class < max(size, 1) + alignment
}

spec fn handed_out(bins: [Bin], classes: [Int]) -> Int {
  bins.sum(bin => bin.count * smallest_fit(classes, bin.size))
}

proof fn need_is_least(least: Int, size: Int, alignment: Int, class: Int) {
  require is_need(least, size, alignment), class >= max(size, 1), class % alignment == 0
  claim least <= class
}

proof fn before_rises(demand: Demand, bins: [Bin], alignment: Int, early: Int, late: Int) {
  require describes(demand, bins, alignment), 0 <= early <= late <= bins.size
  claim demand.before[early] <= demand.before[late]
  decreases late

  if early < late { before_rises(demand, bins, alignment, early, late - 1) }
}

proof fn demand_is_in_order(demand: Demand, bins: [Bin], alignment: Int) {
  require describes(demand, bins, alignment)
  claim evidence.is_in_order(demand)

  prove every j in 0..bins.size {
    every i in 0..j { demand.needs[i] <= demand.needs[j] }
  } by {
    need_is_least(demand.needs[i], bins[i].size, alignment, demand.needs[j])
  }

  prove every j in 0..bins.size + 1 {
    every i in 0..j { demand.before[i] <= demand.before[j] }
  } by {
    before_rises(demand, bins, alignment, i, j)
  }
}

// Walks back through the bins. `rival[last]` serves those in `start..end`, and its earlier classes
// are left for the rest. Each whole run costs the rival at least what the table allows for it.
proof fn runs_cost_enough(
  demand: Demand,
  table: Table,
  bins: [Bin],
  alignment: Int,
  rival: [Int],
  last: Int,
  start: Int,
  end: Int,
) {
  require describes(demand, bins, alignment), evidence.is_unbeaten(demand, table)
  require are_aligned(rival, alignment), evidence.rises(rival)
  require 0 <= last < rival.size, 0 <= start <= end <= bins.size
  require end == 0 or bins[end - 1].size <= rival[last]
  claim table.costs[end]
    <= handed_out(bins[..start], rival)
      + rival[last] * (demand.before[end] - demand.before[start])
      + table.price * (last + 1)
  decreases (last, start)

  if start > 0 and (last == 0 or bins[start - 1].size > rival[last - 1]) {
    runs_cost_enough(demand, table, bins, alignment, rival, last, start - 1, end)
    prove smallest_fit(rival, bins[start - 1].size) == rival[last]
    prove handed_out(bins[..start], rival)
      == handed_out(bins[..start - 1], rival) + bins[start - 1].count * rival[last]
    prove demand.before[start] == demand.before[start - 1] + bins[start - 1].count
  } else {
    if start > 0 {
      runs_cost_enough(demand, table, bins, alignment, rival, last - 1, start, start)
    }

    prove table.costs[start] <= handed_out(bins[..start], rival) + table.price * last
    if start < end {
      requests = demand.before[end] - demand.before[start]
      before_rises(demand, bins, alignment, start, end)
      need_is_least(demand.needs[end - 1], bins[end - 1].size, alignment, rival[last])
      prove demand.needs[end - 1] * requests <= rival[last] * requests
      prove table.costs[end] <= evidence.offer(demand, table, start, end)
    }
  }
}

proof fn order_is_ignored(a: [Int], b: [Int], size: Int) {
  require is_permutation(a, b), any class in a { class >= size }
  claim smallest_fit(a, size) == smallest_fit(b, size)
}

proof fn no_rival_beats_table(
  demand: Demand,
  table: Table,
  bins: [Bin],
  alignment: Int,
  budget: Int,
  rival: [Int],
) {
  require describes(demand, bins, alignment), evidence.is_unbeaten(demand, table)
  require bins.size > 0, is_allowed(rival, bins, alignment, budget)
  claim table.costs[bins.size]
    <= bins.sum(bin => bin.count * bin.size) + bytes_lost(bins, rival) + table.price * budget

  sorted = rival.sorted()
  prove any class in rival { class >= bins[bins.size - 1].size }
  runs_cost_enough(demand, table, bins, alignment, sorted, sorted.size - 1, bins.size, bins.size)
  prove every bin in bins {
    smallest_fit(rival, bin.size) == smallest_fit(sorted, bin.size)
  } by {
    order_is_ignored(rival, sorted, bin.size)
  }

  prove handed_out(bins, sorted) == handed_out(bins, rival)
  prove handed_out(bins, rival) == bins.sum(bin => bin.count * bin.size) + bytes_lost(bins, rival)
  prove table.price * sorted.size <= table.price * budget
}
