// Checks the search's table in linear time, so that the search itself needn't be trusted.
part proofs/evidence

import ./search { Demand, Table }

// What the first `end` sizes cost if the last run starts at `start`.
pub spec fn offer(demand: Demand, table: Table, start: Int, end: Int) -> Int {
  if not (has_shape(demand, table) and 0 <= start < end <= demand.sizes.size) { return 0 }

  requests = demand.before[end] - demand.before[start]
  table.costs[start] + demand.sizes[end - 1] * requests + table.price
}

// Whether the rules allow a run from `start` to `end`.
pub spec fn is_run(demand: Demand, start: Int, end: Int) -> Bool {
  0 <= start < end <= demand.sizes.size
    and start < demand.reaches.size
    and demand.sizes[end - 1] <= demand.reaches[start]
}

pub spec fn has_shape(demand: Demand, table: Table) -> Bool {
  size = demand.sizes.size + 1
  demand.reaches.size == demand.sizes.size
    and demand.before.size == size
    and table.costs.size == size
    and table.starts.size == size
}

pub spec fn is_in_order(demand: Demand) -> Bool {
  demand.reaches.size == demand.sizes.size
    and rises(demand.sizes)
    and rises(demand.before)
    and rises(demand.reaches)
}

pub spec fn rises(numbers: [Int]) -> Bool {
  every j in 0..numbers.size {
    every i in 0..j { numbers[i] <= numbers[j] }
  }
}

// No entry of the table could be lowered by starting its last run somewhere else.
pub spec fn is_unbeaten(demand: Demand, table: Table) -> Bool {
  has_shape(demand, table)
    and table.price >= 0
    and table.costs[0] == 0
    and every end in 1..table.costs.size {
      every start in 0..end { beats(demand, table, start, end) }
    }
}

pub spec fn beats(demand: Demand, table: Table, start: Int, end: Int) -> Bool {
  not is_run(demand, start, end)
    or (has_shape(demand, table) and table.costs[end] <= offer(demand, table, start, end))
}

// As `end` grows, later starts only gain on earlier ones. So it's enough to compare each entry with
// the starts that lie between those of its two neighbors.
pub fn holds_up(demand: Demand, table: Table) -> Bool {
  claim if result { is_unbeaten(demand, table) }

  size = demand.sizes.size + 1
  if demand.before.size != size or table.costs.size != size or table.starts.size != size {
    return false
  }

  if demand.reaches.size != demand.sizes.size { return false }
  if not (demand.sizes.is_sorted() and demand.before.is_sorted() and demand.reaches.is_sorted()) {
    return false
  }

  if table.price < 0 or table.costs[0] != 0 or table.starts[0] != 0 { return false }

  for end in 1..size {
    if not entry_holds_up(demand, table, end) { return false }
  }

  proof neighbors_are_enough(demand, table)
  true
}

fn entry_holds_up(demand: Demand, table: Table, end: Int) -> Bool {
  proved require has_shape(demand, table), 1 <= end < table.starts.size
  claim if result { beats_neighbors(demand, table, end) }

  first = table.starts[end - 1]
  best = table.starts[end]
  if not (0 <= first <= best < end and demand.allows(best, end)) { return false }

  least = table.costs[end] - table.price
  if demand.cost(table.costs, best, end) != least { return false }

  last = if end + 1 < table.starts.size { min(table.starts[end + 1], end - 1) } else { end - 1 }
  for start in first..last + 1 {
    if demand.allows(start, end) and demand.cost(table.costs, start, end) < least { return false }
  }

  true
}
