part of evidence

spec fn beats_neighbors(demand: Demand, table: Table, end: Int) -> Bool {
  if not (has_shape(demand, table) and 1 <= end < table.starts.size) { return false }

  starts = table.starts
  0 <= starts[end - 1] <= starts[end] < end
    and is_run(demand, starts[end], end)
    and table.costs[end] == offer(demand, table, starts[end], end)
    and every start in starts[end - 1]..end {
      if end + 1 == starts.size or start <= starts[end + 1] { beats(demand, table, start, end) }
    }
}

spec fn was_checked(demand: Demand, table: Table) -> Bool {
  has_shape(demand, table)
    and is_in_order(demand)
    and table.starts[0] == 0
    and every end in 1..table.starts.size { beats_neighbors(demand, table, end) }
}

// The Monge property: one more size never helps an early start against a late one.
proof fn late_starts_gain(demand: Demand, table: Table, early: Int, late: Int, end: Int) {
  require has_shape(demand, table), is_in_order(demand)
  require 0 <= early <= late < end < demand.sizes.size
  claim offer(demand, table, early, end) - offer(demand, table, late, end)
    <= offer(demand, table, early, end + 1) - offer(demand, table, late, end + 1)
}

proof fn earlier_starts_lose(demand: Demand, table: Table, start: Int, end: Int) {
  require was_checked(demand, table), 1 <= end < table.starts.size, 0 <= start <= table.starts[end]
  claim beats(demand, table, start, end)
  decreases end

  if start < table.starts[end - 1] {
    earlier_starts_lose(demand, table, start, end - 1)
    late_starts_gain(demand, table, start, table.starts[end - 1], end - 1)
  }
}

proof fn later_starts_lose(demand: Demand, table: Table, start: Int, end: Int) {
  require was_checked(demand, table), 1 <= end < table.starts.size, table.starts[end] <= start < end
  claim beats(demand, table, start, end)
  decreases table.starts.size - end

  if end + 1 < table.starts.size and start > table.starts[end + 1] {
    later_starts_lose(demand, table, start, end + 1)
    late_starts_gain(demand, table, table.starts[end + 1], start, end)
  }
}

proof fn neighbors_are_enough(demand: Demand, table: Table) {
  require was_checked(demand, table)
  claim every end in 1..table.costs.size {
    every start in 0..end { beats(demand, table, start, end) }
  } by {
    if start <= table.starts[end] {
      earlier_starts_lose(demand, table, start, end)
    } else {
      later_starts_lose(demand, table, start, end)
    }
  }
}
