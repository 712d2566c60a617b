// The sizes to try are 8, 16, 24 and 64, and are the smallest to hold 3, 1, 2 and 1 requests.
fn demand() -> Demand {
  Demand { sizes: [8, 16, 24, 64], before: [0, 3, 4, 6, 7], reaches: [64, 64, 64, 64] }
}

// The table that takes the given starts, good or bad.
fn table_from(starts: List<Int>, price: Int) -> Table {
  var costs: List<i128> = [0]
  for end in 1..starts.size { costs.push(demand().cost(costs, starts[end], end) + price) }
  Table { price, costs, starts }
}

test "of all the tables for a price, just the best holds up" {
  for a in 0..2 {
    for b in 0..3 {
      for c in 0..4 {
        expect holds_up(demand(), table_from([0, 0, a, b, c], 10)) == ([a, b, c] == [1, 1, 3])
      }
    }
  }
}

test "a table with a wrong cost doesn't hold up" {
  var table = table_from([0, 0, 1, 1, 3], 10)
  table.costs[each(0..5)] += each(-1, 1)
  expect not holds_up(demand(), table)
}

test "with short reaches, just the best table that keeps within them holds up" {
  bounded = Demand { ..demand(), reaches: [16, 16, 64, 64] }
  for a in 0..2 {
    for b in 0..3 {
      for c in 0..4 {
        expect holds_up(bounded, table_from([0, 0, a, b, c], 10)) == ([a, b, c] == [1, 2, 3])
      }
    }
  }
}
