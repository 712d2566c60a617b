// Finds the best classes by dynamic programming.
//
// The sizes that are worth trying are in order, so each class serves the requests for a run of
// them, and is the run's last size. The bytes requested are fixed, so the least is lost when the
// least is handed out.
//
// The usual table has a row for each number of classes. This one has a single row: it ignores the
// budget and charges a price for each class, and then looks for the price at which the budget is
// met (Lagrangian relaxation). Each price takes one linear pass, whatever the budget.

// A histogram, in the form that the search works on.
pub data Demand {
  sizes: List<Int>,    // Those that may be classes. The last one has to be.
  before: List<Int>,   // How many requests the sizes before each one hold, and lastly all of them.
  reaches: List<Int>,  // The largest class that the rules allow for a run that starts at each size.
}

// The table for one price. Entry `end` is about just the first `end` sizes.
pub data Table {
  price: Int,
  costs: List<i128>,  // The least that the bytes handed out and the classes' prices can add up to.
  starts: List<Int>,  // Where the last run starts, to get that cost.
}

// The table is the evidence that the classes are the best.
pub data Proposal { classes: List<Int>, table: Table }

// The budget has to be enough to get to the last size within the reaches.
pub fn propose(demand: Demand, budget: Int) -> Proposal {
  require budget >= 1

  price = price_for(demand, budget)
  table = fill_table(demand, price)
  var cuts = table.cuts()

  // Several numbers of classes can tie at one price, so the count may have jumped past the budget.
  // The cuts for the next price down are then among those that tie.
  if cuts.size - 1 < budget {
    more = fill_table(demand, price - 1).cuts()
    cuts = if more.size - 1 <= budget { more } else { splice(cuts, more, budget) }
  }

  Proposal { classes: cuts[1..].map(end => demand.sizes[end - 1]), table }
}

// The best choice at some price.
data Sample { price: Int, classes: Int, handed_out: Int }

fn sample_at(demand: Demand, price: Int) -> Sample {
  table = fill_table(demand, price)
  classes = table.cuts().size - 1
  Sample { price, classes, handed_out: Int(table.costs[demand.sizes.size] - i128(price) * classes) }
}

// Returns a price that gives just `budget` classes, or else the lowest that gives fewer. It's never
// 0, so that the table also shows that fewer classes would lose more.
fn price_for(demand: Demand, budget: Int) -> Int {
  var cheap = sample_at(demand, 1)
  if cheap.classes <= budget { return 1 }

  // An extra class can't save as much as it costs to give every request the largest one.
  count = demand.sizes.size
  var dear = sample_at(demand, demand.sizes[count - 1] * demand.before[count])

  // At the price where the two would cost the same, any better choice lies between them. That
  // takes far fewer passes than halving the range of prices.
  while dear.classes < budget and dear.price - cheap.price > 1 {
    even = (dear.handed_out - cheap.handed_out).ceil_div(cheap.classes - dear.classes)
    next = sample_at(demand, min(even, dear.price - 1))
    if next.classes <= budget { dear = next } else { cheap = next }
  }

  dear.price
}

pub fn Demand.allows(self, start: Int, end: Int) -> Bool { @sizes[end - 1] <= @reaches[start] }

// The cost of the first `end` sizes if the last run starts at `start`, without its price.
pub fn Demand.cost(self, costs: [i128], start: Int, end: Int) -> i128 {
  handed_out = @sizes[end - 1] * (@before[end] - @before[start])
  costs[start] + handed_out
}

// Each start's cost is a line in the last class's size, and both the slopes and the sizes come in
// order. So the starts that can still win form a queue, and each joins and leaves it once (the
// convex hull trick). A tie goes to the earliest start, which gives the fewest classes.
fn fill_table(demand: Demand, price: Int) -> Table {
  size = demand.before.size
  var costs = List.filled(size, i128(0)), starts = List.filled(size, 0)
  var queue = List.filled(size, 0), front = 0, back = 0
  for end in 1..size {
    while back - front >= 2
        and never_wins(demand, costs, queue[back - 2], queue[back - 1], end - 1) {
      back -= 1
    }

    queue[back] = end - 1
    back += 1

    while back - front >= 2
        and (not demand.allows(queue[front], end)
          or demand.cost(costs, queue[front + 1], end) < demand.cost(costs, queue[front], end)) {
      front += 1
    }

    starts[end] = queue[front]
    costs[end] = demand.cost(costs, queue[front], end) + price
  }

  Table { price, costs, starts }
}

// Whether `late` overtakes `middle` before `middle` takes over from `early`, which it does either
// by costing less or when `early` passes its reach.
fn never_wins(demand: Demand, costs: [i128], early: Int, middle: Int, late: Int) -> Bool {
  // The costs can hold many prices each. But these starts are at most one run apart, so the gaps
  // between them fit in an Int.
  (early_gap, late_gap) = (Int(costs[middle] - costs[early]), Int(costs[late] - costs[middle]))
  early_requests = demand.before[middle] - demand.before[early]
  late_requests = demand.before[late] - demand.before[middle]
  i128(late_gap) * early_requests <= i128(early_gap) * late_requests
    and late_gap < demand.reaches[early] * late_requests
}

// Where the runs begin and end, from 0 up to the number of sizes to try.
fn Table.cuts(self) -> List<Int> {
  var end = @starts.size - 1
  var cuts: List<Int> = [end]
  while end > 0 {
    end = @starts[end]
    cuts.push(end)
  }

  cuts.reverse()
  cuts
}

// Makes exactly `runs` runs from two sets of cuts that tie, one with fewer and one with more. Where
// a run of `more` lies inside a run of `fewer`, crossing over from one to the other costs nothing.
fn splice(fewer: [Int], more: [Int], runs: Int) -> List<Int> {
  extra = runs - (fewer.size - 1)
  var at = 1
  while more[at + extra] > fewer[at] { at += 1 }

  var cuts = copy more[..at + extra]
  cuts.extend(fewer[at..])
  cuts
}
