// Chooses the classes that lose the fewest bytes to rounding.
import ./histogram { Bin, Histogram, max_amount }
import ./search { Demand }

// The search's sums wouldn't fit in an Int.
pub data TooManyBytes {}

// Returns the classes in ascending order. There are fewer than `budget` only if more wouldn't help.
pub fn choose(requests: Histogram, alignment: Int, budget: Int) -> List<Int> {
  require alignment >= 1, budget >= 1

  if need(requests.largest(), alignment) > max_amount / requests.requests { fail TooManyBytes {} }

  search.propose(demand_of(requests.bins, alignment), budget).classes
}

// The smallest class that could hold `size`. Even an empty request needs an address of its own.
fn need(size: Int, alignment: Int) -> Int {
  require alignment >= 1

  max(size, 1).round_up(alignment)
}

fn demand_of(bins: [Bin], alignment: Int) -> Demand {
  require alignment >= 1

  var before: List<Int> = [0]
  for at, bin in bins { before.push(before[at] + bin.count) }

  Demand { needs: bins.map(bin => need(bin.size, alignment)), before }
}
