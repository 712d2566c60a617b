// Chooses the classes that lose the fewest bytes to rounding.
part proofs/classes

import ./evidence
import ./histogram { Bin, Histogram, max_amount }
import ./rounding { bytes_lost, smallest_fit }
import ./search { Demand, Proposal, Table }

// The search's sums wouldn't fit in an Int.
pub data TooManyBytes {}

// Whether the classes, in any order, are aligned, are within the budget and hold every request.
pub spec fn is_allowed(classes: [Int], bins: [Bin], alignment: Int, budget: Int) -> Bool {
  classes.size <= budget and are_aligned(classes, alignment) and every bin in bins {
    any class in classes { class >= bin.size }
  }
}

pub spec fn are_aligned(classes: [Int], alignment: Int) -> Bool {
  alignment >= 1 and every class in classes { class > 0 and class % alignment == 0 }
}

// Whether no allowed choice loses fewer bytes, or as few with fewer classes.
pub spec fn is_best(classes: [Int], bins: [Bin], alignment: Int, budget: Int) -> Bool {
  is_allowed(classes, bins, alignment, budget) and every rival: List<Int> {
    if is_allowed(rival, bins, alignment, budget) {
      bytes_lost(bins, classes) <= bytes_lost(bins, rival)
        and (bytes_lost(bins, classes) < bytes_lost(bins, rival) or classes.size <= rival.size)
    }
  }
}

// Returns the classes in ascending order. There are fewer than `budget` only if more wouldn't help.
pub fn choose(requests: Histogram, alignment: Int, budget: Int) -> List<Int> {
  require alignment >= 1, budget >= 1
  claim fails
    == (max(requests.largest(), 1).ceil_div(alignment) * alignment * requests.requests > 1 << 60)
  claim if succeeds {
    rounding.ascends(result) and is_best(result, requests.bins, alignment, budget)
  }

  if need(requests.largest(), alignment) > max_amount / requests.requests { fail TooManyBytes {} }

  demand = demand_of(requests.bins, alignment)
  proposal = search.propose(demand, budget)
  if not is_confirmed(proposal, requests, demand, alignment, budget) {
    panic("the search's classes aren't the best")
  }

  proposal.classes
}

// With the classes' prices added, no choice costs less than the table's last entry. So a choice
// that costs just that can only be beaten with more classes, or matched with as many. More are
// ruled out if it uses the whole budget, or if each request already gets the least that it could.
fn is_confirmed(
  proposal: Proposal,
  requests: Histogram,
  demand: Demand,
  alignment: Int,
  budget: Int,
) -> Bool {
  proved require describes(demand, requests.bins, alignment)
  claim if result {
    rounding.ascends(proposal.classes)
      and is_best(proposal.classes, requests.bins, alignment, budget)
  }

  classes = proposal.classes
  table = proposal.table
  bins = requests.bins
  if not (1 <= classes.size <= budget and rounding.is_ascending(classes)) { return false }
  if not classes.all(class => class > 0 and class % alignment == 0) { return false }
  if classes[classes.size - 1] < requests.largest() { return false }

  if table.price < 1 or not evidence.holds_up(demand, table) { return false }

  waste = rounding.predict(bins, classes).sum(usage => usage.waste)
  handed_out = bins.sum(bin => bin.count * bin.size) + waste
  if handed_out + table.price * classes.size != table.costs[bins.size] { return false }

  unavoidable = bins.sum(bin => bin.count * (need(bin.size, alignment) - bin.size))
  if classes.size < budget and waste != unavoidable { return false }

  prove every rival: List<Int> {
    if is_allowed(rival, bins, alignment, budget) {
      waste + table.price * classes.size <= bytes_lost(bins, rival) + table.price * rival.size
    }
  } by {
    no_rival_beats_table(demand, table, bins, alignment, budget, rival)
  }

  true
}

// The smallest class that could hold `size`. Even an empty request needs an address of its own.
fn need(size: Int, alignment: Int) -> Int {
  require alignment >= 1

  max(size, 1).round_up(alignment)
}

fn demand_of(bins: [Bin], alignment: Int) -> Demand {
  require alignment >= 1
  claim if histogram.is_sorted(bins) { describes(result, bins, alignment) }

  var before: List<Int> = [0]
  for at, bin in bins { before.push(before[at] + bin.count) }

  Demand { needs: bins.map(bin => need(bin.size, alignment)), before }
}
