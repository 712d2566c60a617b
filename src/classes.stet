// Chooses the classes that lose the fewest bytes to rounding.
part proofs/classes

import ./evidence
import ./histogram { Bin, Histogram, max_amount }
import ./rounding { bytes_lost, smallest_fit }
import ./rules { Rules }
import ./search { Demand, Proposal, Table }

// The search's sums wouldn't fit in an Int.
pub data TooManyBytes {}

// No choice within the budget meets the rules, and `needed` is the smallest budget that would do.
pub data OverBudget { needed: Int }

// Whether the classes, in any order, are within the budget, meet the rules and hold every request.
pub spec fn is_allowed(classes: [Int], bins: [Bin], rules: Rules, budget: Int) -> Bool {
  classes.size <= budget and rules.are_met_by(classes) and every bin in bins {
    any class in classes { class >= bin.size }
  }
}

// Whether no allowed choice loses fewer bytes, or as few with fewer classes.
pub spec fn is_best(classes: [Int], bins: [Bin], rules: Rules, budget: Int) -> Bool {
  is_allowed(classes, bins, rules, budget) and every rival: List<Int> {
    if is_allowed(rival, bins, rules, budget) {
      bytes_lost(bins, classes) <= bytes_lost(bins, rival)
        and (bytes_lost(bins, classes) < bytes_lost(bins, rival) or classes.size <= rival.size)
    }
  }
}

// Returns the classes in ascending order. There are fewer than `budget` only if more wouldn't help.
pub fn choose(requests: Histogram, rules: Rules, budget: Int) -> List<Int> {
  require budget >= 1
  claim if succeeds {
    rounding.ascends(result) and is_best(result, requests.bins, rules, budget)
  }

  // The budget is refused only if nothing that's within it, or within a smaller one than is asked
  // for, would do.
  claim if fails OverBudget(refusal) {
    refusal.needed > budget and every rival: List<Int> {
      not is_allowed(rival, requests.bins, rules, refusal.needed - 1)
    }
  }

  claim if not (fails OverBudget(_)) {
    last = max(
      max(requests.largest(), 1).ceil_div(rules.alignment) * rules.alignment,
      rules.required.max() else 0,
    )
    fails == (last * requests.requests > 1 << 60)
  }

  needed = rules.fewest_classes(requests.largest())
  if needed > budget { fail OverBudget { needed } }
  if rules.last_class(requests.largest()) > max_amount / requests.requests { fail TooManyBytes {} }

  demand = demand_of(requests, rules)
  proposal = search.propose(demand, budget)
  if not is_confirmed(proposal, requests, demand, rules, budget) {
    panic("the search's classes aren't the best")
  }

  proposal.classes
}

// With the classes' prices added, no choice costs less than the table's last entry. So a choice
// that costs just that can only be beaten with more classes, or matched with as many. More are
// ruled out if it uses the whole budget, or if each request already gets the least that it could.
fn is_confirmed(
  proposal: Proposal,
  requests: Histogram,
  demand: Demand,
  rules: Rules,
  budget: Int,
) -> Bool {
  proved require describes(demand, requests, rules)
  claim if result {
    rounding.ascends(proposal.classes) and is_best(proposal.classes, requests.bins, rules, budget)
  }

  classes = proposal.classes
  table = proposal.table
  bins = requests.bins
  if classes.size > budget or not rules.accept(classes, requests.largest()) { return false }
  if table.price < 1 or not evidence.holds_up(demand, table) { return false }

  waste = rounding.predict(bins, classes).sum(usage => usage.waste)
  handed_out = bins.sum(bin => bin.count * bin.size) + waste
  if handed_out + i128(table.price) * classes.size != table.costs[demand.sizes.size] {
    return false
  }

  unavoidable = bins.sum(bin => bin.count * (rules.need(bin.size) - bin.size))
  classes.size == budget or waste == unavoidable
}

fn demand_of(requests: Histogram, rules: Rules) -> Demand {
  claim describes(result, requests, rules)

  bins = requests.bins
  last = rules.last_class(requests.largest())
  sizes = rules.candidates(bins.map(bin => rules.need(bin.size)))
  var before: List<Int> = [0], held = 0, next = 0
  for size in sizes {
    while next < bins.size and bins[next].size <= size {
      held += bins[next].count
      next += 1
    }

    before.push(held)
  }

  // A rival's class may lie anywhere below a run's first size, so the limit allows for the highest.
  limits = sizes.map(size => rules.reach(size - rules.alignment, last))
  Demand { sizes, before, limits }
}
