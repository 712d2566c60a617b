// Chooses the classes that lose the fewest bytes to rounding.
part proofs/classes

import ./evidence
import ./histogram { Bin, Histogram, max_amount }
import ./rounding { bytes_lost, smallest_fit }
import ./rules { Rules, next_class_follows }
import ./search { Demand, Proposal, Table }

// The search's sums wouldn't fit in an Int.
pub data TooManyBytes {}

// No choice within the budget meets the rules, and `needed` is the smallest budget that would do.
pub data OverBudget { needed: Int }

// Whether the classes, in any order, are within the budget, meet the rules and hold every request.
pub spec fn is_allowed(classes: [Int], bins: [Bin], rules: Rules, budget: Int) -> Bool {
  classes.size <= budget and rules.are_met_by(classes) and every bin in bins {
    any class in classes { class >= bin.size }
  }
}

// Whether no allowed choice loses fewer bytes, or as few with fewer classes.
pub spec fn is_best(classes: [Int], bins: [Bin], rules: Rules, budget: Int) -> Bool {
  is_allowed(classes, bins, rules, budget) and every rival: List<Int> {
    if is_allowed(rival, bins, rules, budget) {
      bytes_lost(bins, classes) <= bytes_lost(bins, rival)
        and (bytes_lost(bins, classes) < bytes_lost(bins, rival) or classes.size <= rival.size)
    }
  }
}

// Returns the classes in ascending order. There are fewer than `budget` only if more wouldn't help.
pub fn choose(requests: Histogram, rules: Rules, budget: Int) -> List<Int> {
  require budget >= 1
  claim if succeeds {
    rounding.ascends(result) and is_best(result, requests.bins, rules, budget)
  }

  // The budget is refused only if no choice is within it, or within any below the one that's named.
  claim if fails OverBudget(refusal) {
    refusal.needed > budget and rules.take_at_least(refusal.needed, requests.largest())
  }

  claim if not (fails OverBudget(_)) {
    last = max(
      max(requests.largest(), 1).ceil_div(rules.alignment) * rules.alignment,
      rules.required.max() else 0,
    )
    fails == (last * requests.requests > 1 << 60)
  }

  needed = rules.fewest_classes(requests.largest())
  if needed > budget { fail OverBudget { needed } }
  if rules.last_class(requests.largest()) > max_amount / requests.requests { fail TooManyBytes {} }

  demand = demand_of(requests, rules)
  proposal = search.propose(demand, budget)
  if not is_confirmed(proposal, requests, demand, rules, budget) {
    panic("the search's classes aren't the best")
  }

  proposal.classes
}

// With the classes' prices added, no choice costs less than the table's last entry. So a choice
// that costs just that can only be beaten with more classes, or matched with as many. More are
// ruled out if it uses the whole budget, or if each request already gets the least that it could.
fn is_confirmed(
  proposal: Proposal,
  requests: Histogram,
  demand: Demand,
  rules: Rules,
  budget: Int,
) -> Bool {
  proved require describes(demand, requests, rules)
  claim if result {
    rounding.ascends(proposal.classes) and is_best(proposal.classes, requests.bins, rules, budget)
  }

  classes = proposal.classes
  table = proposal.table
  bins = requests.bins
  if classes.size > budget or not rules.accept(classes, requests.largest()) { return false }
  if table.price < 1 or not evidence.holds_up(demand, table) { return false }

  waste = rounding.predict(bins, classes).sum(usage => usage.waste)
  handed_out = bins.sum(bin => bin.count * bin.size) + waste
  if handed_out + i128(table.price) * classes.size != table.costs[demand.sizes.size] {
    return false
  }

  prove every rival: List<Int> {
    if is_allowed(rival, bins, rules, budget) {
      waste + table.price * classes.size <= bytes_lost(bins, rival) + table.price * rival.size
        and least_loss(bins, rules.alignment) <= bytes_lost(bins, rival)
    }
  } by {
    last = demand.sizes[demand.sizes.size - 1]
    no_rival_beats_table(demand, table, bins, rules, requests.largest(), last, rival)
    no_rival_loses_less(bins, rules, budget, rival)
  }

  classes.size == budget or waste == unavoidable_waste(bins, rules)
}

fn unavoidable_waste(bins: [Bin], rules: Rules) -> Int {
  claim result == least_loss(bins, rules.alignment)

  var waste = 0
  for at, bin in bins {
    invariant waste == least_loss(bins[..at], rules.alignment)

    waste += bin.count * (rules.need(bin.size) - bin.size)
  }

  waste
}

fn demand_of(requests: Histogram, rules: Rules) -> Demand {
  claim describes(result, requests, rules)

  bins = requests.bins
  last = rules.last_class(requests.largest())
  sizes = rules.candidates(bins.map(bin => rules.need(bin.size)))
  if not are_usable(sizes, rules.alignment, last) {
    panic("the sizes to try are misaligned, or don't ascend to the last class")
  }

  // A rival's class needn't be one of these sizes. So a run's requests and its reach both allow for
  // the class before it being the highest that's below the run.
  var before = List<Int>(), held = 0, next = 0
  for at, size in sizes {
    invariant 0 <= next <= bins.size and held == bins[..next].sum(bin => bin.count)
    invariant next == 0
      or (at > 0 and max(bins[next - 1].size, 1) <= sizes[at - 1] - rules.alignment)
    invariant before.size == at
      and every i in 0..at { before[i] == held_by(bins, sizes[i] - rules.alignment) }

    while next < bins.size and max(bins[next].size, 1) <= size - rules.alignment {
      invariant 0 <= next <= bins.size and held == bins[..next].sum(bin => bin.count)
      invariant next == 0 or max(bins[next - 1].size, 1) <= size - rules.alignment

      held += bins[next].count
      next += 1
    }

    proof holds_just_the_first(bins, size - rules.alignment, next)
    before.push(held)
  }

  before.push(requests.requests)
  reaches = sizes.map(size => rules.reach(size - rules.alignment, last))
  Demand { sizes, before, reaches }
}

fn are_usable(sizes: [Int], alignment: Int, last: Int) -> Bool {
  require alignment >= 1

  sizes.is_sorted()
    and sizes.last() == last
    and sizes.all(size => alignment <= size <= last and size % alignment == 0)
}
