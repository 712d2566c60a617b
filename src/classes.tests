import random
import ./percent { Percent }
import ./samples { histogram_of, random_histogram }

fn aligned(alignment: Int) -> Rules { Rules { alignment } }

// Returns none if some request has no class.
fn plain_waste(bins: [Bin], classes: [Int]) -> Int? {
  var waste = 0
  for bin in bins {
    waste += bin.count * ((try classes.filter(class => class >= bin.size).min()) - bin.size)
  }

  waste
}

fn checked_waste(requests: Histogram, alignment: Int, budget: Int) -> Int? {
  classes = choose(requests, aligned(alignment), budget)
  expect classes.size <= budget and classes.is_sorted() and Set.of(classes).size == classes.size
  expect classes.all(class => class > 0 and class % alignment == 0)
  plain_waste(requests.bins, classes)
}

test "worked by hand" {
  requests = histogram_of([(8, 100), (24, 50), (30, 40), (100, 10)])
  expect choose(requests, aligned(8), 1) == [104]
  expect choose(requests, aligned(8), 2) == [32, 104]
  expect choose(requests, aligned(8), 3) == [8, 32, 104]
  expect choose(requests, aligned(8), each(4, 5, Int.max_value())) == [8, 24, 32, 104]
  expect choose(requests, aligned(64), 3) == [64, 128]
  expect choose(histogram_of([(0, 5)]), aligned(16), 3) == [16]
}

test "no subset of the aligned sizes does better" (seed: u32) {
  requests = random_histogram(seed, 1 + Int(seed) % 12, 33, if seed % 5 == 0 { 1000 } else { 3 })
  var best = [Int.max_value(); 9]
  for subset in 1..1 << 8 {
    classes =
      List.filled_by(8, i => 4 * (i + 1)).filter(class => (subset >> (class / 4 - 1)) & 1 == 1)
    waste = plain_waste(requests.bins, classes) else continue
    for budget in classes.size..=8 { best[budget] = min(best[budget], waste) }
  }

  for budget in 1..=8 { expect checked_waste(requests, 4, budget) == best[budget] }
}

// The textbook table, over just the sizes that were requested. Returns the least that's lost with a
// budget of 1, 2, 3… classes.
fn wastes_by_budget_without_rules(bins: [Bin], alignment: Int) -> List<Int> {
  var least = List<Int>()
  var row = List.filled_by(bins.size + 1, end => if end == 0 { 0 } else { 1 << 61 })
  for _ in bins {
    for end in reverse 1..=bins.size {
      class = max((bins[end - 1].size + alignment - 1) / alignment, 1) * alignment
      var waste = 0
      for start in reverse 0..end {
        waste += bins[start].count * (class - bins[start].size)
        row[end] = min(row[end], row[start] + waste)
      }
    }

    least.push(row[bins.size])
  }

  least
}

fn expect_textbook_wastes(requests: Histogram, alignment: Int) {
  for at, least in wastes_by_budget_without_rules(requests.bins, alignment) {
    expect checked_waste(requests, alignment, at + 1) == least
  }
}

test "every budget agrees with the textbook table" (seed: u32) {
  (sizes, counts) = [(40, 1), (300, 4), (5000, 1000), (1 << 30, 1 << 25)][seed % 4]
  expect_textbook_wastes(random_histogram(seed, 24, sizes, counts), [1, 8, 16][seed % 3])
}

test "evenly spread sizes, where many choices tie" {
  expect_textbook_wastes(histogram_of(List.filled_by(each(1..=30), i => (i + 1, 1))), each(1, 2))
}

test "the largest sums fit, and larger ones are refused" {
  expect_textbook_wastes(histogram_of([(1, 1), (1 << 58, 1), (1 << 57, 2)]), 1)
  expect_textbook_wastes(histogram_of([(1, 1 << 57), (2, 1), (4, (1 << 57) - 1)]), 1)
  expect choose(histogram_of([(1 << 60, 1)]), aligned(8), 2) == [1 << 60]
  expect choose(histogram_of([(1, 1 << 60)]), aligned(2), 2) fails TooManyBytes {}
}

test "the check turns down worse classes, even with a table that's made to match them" {
  requests = histogram_of([(8, 100), (24, 50), (30, 40), (100, 10)])
  demand = demand_of(requests, aligned(8))
  var forged = Proposal { ..search.propose(demand, 3), classes: [8, 24, 104] }
  forged.table.costs[4] += 40 * (104 - 32) - 50 * (32 - 24)
  expect not is_confirmed(forged, requests, demand, aligned(8), 3)
}

test "the check turns down classes that aren't the best, or aren't allowed" {
  requests = histogram_of([(8, 100), (24, 50), (30, 40), (100, 10)])
  demand = demand_of(requests, aligned(8))
  best = search.propose(demand, 3)
  expect is_confirmed(best, requests, demand, aligned(8), 3)

  classes: List<Int> = each([8, 24, 104], [32, 104], [8, 30, 100], [8, 24, 32], [8, 24, 32, 104])
  expect not is_confirmed(Proposal { ..best, classes }, requests, demand, aligned(8), 3)
}

test "the check turns down a class that saves nothing" {
  requests = histogram_of([(8, 100), (24, 50)])
  demand = demand_of(requests, aligned(8))
  best = search.propose(demand, 3)
  expect is_confirmed(best, requests, demand, aligned(8), 3)
  expect not is_confirmed(
    Proposal { ..best, classes: [8, 16, 24] },
    requests,
    demand,
    aligned(8),
    3,
  )
}

test "the check turns down the best of a smaller budget" {
  requests = histogram_of([(8, 100), (24, 50), (30, 40), (100, 10)])
  demand = demand_of(requests, aligned(8))
  expect not is_confirmed(search.propose(demand, 2), requests, demand, aligned(8), 3)
}

fn plain_meets(classes: [Int], rules: Rules) -> Bool {
  if rules.max_step is some(bound) {
    if classes[0] != rules.alignment { return false }

    for at in 1..classes.size {
      step = classes[at] - classes[at - 1]
      if step > rules.alignment and step * 10_000 > classes[at - 1] * bound.hundredths {
        return false
      }
    }
  }

  rules.required.all(size => classes.has(size))
}

// `best[n]` is the least that a choice of just n classes loses, if any is allowed.
fn expect_best(requests: Histogram, rules: Rules, best: [Int?]) {
  needed = best.find_where(waste => waste is not none) else panic("every size together will do")
  for budget in 1..best.size {
    if budget < needed {
      expect choose(requests, rules, budget) fails OverBudget { needed }
      continue
    }

    least = best[..budget + 1].filter_map(waste => waste).min()
    classes = choose(requests, rules, budget)
    expect plain_meets(classes, rules) and plain_waste(requests.bins, classes) == least
    expect best.find(least) == classes.size
  }
}

// The round percentages make steps that are just at the bound.
fn random_step(edit rng: random.Rng) -> Percent? {
  if rng.below(4) == 0 { return none }

  Percent {
    hundredths: [0, 1250, 2500, 5000, 10_000, rng.below(10_001), rng.below(10_001)][rng.below(7)],
  }
}

// The requests and the required sizes are below the largest of the subsets' sizes.
test "no subset that meets the rules does better, or as well with fewer classes" (seed: u32) {
  var rng = random.new(seed)
  alignment = [1, 4][rng.below(2)]
  requests = random_histogram(seed, 1 + rng.below(8), 9 * alignment + 1, [2, 1000][rng.below(2)])
  sizes = List.filled_by(10, i => alignment * (i + 1))
  required = sizes[..9].filter(_ => rng.below(5) == 0)
  rules = Rules { alignment, required, max_step: random_step(edit rng) }
  var best: List<Int?> = List.filled(11, none)
  for subset in 1..1 << 10 {
    classes = sizes.filter(class => (subset >> (class / alignment - 1)) & 1 == 1)
    if not plain_meets(classes, rules) { continue }

    waste = plain_waste(requests.bins, classes) else continue
    best[classes.size] = min(best[classes.size] else waste, waste)
  }

  expect_best(requests, rules, best)
}

test "many required classes fit with the largest sums, and count toward them" {
  requests = histogram_of([(1, 1 << 49), (1000, 1 << 49)])
  required = List.filled_by(100, i => 925 + i)
  expect choose(requests, Rules { alignment: 1, required }, 100) == required
  expect choose(requests, Rules { alignment: 1, required }, 101) == [1] + required
  expect choose(requests, Rules { alignment: 1, required: [1025] }, 9) fails TooManyBytes {}
}

// The textbook table again, over every aligned size up to `count` of them. Returns the least that
// just 0, 1, 2… classes lose.
fn wastes_by_class_count_with_rules(bins: [Bin], rules: Rules, count: Int) -> List<Int?> {
  var runs = List<(Int, Int, Int)>()
  for end in 1..=count {
    for start in 0..end {
      (low, high) = (start * rules.alignment, end * rules.alignment)
      if rules.required.any(size => low < size < high) { continue }
      if rules.max_step is some(bound)
          and end > start + 1
          and (high - low) * 10_000 > low * bound.hundredths {
        continue
      }

      served = bins.filter(bin => low < max(bin.size, 1) <= high)
      runs.push((start, end, served.sum(bin => bin.count * (high - bin.size))))
    }
  }

  highest = max(bins.map(bin => bin.size).max() else 0, rules.required.max() else 1)
  var best: List<Int?> = [none], row: List<Int?> = List.filled(count + 1, none)
  row[0] = 0
  for _ in 0..count {
    var next: List<Int?> = List.filled(count + 1, none)
    for (start, end, waste) in runs {
      total = (row[start] else continue) + waste
      next[end] = min(next[end] else total, total)
    }

    row = next
    best.push(row[highest.ceil_div(rules.alignment)..].filter_map(waste => waste).min())
  }

  best
}

test "with rules, every budget agrees with a table over every aligned size" (seed: u32) {
  var rng = random.new(seed)
  alignment = [1, 8][rng.below(2)]
  counts = [1, 4, 1000, 1 << 45][rng.below(4)]
  requests = random_histogram(seed, 1 + rng.below(40), 48 * alignment + 1, counts)
  odds = [8, 40, 1000][rng.below(3)]
  required = List.filled_by(48, i => alignment * (i + 1)).filter(_ => rng.below(odds) == 0)
  rules = Rules { alignment, required, max_step: random_step(edit rng) }
  expect_best(requests, rules, wastes_by_class_count_with_rules(requests.bins, rules, 50))
}
