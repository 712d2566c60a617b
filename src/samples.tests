// Histograms and designs for the other tests.
import random
import ./design { Constraints, Design }
import ./histogram { Bin, Histogram }
import ./rules { Rules }

pub fn histogram_of(pairs: [(Int, Int)]) -> Histogram {
  var builder = histogram.Builder.new()
  for (size, count) in pairs { builder.add(Bin { size, count }) }
  builder.finish() else panic("a sample has requests")
}

// Each of `lines` has a size below `sizes`, and a count of up to `counts`.
pub fn random_histogram(seed: u32, lines: Int, sizes: Int, counts: Int) -> Histogram {
  var rng = random.new(seed), pairs = List<(Int, Int)>()
  for _ in 0..lines { pairs.push((rng.below(sizes), 1 + rng.below(counts))) }
  histogram_of(pairs)
}

// The pages are tiny, so that a few requests fill several slabs.
pub fn design_for(requests: Histogram, alignment: Int, budget: Int) -> Design {
  Design.new(requests, Constraints {
    rules: Rules { alignment },
    budget,
    page_size: 64,
    max_pages: 4,
    max_table_bytes: 1 << 16,
    cutoff: none,
  })
}
