import ./rules { Rules }
import ./samples { design_for, histogram_of, random_histogram }

test "the measured waste is the predicted waste, in a region of any size" (seed: u32, spare: u16) {
  requests = random_histogram(seed, 12, 400, 8)
  plan = design_for(requests, alignment: [1, 8, 64][seed % 3], budget: 1 + Int(seed) % 7)
  var waste = 0
  for bin in requests.bins {
    class = plan.sizes().filter(size => size >= bin.size).min() else panic("each has a class")
    waste += bin.count * (class - bin.size)
  }

  trial = run(plan, requests, 448 + Int(spare), () => {})
  expect trial.measured.rounding == waste and plan.waste() == waste
  expect (trial.rounds == 1) == (plan.predicted().all() <= 448 + Int(spare))
}

test "a region that's too small for all the slabs is used in rounds" {
  requests = histogram_of([(0, 3), (30, 5)])
  plan = design_for(requests, alignment: 16, budget: 2)
  measured = Totals { requested: 150, rounding: 58, unused: 48 }
  expect run(plan, requests, 1 << 60, () => {}) == Trial { measured, region_bytes: 256, rounds: 1 }
  expect run(plan, requests, 64, () => {}) == Trial { measured, region_bytes: 64, rounds: 4 }
  expect run(plan, requests, 63, () => {}) fails SlabTooLarge { bytes: 64 }
}

test "a wrong prediction is caught" {
  requests = histogram_of([(30, 5)])
  var plan = design_for(requests, alignment: 16, budget: 1)
  plan.classes[0].usage.waste += each(-1, 1)
  expect run(plan, requests, 1024, () => {}) fails :totals_differ(Totals { rounding: 10, .. })
}

test "a misaligned block is caught" {
  requests = histogram_of([(24, 2)])
  var plan = design_for(requests, alignment: 8, budget: 1)
  plan.constraints.rules = Rules { alignment: 16 }
  expect run(plan, requests, 1024, () => {}) fails :misaligned(24)
}
