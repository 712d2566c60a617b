import ../samples { design_for, histogram_of }

// No input makes the test fail, so this spoils a design by hand.
test "a design that fails its test stops the run with 1" {
  requests = histogram_of([(30, 5)])
  var plan = design_for(requests, alignment: 16, budget: 1)
  plan.classes[0].usage.waste += 1
  expect test_design(plan, requests, Options {
    file: none,
    required: [],
    max_step: none,
    max_size: none,
    no_test: false,
  }) fails Stop { exit_code: 1, .. }
}

fn announcement(requests: Int, slab_bytes: Int) -> Text {
  "sizeclass: a long test is starting (requests: {requests}, bytes of slabs: {slab_bytes}); "
    + "--no-test skips it"
}

// A long test is too slow to run here, so test/long.sh has those.
test "a test is long above 100,000,000 requests or 2 GiB of slabs" {
  // The pages are 64 bytes. Rounding and unused bytes count toward the slabs.
  (size, count, slab_bytes, is_long) = each(
    (16, 100_000_000, 1_600_000_000, false),
    (16, 100_000_001, 1_600_000_064, true),
    (49, 1 << 25, 2_147_483_648, false),
    (49, (1 << 25) + 1, 2_147_483_712, true),
    (272, 7_000_000, 2_240_000_000, true),
    (64, 200_000_000, 12_800_000_000, true),
  )

  requests = histogram_of([(size, count)])
  plan = design_for(requests, alignment: 16, budget: 1)
  expect plan.predicted().all() == slab_bytes

  announce_if_long(plan, requests)
  expected: List<Text> = if is_long { [announcement(count, slab_bytes)] } else { [] }
  expect Log.line.calls.map(call => "{call.args.s}") == expected
}
