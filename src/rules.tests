test "each required size takes a class, and so does a request above them all" {
  rules = Rules { alignment: 16, required: [32, 64, 256] }
  expect [0, 256, 257].map(largest => rules.fewest_classes(largest)) == [3, 3, 4]
  expect Rules { alignment: 16 }.fewest_classes(1000) == 1
}

test "classes are accepted only with every required size" {
  rules = Rules { alignment: 16, required: [32, 64] }
  expect rules.accept([32, 64], 40) and rules.accept([16, 32, 48, 64, 80], 70)

  classes: List<Int> = each([], [64], [32, 48], [48, 64], [32, 32, 64], [32, 40, 64], [64, 32, 64])
  expect not rules.accept(classes, 40)
}

fn stepping(alignment: Int, hundredths: Int) -> Rules {
  Rules { alignment, max_step: Percent { hundredths } }
}

test "a step may be just the bound, and the first class is the alignment" {
  rules = stepping(16, 5000)
  expect rules.accept([16, 32, 48, 64, 96, 144], 144)
  expect not rules.accept([16, 32, 48, 64, 96, 160], 160)
  expect not rules.accept([32, 48], 48)
}

test "the fewest classes are counted at once, even up to the largest size" {
  expect stepping(16, 2500).fewest_classes(32_768) == 34
  expect stepping(1, 10_000).fewest_classes(Int.max_value()) == 64
  expect stepping(16, 0).fewest_classes(1 << 60) == 1 << 56
  expect 300_000 < stepping(1, 1).fewest_classes(Int.max_value()) < 400_000
}

test "the sizes to try include the lowest steps up to each one" {
  expect stepping(16, 10_000).candidates([48, 48, 384, 400])
    == [16, 32, 48, 64, 96, 112, 192, 208, 384, 400]
}
