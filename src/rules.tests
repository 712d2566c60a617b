test "each required size takes a class, and so does a request above them all" {
  rules = Rules { alignment: 16, required: [32, 64, 256] }
  expect [0, 256, 257].map(largest => rules.fewest_classes(largest)) == [3, 3, 4]
  expect Rules { alignment: 16 }.fewest_classes(1000) == 1
}

test "classes are accepted only with every required size" {
  rules = Rules { alignment: 16, required: [32, 64] }
  expect rules.accept([32, 64], 40) and rules.accept([16, 32, 48, 64, 80], 70)

  classes: List<Int> = each([], [64], [32, 48], [48, 64], [32, 32, 64], [32, 40, 64], [64, 32, 64])
  expect not rules.accept(classes, 40)
}
