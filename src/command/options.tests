test "the defaults are the documented ones" {
  options = Options { file: none, required: [], max_step: none, max_size: none, no_test: false }
  expect (options.classes, options.max_pages, options.format) == (32, 16, :report)
  expect [options.align, options.page, options.max_table, options.region].map(size => "{size}")
    == ["16", "4K", "64K", "256M"]
}
