test "no saved file has been lost" {
  expect [1, 2, 3, 4, 5].map(version => all().count(file => file.version() == version))
    == [10, 10, 4, 2, 2]
  expect Set.of(all().map(file => file.original)).size == Original.all.size
}

// test/saved_files.stet opens every size, with vector instructions, which a test doesn't use.
test "the smaller saved files still give the same cells" {
  smaller = all().filter(file => file.original.shape().count() < 150_000)
  expect smaller[each(0..smaller.size)].has_same_cells()
}
