fn pages_in_order(minutes: [(Minutes, Minutes)]) -> List<Int> {
  var jobs = List<Job>()
  for i, (inking, backgrounds) in minutes { jobs.push(Job { page: i + 1, inking, backgrounds }) }
  order(jobs).map(job => job.page)
}

test "quick inking goes first, and quick backgrounds last" {
  expect pages_in_order([(5, 2), (1, 6), (9, 7), (3, 8), (10, 4)]) == [2, 4, 3, 5, 1]
}

test "pages that tie go by their numbers" {
  expect pages_in_order([(4, 1), (2, 9), (9, 1), (2, 2), (2, 5)]) == [2, 4, 5, 1, 3]
}

test "a page with no characters goes first, and one with no backgrounds last" {
  expect pages_in_order([(1, 0), (6_000, 6_000), (0, 1)]) == [3, 2, 1]
  expect pages_in_order([]).is_empty()
}
