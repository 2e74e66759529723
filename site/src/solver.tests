import ./test_helpers/samples { clover, lineup }

test "the search finds the shortest way, and none beyond its limit" {
  expect shortest_way(clover(), lineup("0Ss345!"), 3) == some([])
  expect shortest_way(clover(), lineup("01S3s5!"), 3) == some([0])
  expect shortest_way(clover(), lineup("01S3s5!"), 0) is none
}
