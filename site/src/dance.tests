import ./test_helpers/samples { clover, lineup }

test "a dance is made when its solution works and fits the tune" {
  dance = Dance.checked(clover(), lineup("01S3s5!"), 1, [0]) else panic("it was refused")
  expect dance.couples() == [:star]
}

test "a solution is refused if it's wrong, too long or calls a ring that isn't there" {
  solution: List<Size> = each([], [2], [3], [0, 0, 0, 0, 0])
  expect Dance.checked(clover(), lineup("01S3s5!"), 4, solution) is none
}

test "a start is refused if someone is missing or doubled, or there's nothing to do" {
  letters = each("01S3s56", "01S3s!!", "00S3s5!", "h1S3s5!", "01S3s!", "0Ss345!")
  expect Dance.checked(clover(), lineup(letters), 4, [0]) is none
}
