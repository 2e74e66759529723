import ./test_helpers/samples { clover, lineup }

test "a ring without the clumsy guest steps clockwise, alone" {
  expect after_call(clover(), lineup("0123!56"), 0) == lineup("3012!56")
}

test "his ring steps anticlockwise, and then the next ring does" {
  // The first ring's step gives 1!30456.
  expect after_call(clover(), lineup("01!3456"), 0) == lineup("0!34516")
}

test "the last ring pulls the first" {
  // The last ring's step gives 50234!1.
  expect after_call(clover(), lineup("012345!"), 2) == lineup("02354!1")
}

test "he upsets each of the rings that share his place" {
  dancers = lineup("012!456")
  pulled = [0, 1, 2].map(ring => rule_on(clover(), dancers, ring).pulled?.ring)
  expect pulled == [1, 2, none]
}

test "a pulled ring pulls no other, even though he's in it" {
  // He steps from place 3 to place 2, and only then is the second ring pulled.
  expect after_call(clover(), lineup("012!456"), 0) == lineup("02!4516")

  // Here the first step leaves him in place 3, so the pulled ring carries him on.
  expect after_call(clover(), lineup("!123456"), 0) == lineup("!234516")
}
