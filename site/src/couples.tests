import ./test_helpers/samples { clover, lineup }

test "a couple are side by side in either order, and across a ring's last and first places" {
  letters = each("Ss!3456", "sS!3456", "S1!s456", "s1!S456", "0s!345S")
  expect are_side_by_side(clover(), lineup(letters), :star)
}

test "sharing a ring isn't enough, and nor is having the same neighbor" {
  expect not are_side_by_side(clover(), lineup("S1s!456"), :star)
  expect not are_side_by_side(clover(), lineup("01S!s56"), :star)
}

test "every couple has to be together, each with their own partner" {
  expect are_all_reunited(clover(), lineup("!SsHh56"))
  expect not are_all_reunited(clover(), lineup("!SsH4h6"))
  expect not are_all_reunited(clover(), lineup("!ShHs56"))
}
