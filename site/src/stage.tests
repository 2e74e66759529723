import test_tabs { open_tab }
import ./speaker { Silence, Speaker }
import ./test_helpers/onlooker { standing }
import ./test_helpers/player { dance_through }

with test_tabs, Speaker = Silence {}

test "the first dance is drawn with everyone in their starting place" {
  expect standing(open_tab("/"), :yard) == "Ada . . . . . . . Barnaby Ned"
}

test "a call turns its ring clockwise, or with Barnaby turns two rings back" {
  tab = open_tab("/")
  dance_through(tab, "A")
  expect standing(tab, :yard) == ". Ada . . . . . . Barnaby Ned"
  dance_through(tab, "B")
  expect standing(tab, :yard) == ". Ada . . . . . Barnaby Ned ."
}
