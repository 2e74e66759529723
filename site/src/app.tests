import test_tabs { open_tab }
import ./onlooker { standing }

with test_tabs

test "the first dance is drawn with everyone in their starting place" {
  expect standing(open_tab("/"), :yard) == "Ada . . . . . . . Barnaby Ned"
}
