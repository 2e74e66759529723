import test_tabs { open_tab }
import ./speaker { Silence, Speaker }

with test_tabs, Speaker = Silence {}

test "clicking about at random breaks nothing" {
  set_time_limit(120s)
  tab = open_tab("/?dance=11")
  tab.run_random_steps(80)
  expect tab.is_visible("Two Left Feet")
}
