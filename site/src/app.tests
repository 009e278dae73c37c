import test_tabs

import ./helpers { open_warning }

with test_tabs

test "clicking and typing at random breaks nothing" {
  set_time_limit(5m)
  tab = open_warning(1, :phone)
  tab.run_random_steps(40)
}
