import test_tabs { open_tab, wait }

import ./helpers { color_at, water_color }

test "tanks are drawn where the rules have them, and a hollow one is dry inside" with test_tabs {
  tab = open_tab("/")
  wait(100ms)
  for tank in shipyard.build_round(1, 3).deck.tanks {
    expect (color_at(tab, tank.center) == water_color) == (tank.shape is not :hollow(_, _))
  }
}
