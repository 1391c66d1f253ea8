import test_tabs { open_tab, role, wait }

test "the page opens on sky above a canyon" with test_tabs {
  tab = open_tab("/")
  wait(1s)
  view = role(:img, "The view from the air")
  sky = tab.color_at(view, 300.0, 2.0)
  rock = tab.color_at(view, 20.0, 600.0)
  expect sky.b > sky.r and rock.r > rock.b
}
