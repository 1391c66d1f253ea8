import test_tabs { BrowserTab, css, open_tab, role, wait }
import ./game/samples { sill_too_early }
import ./views/player {
  answer, drill_at, follow_her_trail, go, open_on_touch_screen, open_with_order,
  open_without_flights,
}

test "the page opens on sky above a canyon" with test_tabs {
  tab = open_tab("/")
  wait(1s)
  view = role(:img, "The view from the air")
  sky = tab.color_at(view, 300.0, 2.0)
  rock = tab.color_at(view, 20.0, 600.0)
  expect sky.b > sky.r and rock.r > rock.b
}

test "every screen fits a phone, and picking a wall brings the view back up" with test_tabs {
  set_time_limit(120s)
  tab = open_without_flights()
  tab.resize(360, 700)
  answer(tab, 6, "Raven Fault")
  question = tab.bounding_box(css(".question"))
  expect tab.bounding_box(css(".stage")).y >= 0.0 and question.y + question.height < 700.0
  expect not tab.bounding_boxes(css(".tag")).any(tag => tag.overlaps(question))
  drill_at(tab, 346.0, -347.0)
  for screen in ["Read the walls", "Order the events", "Drill", "The true story"] {
    tab.click(screen)
    expect not tab.overflows_horizontally(css("html"))
  }
}

const tab_names: List<Text> = ["Read the walls", "Order the events", "Drill", "The true story"]

fn expect_whole_tabs(tab: BrowserTab, width: Int) {
  expect tab.texts(role(:tab)) == tab_names
  for scroller in ["html", "[role=tablist]"] {
    expect not tab.overflows_horizontally(css(scroller))
  }

  for name in tab_names {
    box = tab.bounding_box(role(:tab, name))
    expect 0.0 <= box.x and box.x + box.width <= F64(width)
    expect not tab.overflows_horizontally(role(:tab, name))
  }
}

test "on a phone, all four tabs show whole, whichever is selected" with test_tabs {
  set_time_limit(180s)
  tab = open_on_touch_screen()
  drill_at(tab, 346.0, -347.0)
  for (width, height) in [(390, 800), (360, 740), (320, 568)] {
    tab.resize(width, height)
    for name in tab_names {
      tab.tap(name)
      expect_whole_tabs(tab, width)
    }
  }
}

// The layout changes at 960 wide, and between upright and sideways. Canyon 999's button is as wide
// as any.
test "all four tabs show whole at any width from 320, upright or sideways" with test_tabs {
  set_time_limit(180s)
  has_touch = each(true, false)
  tab = if has_touch { open_on_touch_screen() } else { open_without_flights() }
  go(tab, 1, 999)
  tab.click("Order the events")
  for width in List.filled_by(18, step => 320 + 40 * step) + [961] {
    for height in [300, 1100] {
      tab.resize(width, height)
      expect_whole_tabs(tab, width)
    }
  }
}

test "nothing that's done at random breaks the page" with test_tabs {
  set_time_limit(180s)
  open_without_flights().run_random_steps(50)
}

test "nothing that's done at random breaks the page once she has a forecast" with test_tabs {
  set_time_limit(180s)
  tab = open_with_order(1, sill_too_early)
  follow_her_trail(tab)
  tab.run_random_steps(40)
}
