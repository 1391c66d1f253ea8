import test_tabs { BrowserTab, css, open_tab, role, wait }
import ./game/samples { sill_too_early }
import ./views/player {
  answer, drill_at, drill_here, follow_her_trail, go, open_on_touch_screen, open_with_order,
  open_without_flights, sort_events, wall_row,
}

test "the page opens on sky above a canyon" with test_tabs {
  tab = open_tab("/")
  wait(1s)
  view = role(:img, "The view from the air")
  sky = tab.color_at(view, 300.0, 2.0)
  rock = tab.color_at(view, 20.0, 600.0)
  expect sky.b > sky.r and rock.r > rock.b
}

test "README.md's first game goes as it's told" with test_tabs {
  set_time_limit(180s)
  tab = open_without_flights()
  tab.click("Take me to wall 1")
  for index, (older, younger) in [
    ("Great Fold", "Slate-blue Sill"),
    ("Red Beds", "Great Fold"),
    ("Slate-blue Sill", "Diamond Pipe"),
    ("Diamond Pipe", "Turquoise Fault"),
    ("Turquoise Fault", "Raven Fault"),
    ("Raven Fault", "Pale Beds"),
  ] {
    if index > 0 { tab.click("Next wall") }
    tab.click(css(".choice", text: older))
    expect tab.texts(wall_row(index + 1)) == ["{index + 1} {older} before {younger} You're here"]
  }

  expect tab.is_visible("6 of 6 walls read")
  tab.click("Put them in order")
  expect tab.has_text(css(".progress"), "This order goes against 5 of your notes.")
  sort_events(tab)
  expect tab.texts(css(".timeline .name")).join(", ")
    == "Pale Beds, Raven Fault, Turquoise Fault, Diamond Pipe, Slate-blue Sill, Great Fold, Red Beds"
  expect tab.is_visible("This fits all of your notes.")

  tab.click("Choose where to drill")
  expect tab.texts(css(".legs li"))
    == ["Turquoise Fault moved it 246 m southeast.", "Raven Fault moved it 256 m southeast."]
  tab.click("Follow my trail")
  expect tab.texts(css(".rig-place, .outlook p")) == [
    "The rig is 490 m southeast of the vent.",
    "The hole would go 367 m deep.",
    "Your order expects 72 m of ore.",
  ]

  drill_here(tab)
  expect tab.is_visible("Diamonds!") and tab.is_visible("367 of 367 m match.")
  expect tab.is_visible("The core has 72 m of blue ore from the pipe's crown.")
}

test "every screen fits a phone, and picking a wall brings the view back up" with test_tabs {
  set_time_limit(120s)
  tab = open_without_flights()
  tab.resize(360, 700)
  answer(tab, 6, "Raven Fault")
  question = tab.bounding_box(css(".question"))
  expect tab.bounding_box(css(".stage")).y >= 0.0 and question.y + question.height < 700.0
  expect not tab.bounding_boxes(css(".tag")).any(tag => tag.overlaps(question))
  drill_at(tab, 346.0, -347.0)
  for screen in ["Read the walls", "Order the events", "Drill", "The true story"] {
    tab.click(screen)
    expect not tab.overflows_horizontally(css("html"))
  }
}

const tab_names: List<Text> = ["Read the walls", "Order the events", "Drill", "The true story"]

fn expect_whole_tabs(tab: BrowserTab, width: Int) {
  expect tab.texts(role(:tab)) == tab_names
  for scroller in ["html", "[role=tablist]"] {
    expect not tab.overflows_horizontally(css(scroller))
  }

  for name in tab_names {
    box = tab.bounding_box(role(:tab, name))
    expect 0.0 <= box.x and box.x + box.width <= F64(width)
    expect not tab.overflows_horizontally(role(:tab, name))
  }
}

test "on a phone, all four tabs show whole, whichever is selected" with test_tabs {
  set_time_limit(180s)
  tab = open_on_touch_screen()
  drill_at(tab, 346.0, -347.0)
  for (width, height) in [(390, 800), (360, 740), (320, 568)] {
    tab.resize(width, height)
    for name in tab_names {
      tab.tap(name)
      expect_whole_tabs(tab, width)
    }
  }
}

// The layout changes at 960 wide, and between upright and sideways. Canyon 999's button is as wide
// as any.
test "all four tabs show whole at any width from 320, upright or sideways" with test_tabs {
  set_time_limit(180s)
  has_touch = each(true, false)
  tab = if has_touch { open_on_touch_screen() } else { open_without_flights() }
  go(tab, 1, 999)
  tab.click("Order the events")
  for width in List.filled_by(18, step => 320 + 40 * step) + [961] {
    for height in [300, 1100] {
      tab.resize(width, height)
      expect_whole_tabs(tab, width)
    }
  }
}

test "nothing that's done at random breaks the page" with test_tabs {
  set_time_limit(180s)
  open_without_flights().run_random_steps(50)
}

test "nothing that's done at random breaks the page once she has a forecast" with test_tabs {
  set_time_limit(180s)
  tab = open_with_order(1, sill_too_early)
  follow_her_trail(tab)
  tab.run_random_steps(40)
}
