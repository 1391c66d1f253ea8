import test_tabs { BrowserTab, css, wait }
import ../game/samples { raven_too_late, right_answers, true_order }
import ./player {
  answer, color_under, drill_at, drill_her_trail, move_event, open_with_order, open_without_flights,
  read_every_wall, sort_events, store_save, stored_save, wall_row,
}

with test_tabs

fn events(tab: BrowserTab) -> List<Text> { tab.texts(css(".timeline .name")) }

test "only events that she has seen on a wall are there to be ordered" {
  tab = open_without_flights()
  tab.click("Order the events")
  expect tab.has_text(css("aside"), "There's nothing to put in order yet.")
  tab.click("Go and read wall 3")
  tab.click(css(".choice", text: "Slate-blue Sill"))
  tab.click("Order the events")
  expect events(tab) == ["Diamond Pipe", "Slate-blue Sill"]
  expect tab.is_visible("This fits your notes so far, with 5 walls still to read.")
}

test "a photograph disagrees until its two events are the right way round" {
  set_time_limit(120s)
  tab = open_without_flights()
  read_every_wall(tab)
  tab.click("Put them in order")
  expect tab.texts(css(".progress")) == [
    "This order goes against 5 of your notes. One puts the Great Fold below the Slate-blue Sill.",
  ]
  expect tab.texts(css(".clash .pin")) == ["1", "3", "4", "5", "6"]
  sort_events(tab)
  expect events(tab) == [
    "Pale Beds", "Raven Fault", "Turquoise Fault", "Diamond Pipe", "Slate-blue Sill", "Great Fold",
    "Red Beds",
  ]
  expect tab.is_visible("This fits all of your notes.") and tab.count(css(".clash")) == 0
}

test "a photograph is of its own wall" {
  tab = open_without_flights()
  answer(tab, 4, "Diamond Pipe")
  tab.click("Order the events")
  wait(2s)
  box = tab.bounding_box(css(".photos canvas"))
  fault = tab.color_at(css(".photos canvas"), box.width / 2.0, box.height / 2.0)
  expect fault.r < 70 and fault.g > 110 and fault.b > 110
}

test "after a click on a tab the arrow keys fly, and on other screens they don't" {
  tab = open_without_flights()
  tab.click("Order the events")
  tab.key_down("e")
  wait(1s)
  tab.key_up("e")
  tab.click("Read the walls")
  wait(250ms)
  tab.key_down("right")
  wait(1250ms)
  expect tab.is_visible("400 m up, facing south")
}

test "a photograph names the rock under each dot, whichever way she read its wall" {
  set_time_limit(120s)
  tab = open_without_flights()
  tab.resize(each(1280, 360), 800)
  for older in ["Turquoise Fault", "Raven Fault"] {
    tab.click("Read the walls")
    answer(tab, 5, older)
    tab.click("Order the events")
    wait(2s)
    expect tab.texts(css(".print .tag")) == ["Raven Fault", "Turquoise Fault"]
    dots = tab.bounding_boxes(css(".print circle"))
    tags = tab.bounding_boxes(css(".print .tag"))
    expect tags[0].x + tags[0].width < tags[1].x
    expect not dots.any(dot => tags.any(tag => tag.overlaps(dot)))
    colors = dots.map(dot => color_under(tab, css(".print canvas"), dot))
    expect colors[0].r < 50 and colors[0].g < 50
    expect colors[1].r < 70 and colors[1].g > 110 and colors[1].b > 110
  }
}

fn evidence(tab: BrowserTab) -> List<Text> { tab.texts(css(".evidence p:not(.caveat)")) }

test "how much of a core her order matches keeps up as she drags, by keys or by the mouse" {
  set_time_limit(120s)
  tab = open_with_order(2, raven_too_late)
  drill_her_trail(tab)
  tab.click("Order the events")
  before: List<Text> = ["Your order matches 183 of core 1's 367 m."]
  after: List<Text> = ["Your order matches 367 of core 1's 367 m."]
  expect evidence(tab) == before and tab.is_visible("A wrong order can match every meter.")

  tab.press_in(css(".timeline button[aria-label*='Raven Fault']"), "space")
  for _ in 0..2 { tab.press("down") }
  expect evidence(tab) == after
  tab.press("escape")
  expect evidence(tab) == before

  wait(1s)
  list = css(".timeline ul")
  (top, rows) = (tab.bounding_box(list).y, tab.bounding_boxes(css(".timeline li")))
  tab.point_at(list, 150.0, rows[5].y - top + 20.0)
  tab.pointer_down()
  for row in [6, 7] {
    tab.point_at(list, 150.0, rows[row].y - top + 28.0)
    wait(500ms)
  }

  expect evidence(tab) == after
  tab.pointer_up()
  wait(1s)
  expect evidence(tab) == after and events(tab)[7..] == ["Raven Fault", "Red Beds"]
}

test "a core counts once it's up, and each has its own line" {
  set_time_limit(120s)
  tab = open_with_order(1, true_order)
  drill_at(tab, 0.0, 0.0)
  tab.click("Follow my trail")
  tab.click("Drill here")
  tab.click("Order the events")
  expect evidence(tab) == ["Your order matches 150 of core 1's 150 m."]
  wait(3s)
  move_event(tab, "Slate-blue Sill", "down", 1)
  expect evidence(tab)
    == ["Your order matches 150 of core 1's 150 m.", "Your order matches 335 of core 2's 367 m."]
}

test "a hole that was drilled with events missing is evidence later, but never has a forecast" {
  set_time_limit(180s)
  is_from_an_older_save = each(false, true)
  tab = open_without_flights()
  for wall in [4, 5] { answer(tab, wall, right_answers[wall - 1].title) }
  drill_at(tab, 0.0, 0.0)
  expect tab.texts(css(".log li")) == ["0–46 m Red Beds", "46–150 m Ancient basement"]
  expect tab.is_visible("This hole has no forecast.")
  tab.click("Order the events")
  expect tab.count(css(".evidence")) == 0

  tab.click("Read the walls")
  for wall in [2, 3, 6] { answer(tab, wall, right_answers[wall - 1].title) }
  tab.click("Order the events")
  for place, feature in true_order.reversed() {
    now = events(tab).find(feature.title) else panic("every event is listed")
    if now > place { move_event(tab, feature.title, "up", now - place) }
  }

  if is_from_an_older_save {
    saved = stored_save(tab) else panic("the hole is saved")
    older = saved.replace(`,"order":["raven_fault","turquoise_fault","pipe"]`, "")
    expect older != saved
    store_save(tab, older)
    player.reload(tab)
    tab.click("Order the events")
  }

  expect events(tab).reversed() == true_order.map(feature => copy feature.title)
  expect evidence(tab) == ["Your order matches 150 of core 1's 150 m."]
  tab.click("Drill")
  expect tab.is_visible("This hole has no forecast.") and tab.count(css(".comparison")) == 0
}

test "a photograph leads back to its wall, where her answer is still chosen" {
  set_time_limit(120s)
  tab = open_without_flights()
  answer(tab, 3, "Slate-blue Sill")

  // She leaves the wall, so that the photograph has to fly her back.
  tab.click(wall_row(6))
  tab.click("Order the events")
  tab.click("Go back to wall 3")
  expect tab.is_visible("Wall 3: which came first?")
  expect tab.texts(css(".choice[aria-pressed=true]")) == ["Slate-blue Sill"]
}
