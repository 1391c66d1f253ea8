import test_tabs { css, wait }
import ./player { answer, open_game, open_without_flights, sky_view, wall_row }

with test_tabs

test "she flies to a wall, answers, and changes her mind" {
  tab = open_game()
  expect tab.count(css(".question")) == 0
  tab.click(wall_row(3))
  wait(7s)
  expect tab.is_visible("Wall 3: which came first?")
  expect tab.texts(css(".tag")) == ["Diamond Pipe", "Slate-blue Sill"]
  tab.click(css(".choice", text: "Diamond Pipe"))
  expect tab.texts(wall_row(3)) == ["3 Diamond Pipe before Slate-blue Sill"]
  tab.double_click(css(".choice", text: "Slate-blue Sill"))
  expect tab.texts(wall_row(3)) == ["3 Slate-blue Sill before Diamond Pipe"]
  expect tab.is_visible("1 of 6 walls read")
}

test "the question goes when she turns away" {
  tab = open_without_flights()
  tab.click(wall_row(3))
  expect tab.count(css(".question")) == 1
  tab.key_down("left")
  wait(1s)
  expect tab.count(css(".question")) == 0 and tab.count(css(".tag")) == 0
}

// At this size, a drag of 122 pixels turns her 0.39 radians.
test "a question goes when its wall runs off a phone's screen, and is back on a wider one" {
  tab = open_without_flights()
  tab.resize(390, 800)
  tab.click(wall_row(1))
  wait(500ms)
  expect tab.is_visible("Wall 1: which came first?")
  tab.point_at(sky_view, 200.0, 100.0)
  tab.pointer_down()
  tab.point_at(sky_view, 78.0, 100.0)
  tab.pointer_up()
  expect tab.count(css(".question")) == 0 and tab.count(css(".stage > .pin", text: "1")) == 1
  tab.resize(900, 350)
  wait(500ms)
  expect tab.is_visible("Wall 1: which came first?")
}

test "the next wall is the next one that's unread, going round" {
  tab = open_without_flights()
  tab.click("Take me to wall 1")
  tab.click(css(".choice", text: "Great Fold"))
  answer(tab, 6, "Raven Fault")
  tab.click("Next wall")
  expect tab.is_visible("Wall 2: which came first?")
}

test "a label points at rock of its own feature's color" {
  tab = open_without_flights()
  tab.click(wall_row(5))
  wait(5s)
  expect tab.texts(css(".tag")) == ["Raven Fault", "Turquoise Fault"]
  top = tab.bounding_box(sky_view).y
  colors = tab.bounding_boxes(css(".leader circle"))
    .map(dot => tab.color_at(sky_view, dot.x + dot.width / 2.0, dot.y + dot.height / 2.0 - top))
  expect colors[0].r < 50 and colors[0].g < 50
  expect colors[1].r < 70 and colors[1].g > 110 and colors[1].b > 110
}

test "on a phone that's held sideways, the card doesn't hide what it asks about" {
  tab = open_without_flights()
  tab.resize(667, 320)
  answer(tab, 4, "Diamond Pipe")
  card = tab.bounding_box(css(".question"))
  expect not tab.bounding_boxes(css(".leader circle")).any(dot => dot.overlaps(card))
}
