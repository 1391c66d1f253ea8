import test_tabs { BoundingBox, BrowserTab, css, wait }
import ../flight/camera { Camera }
import ../flight/trip { camera_at }
import ../game/samples { canyon_numbered }
import ../survey/outcrop { extent_to_read }
import ./player {
  answer, open_game, open_on_touch_screen, open_without_flights, sky_view, wall_row,
}

with test_tabs

test "she flies to a wall, answers, and changes her mind" {
  tab = open_game()
  expect tab.count(css(".question")) == 0
  tab.click(wall_row(3))
  wait(7s)
  expect tab.is_visible("Wall 3: which came first?")
  expect tab.texts(css(".tag")) == ["Diamond Pipe", "Slate-blue Sill"]
  choices = tab.bounding_boxes(css(".choice"))
  tab.click(css(".choice", text: "Diamond Pipe"))
  expect tab.bounding_boxes(css(".choice")) == choices
  expect tab.texts(wall_row(3)) == ["3 Diamond Pipe before Slate-blue Sill You're here"]
  tab.double_click(css(".choice", text: "Slate-blue Sill"))
  expect tab.texts(wall_row(3)) == ["3 Slate-blue Sill before Diamond Pipe You're here"]
  expect tab.is_visible("1 of 6 walls read")
}

test "the question goes when she turns away" {
  tab = open_without_flights()
  tab.click(wall_row(3))
  expect tab.count(css(".question")) == 1
  tab.key_down("left")
  wait(1s)
  expect tab.count(css(".question")) == 0 and tab.count(css(".tag")) == 0
}

// At this size, a drag of 122 pixels turns her 0.39 radians.
test "a question goes when its wall runs off a phone's screen, and is back on a wider one" {
  tab = open_without_flights()
  tab.resize(390, 800)
  tab.click(wall_row(1))
  wait(500ms)
  expect tab.is_visible("Wall 1: which came first?")
  tab.point_at(sky_view, 200.0, 100.0)
  tab.pointer_down()
  tab.point_at(sky_view, 78.0, 100.0)
  tab.pointer_up()
  expect tab.count(css(".question")) == 0 and tab.count(css(".stage > .pin", text: "1")) == 1
  tab.resize(900, 350)
  wait(500ms)
  expect tab.is_visible("Wall 1: which came first?")
}

test "the next wall is the next one that's unread, going round" {
  tab = open_without_flights()
  tab.click("Take me to wall 1")
  tab.click(css(".choice", text: "Great Fold"))
  answer(tab, 6, "Raven Fault")
  tab.click("Next wall")
  expect tab.is_visible("Wall 2: which came first?")
}

test "on a phone that's held sideways, the card doesn't hide what it asks about" {
  tab = open_without_flights()
  tab.resize(667, 320)
  answer(tab, 4, "Diamond Pipe")
  card = tab.bounding_box(css(".question"))
  expect not tab.bounding_boxes(css(".leader circle")).any(dot => dot.overlaps(card))
}

// Where the piece of wall that's judged is in the window.
fn box_of(outcrop: Outcrop, camera: Camera, view: BoundingBox) -> BoundingBox {
  (across, up) = extent_to_read(outcrop.older.feature, outcrop.younger.feature)
  lens = camera.lens(view.width, view.height)
  corners = outcrop.wall.corners(across, up).filter_map(corner => lens.project(corner))
  (left, top) = (min(corners[0].x, corners[2].x), min(corners[0].y, corners[1].y))
  (right, bottom) = (max(corners[1].x, corners[3].x), max(corners[2].y, corners[3].y))
  BoundingBox { x: view.x + left, y: view.y + top, width: right - left, height: bottom - top }
}

// Drags the scenery to the right and down, by shares of the focal length.
fn look_around(tab: BrowserTab, edit camera: Camera, right: F64, down: F64) {
  view = tab.bounding_box(sky_view)
  focal_length = camera.lens(view.width, view.height).focal_length
  (dx, dy) = ((right * focal_length).round(), (down * focal_length).round())
  (x, y) = ((view.width / 2.0).round(), (view.height / 2.0).round())
  tab.point_at(sky_view, x, y)
  tab.pointer_down()
  tab.point_at(sky_view, x + dx, y + dy)
  tab.pointer_up()
  camera.heading -= dx / focal_length
  camera.tilt += dy / focal_length
}

test "on any screen and from any angle, she sees the card and all of the wall that it asks about" {
  set_time_limit(180s)
  (width, height) = each((1280, 800), (1000, 590), (667, 320), (360, 640), (320, 500))
  canyon = canyon_numbered(1)
  tab = open_without_flights()
  tab.resize(width, height)
  for (wall, turn) in [(0, 0.09), (3, 0.36)] {
    outcrop = canyon.outcrops[wall]
    for (right, down) in [(0.0, 0.0), (turn, -0.22), (-turn, 0.42)] {
      answer(tab, wall + 1, outcrop.older.feature.title)
      var camera = camera_at(outcrop.wall)
      look_around(tab, edit camera, right, down)
      card = tab.bounding_box(css(".question"))
      expect card.y >= 0.0 and card.y + card.height <= F64(height)
      piece = box_of(outcrop, camera, tab.bounding_box(sky_view))
      expect not tab.bounding_boxes(css(".question, .minimap")).any(box => box.overlaps(piece))
    }
  }
}

test "on a phone's touch screen, the card keeps off the wall, and its buttons need no scrolling" {
  set_time_limit(180s)
  (width, height) = each((390, 800), (360, 740), (320, 568))
  tab = open_on_touch_screen()
  tab.resize(width, height)
  for wall, outcrop in canyon_numbered(1).outcrops {
    answer(tab, wall + 1, outcrop.older.feature.title)
    piece = box_of(outcrop, camera_at(outcrop.wall), tab.bounding_box(sky_view))
    expect piece.y >= 0.0 and not tab.bounding_box(css(".question")).overlaps(piece)
    expect tab.bounding_boxes(css(".question button")).all(box => box.y + box.height <= F64(height))
  }
}
