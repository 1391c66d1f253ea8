import test_tabs { BoundingBox, BrowserTab, becomes_true, css, wait }
import ../flight/camera { Camera }
import ../flight/trip { camera_at }
import ../game/samples { canyon_numbered }
import ../space { Point }
import ../survey/outcrop { extent_to_read }
import ./player {
  answer, color_under, go, open_game, open_on_touch_screen, open_without_flights, sky_view,
  wall_row,
}

with test_tabs

test "she flies to a wall, answers, and changes her mind" {
  tab = open_game()
  expect tab.count(css(".question")) == 0
  tab.click(wall_row(3))
  wait(7s)
  expect tab.is_visible("Wall 3: which came first?")
  expect tab.texts(css(".tag")) == ["Diamond Pipe", "Slate-blue Sill"]
  choices = tab.bounding_boxes(css(".choice"))
  tab.click(css(".choice", text: "Diamond Pipe"))
  expect tab.bounding_boxes(css(".choice")) == choices
  expect tab.texts(wall_row(3)) == ["3 Diamond Pipe before Slate-blue Sill You're here"]
  tab.double_click(css(".choice", text: "Slate-blue Sill"))
  expect tab.texts(wall_row(3)) == ["3 Slate-blue Sill before Diamond Pipe You're here"]
  expect tab.is_visible("1 of 6 walls read")
}

test "the question goes when she turns away" {
  tab = open_without_flights()
  tab.click(wall_row(3))
  expect tab.count(css(".question")) == 1
  tab.key_down("left")
  wait(1s)
  expect tab.count(css(".question")) == 0 and tab.count(css(".tag")) == 0
}

// At this size, a drag of 122 pixels turns her 0.39 radians.
test "a question goes when its wall runs off a phone's screen, and is back on a wider one" {
  tab = open_without_flights()
  tab.resize(390, 800)
  tab.click(wall_row(1))
  wait(500ms)
  expect tab.is_visible("Wall 1: which came first?")
  tab.point_at(sky_view, 200.0, 100.0)
  tab.pointer_down()
  tab.point_at(sky_view, 78.0, 100.0)
  tab.pointer_up()
  expect tab.count(css(".question")) == 0 and tab.count(css(".stage > .pin", text: "1")) == 1
  tab.resize(900, 350)
  wait(500ms)
  expect tab.is_visible("Wall 1: which came first?")
}

test "the next wall is the next one that's unread, going round" {
  tab = open_without_flights()
  tab.click("Take me to wall 1")
  tab.click(css(".choice", text: "Great Fold"))
  answer(tab, 6, "Raven Fault")
  tab.click("Next wall")
  expect tab.is_visible("Wall 2: which came first?")
}

fn tap(tab: BrowserTab, key: Str) {
  tab.key_down(key)
  wait(100ms)
  tab.key_up(key)
  wait(1s)
}

test "when a tap loses an unread wall's question, the large button leads back to it" {
  set_time_limit(180s)
  tab = open_without_flights()
  tab.resize(1280, 800)
  go(tab, 1, 2)
  tab.set_frame_rate(30)
  expect tab.texts(css(".invitation")) == ["Take me to wall 1"]
  tab.click(wall_row(4))
  tap(tab, "d")
  expect tab.count(css(".question")) == 0
  expect tab.texts(css(".invitation")) == ["Take me to wall 4"]
  tab.click("Take me to wall 4")
  expect tab.is_visible("Wall 4: which came first?")
  tab.click(css(".choice", text: "Red Beds"))
  tap(tab, "d")
  expect tab.texts(css(".invitation")) == ["Take me to wall 1"]
}

test "a label points at rock of its own feature's color" {
  tab = open_without_flights()
  tab.click(wall_row(5))
  wait(5s)
  expect tab.texts(css(".tag")) == ["Raven Fault", "Turquoise Fault"]
  colors = tab.bounding_boxes(css(".leader circle")).map(dot => color_under(tab, sky_view, dot))
  expect colors[0].r < 50 and colors[0].g < 50
  expect colors[1].r < 70 and colors[1].g > 110 and colors[1].b > 110
}

// Here the pipe's tag covers one place where the dike meets it, and the dike's dot the other.
test "she can take the labels off a wall and answer, and the next wall has its own" {
  set_time_limit(180s)
  tab = open_without_flights()
  tab.resize(390, 800)
  go(tab, 1, 452)
  tab.click(wall_row(3))
  expect tab.texts(css(".tag")) == ["Black Dike", "Diamond Pipe"]
  tab.click("Hide labels")
  expect tab.count(css(".tag, .leader")) == 0 and tab.is_visible("Show labels")

  // The dike is at the pipe's left above the sill, and at its right by the scree.
  wait(3s)
  for (x, y) in [(152.0, 145.0), (223.0, 282.0)] {
    rock = tab.color_at(sky_view, x, y)
    expect max(rock.r, rock.g) < 90 and rock.b < 70
  }

  tab.click(css(".choice", text: "Black Dike"))
  expect tab.texts(wall_row(3)) == ["3 Black Dike before Diamond Pipe You're here"]
  expect tab.count(css(".tag, .leader")) == 0

  tab.click(wall_row(4))
  expect tab.count(css(".tag")) == 2 and tab.count(css(".leader")) == 2
  tab.press_in("Hide labels", "enter")
  expect tab.count(css(".tag, .leader")) == 0 and tab.is_focused("Show labels")
  tab.press("space")
  expect tab.count(css(".tag")) == 2 and tab.is_focused("Hide labels")
}

test "on a phone that's held sideways, the card doesn't hide what it asks about" {
  tab = open_without_flights()
  tab.resize(667, 320)
  answer(tab, 4, "Diamond Pipe")
  card = tab.bounding_box(css(".question"))
  expect not tab.bounding_boxes(css(".leader circle")).any(dot => dot.overlaps(card))
}

// Where the piece of wall that's judged is in the window.
fn box_of(outcrop: Outcrop, camera: Camera, view: BoundingBox) -> BoundingBox {
  (across, up) = extent_to_read(outcrop.older.feature, outcrop.younger.feature)
  lens = camera.lens(view.width, view.height)
  corners = outcrop.wall.corners(across, up).filter_map(corner => lens.project(corner))
  (left, top) = (min(corners[0].x, corners[2].x), min(corners[0].y, corners[1].y))
  (right, bottom) = (max(corners[1].x, corners[3].x), max(corners[2].y, corners[3].y))
  BoundingBox { x: view.x + left, y: view.y + top, width: right - left, height: bottom - top }
}

// Drags the scenery to the right and down, by shares of the focal length.
fn look_around(tab: BrowserTab, edit camera: Camera, right: F64, down: F64) {
  view = tab.bounding_box(sky_view)
  focal_length = camera.lens(view.width, view.height).focal_length
  (dx, dy) = ((right * focal_length).round(), (down * focal_length).round())
  (x, y) = ((view.width / 2.0).round(), (view.height / 2.0).round())
  tab.point_at(sky_view, x, y)
  tab.pointer_down()
  tab.point_at(sky_view, x + dx, y + dy)
  tab.pointer_up()
  camera.heading -= dx / focal_length
  camera.tilt += dy / focal_length
}

test "on any screen and from any angle, she sees the card and all of the wall that it asks about" {
  set_time_limit(180s)
  (width, height) = each((1280, 800), (1000, 590), (667, 320), (360, 640), (320, 500))
  canyon = canyon_numbered(1)
  tab = open_without_flights()
  tab.resize(width, height)
  for (wall, turn) in [(0, 0.09), (3, 0.36)] {
    outcrop = canyon.outcrops[wall]
    for (right, down) in [(0.0, 0.0), (turn, -0.22), (-turn, 0.42)] {
      answer(tab, wall + 1, outcrop.older.feature.title)
      var camera = camera_at(outcrop.wall)
      look_around(tab, edit camera, right, down)
      card = tab.bounding_box(css(".question"))
      expect card.y >= 0.0 and card.y + card.height <= F64(height)
      piece = box_of(outcrop, camera, tab.bounding_box(sky_view))
      expect not tab.bounding_boxes(css(".question, .minimap")).any(box => box.overlaps(piece))
    }
  }
}

test "on a phone's touch screen, the card keeps off the wall, and its buttons need no scrolling" {
  set_time_limit(180s)
  (width, height) = each((390, 800), (360, 740), (320, 568))
  tab = open_on_touch_screen()
  tab.resize(width, height)
  for wall, outcrop in canyon_numbered(1).outcrops {
    answer(tab, wall + 1, outcrop.older.feature.title)
    piece = box_of(outcrop, camera_at(outcrop.wall), tab.bounding_box(sky_view))
    expect piece.y >= 0.0 and not tab.bounding_box(css(".question")).overlaps(piece)
    expect tab.bounding_boxes(css(".question button")).all(box => box.y + box.height <= F64(height))
  }
}

// All that may lie over the picture, but for the gauge, the flight buttons and the small map.
const overlays = css(".stage > :not(.windshield, .gauges, .dashboard, .minimap)")

test "at every wall, on any screen, one press leaves the rock bare and the question as it was" {
  set_time_limit(180s)
  (width, height) = each((1280, 800), (667, 320), (320, 500))
  tab = open_without_flights()
  tab.resize(width, height)

  // The last is a wall whose labels she has hidden before.
  for wall in [1, 2, 3, 4, 5, 6, 1] {
    tab.click(wall_row(wall))
    expect tab.count(overlays) == 4
    choices = tab.bounding_boxes(css(".choice"))
    button = tab.bounding_box("Hide labels")
    expect not button.overlaps(tab.bounding_box(sky_view))
    expect button.x + button.width <= F64(width) and button.y + button.height <= F64(height)
    tab.click("Hide labels")
    expect tab.count(overlays) == 0 and tab.bounding_boxes(css(".choice")) == choices
  }
}

test "hidden labels stay so while she looks around, but not on a photograph or in a new canyon" {
  set_time_limit(120s)
  tab = open_without_flights()
  answer(tab, 3, "Slate-blue Sill")
  tab.click("Hide labels")
  tab.key_down("left")
  wait(1s)
  tab.key_up("left")
  expect tab.count(css(".question")) == 0
  tab.click(wall_row(3))
  expect tab.is_visible("Show labels") and tab.count(css(".tag")) == 0
  tab.click("Order the events")
  expect becomes_true(5s, () => tab.count(css(".print .tag")) == 2)
  go(tab, 1, 2)
  tab.click(wall_row(3))
  expect tab.is_visible("Hide labels") and tab.count(css(".tag")) == 2
}

test "where a wall's two dots are close together, both names can still be read" {
  tab = open_without_flights()
  tab.click(wall_row(5))
  tags = tab.bounding_boxes(css(".tag"))
  expect not tags[0].overlaps(tags[1])
}

// The longest name's tag is 119 by 25 pixels.
fn tag_at(place: Pixel) -> BoundingBox {
  BoundingBox { x: place.x - 62.0, y: place.y - 13.0, width: 124.0, height: 26.0 }
}

test "wherever the dots are, both tags are whole, and clear of the dots and the contact" (
  places: [(u8, u8); 3],
) {
  lens = Camera { eye: Point { x: 0.0, y: 0.0 }, heading: 0.0 }.lens(320.0, 255.0)
  dots = places.map(((x, y)) => Pixel { x: F64(x) * 1.25, y: F64(y) })
  (first, second) = tag_places(dots[0], dots[1], dots[2], lens)
  expect not tag_at(first).overlaps(tag_at(second))
  for tag in [tag_at(first), tag_at(second)] {
    expect 0.0 <= tag.x <= 320.0 - tag.width and 0.0 <= tag.y <= 255.0 - tag.height

    // At the top or the bottom of the picture, there may be no other room for a tag.
    for dot in dots.filter(it => 30.0 < it.y < 225.0) {
      expect not tag.overlaps(BoundingBox {
        x: dot.x - 4.0,
        y: dot.y - 4.0,
        width: 8.0,
        height: 8.0,
      })
    }
  }
}
