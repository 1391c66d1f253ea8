import test_tabs { BoundingBox, becomes_true, css, wait }
import ../flight/camera { Camera }
import ../space { Point }
import ./player { answer, color_under, go, open_without_flights, sky_view, wall_row }

with test_tabs

test "a label points at rock of its own feature's color" {
  tab = open_without_flights()
  tab.click(wall_row(5))
  wait(5s)
  expect tab.texts(css(".tag")) == ["Raven Fault", "Turquoise Fault"]
  colors = tab.bounding_boxes(css(".leader circle")).map(dot => color_under(tab, sky_view, dot))
  expect colors[0].r < 50 and colors[0].g < 50
  expect colors[1].r < 70 and colors[1].g > 110 and colors[1].b > 110
}

// Here the pipe's tag covers one place where the dike meets it, and the dike's dot the other.
test "she can take the labels off a wall and answer, and the next wall has its own" {
  set_time_limit(180s)
  tab = open_without_flights()
  tab.resize(390, 800)
  go(tab, 1, 452)
  tab.click(wall_row(3))
  expect tab.texts(css(".tag")) == ["Black Dike", "Diamond Pipe"]
  tab.click("Hide labels")
  expect tab.count(css(".tag, .leader")) == 0 and tab.is_visible("Show labels")

  // The dike is at the pipe's left above the sill, and at its right by the scree.
  wait(3s)
  for (x, y) in [(152.0, 145.0), (223.0, 282.0)] {
    rock = tab.color_at(sky_view, x, y)
    expect max(rock.r, rock.g) < 90 and rock.b < 70
  }

  tab.click(css(".choice", text: "Black Dike"))
  expect tab.texts(wall_row(3)) == ["3 Black Dike before Diamond Pipe You're here"]
  expect tab.count(css(".tag, .leader")) == 0

  tab.click(wall_row(4))
  expect tab.count(css(".tag")) == 2 and tab.count(css(".leader")) == 2
  tab.press_in("Hide labels", "enter")
  expect tab.count(css(".tag, .leader")) == 0 and tab.is_focused("Show labels")
  tab.press("space")
  expect tab.count(css(".tag")) == 2 and tab.is_focused("Hide labels")
}

// All that may lie over the picture, but for the gauge, the flight buttons and the small map.
const overlays = css(".stage > :not(.windshield, .gauges, .dashboard, .minimap)")

test "at every wall, on any screen, one press hides the labels and leaves the question as it was" {
  set_time_limit(180s)
  (width, height) = each((1280, 800), (667, 320), (320, 500))
  tab = open_without_flights()
  tab.resize(width, height)

  // The last is a wall whose labels she has hidden before.
  for wall in [1, 2, 3, 4, 5, 6, 1] {
    tab.click(wall_row(wall))
    expect tab.count(overlays) == 4
    choices = tab.bounding_boxes(css(".choice"))
    button = tab.bounding_box("Hide labels")
    expect not button.overlaps(tab.bounding_box(sky_view))
    expect button.x + button.width <= F64(width) and button.y + button.height <= F64(height)
    tab.click("Hide labels")
    expect tab.count(overlays) == 0 and tab.bounding_boxes(css(".choice")) == choices
  }
}

test "hidden labels stay so while she looks around, but not on a photograph or in a new canyon" {
  set_time_limit(120s)
  tab = open_without_flights()
  answer(tab, 3, "Slate-blue Sill")
  tab.click("Hide labels")
  tab.key_down("left")
  wait(1s)
  tab.key_up("left")
  expect tab.count(css(".question")) == 0
  tab.click(wall_row(3))
  expect tab.is_visible("Show labels") and tab.count(css(".tag")) == 0
  tab.click("Order the events")
  expect becomes_true(5s, () => tab.count(css(".print .tag")) == 2)
  go(tab, 1, 2)
  tab.click(wall_row(3))
  expect tab.is_visible("Hide labels") and tab.count(css(".tag")) == 2
}

test "where a wall's two dots are close together, both names can still be read" {
  tab = open_without_flights()
  tab.click(wall_row(5))
  tags = tab.bounding_boxes(css(".tag"))
  expect not tags[0].overlaps(tags[1])
}

// The longest name's tag is 119 by 25 pixels.
fn tag_at(place: Pixel) -> BoundingBox {
  BoundingBox { x: place.x - 62.0, y: place.y - 13.0, width: 124.0, height: 26.0 }
}

test "wherever the dots are, both tags are whole, and clear of the dots and the contact" (
  places: [(u8, u8); 3],
) {
  lens = Camera { eye: Point { x: 0.0, y: 0.0 }, heading: 0.0 }.lens(320.0, 255.0)
  dots = places.map(((x, y)) => Pixel { x: F64(x) * 1.25, y: F64(y) })
  (first, second) = tag_places(dots[0], dots[1], dots[2], lens)
  expect not tag_at(first).overlaps(tag_at(second))
  for tag in [tag_at(first), tag_at(second)] {
    expect 0.0 <= tag.x <= 320.0 - tag.width and 0.0 <= tag.y <= 255.0 - tag.height

    // At the top or the bottom of the picture, there may be no other room for a tag.
    for dot in dots.filter(it => 30.0 < it.y < 225.0) {
      expect not tag.overlaps(BoundingBox {
        x: dot.x - 4.0,
        y: dot.y - 4.0,
        width: 8.0,
        height: 8.0,
      })
    }
  }
}
