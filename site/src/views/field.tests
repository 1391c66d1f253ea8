import test_tabs { BoundingBox, BrowserTab, css }
import ../game/samples { canyon_numbered, raven_too_late, true_order }
import ./player {
  answer, drill_at, field_map, follow_her_trail, open_with_order, open_without_flights,
}

with test_tabs

test "where the map shows the river, a hole starts at the river's level and goes 150 m" {
  set_time_limit(120s)
  tab = open_without_flights()
  drill_at(tab, -118.0, -156.0)
  expect tab.texts(css(".log li")) == ["0–18 m Red Beds", "18–150 m Ancient basement"]
  canyon = canyon_numbered(1)
  vent = canyon.true_trail().start
  expect canyon.terrain.height_at(vent.x - 118.0, vent.y - 156.0) < 1.0
  size = tab.bounding_box(field_map).width
  river = tab.color_at(field_map, size * (0.5 - 118.0 / 1680.0), size * (0.5 + 156.0 / 1680.0))
  expect river.b > river.r + 40
}

test "the arrow and the scales are true to the map and the rack" {
  set_time_limit(120s)
  tab = open_without_flights()
  answer(tab, 4, "Diamond Pipe")
  tab.click("Order the events")
  player.move_event(tab, "Diamond Pipe", "down", 1)
  tab.click("Drill")

  // The Turquoise Fault slips southeast, which is down and to the right.
  (vent, arrow) = (tab.bounding_box(css(".vent")), tab.bounding_box(css(".arrow")))
  expect arrow.x > vent.x and arrow.y > vent.y
  expect arrow.overlaps(vent) and arrow.overlaps(tab.bounding_box(css(".guess")))

  bar = tab.bounding_box(css(".scale")).width / tab.bounding_box(field_map).width
  expect (bar * 1680.0).is_near(200.0, 1.0)
  expect tab.texts(css(".depths small")).last() == "400 m"
  ticks = tab.bounding_boxes(css(".depths small"))
  share = (ticks[4].y - ticks[0].y) / tab.bounding_boxes(css(".slot"))[0].height
  expect (share * 470.0).is_near(400.0, 1.0)
}

test "no marker, ring or other caption covers Vent or Crown?, on a phone or a wide screen" {
  set_time_limit(120s)
  (number, order) = each((1, true_order), (2, raven_too_late))
  tab = open_with_order(number, order)
  follow_her_trail(tab)
  for (width, height) in [(1280, 800), (390, 800)] {
    tab.resize(width, height)
    tab.click("Follow my trail")
    expect_clear_captions(tab)
    player.place_rig(tab, 0.0, 0.0)
    expect_clear_captions(tab)
  }
}

fn expect_clear_captions(tab: BrowserTab) {
  expect tab.texts(css(".caption")) == ["Vent", "Crown?"]
  captions = tab.bounding_boxes(css(".caption"))
  expect not captions[0].overlaps(captions[1])

  // The ring's gold edge is 3 pixels outside its box.
  for marker in tab.bounding_boxes(css(".marker")) {
    edge = BoundingBox { ..marker, y: marker.y - 3.0, height: marker.height + 6.0 }
    expect not captions.any(caption => caption.overlaps(edge))
  }
}
