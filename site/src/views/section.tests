import test_tabs { BrowserTab, TestColor, css, wait }
import ../game/samples { raven_too_late, true_order }
import ./player { follow_her_trail, move_event, open_with_order, place_rig }

with test_tabs

const land = css(".section canvas")

// Canyon 1's section to the trail's end is 891 cells by 367.
fn color_at(tab: BrowserTab, along: F64, down: F64) -> TestColor {
  box = tab.bounding_box(land)
  tab.color_at(land, box.width * along / 891.0, box.height * down / 367.0)
}

fn is_ore(color: TestColor) -> Bool { color.b > color.g and color.b > 200 }

test "the section has the vent on the canyon floor, and the ore under the rig" {
  set_time_limit(120s)
  tab = open_with_order(1, true_order)
  tab.resize(each(1280, 390), 800)
  follow_her_trail(tab)
  wait(3s)
  expect tab.is_visible("Section: 890 m, northwest to southeast")
  expect tab.texts(css(".section small")) == ["Vent", "Rig", "100 m"]

  box = tab.bounding_box(land)
  meter = box.width / 891.0
  expect (box.height / meter).is_near(367.0, 2.0)
  expect (tab.bounding_box(css(".section .bar")).width / meter).is_near(100.0, 2.0)
  for (flag, along, down) in [(".at-vent", 200.0, 342.0), (".at-rig", 690.0, 0.0)] {
    pole = tab.bounding_box(css(flag))
    expect ((pole.x - box.x) / meter).is_near(along, 2.0)
    expect ((pole.y + pole.height - box.y) / meter).is_near(down, 2.0)
  }

  bore = tab.bounding_box(css(".bore"))
  expect ((bore.x + bore.width / 2.0 - box.x) / meter).is_near(690.0, 2.0)
  expect (bore.height / meter).is_near(367.0, 6.0)
  expect color_at(tab, 200.0, 330.0).a == 0 and color_at(tab, 200.0, 355.0).a == 255
  expect [90.0, 104.0, 162.0, 176.0].map(down => is_ore(color_at(tab, 690.0, down)))
    == [false, true, true, false]
}

test "the section follows her order and the rig" {
  set_time_limit(120s)
  tab = open_with_order(1, true_order)
  follow_her_trail(tab)
  tab.click("Order the events")
  move_event(tab, "Turquoise Fault", "down", 1)
  tab.click("Drill")
  wait(3s)
  expect color_at(tab, 690.0, 130.0).a == 255 and not is_ore(color_at(tab, 690.0, 130.0))
  place_rig(tab, 0.0, 0.0)
  wait(3s)
  expect tab.is_visible("Section: 400 m, west to east")
  expect tab.attribute(land, "width") == "401"
  tab.press("up")
  wait(3s)
  expect tab.attribute(land, "width") == "421" and tab.has_text(css(".section"), "south to north")
}

test "from the canyon floor, the section shows all 150 m of the hole, to one scale" {
  set_time_limit(120s)
  width = each(1280, 390)
  (number, order, east, north, columns) =
    each((1, true_order, 0, 0, 401.0), (2, raven_too_late, 40, 20, 446.0))
  tab = open_with_order(number, order)
  tab.resize(width, 800)
  tab.click("Drill")
  place_rig(tab, F64(east), F64(north))
  wait(3s)
  (box, bore) = (tab.bounding_box(land), tab.bounding_box(css(".bore")))
  meter = box.width / columns
  ground = tab.bounding_box(css(".at-rig"))
  expect ((box.y + box.height - ground.y - ground.height) / meter).is_near(150.0, 2.0)
  expect (bore.height / meter).is_near(150.0, 6.0)
  expect (bore.y + bore.height).is_near(box.y + box.height, 2.0)
  expect (tab.bounding_box(css(".section .bar")).width / meter).is_near(100.0, 2.0)
  foot = tab.color_at(land, bore.x - box.x, box.height - 2.0)
  expect (foot.r, foot.g, foot.b) == (0x90, 0x8e, 0x98)

  expect tab.texts(css(".section small")) == ["Vent", "Rig", "100 m"]
  sheet = tab.bounding_box(css(".theory"))
  for part in tab.bounding_boxes(css(".section small, .section canvas")) {
    expect sheet.x <= part.x and part.x + part.width <= min(sheet.x + sheet.width, F64(width))
    expect sheet.y <= part.y and part.y + part.height <= sheet.y + sheet.height
  }

  for part in ["html", ".theory", "aside"] { expect not tab.overflows_horizontally(css(part)) }
}
