import test_tabs { BrowserTab, css, wait }
import ./player { answer, open_without_flights, read_every_wall, sort_events }

with test_tabs

fn events(tab: BrowserTab) -> List<Text> { tab.texts(css(".timeline .name")) }

test "only events that she has seen on a wall are there to be ordered" {
  tab = open_without_flights()
  tab.click("Order the events")
  expect tab.has_text(css("aside"), "There's nothing to put in order yet.")
  tab.click("Go and read wall 3")
  tab.click(css(".choice", text: "Slate-blue Sill"))
  tab.click("Order the events")
  expect events(tab) == ["Diamond Pipe", "Slate-blue Sill"]
  expect tab.is_visible("This fits your notes so far, with 5 walls still to read.")
}

test "a photograph disagrees until its two events are the right way round" {
  set_time_limit(120s)
  tab = open_without_flights()
  read_every_wall(tab)
  tab.click("Put them in order")
  expect tab.texts(css(".progress")) == [
    "This order goes against 5 of your notes. One puts the Great Fold below the Slate-blue Sill.",
  ]
  expect tab.texts(css(".clash .pin")) == ["1", "3", "4", "5", "6"]
  sort_events(tab)
  expect events(tab) == [
    "Pale Beds", "Raven Fault", "Turquoise Fault", "Diamond Pipe", "Slate-blue Sill", "Great Fold",
    "Red Beds",
  ]
  expect tab.is_visible("This fits all of your notes.") and tab.count(css(".clash")) == 0
}

test "a photograph is of its own wall" {
  tab = open_without_flights()
  answer(tab, 4, "Diamond Pipe")
  tab.click("Order the events")
  wait(2s)
  box = tab.bounding_box(css(".photos canvas"))
  fault = tab.color_at(css(".photos canvas"), box.width / 2.0, box.height / 2.0)
  expect fault.r < 70 and fault.g > 110 and fault.b > 110
}

test "after a click on a tab the arrow keys fly, and on other screens they don't" {
  tab = open_without_flights()
  tab.click("Order the events")
  tab.key_down("e")
  wait(1s)
  tab.key_up("e")
  tab.click("Read the walls")
  wait(250ms)
  tab.key_down("right")
  wait(1250ms)
  expect tab.is_visible("400 m up, facing south")
}

test "a photograph names the rock under each dot, whichever way she read its wall" {
  set_time_limit(120s)
  tab = open_without_flights()
  tab.resize(each(1280, 360), 800)
  for older in ["Turquoise Fault", "Raven Fault"] {
    tab.click("Read the walls")
    answer(tab, 5, older)
    tab.click("Order the events")
    wait(2s)
    expect tab.texts(css(".print .tag")) == ["Raven Fault", "Turquoise Fault"]
    photo = css(".print canvas")
    (box, dots) = (tab.bounding_box(photo), tab.bounding_boxes(css(".print circle")))
    tags = tab.bounding_boxes(css(".print .tag"))
    expect tags[0].x + tags[0].width < tags[1].x
    expect not dots.any(dot => tags.any(tag => tag.overlaps(dot)))
    colors = dots.map(
      dot => tab.color_at(photo, dot.x + dot.width / 2.0 - box.x, dot.y + dot.height / 2.0 - box.y)
    )
    expect colors[0].r < 50 and colors[0].g < 50
    expect colors[1].r < 70 and colors[1].g > 110 and colors[1].b > 110
  }
}
