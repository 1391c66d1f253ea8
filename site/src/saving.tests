// What's saved, and the saves of earlier versions. views/lost_work.tests has the damaged ones.
import test_tabs { BrowserTab, becomes_true, css, role }
import ./views/player {
  answer, drill_here, open_without_flights, reload, store_save, stored_save, walk_rig,
}

with test_tabs

test "a save is written in the form that earlier versions read" {
  set_time_limit(120s)
  tab = open_without_flights()
  answer(tab, 3, "Diamond Pipe")
  walk_rig(tab, 20, 0)
  drill_here(tab)
  expect stored_save(tab)
    == `{"latest":1,"has_lost_work":false,"visits":[{"number":1,"notebook":`
      + `{"notes":[{"wall":2,"older":"pipe","younger":"sill"}],"order":["sill","pipe"]},`
      + `"drilling":{"holes":[{"east":1258.1575194791426,"north":1673.7424962769674,`
      + `"meters_of_ore":0,"advice":{"look_again":2},"order":["sill","pipe"],"least_depth":150}]}}]}`
}

test "notes that couldn't be saved are still there when the tab is shown again" {
  tab = open_without_flights()
  answer(tab, 4, "Diamond Pipe")
  tab.set_storage_full(true)
  answer(tab, 3, "Slate-blue Sill")
  tab.hide()
  tab.show()
  expect tab.is_visible("2 of 6 walls read")
}

// An earlier version wrote this. Today the same hole would earn a frown at wall 5.
const praised_in_canyon_8 = `{"latest":8,"visits":[{"number":8,"notebook":{"notes":[`
  + `{"wall":0,"older":"raven_fault","younger":"turquoise_fault"},`
  + `{"wall":4,"older":"pipe","younger":"quartz_fault"},`
  + `{"wall":5,"older":"raven_fault","younger":"pipe"}],`
  + `"order":["raven_fault","pipe","quartz_fault","turquoise_fault"]},`
  + `"drilling":{"holes":[{"east":1172.7755976747815,"north":1245.3671153715536,`
  + `"meters_of_ore":0,"advice":"follow_your_trail"}]}}]}`

test "an old save loads, and its hole keeps the hint that it got" {
  set_time_limit(120s)
  tab = open_without_flights()
  store_save(tab, praised_in_canyon_8)
  tab.reload()
  expect becomes_true(10s, () => tab.is_visible("3 of 9 walls read"))
  tab.click("Drill")
  expect tab.is_visible("Your trail was sound, but this hole was too far from its end.")
  expect tab.is_visible("This hole has no forecast.")
  expect not tab.has_text(css("body"), "couldn't be read")
}

// The version before the rig had a least depth wrote this. The hole is on the canyon floor, 40 m
// east and 20 m north of the vent.
const stub_in_canyon_2 = `{"latest":2,"visits":[{"number":2,"notebook":{"notes":[`
  + `{"wall":0,"older":"sill","younger":"fold"},`
  + `{"wall":1,"older":"raven_fault","younger":"black_dike"},`
  + `{"wall":2,"older":"quartz_fault","younger":"sill"},`
  + `{"wall":3,"older":"red_beds","younger":"raven_fault"},`
  + `{"wall":4,"older":"pale_beds","younger":"sulfur_fault"},`
  + `{"wall":5,"older":"fold","younger":"pale_beds"},`
  + `{"wall":6,"older":"black_dike","younger":"pipe"},`
  + `{"wall":7,"older":"pipe","younger":"quartz_fault"}],`
  + `"order":["red_beds","black_dike","pipe","raven_fault","quartz_fault","sill","fold",`
  + `"pale_beds","sulfur_fault"]},`
  + `"drilling":{"holes":[{"east":2108.0112782538213,"north":1546.1189321266886,`
  + `"meters_of_ore":0,"advice":"mend_your_order",`
  + `"order":["red_beds","black_dike","pipe","raven_fault","quartz_fault","sill","fold",`
  + `"pale_beds","sulfur_fault"]}]}}]}`

fn open_with_the_stub() -> BrowserTab {
  tab = open_without_flights()
  store_save(tab, stub_in_canyon_2)
  reload(tab)
  tab
}

// In meters, going by the picture's two rows for each.
fn painted_depth(tab: BrowserTab, label: Str) -> Int? {
  height = try tab.attribute(role(:img, label), "height")
  (try height.to_int()) / 2
}

test "an old hole keeps its depth and its forecast, beside a new one that goes 150 m" {
  set_time_limit(120s)
  tab = open_with_the_stub()
  walk_rig(tab, 40, 20)
  expect tab.is_visible("The hole would go 150 m deep.") and tab.is_disabled("Drill here")
  expect tab.is_visible("25 of 25 m match.")
  expect tab.texts(css(".logs li")) == ["0–25 m Red Beds", "0–25 m Red Beds"]
  expect painted_depth(tab, "The forecast for hole 1") == 25

  tab.press("down")
  drill_here(tab)
  reload(tab)
  tab.click("Drill")
  expect ["Core 1", "Core 2"].map(label => painted_depth(tab, label)) == [25, 150]
  expect tab.is_visible("1 hole left")
  tab.click("Order the events")
  expect tab.has_text(css(".evidence"), "Your order matches 25 of core 1's 25 m.")
  expect tab.has_text(css(".evidence"), " of core 2's 150 m.")
}

test "when another tab has drilled an old hole anew at the same spot, its core is painted anew" {
  set_time_limit(120s)
  tab = open_with_the_stub()
  tab.click("Drill")
  pictures = ["Core 1", "The core from hole 1", "The forecast for hole 1"]
  expect pictures.all(label => painted_depth(tab, label) == 25)
  store_save(tab, stub_in_canyon_2.replace(`"advice"`, `"least_depth":150,"advice"`))
  expect tab.is_visible("45 of 150 m match.")
  expect pictures.all(label => painted_depth(tab, label) == 150)
}
