import test_tabs { BrowserTab, becomes_true }
import ../game/samples { right_answers }
import ./player {
  answer, drill_at, go, open_without_flights, reload, store_save, stored_save, unread_copy,
  wall_row,
}

with test_tabs

const message = "Some of your saved work couldn't be read."

// Works in canyons 1 and 2, goes back to canyon 1, and reloads once the save has been damaged.
fn come_back_after(damage: fn(Text) -> Text) -> BrowserTab {
  tab = open_without_flights()
  answer(tab, 1, "Great Fold")
  answer(tab, 2, "Red Beds")
  drill_at(tab, 0.0, 0.0)
  go(tab, 1, 2)
  answer(tab, 4, "Red Beds")
  go(tab, 2, 1)
  expect not tab.is_visible(message)
  saved = stored_save(tab) else panic("her work is saved")
  expect damage(saved) != saved
  store_save(tab, damage(saved), is_heard: false)
  reload(tab)
  expect tab.is_visible("Canyon 1")
  tab
}

fn expect_work(tab: BrowserTab, walls: Str, holes: Str) {
  expect tab.is_visible("{walls} walls read")
  tab.click("Drill")
  expect tab.is_visible("{holes} holes left")
  tab.click("Read the walls")
}

test "an entry that can't be read costs only its own canyon's work, and she's told" {
  set_time_limit(120s)
  tab = come_back_after(saved => saved.replace(`"number":2`, `"number":1000`))
  expect_work(tab, "2 of 6", "2")
  expect tab.is_visible(message)
  tab.click("Dismiss")
  tab.click(wall_row(3))
  tab.click("Slate-blue Sill")
  reload(tab)
  expect_work(tab, "3 of 6", "2")
  expect not tab.is_visible(message)
  go(tab, 1, 2)
  expect_work(tab, "0 of 8", "3")
}

test "a bad record of where she was opens canyon 1, and costs no work" {
  set_time_limit(120s)
  tab = come_back_after(saved => saved.replace(`"latest":1`, `"latest":1000`))
  expect_work(tab, "2 of 6", "2")
  expect not tab.is_visible(message)
  go(tab, 1, 2)
  expect_work(tab, "1 of 8", "3")
  expect not tab.is_visible(message)
}

test "a save that's cut short starts her afresh, and she's told" {
  set_time_limit(120s)
  tab = come_back_after(saved => saved.first_bytes(saved.size - 10))
  expect_work(tab, "0 of 6", "3")
  expect tab.is_visible(message)
}

test "an entry that has taken another canyon's number doesn't hide that canyon's work" {
  set_time_limit(120s)
  tab = come_back_after(saved => saved.replace(`"number":1`, `"number":2`))
  expect_work(tab, "0 of 6", "3")
  go(tab, 1, 2)
  expect_work(tab, "1 of 8", "3")
}

test "she's told until she dismisses it, whatever is saved meanwhile, and in every tab" {
  set_time_limit(120s)
  damaged = each(`{"latest":1,"visits":[{"number":1000}]}`, `{"latest":1,"vis`)
  (tab, other) = (open_without_flights(), open_without_flights())
  store_save(tab, damaged)
  answer(other, 1, "Great Fold")
  expect unread_copy(tab) == damaged
  reload(tab)
  expect tab.is_visible(message) and other.is_visible(message)
  tab.click("Dismiss")
  expect becomes_true(2s, () => not other.is_visible(message))
  reload(tab)
  expect not tab.is_visible(message) and tab.is_visible("1 of 6 walls read")
}

test "once it's dismissed, a reload doesn't bring it back, though she has done nothing else" {
  set_time_limit(120s)
  tab = open_without_flights()
  store_save(tab, "nonsense")
  tab.click("Dismiss")
  reload(tab)
  expect not tab.is_visible(message)
}

test "the text that's copied is the damaged one that a save writes over" {
  set_time_limit(120s)
  tab = open_without_flights()
  store_save(tab, "nonsense")

  // With no room, neither the copy nor the save is made.
  tab.set_storage_full(true)
  answer(tab, 1, "Great Fold")
  expect stored_save(tab) == "nonsense" and unread_copy(tab) is none
  tab.set_storage_full(false)
  for wall in [2, 3] {
    answer(tab, wall, right_answers[wall - 1].title)
    expect unread_copy(tab) == "nonsense"
  }

  store_save(tab, "more nonsense", is_heard: false)
  answer(tab, 4, "Diamond Pipe")
  expect unread_copy(tab) == "more nonsense"
}
