// Typing changes no route and no problem, so it mustn't wait for them. A page test's clock is
// simulated, so it's the time limits here that catch a stall.
import json
import test_tabs { BrowserTab, css, open_blank_tab }
import ./helpers { checks, description, tile }
import ./rules/locked_worlds { row_of_knots }
import ./rules/story { Story }
import ./rules/world { World }

with test_tabs

fn open_world(world: World) -> BrowserTab {
  tab = open_blank_tab()
  tab.store(:local, "story", json.encode(Story { title: "", start: world }))
  tab.visit("/")
  tab
}

fn type_slowly(tab: BrowserTab, field: Str, text: Str) {
  for size in 1..=text.size { tab.type(field, text[..size]) }
}

test "a note is typed without a stall among 78 keys that are locked behind themselves" {
  set_time_limit(2m)
  tab = open_world(row_of_knots(40))
  expect checks(tab).count(it => it == "A key is locked behind itself") == 78
  tab.click(css(".room-name", showing: "Room 0"))
  type_slowly(tab, "Note", "Dust lies thick on every ledge.")
  expect description(tab)[1] == "You are in the room 0. Dust lies thick on every ledge."

  ring = "Getting the ruby key means unlocking the red door 1, which takes that very key."
  tab.click(tile("red key 1"))
  tab.type("Name", "ruby key")
  expect checks(tab)[1] == ring
  tab.type("Holder", "room 0")
  expect not checks(tab).has(ring)
  tab.click("Undo")
  expect checks(tab)[1] == ring
}
