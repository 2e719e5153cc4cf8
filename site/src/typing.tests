// Typing changes no route and no problem, so it mustn't wait for them. A page test's clock is
// simulated, so it's the time limits here that catch a stall. `type` presses each key in turn.
import json
import random
import test_tabs { BrowserTab, css }
import ./helpers { checks, description, open_world, steps, tile }
import ./prose/explanations { commands, explain_problem, word_dead_end }
import ./prose/pieces { plain }
import ./rules/exploring { explore }
import ./rules/locked_worlds { ring_of_boxes, row_of_knots, zigzag }
import ./rules/nesting { Id }
import ./rules/problems { find_problems }
import ./rules/random_worlds { random_puzzle }
import ./rules/route { route }
import ./rules/story { Story }
import ./rules/world { World }

with test_tabs

test "a note is typed without a stall among 78 keys that are locked behind themselves" {
  set_time_limit(2m)
  tab = open_world(row_of_knots(40))
  expect checks(tab).count(it => it == "A key is locked behind itself") == 78
  tab.click(css(".room-name", showing: "Room 0"))
  tab.type("Note", "Dust lies thick on every ledge.")
  expect description(tab)[1] == "You are in the room 0. Dust lies thick on every ledge."

  problem = "Getting the ruby key means unlocking the red door 1, which takes that very key."
  tab.click(tile("red key 1"))
  tab.type("Name", "ruby key")
  expect checks(tab)[1] == problem
  tab.type("Holder", "room 0")
  expect not checks(tab).has(problem)
  tab.click("Undo")
  expect checks(tab)[1] == problem
}

test "no field stalls, whether it's the problems or the route that takes long" {
  set_time_limit(2m)
  tab = open_world(each(row_of_knots(40), ring_of_boxes(97), zigzag(66)))
  for field in ["Note", "Name", "Story title"] {
    text = "word ".repeat(12)
    tab.type(field, text)
    expect tab.value(field) == text
  }
}

test "typing in any field leaves a route that's under way as it was, but for a new name" {
  field = each("Note", "Name", "Story title")
  tab = open_world(zigzag(2))
  tab.click(tile("key 1"))
  tab.type("Name", "old key")
  tab.click(tile("prize"))
  tab.click("One step")
  before = steps(tab)
  tab.type(field, "cup")
  expect steps(tab) == before and tab.texts(css(".route .taken")) == ["Take the old key"]

  tab.click(tile("old key"))
  tab.type("Name", "Excalibur")
  tab.click(tile(if field == "Name" { "cup" } else { "prize" }))
  expect tab.texts(css(".route .taken")) == ["Take Excalibur"]
}

// Works it all out afresh from the story that the page has saved.
fn check_is_up_to_date(tab: BrowserTab, selected: Id) {
  world = json.decode<Story>(tab.stored(:local, "story") else panic("it's saved")).now()
  explored = explore(world)
  expect tab.texts(css(".checks li p"))
    == find_problems(explored).map(problem => plain(explain_problem(world, problem)))

  said = match route(world, explored, selected) {
    some(found) => commands(found)
    none => word_dead_end(explored, selected).map(it => it.with_names(world))
  }

  expect tab.texts(css(".route li, .dead-end p")) == said.map(it => plain(it))
}

const buttons: List<Text> = [
  "Open", "Closed", "Locked", "Transparent", "Glowing", "Fixed", "On it", "Undo", "Redo",
]

test "after any change, the route and problems on show are the story's own" {
  set_time_limit(2m)

  // A run takes seconds in a browser, so the seeds are few.
  seed = u64(each(0..8))
  var rng = random.new(seed)
  world = random_puzzle(seed)
  tab = open_world(world)
  objects = world.all_of(:object)
  for turn in 0..6 {
    selected = objects[rng.below(objects.size)]
    tab.click(css("#thing-{selected} > .slot > .tile, #thing-{selected} > .vessel > .slot > .tile"))
    tab.type("Name", "{["", "your ", "Big "][rng.below(3)]}thing {turn}")
    check_is_up_to_date(tab, selected)

    button = buttons[rng.below(buttons.size)]
    if tab.is_visible(button) and tab.is_enabled(button) { tab.click(button) }
    check_is_up_to_date(tab, selected)

    if tab.count(css(".options button")) > 0 { tab.click(css(".options button:first-child")) }
    check_is_up_to_date(tab, selected)
  }
}
