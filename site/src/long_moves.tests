// Moves can be read in full, however long the names in them and however narrow the window.
import test_tabs { BrowserTab, css }
import ./helpers { buttons_for, open_world, tile }
import ./rules/helpers as builders { hall }
import ./rules/thing { Lid, Thing }
import ./rules/world { World, inside, player }

with test_tabs

const widths: List<Int> = [360, 390, 1440, 1920]

// No match reaches past the window or cuts off its words, and nothing has to be scrolled sideways.
fn check_shown_whole(tab: BrowserTab, selector: Str, width: Int) {
  boxes = tab.bounding_boxes(css(selector))
  expect not boxes.is_empty()
  for box in boxes { expect box.x >= 0.0 and box.x + box.width <= F64(width) }
  expect not tab.overflows_horizontally(css(selector))
  expect not tab.overflows_horizontally(css("html, #inspector"))
}

test "two long puts can be told apart" {
  var world = World("hall")
  _ = world.add(Thing { name: "bottle of elderflower wine" }, inside(player))
  for name in ["small mahogany table", "small mahogany chair"] {
    _ = world.add(Thing { name, takes_on: true }, inside(hall))
  }

  tab = open_world(world)
  expect buttons_for(tab, "bottle of elderflower wine")[1..] == [
    "Put the bottle of elderflower wine on the small mahogany table",
    "Put the bottle of elderflower wine on the small mahogany chair",
  ]
  for width in widths {
    tab.resize(width, 800)
    check_shown_whole(tab, ".options > button", width)
  }
}

test "a long unlock shows its key, even if that's one word of 80 letters" {
  name = each("tarnished little silver skeleton key", "k".repeat(80))
  chest = "enormous iron-bound sea chest"
  var world = World("hall")
  key = world.add(Thing { name }, inside(player))
  _ = world.add(Thing { name: chest, lid: :locked, key, is_fixed: true }, inside(hall))
  tab = open_world(world)
  expect buttons_for(tab, chest) == ["Unlock the {chest} with the {name}"]
  for width in widths {
    tab.resize(width, 800)
    check_shown_whole(tab, ".options > button", width)
  }
}

// Every name begins with `start`. There's a button for each kind of move that names two things, a
// list of puts, and a route to the coin.
fn with_long_names(start: Str) -> World {
  var world = World("hall")
  yard = world.add(Thing { name: "{start} yard", kind: :room, is_glowing: true }, none)
  _ = world.add(Thing { name: "{start} arch", kind: :door, leads_to: yard }, inside(hall))
  key = world.add(Thing { name: "{start} key" }, inside(player))
  box = Thing { name: "{start} box", key, takes_on: true, takes_under: true, is_climbable: true }
  for lid in [Lid.open, Lid.closed] {
    _ = world.add(Thing { ..box, name: "{box.name} {lid.name}", lid }, inside(hall))
  }

  chest = world.add(Thing { ..box, name: "{start} chest", lid: :locked }, inside(hall))
  _ = world.add(Thing { name: "{start} coin" }, inside(chest))
  world
}

test "every move is shown whole, as a button, in the list of puts, in a route and once played" {
  set_time_limit(3m)
  start = each("small old ".repeat(12), "w".repeat(80), "物語".repeat(30))
  tab = open_world(with_long_names(start))

  // The panels take turns up to 1,020 pixels, and are at their narrowest just past that.
  for width in [360, 1020, 1021, 1920] {
    tab.resize(width, 800)
    for thing in ["box open", "box closed", "chest", "key"] {
      tab.click(tile("{start} {thing}"))
      check_shown_whole(tab, ".options > button", width)
    }

    check_shown_whole(tab, ".puts [role=listbox], .puts [role=option]", width)
    rows = tab.bounding_boxes(css(".puts [role=option]"))
    words = tab.bounding_boxes(css(".puts [role=option] > span"))
    for i, row in rows { expect words[i].height <= row.height }

    tab.click(css("[data-room=hall] .tile[data-kind=door]"))
    check_shown_whole(tab, ".options > button", width)
    tab.click(tile("{start} coin"))
    check_shown_whole(tab, ".route li", width)
    tab.click("One step")
    check_shown_whole(tab, ".moves p", width)
    tab.click("Back")
  }
}
