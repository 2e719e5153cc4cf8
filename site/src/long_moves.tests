// Moves can be read in full, however long the names in them and however narrow the window.
import test_tabs { BrowserTab, css }
import ./helpers { buttons_for, open_world }
import ./rules/helpers as builders { hall }
import ./rules/thing { Thing }
import ./rules/world { World, inside, player }

with test_tabs

const widths: List<Int> = [360, 390, 1440, 1920]

// No match reaches past the window or cuts off its words, and nothing has to be scrolled sideways.
fn check_shown_whole(tab: BrowserTab, selector: Str, width: Int) {
  boxes = tab.bounding_boxes(css(selector))
  expect not boxes.is_empty()
  for box in boxes { expect box.x >= 0.0 and box.x + box.width <= F64(width) }
  expect not tab.overflows_horizontally(css(selector))
  expect not tab.overflows_horizontally(css("html, #inspector"))
}

test "two long puts can be told apart" {
  var world = World("hall")
  _ = world.add(Thing { name: "bottle of elderflower wine" }, inside(player))
  for name in ["small mahogany table", "small mahogany chair"] {
    _ = world.add(Thing { name, takes_on: true }, inside(hall))
  }

  tab = open_world(world)
  expect buttons_for(tab, "bottle of elderflower wine")[1..] == [
    "Put the bottle of elderflower wine on the small mahogany table",
    "Put the bottle of elderflower wine on the small mahogany chair",
  ]
  for width in widths {
    tab.resize(width, 800)
    check_shown_whole(tab, ".options > button", width)
  }
}

test "a long unlock shows its key, even if that's one word of 80 letters" {
  name = each("tarnished little silver skeleton key", "k".repeat(80))
  chest = "enormous iron-bound sea chest"
  var world = World("hall")
  key = world.add(Thing { name }, inside(player))
  _ = world.add(Thing { name: chest, lid: :locked, key, is_fixed: true }, inside(hall))
  tab = open_world(world)
  expect buttons_for(tab, chest) == ["Unlock the {chest} with the {name}"]
  for width in widths {
    tab.resize(width, 800)
    check_shown_whole(tab, ".options > button", width)
  }
}
