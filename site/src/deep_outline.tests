// The outline's rows can be read and worked at any depth.
import test_tabs { BoundingBox, BrowserTab, css, wait }
import ./helpers { entry, open_world }
import ./rules/helpers as builders { hall }
import ./rules/thing { Thing }
import ./rules/world { World, inside }

with test_tabs

fn dolls(count: Int) -> World {
  var world = World("hall"), holder = hall
  for number in 1..=count {
    holder = world.add(Thing { name: "doll {number}", lid: :closed }, inside(holder))
  }

  world
}

// On a phone, the outline takes turns with the other panels.
fn show_outline(tab: BrowserTab, width: Int) {
  if width < 1020 { tab.click(css(".picker button", showing: "Outline")) }
  wait(1s)
}

fn open_outline(world: World, width: Int) -> BrowserTab {
  tab = open_world(world)
  tab.resize(width, 900)
  show_outline(tab, width)
  tab
}

fn is_within(inner: BoundingBox, outer: BoundingBox) -> Bool {
  outer.x <= inner.x + 1.0
    and inner.x + inner.width <= outer.x + outer.width + 1.0
    and outer.y <= inner.y + 1.0
    and inner.y + inner.height <= outer.y + outer.height + 1.0
}

fn is_in_view(tab: BrowserTab, target: Str) -> Bool {
  tab.is_visible(target) and is_within(tab.bounding_box(target), tab.bounding_box(css(".tree")))
}

fn can_be_read(tab: BrowserTab, name: Str) -> Bool {
  words = "[data-entry='{name}'] .name"
  is_in_view(tab, css(words)) and not tab.overflows_horizontally(css("{words}, {words} > span"))
}

test "each of 25 dolls can be read, by scrolling to it" {
  set_time_limit(2m)
  tab = open_outline(dolls(25), each(390, 1440))
  tree = tab.bounding_box(css(".tree"))
  tab.scroll_by(css(".tree"), -1000.0, -1000.0)
  wait(1s)
  for number in 1..=25 {
    row = tab.bounding_box(entry("doll {number}"))
    tab.scroll_by(css(".tree"), row.x - tree.x - 30.0, row.y - tree.y - 30.0)
    wait(1s)
    expect can_be_read(tab, "doll {number}")
  }
}

test "a doll that's picked in a route comes into view with its name" {
  tab = open_outline(dolls(25), 1440)
  tab.scroll_by(css(".tree"), -1000.0, -1000.0)
  tab.click(css(".route a", text: "doll 24"))
  wait(1s)
  expect can_be_read(tab, "doll 24")
}

test "the last of 190 dolls can be read" {
  set_time_limit(2m)
  expect can_be_read(open_outline(dolls(190), each(390, 1440)), "doll 190")
}
