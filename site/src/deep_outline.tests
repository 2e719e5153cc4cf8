// The outline's rows can be read and worked at any depth.
import test_tabs { BoundingBox, BrowserTab, css, open_tab, wait }
import ./helpers { drawn, entry, open_world }
import ./rules/helpers as builders { dolls, hall }
import ./rules/nesting { Place, Relation }
import ./rules/thing { Thing }
import ./rules/world { World, inside, max_things }

with test_tabs

// On a phone, the outline takes turns with the other panels.
fn show_outline(tab: BrowserTab, width: Int) {
  if width < 1020 { tab.click(css(".picker button", showing: "Outline")) }
  wait(1s)
}

fn open_outline(world: World, width: Int) -> BrowserTab {
  tab = open_world(world)
  tab.resize(width, 900)
  show_outline(tab, width)
  tab
}

fn is_within(inner: BoundingBox, outer: BoundingBox) -> Bool {
  outer.x <= inner.x + 1.0
    and inner.x + inner.width <= outer.x + outer.width + 1.0
    and outer.y <= inner.y + 1.0
    and inner.y + inner.height <= outer.y + outer.height + 1.0
}

fn is_in_view(tab: BrowserTab, target: Str) -> Bool {
  tab.is_visible(target) and is_within(tab.bounding_box(target), tab.bounding_box(css(".tree")))
}

fn can_be_read(tab: BrowserTab, name: Str) -> Bool {
  words = "[data-entry='{name}'] .name"
  is_in_view(tab, css(words)) and not tab.overflows_horizontally(css("{words}, {words} > span"))
}

test "each of 25 dolls can be read, by scrolling to it" {
  set_time_limit(2m)
  tab = open_outline(dolls(25), each(390, 1440))
  tree = tab.bounding_box(css(".tree"))
  tab.scroll_by(css(".tree"), -1000.0, -1000.0)
  wait(1s)
  for number in 1..=25 {
    row = tab.bounding_box(entry("doll {number}"))
    tab.scroll_by(css(".tree"), row.x - tree.x - 30.0, row.y - tree.y - 30.0)
    wait(1s)
    expect can_be_read(tab, "doll {number}")
  }
}

test "a doll that's picked in a route comes into view with its name" {
  tab = open_outline(dolls(25), 1440)
  tab.scroll_by(css(".tree"), -1000.0, -1000.0)
  tab.click(css(".route a", text: "doll 24"))
  wait(1s)
  expect can_be_read(tab, "doll 24")
}

test "the last of 190 dolls can be read" {
  set_time_limit(2m)
  expect can_be_read(open_outline(dolls(190), each(390, 1440)), "doll 190")
}

const sides: List<(Relation, Text)> = [(:inside, "inside"), (:on, "on top"), (:under, "beneath")]

fn long_name(number: Int) -> Text {
  "doll {number} of carved and painted limewood, from far away"
}

// The deepest pile that a story can have. Every third doll has the next one inside it.
fn deepest_pile() -> World {
  var world = World("hall"), place = inside(hall)
  for number in 1..=max_things - 2 {
    doll = Thing { name: long_name(number), lid: :closed }
    place = Place { holder: world.add(doll, place), relation: sides[number % 3].0 }
  }

  world
}

// The row is in view with the start of its name and how it's held, one step in from its holder.
fn check_row(tab: BrowserTab, number: Int) {
  wait(1s)
  row = "[data-entry='{long_name(number)}']"
  expect is_in_view(tab, css(row))

  words = tab.bounding_box(css("{row} .name"))
  side = tab.bounding_box(css("{row} i", text: sides[(number - 1) % 3].1))
  expect side.x - words.x > 60.0 and side.x + side.width <= words.x + words.width + 1.0

  holder = tab.bounding_box(entry(long_name(number - 1)))
  expect tab.bounding_box(css(".tree")).x < holder.x < tab.bounding_box(css(row)).x - 10.0
}

test "at any depth, a row that's picked or reached by the keys comes into view" {
  set_time_limit(3m)
  width = each(360, 1021, 1920)
  tab = open_outline(deepest_pile(), width)
  check_row(tab, max_things - 2)
  for number in [195, 60, 21, 9] {
    if width < 1020 { tab.click("Selected") }
    tab.click(css(".route a", text: long_name(number)))
    show_outline(tab, width)
    check_row(tab, number)
    for above in 1..=4 {
      tab.press_in(css(".tree"), "up")
      check_row(tab, number - above)
    }
  }

  tab.press_in(css(".tree"), "end")
  check_row(tab, max_things - 2)
}

fn arrow(name: Str) -> Text {
  css("[role=treeitem]:has([data-entry='{name}']) .tree-arrow svg")
}

test "a row is picked, folded and dragged in the same way at any depth" {
  set_time_limit(2m)
  count = each(4, 25, 190)
  tab = open_outline(dolls(count), 1440)
  (outer, middle, inner) = ("doll {count - 2}", "doll {count - 1}", "doll {count}")
  tab.click(entry(middle))
  expect tab.value("Name") == middle and can_be_read(tab, middle)

  tab.click(arrow(middle))
  expect not tab.is_visible(entry(inner))
  wait(1s)
  tab.click(arrow(middle))

  tab.drag(entry(inner), entry(outer))
  tab.click(entry(inner))
  wait(1s)
  expect can_be_read(tab, inner)
  expect tab.bounding_box(entry(inner)).x == tab.bounding_box(entry(middle)).x
}

test "a deep row is dragged to one whose name has been scrolled out of view" {
  tab = open_outline(dolls(20), 1440)
  expect can_be_read(tab, "doll 20") and not is_in_view(tab, entry("doll 1"))
  rise = tab.bounding_box(entry("doll 20")).y - tab.bounding_box(entry("doll 1")).y
  tab.point_at(entry("doll 20"), 30.0, 10.0)
  tab.pointer_down()
  for part in [0.5, 1.0] { tab.point_at(entry("doll 20"), 30.0, 10.0 - rise * part) }
  tab.pointer_up()
  wait(1s)
  expect drawn(tab, "inside", "doll 1").has("doll 20") and can_be_read(tab, "doll 20")
}

test "the outline of a shallow story doesn't scroll sideways" {
  tab = open_tab("/")
  for width in [360, 1021, 1920] {
    tab.resize(width, 900)
    show_outline(tab, width)
    expect not tab.overflows_horizontally(css(".tree"))
  }
}

test "on a short phone, the outline opens at the row that's picked" {
  tab = open_world(dolls(25))
  tab.resize(390, 700)
  show_outline(tab, 390)
  expect is_within(tab.bounding_box(entry("doll 25")), tab.bounding_box(css(".sidebar")))
  expect can_be_read(tab, "doll 25")
}

test "a row that has been scrolled away comes back when it's picked again" {
  tab = open_outline(dolls(100), 1440)
  tab.scroll_by(css(".tree"), -5000.0, -5000.0)
  wait(1s)
  expect can_be_read(tab, "doll 1")
  tab.click(css(".verdicts [data-sense=sight] a", text: "doll 1"))
  tab.scroll_by(css(".tree"), 0.0, 5000.0)
  wait(1s)
  expect not is_in_view(tab, entry("doll 1"))
  tab.click(css(".description a", text: "doll 1"))
  wait(1s)
  expect can_be_read(tab, "doll 1")
}

test "a branch that's folded over the picked row stays folded while the panels take turns" {
  tab = open_outline(dolls(25), 390)
  expect can_be_read(tab, "doll 25")
  tab.click(arrow("doll 23"))
  tab.click("Story")
  show_outline(tab, 390)
  expect can_be_read(tab, "doll 23") and not tab.is_visible(entry("doll 24"))
}
