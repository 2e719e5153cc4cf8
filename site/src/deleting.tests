// Deleting objects and rooms, and what the page says of it.
import test_tabs { BrowserTab, css, open_tab }
import ./helpers { description, drawn, entry, last_move, open_world, play, tile }
import ./rules/helpers as builders { hall }
import ./rules/thing { Thing }
import ./rules/world { World, inside }

with test_tabs

test "deleting an object leaves its contents, and the player's room can't be deleted" {
  tab = open_tab("/")
  tab.click(tile("glass case"))
  tab.click("Delete")
  expect drawn(tab, "on", "desk") == ["brass lamp", "letter"] and tab.value("Name") == "desk"

  tab.click(entry("study"))
  tab.click("Delete")
  expect description(tab)[0] == "Study"
    and tab.has_text(css(".toasts"), "Place them somewhere else first.")
  tab.click(entry("vault"))
  tab.click("Delete")
  expect tab.count(tile("jade crown")) == 0 and tab.texts(tile("trapdoor")) == ["trapdoor"]
}

test "a deletion that takes back a move takes back the later ones too" {
  var world = World("hall")
  _ = world.add(Thing { name: "cup" }, inside(hall))
  _ = world.add(Thing { name: "box", lid: :closed, is_fixed: true }, inside(hall))
  tab = open_world(world)
  play(tab, "cup", "Take the cup")
  play(tab, "box", "Open the box")
  tab.click(entry("cup"))
  tab.click("Delete")
  expect tab.is_visible("Deleted the cup.")
  expect tab.is_visible("Took back 2 moves to make that change.")
  expect last_move(tab).starts_with("Pick anything")
}

test "a double click deletes one thing" {
  tab = open_tab("/")
  tab.double_click("Delete")
  expect tab.count(tile("brass lamp")) == 0 and tab.count(tile("glass case")) == 1
}

// The player is in the hall, and a study with a desk and a bag of one coin is through an arch.
fn open_study() -> BrowserTab {
  var world = World("hall")
  study = world.add(Thing { name: "study", kind: :room, is_glowing: true }, none)
  _ = world.add(Thing { name: "arch", kind: :door, leads_to: study }, inside(hall))
  _ = world.add(Thing { name: "desk", is_fixed: true }, inside(study))
  _ = world.add(Thing { name: "coin" }, inside(world.add(Thing { name: "bag" }, inside(study))))
  open_world(world)
}

test "deleting a room names what had been carried out of it, and Undo restores it all" {
  tab = open_study()
  play(tab, "arch", "Go through the arch to the study")
  play(tab, "bag", "Take the bag")
  play(tab, "arch", "Go through the arch to the hall")
  before = (description(tab), tab.texts(css(".entry .name")), last_move(tab))
  tab.click(entry("study"))
  tab.click("Delete")
  expect tab.is_visible(
    "Deleted the study, and all that was in it. That includes the bag and the coin, which had been carried out."
  )
  expect tab.count(tile("bag")) == 0
  tab.click("Undo")
  expect (description(tab), tab.texts(css(".entry .name")), last_move(tab)) == before
}

test "deleting a room names nothing that's still in it, even in the player's hands" {
  tab = open_study()
  if each(false, true) {
    play(tab, "arch", "Go through the arch to the study")
    play(tab, "bag", "Take the bag")
  }

  tab.click(entry("study"))
  tab.click("Delete")
  expect tab.is_visible("Deleted the study, and all that was in it.")
}
