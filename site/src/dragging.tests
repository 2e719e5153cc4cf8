// Dragging things across the cutaway.
import test_tabs { BrowserTab, css, open_tab }
import ./helpers { description, drawn, lit_rooms, sensed, tile }

with test_tabs

fn pick_up(tab: BrowserTab, name: Str) {
  tab.point_at(tile(name), 20.0, 15.0)
  tab.pointer_down()
}

fn aim(tab: BrowserTab, side: Str, holder: Str) {
  tab.point_at(tile(holder), 20.0, 15.0)
  tab.point_at(css(".slot:has([data-name='{holder}']) [data-target={side}]"), 10.0, 8.0)
}

test "a thing is dropped on, in or under another" {
  side = each("on", "inside", "under")
  tab = open_tab("/")
  pick_up(tab, "scarab")
  aim(tab, side, "letter")
  tab.pointer_up()
  expect drawn(tab, side, "letter") == ["scarab"] and tab.value("Name") == "scarab"
  expect sensed(tab, "sight").has("scarab") == (side != "under")
}

test "the player is dropped in a dark room, and given the lamp" {
  tab = open_tab("/")
  pick_up(tab, "player")
  tab.point_at(css("[data-room=vault]"), 150.0, 12.0)
  tab.pointer_up()
  expect description(tab)[0] == "Darkness" and tab.value("Name") == "brass lamp"

  pick_up(tab, "brass lamp")
  aim(tab, "inside", "player")
  tab.pointer_up()
  expect description(tab)[0] == "Vault" and lit_rooms(tab) == ["Gallery lit", "Vault lit"]
}

fn drag_door(tab: BrowserTab, name: Str, from: Str, to: Str) {
  tab.point_at(css("[data-room={from}] .tile[data-name='{name}']"), 20.0, 15.0)
  tab.pointer_down()
  tab.point_at(css("[data-room={to}]"), 150.0, 12.0)
  tab.pointer_up()
}

test "the trapdoor is dragged out of the vault, and stays in the gallery" {
  tab = open_tab("/")
  drag_door(tab, "trapdoor", "vault", "study")
  expect tab.texts(tile("trapdoor")) == ["trapdoor to gallery", "trapdoor to study"]
}

test "only the end of a door that's dragged moves, and it never leads to its own room" {
  set_time_limit(2m)
  (dragged, other) = each(("gallery", "vault"), ("vault", "gallery"))
  to = each("study", "gallery", "vault")
  tab = open_tab("/")
  drag_door(tab, "trapdoor", dragged, to)
  beyond = if to == other { dragged } else { to }
  expect tab.texts(css("[data-room={other}] .tile[data-name=trapdoor]")) == ["trapdoor to {beyond}"]
  expect tab.texts(css("[data-room={beyond}] .tile[data-name=trapdoor]")) == ["trapdoor to {other}"]
  expect tab.count(tile("trapdoor")) == 2
}

test "nothing moves if it's dropped on what it holds, or the drag is given up" {
  tab = open_tab("/")
  pick_up(tab, "desk")
  tab.point_at(tile("letter"), 20.0, 15.0)
  expect tab.count(css(".ghost-tile")) == 1
  tab.pointer_up()

  pick_up(tab, "desk")
  tab.point_at(css("[data-pile='glass case'] [data-side=inside]"), 4.0, 4.0)
  tab.pointer_up()
  expect tab.has_text(css(".toasts"), "Nothing can go in, on or under itself")

  pick_up(tab, "desk")
  aim(tab, "on", "rug")
  tab.press("escape")
  tab.pointer_up()

  pick_up(tab, "desk")
  tab.point_at(css(".description"), 20.0, 15.0)
  tab.pointer_up()
  tab.click(tile("rug"))
  expect tab.count(css(".ghost-tile")) == 0 and tab.is_disabled("Undo")
}
