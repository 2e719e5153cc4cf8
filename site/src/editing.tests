import test_tabs { css, open_tab, role, wait }
import ./helpers {
  checks, description, drawn, entry, last_move, lit_rooms, sensed, steps, tile, verdicts,
}

with test_tabs

test "making the case opaque puts the study in darkness, and opening it brings the lamp in reach" {
  tab = open_tab("/")
  tab.click(tile("glass case"))
  tab.click("Transparent")
  expect description(tab) == [
    "Darkness",
    "It is pitch dark, and you can’t see a thing.",
    "Within reach, along the wall, is a closed oak door.",
  ]
  expect sensed(tab, "sight").is_empty() and sensed(tab, "touch") == ["oak door"]
  expect tab.texts(css(".tile[data-awareness=felt][data-kind=door]"))
    == ["oak door to gallery", "oak door to study"]
  expect lit_rooms(tab) == ["Gallery lit"] and verdicts(tab)[0] == "Can’t see: too dark"

  tab.click("Open")
  expect sensed(tab, "carry") == ["rug", "brass lamp", "letter"]
}

test "the player can be placed inside the case, and sees out but can't reach out" {
  tab = open_tab("/")
  tab.click(tile("glass case"))
  tab.click("In it")
  expect description(tab)[1].starts_with("You are in a closed glass case, on a desk, in the study.")
  expect sensed(tab, "touch") == ["glass case", "brass lamp"]
  expect checks(tab)[0] == "A key is locked behind itself"
  tab.click(tile("letter"))
  expect verdicts(tab)[1] == "Can’t touch: the player is locked in the glass case"
}

test "a writer builds a locked box, and gives it a key" {
  tab = open_tab("/")
  tab.click(entry("study"))
  tab.click("Add object")
  expect tab.is_focused("Name")
  tab.press("x")
  expect tab.value("Name") == "x"
  tab.type("Name", "old box")
  tab.click("Locked")
  expect checks(tab) == ["A lock has no key", "The old box is locked, and no key fits."]

  tab.type("Key", "letter")
  tab.click("Add object")
  tab.type("Name", "pearls")
  expect steps(tab) == ["Take the letter", "Unlock the old box with the letter", "Open the old box"]
  tab.type("How it’s held", "on")
  expect description(tab)[2].ends_with("On the old box are some pearls.")
}

test "a thing's own contents aren't offered as its holder" {
  tab = open_tab("/")
  tab.click(tile("desk"))
  expect tab.count(css("[aria-label=Holder] option"), showing: "glass case") == 0
  expect tab.count(css("[aria-label=Holder] option"), showing: "rug") == 1
  tab.type("Holder", "vault")
  expect lit_rooms(tab) == ["Gallery lit", "Vault lit"]
}

test "a note that gives away the key is held back until the key is found" {
  tab = open_tab("/")
  tab.click(tile("letter"))
  tab.type("Note", "It is unsigned. It says where the key is.")
  expect description(tab)[2].contains("It is unsigned. One corner")
  expect tab.has_text(css(".held-back"), "“It says where the key is.” is held back")

  tab.click(tile("rug"))
  tab.click("What’s under it shows")
  expect description(tab)[2].contains("It is unsigned. It says where the key is.")
}

test "the lamp stays selected when it's put out" {
  tab = open_tab("/")
  tab.click("Glowing")
  expect description(tab)[0] == "Darkness" and tab.value("Name") == "brass lamp"
}

test "a thing whose name is wiped is still described" {
  tab = open_tab("/")
  tab.type("Name", " ")
  expect description(tab)[1].ends_with("The only light comes from the nameless thing.")
}

test "an edit takes back the moves that it spoils, and says so" {
  tab = open_tab("/")
  tab.click("Play")
  wait(5s)
  tab.click(tile("glass case"))
  tab.click("Locked")
  expect last_move(tab) == "Move 2 › Take the silver key"
  expect tab.is_visible("Took back 2 moves to make that change.")
}

test "deleting an object leaves its contents, and the player's room can't be deleted" {
  tab = open_tab("/")
  tab.click(tile("glass case"))
  tab.click("Delete")
  expect drawn(tab, "on", "desk") == ["brass lamp", "letter"] and tab.value("Name") == "desk"

  tab.click(entry("study"))
  tab.click("Delete")
  expect description(tab)[0] == "Study"
    and tab.has_text(css(".toasts"), "Place them somewhere else first.")
  tab.click(entry("vault"))
  tab.click("Delete")
  expect tab.count(tile("jade crown")) == 0 and tab.texts(tile("trapdoor")) == ["trapdoor"]
}

test "a double click deletes one thing" {
  tab = open_tab("/")
  tab.double_click("Delete")
  expect tab.count(tile("brass lamp")) == 0 and tab.count(tile("glass case")) == 1
}

test "an edit that's refused because of how the story starts leaves its field as it was" {
  tab = open_tab("/")
  tab.click("Play")
  wait(5s)
  tab.click(role(:button, "Take the brass lamp"))
  tab.click(tile("desk"))
  holder = tab.value("Holder")
  tab.type("Holder", "brass lamp")
  expect tab.has_text(css(".toasts"), "or anything that it holds at the start.")
  expect tab.value("Holder") == holder and last_move(tab) == "Move 5 › Take the brass lamp"
}

test "a fixed thing can be touched but not carried" {
  tab = open_tab("/")
  tab.click(tile("letter"))
  tab.click("Fixed")
  expect verdicts(tab) == ["Can see", "Can touch", "Can’t carry: fixed in place"]
  expect sensed(tab, "carry") == ["rug"]
}
