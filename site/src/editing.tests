// Changing a story in the editor's fields, and what that does to the moves that were played.
import test_tabs { css, open_tab, role, wait }
import ./helpers { checks, description, entry, last_move, lit_rooms, steps, tile }

with test_tabs

test "a writer builds a locked box, and gives it a key" {
  tab = open_tab("/")
  tab.click(entry("study"))
  tab.click("Add object")
  expect tab.is_focused("Name")
  tab.press("x")
  expect tab.value("Name") == "x"
  tab.type("Name", "old box")
  tab.click("Locked")
  expect checks(tab) == ["A lock has no key", "The old box is locked, and no key fits."]

  tab.type("Key", "letter")
  tab.click("Add object")
  tab.type("Name", "pearls")
  expect steps(tab) == ["Take the letter", "Unlock the old box with the letter", "Open the old box"]
  tab.type("How it’s held", "on")
  expect description(tab)[2].ends_with("On the old box are some pearls.")
}

test "a thing's own contents aren't offered as its holder" {
  tab = open_tab("/")
  tab.click(tile("desk"))
  expect tab.count(css("[aria-label=Holder] option"), showing: "glass case") == 0
  expect tab.count(css("[aria-label=Holder] option"), showing: "rug") == 1
  tab.type("Holder", "vault")
  expect lit_rooms(tab) == ["Gallery lit", "Vault lit"]
}

test "the lamp stays selected when it's put out" {
  tab = open_tab("/")
  tab.click("Glowing")
  expect description(tab)[0] == "Darkness" and tab.value("Name") == "brass lamp"
}

test "an edit takes back the moves that it spoils, and says so" {
  tab = open_tab("/")
  tab.click("Play")
  wait(5s)
  tab.click(tile("glass case"))
  tab.click("Locked")
  expect last_move(tab) == "Move 2 › Take the silver key"
  expect tab.is_visible("Took back 2 moves to make that change.")
}

test "an edit that's refused because of how the story starts leaves its field as it was" {
  tab = open_tab("/")
  tab.click("Play")
  wait(5s)
  tab.click(role(:button, "Take the brass lamp"))
  tab.click(tile("desk"))
  holder = tab.value("Holder")
  tab.type("Holder", "brass lamp")
  expect tab.has_text(css(".toasts"), "or anything that it holds at the start.")
  expect tab.value("Holder") == holder and last_move(tab) == "Move 5 › Take the brass lamp"
}
