// Undo and Redo, and what counts as one step of them.
import test_tabs { open_tab, wait }
import ./helpers { last_move, tile }

with test_tabs

test "a typed name is one step to undo, and so is each other change" {
  tab = open_tab("/")
  expect tab.is_disabled("Undo")
  tab.type("Name", "oil lantern")
  tab.click("Delete")
  tab.press("ctrl+z")
  expect tab.count(tile("oil lantern")) == 1
  tab.click("Undo")
  expect tab.count(tile("brass lamp")) == 1 and tab.is_disabled("Undo")
  tab.click("Redo")
  expect tab.count(tile("oil lantern")) == 1
}

test "a note that's typed over on a later visit comes back with Undo" {
  tab = open_tab("/")
  tab.click(tile("letter"))
  tab.type("Note", "A long and careful note.")
  tab.click(tile("rug"))
  tab.click(tile("letter"))
  tab.type("Note", "x")
  tab.click("Undo")
  expect tab.value("Note") == "A long and careful note."
}

test "each visit to any field is one step to undo" {
  set_time_limit(2m)
  fields = ["Story title", "Name", "Note"]
  (field, elsewhere) = (each(fields), each("Download", "Holder"))
  tab = open_tab("/")
  var versions: List<Text> = [tab.value(field)]
  for text in ["first", "second", "third"] {
    tab.type(field, "{text} dr")
    tab.type(field, "{text} draft")
    tab.focus(elsewhere)
    versions.push("{text} draft")
  }

  for version in reverse versions[..3] {
    tab.click("Undo")
    expect tab.value(field) == version
  }

  expect tab.is_disabled("Undo")
}

test "a deletion can still be undone after a long route has been played a few times" {
  set_time_limit(3m)
  tab = open_tab("/")
  tab.click(tile("letter"))
  tab.click("Delete")
  tab.click(tile("jade crown"))
  for _ in 0..14 {
    tab.click("Play")
    wait(11s)
    tab.click("Restart")
  }

  while tab.is_enabled("Undo") { tab.click("Undo") }
  expect tab.count(tile("letter")) == 1
}

test "each press is one step to undo, however many moves it plays" {
  tab = open_tab("/")
  tab.click(tile("jade crown"))
  var before = List<Text>()
  for button in ["One step", "One step", "Play", "Play", "Back", "Play", "Restart"] {
    before.push(last_move(tab))
    tab.click(button)
    wait(2s)
    if tab.is_visible("Pause") { tab.click("Pause") }
  }

  for said in reverse before {
    tab.click("Undo")
    expect last_move(tab) == said
  }

  expect tab.is_disabled("Undo")
}

test "a second tab follows the first, and can't undo over its work" {
  first = open_tab("/")
  second = open_tab("/")
  second.click("Fixed")
  expect second.is_enabled("Undo")
  first.type("Story title", "Night Shift")
  expect second.value("Story title") == "Night Shift" and second.is_disabled("Undo")
}
