// Ways to work the page, and to read it back.
import json
import test_tabs { BrowserTab, css, open_blank_tab, role }
import ./rules/story { Story }
import ./rules/world { World }

// Opens the page in a browser that has this text saved as its story.
pub fn open_saved(saved: Str) -> BrowserTab {
  tab = open_blank_tab()
  tab.store(:local, "story", saved)
  tab.visit("/")
  tab
}

pub fn open_story(story: Story) -> BrowserTab { open_saved(json.encode(story)) }

pub fn open_world(world: World) -> BrowserTab { open_story(Story { title: "", start: world }) }

pub fn description(tab: BrowserTab) -> List<Text> {
  tab.texts(css(".description h2, .description p"))
}

// `sense` is "sight", "touch" or "carry".
pub fn sensed(tab: BrowserTab, sense: Str) -> List<Text> {
  tab.texts(css(".sense[data-sense={sense}] li"))
}

pub fn tile(name: Str) -> Text { css(".tile[data-name='{name}']") }

// The names that the cutaway draws directly on, inside or under a thing.
pub fn drawn(tab: BrowserTab, side: Str, holder: Str) -> List<Text> {
  pile = "[data-pile='{holder}']"
  parent = if side == "inside" { "{pile} > .vessel" } else { pile }
  piles = "{parent} > [data-side={side}] > .pile"
  tab.texts(css("{piles} > .slot > .tile, {piles} > .vessel > .slot > .tile"))
}

pub fn lit_rooms(tab: BrowserTab) -> List<Text> { tab.texts(css(".room.lit .room-name")) }

pub fn verdicts(tab: BrowserTab) -> List<Text> { tab.texts(css(".verdicts li")) }

pub fn steps(tab: BrowserTab) -> List<Text> { tab.texts(css(".route li")) }

pub fn route_to(tab: BrowserTab, name: Str) -> List<Text> {
  tab.click(entry(name))
  steps(tab)
}

pub fn dead_end_of(tab: BrowserTab, name: Str) -> List<Text> {
  tab.click(entry(name))
  tab.texts(css(".dead-end p"))
}

pub fn last_move(tab: BrowserTab) -> Text { tab.texts(css(".moves p")).join("") }

pub fn entry(name: Str) -> Text { css("[data-entry='{name}']") }

pub fn checks(tab: BrowserTab) -> List<Text> { tab.texts(css(".checks h3, .checks p")) }

pub fn open_example(tab: BrowserTab, title: Str) {
  tab.click("Stories")
  tab.click(title)
}

pub fn buttons_for(tab: BrowserTab, name: Str) -> List<Text> {
  tab.click(tile(name))
  tab.texts(css(".options > button"))
}

pub fn play(tab: BrowserTab, name: Str, step: Str) {
  tab.click(entry(name))
  tab.click(role(:button, step))
}

// What `checks` gives when there are no problems.
pub const all_clear: List<Text> = ["The player can reach everything."]
