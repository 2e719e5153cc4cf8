// Ways to read the page back.
import test_tabs { BrowserTab, css }

pub fn description(tab: BrowserTab) -> List<Text> {
  tab.texts(css(".description h2, .description p"))
}

// `sense` is "sight", "touch" or "carry".
pub fn sensed(tab: BrowserTab, sense: Str) -> List<Text> {
  tab.texts(css("[data-sense={sense}] li"))
}
