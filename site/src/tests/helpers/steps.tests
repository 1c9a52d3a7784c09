// What a person does on the page, and what they read there.
import test_tabs { BrowserTab, becomes_true, css, open_tab }

// A tab that doesn't animate.
pub fn quiet_tab() -> BrowserTab {
  tab = open_tab("/")
  tab.set_reduced_motion(true)
  tab
}

pub const paste_field = "Or paste from a spreadsheet"

pub fn paste_table(tab: BrowserTab, text: Str) {
  tab.click("Your own table")
  tab.type(paste_field, "")
  tab.paste(paste_field, text)
  tab.click("Make the slab")
}

// The figures and the conditions of each layer, from the richest down.
pub fn layers(tab: BrowserTab) -> List<Text> {
  tab.click("Layers")
  tab.texts(css(".layer :is(.share small, .condition)"))
}

// Cracks once and pours. It gives the words of each layer, from the richest down.
pub fn poured_layers(tab: BrowserTab) -> List<Text> {
  tab.click("Crack all mixed")
  layers_after_pouring(tab)
}

pub fn layers_after_pouring(tab: BrowserTab) -> List<Text> {
  tab.click("Layers")
  tab.click("Pour the held-back rows")
  expect becomes_true(7s, () => tab.count(css(".verdict")) == 1)
  tab.texts(css(".layer :is(.share small, .condition, .held)"))
}

pub fn read_as(tab: BrowserTab, heading: Str, reading: Str) {
  tab.click("Setup")
  tab.type("Read {heading} as", reading)
}

// What Setup says beside each column.
pub fn column_notes(tab: BrowserTab) -> List<Text> {
  tab.click("Setup")
  tab.texts(css(".column .muted, .unread"))
}
