// What a person does on the page, and what they read there.
import test_tabs { BrowserTab, becomes_true, css, open_tab, wait }

pub const paste_field = "Or paste from a spreadsheet"
pub const count_once = "Count repeated rows once"
pub const replace_question = "Replace your table?"

// A tab that doesn't animate.
pub fn quiet_tab() -> BrowserTab {
  tab = open_tab("/")
  tab.set_reduced_motion(true)
  tab
}

// A quiet tab in which this table has been pasted.
pub fn tab_with(text: Str) -> BrowserTab {
  tab = quiet_tab()
  paste_table(tab, text)
  tab
}

pub fn cracked_tab(text: Str) -> BrowserTab {
  tab = tab_with(text)
  tab.click("Crack all mixed")
  tab
}

pub fn paste_table(tab: BrowserTab, text: Str) {
  tab.click("Your own table")
  tab.type(paste_field, "")
  tab.paste(paste_field, text)
  tab.click("Make the slab")
}

pub fn drop_file(tab: BrowserTab, name: Str, bytes: [u8], type_name: Str = "text/csv") {
  tab.add_file(name, type_name, bytes)
  tab.drop_files(css("main"), [name])
  wait(100ms)
}

// Ticks or unticks a box in Setup.
pub fn toggle(tab: BrowserTab, name: Str) {
  tab.click("Setup")
  tab.click(name)
}

pub fn is_ticked(tab: BrowserTab, name: Str) -> Bool {
  tab.click("Setup")
  tab.is_checked(name)
}

pub fn read_as(tab: BrowserTab, heading: Str, reading: Str) {
  tab.click("Setup")
  tab.type("Read {heading} as", reading)
}

// What Setup says beside each column.
pub fn column_notes(tab: BrowserTab) -> List<Text> {
  tab.click("Setup")
  tab.texts(css(".column .muted, .unread"))
}

// The line above the canvas that says what to do next.
pub fn advice(tab: BrowserTab) -> Text { tab.texts(css(".guide [role=status]")).join("") }

// What the list of tables calls one's own. It's empty if there isn't one.
pub fn own_names(tab: BrowserTab) -> List<Text> { tab.texts(css("option[value=own]")) }

// The outcome and its success, such as "Found: yes".
pub fn legend(tab: BrowserTab) -> Text { tab.texts(css(".legend span"))[0] }

// The figures and the conditions of each layer, from the richest down.
pub fn layers(tab: BrowserTab) -> List<Text> {
  tab.click("Layers")
  tab.texts(css(".layer :is(.share small, .condition)"))
}

// The last number in words such as "12 of 1,500".
pub fn total_in(text: Text) -> Int {
  (text.cut_last(' ').1 else "").replace(",", "").to_int() else 0
}

pub fn pour(tab: BrowserTab) {
  tab.click("Pour the held-back rows")
  expect becomes_true(7s, () => tab.count(css(".verdict")) == 1)
}

// The same words as `layers` gives, with each layer's held-back figures after them.
pub fn layers_after_pouring(tab: BrowserTab) -> List<Text> {
  tab.click("Layers")
  pour(tab)
  tab.texts(css(".layer :is(.share small, .condition, .held)"))
}

pub fn crack_and_pour(tab: BrowserTab) -> List<Text> {
  tab.click("Crack all mixed")
  layers_after_pouring(tab)
}
