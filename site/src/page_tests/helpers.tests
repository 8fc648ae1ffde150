// The steps and questions that page tests share. A test of one view is beside that view, and this
// folder has a file for each subject that spans several.
import test_tabs { BrowserTab, css, open_tab }

pub fn add_list(tab: BrowserTab, list: Str) {
  tab.type("Values to add", list)
  tab.click("Add")
}

// Each is a field's label, and what to type there.
pub fn fill_in(tab: BrowserTab, fields: [(Str, Str)]) {
  for (field, text) in fields { tab.type(field, text) }
}

// Opens the page with just that list in the drawer. The fields are filled in while it's empty, and
// the list is pasted, so that a large one is only searched once.
pub fn with_only(list: Str, fields: [(Str, Str)] = []) -> BrowserTab {
  tab = open_tab("/")
  tab.click("Empty the drawer")
  fill_in(tab, fields)
  tab.paste("Values to add", list)
  tab.click("Add")
  tab
}

// The newest notice is the first.
pub fn press_button_of(tab: BrowserTab, notice: Int) {
  tab.click(css(".toast:nth-of-type({notice}) button:first-of-type"))
}

pub fn rows(tab: BrowserTab) -> List<Text> { tab.texts(css("tbody tr")) }

// Each row's halves and error.
pub fn suggested(tab: BrowserTab) -> List<Text> {
  tab.texts(css("tbody td:is(:nth-child(2), :nth-child(3), :nth-child(4))"))
}

// Where the divider on show is from, and what it is.
pub fn on_show(tab: BrowserTab) -> List<Text> { tab.texts(css(".origin, .result h2")) }

// Whether it's accepted, and then each sentence about that.
pub fn verdict(tab: BrowserTab) -> List<Text> { tab.texts(css(".verdict :is(strong, li)")) }

// The heading and the sentences that stand in for a divider when there's none.
pub fn advice(tab: BrowserTab) -> List<Text> { tab.texts(css(".notice :is(h2, p)")) }

// Has another tab count the 10 kΩ resistors, of which this one still shows 25.
pub fn after_unheard_recount(count: Str) -> BrowserTab {
  tab = open_tab("/")
  tab.type("Count of 10 kΩ 1%", count)
  tab.press("enter")
  recounted = tab.stored(:local, "drawer")
  tab.type("Count of 10 kΩ 1%", "25")
  tab.press("enter")
  tab.store(:local, "drawer", recounted else "", is_heard: false)
  tab
}

// The first screen's best, as its row and its heading have it.
pub const first_best = "100 kΩ 1% ∥ 100 kΩ 1% 150 kΩ 1% + 22 kΩ 1%"
pub const first_heading = "100 kΩ ∥ 100 kΩ over 150 kΩ + 22 kΩ"

pub fn starred_rows(tab: BrowserTab) -> List<Text> { tab.texts(css("tbody tr:has(.star)")) }

pub fn with_best_starred() -> BrowserTab {
  tab = open_tab("/")
  tab.click("Star")
  tab
}

// A higher drain limit leaves the first screen's best with no rank.
pub fn with_extra_row() -> BrowserTab {
  tab = with_best_starred()
  tab.type("Drain limit", "100")
  tab
}
