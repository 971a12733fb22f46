// The steps on a page that several scenes take.
import test_tabs { BrowserTab, css }
import server/scenarios { TestClient }
import ../../../share/years { Slot }

pub fn open_plot(person: TestClient, slot: Slot) -> BrowserTab {
  person.open_tab("/?year={slot.year}&bed={slot.bed_id}")
}

pub fn pick(tab: BrowserTab, crop: Str) {
  tab.click(css("button", text: "Add a crop"))
  tab.type("Find a crop", crop)
  tab.press("enter")
}

pub fn listed_crops(tab: BrowserTab) -> List<Text> {
  tab.texts(css(".crop-list:not(.memory) > li"))
}

pub const listing_notice = "This will be listed with the bed as a correction of yours"

// Whether a form has the notice as a sentence by itself.
pub fn shows_listing_notice(tab: BrowserTab) -> Bool { tab.is_visible("{listing_notice}.") }
