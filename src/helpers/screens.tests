// Reading and filling in the screens that several files of tests use.
import test_tabs { BrowserTab, css }

pub const margin_field = "Safety margin under the keel (m)"
pub const pace_field = "Pace (km a day)"
pub const leaving_field = "Day of leaving"
pub const spare_field = "Spare days for delays"

// In the forms for a report. The gauge is Stonebridge once `describe_river` has named it.
pub fn level_field(gauge: Str = "Reference gauge") -> Text { "Level at {gauge} at the time (m)" }

// Each line of the answer on Today, or of the depth on a spot's screen.
pub fn verdict(tab: BrowserTab) -> List<Text> { tab.texts(css(".verdict p")) }

// Columns count from 1. If the screen has several tables, `of` selects one.
pub fn column(tab: BrowserTab, number: Int, of: Str = "") -> List<Text> {
  tab.texts(css("{of} tbody tr > :nth-child({number})"))
}

// What each row's status cell says, in a log.
pub fn statuses(tab: BrowserTab) -> List<Text> {
  tab.texts(css("tbody .badge, tbody .badge ~ .aside"))
}

// `date` is as the screen writes it.
pub fn save_level(tab: BrowserTab, date: Str, typed: Str) {
  tab.type("Level on {date} (m)", typed)
  tab.click("Save level")
}
