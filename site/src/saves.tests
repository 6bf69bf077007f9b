// Helpers for page tests, which write and read what the game keeps in the browser.
import test_tabs { BrowserTab }
import ./rules/site { Site }

pub const season_key = "dune-season"
pub const records_key = "dune-records"

// This is spelled out by hand, so that a change to the format of a save would show.
pub fn save_of(log: Str, site: Site = :crescent) -> Text {
  `{"site":"` + site.name + `","log":"` + log.replace("\n", "") + `"}`
}

// Saves a season as another tab would. A tab that's frozen, or in the back and forward cache,
// doesn't hear of that.
pub fn store_save(tab: BrowserTab, log: Str, site: Site = :crescent, is_heard: Bool = true) {
  tab.store(:local, season_key, save_of(log, site: site), is_heard: is_heard)
}

pub fn stored_save(tab: BrowserTab) -> Text? { tab.stored(:local, season_key) }

// The moves of the season that the browser has saved.
pub fn saved_log(tab: BrowserTab) -> Text {
  text = stored_save(tab) else panic("a season is saved")
  text.cut_text(`"log":"`).1?.strip_suffix(`"}`) else panic("a save ends with its log")
}
