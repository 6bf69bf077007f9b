// What's kept in the browser between visits.
import json { Json }
import storage
import ./rules/diary { Diary }
import ./rules/site { Site }

data Saved { site: Site = :crescent, log: Text = "" }
Saved is Json

live saved = storage.slot("dune-season", Saved {})

// What the browser held when this tab last loaded or saved.
var known = @saved.found

pub fn resume() -> Diary { diary.replay(@saved.value.site, @saved.value.log) }

// The season that another tab has saved since this one last looked, if there is one.
pub fn take_newer() -> Diary? {
  @saved.read_again()
  if @saved.found is none or @saved.found == @known { return none }
  @known = @saved.found
  resume()
}

// A save never goes over another tab's work. It's overtaken by that tab's season instead.
pub type Saving = saved | overtaken(newer: Diary)

// This isn't given the whole diary, since the page would look through every land in that before the
// call, which is slow.
pub fn save(site: Site, log: Str) -> Saving {
  if take_newer() is some(newer) { return :overtaken(newer) }
  @saved.set(Saved { site, log })
  @known = @saved.found
  :saved
}

pub type StarCount = Int where 0 <= it <= 3

// The most stars that each site has earned, by the site's name.
data Records { stars: Map<Text, Int> = Map() }
Records is Json

live records = storage.slot("dune-records", Records {})

// A record is stored as any number, so that one that's out of range doesn't spoil the others.
fn Records.best(self, site: Site) -> StarCount { StarCount.of(@stars.get(site.name) else 0) else 0 }

pub fn best_stars(site: Site) -> StarCount { @records.value.best(site) }

pub fn record_stars(site: Site, stars: StarCount) {
  if stars <= best_stars(site) { return }
  @records.change(it => it.stars[site.name] = max(stars, it.best(site)))
}
