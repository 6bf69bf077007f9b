// What's kept in the browser between visits.
import json { Json }
import storage
import ./rules/diary { Diary }
import ./rules/site { Site }

data Saved { site: Site = :crescent, log: Text = "" }
Saved is Json

live saved = storage.slot("dune-season", Saved {})

pub fn resume() -> Diary { diary.replay(@saved.value.site, @saved.value.log) }

// If two tabs are open, the one that was played last is kept.
pub fn save(latest: Diary) {
  @saved.set(Saved { site: latest.season.site, log: latest.log })
}

// The most stars that each site has earned, by the site's name.
data Records { stars: Map<Text, Int> = Map() }
Records is Json

live records = storage.slot("dune-records", Records {})

pub fn best_stars(site: Site) -> Int { @records.value.stars.get(site.name) else 0 }

pub fn record_stars(site: Site, stars: Int) {
  if stars <= best_stars(site) { return }
  @records.change(it => it.stars[site.name] = max(stars, it.stars.get(site.name) else 0))
}
