// What's kept in the browser between visits.
import json { Json }
import storage
import ./rules/diary { Diary }
import ./rules/site { Site }

data Saved { site: Site = :crescent, log: Text = "" }
Saved is Json

live saved = storage.slot("dune-season", Saved {})

pub fn resume() -> Diary { diary.replay(@saved.value.site, @saved.value.log) }

// If two tabs are open, the one that was played last is kept.
pub fn save(latest: Diary) {
  @saved.set(Saved { site: latest.season.site, log: latest.log })
}
