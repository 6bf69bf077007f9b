// Choosing a site.
import widgets/dialog
import ./game
import ./progress { StarCount }
import ./rules/site { Site }

pub view Stars(count: StarCount) {
  <span class="stars" role="img" aria-label="{count} of 3 stars">
    for star in 0..3 { <span class.earned={star < count}>"★"</span> }
  </span>
}

pub view SitePicker(on.close) {
  fn choose(chosen: Site) {
    if await game.begin_season(chosen) { await on.close() }
  }

  <dialog.Dialog aria-label="Choose a site" on.close={on.close()}>
    <h2>"Choose a site"</h2>
    <ul class="list">
      for choice in Site.all {
        <li>
          <div>
            <b>{choice.title}</b>
            <small>"{site.description(choice)} {choice.storms().size} storms."</small>
          </div>
          <Stars count={progress.best_stars(choice)}/>
          <button aria-label="Start {choice.title}" on.click={await choose(choice)}>"Start"</button>
        </li>
      }
    </ul>
    <footer><button autofocus on.click={on.close()}>"Close"</button></footer>
  </dialog.Dialog>
}
