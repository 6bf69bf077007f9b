// Helpers for page tests, which work the page as a player would.
import random
import test_tabs { BrowserTab, css, open_blank_tab, wait }
import ./aim { drag_along }
import ./rules/site { Site }
import ./saves { store_save }

// Opens a season as a saved log left it. A low frame rate keeps the tests quick.
pub fn open_game(log: Str = "", site: Site = :crescent) -> BrowserTab {
  tab = open_blank_tab()
  store_save(tab, log, site: site)
  tab.visit("/")
  tab.set_frame_rate(10)
  wait(200ms)
  tab
}

// Opens a fresh season on a phone, which has the pad.
pub fn open_on_a_phone(width: Int = 390, height: Int = 800) -> BrowserTab {
  tab = open_blank_tab()
  tab.add_touch_screen()
  tab.resize(width, height)
  tab.visit("/")
  tab.set_frame_rate(10)
  tab
}

// Opens The Crescent at a brink, and drives one post too far east. Unless a log leads to another,
// the brink is just over the dune's crest.
pub fn open_in_a_slide(brink: Str = "eeeeeeeeeeeee") -> BrowserTab {
  tab = open_game(log: brink)
  tab.press("right")
  wait(100ms)
  expect gauge(tab, "grip") == "Sliding!"
  tab
}

// Opens a fresh season, a second into the job of stitching up the dune's back.
pub fn open_on_a_job() -> BrowserTab {
  tab = open_game()
  tab.press("p")
  drag_along(tab, [(10, 7), (22, 15)])
  tab.click("Go")
  wait(1s)
  expect tab.is_visible("Stop") and advice(tab).starts_with("The crawler is stitching")
  tab
}

// Reloads a tab on The Crescent as a saved log left it.
pub fn load(tab: BrowserTab, log: Str) {
  store_save(tab, log)
  tab.reload()
}

// The player leaves the tab and returns, which is when it catches up with the others.
pub fn come_back_to(tab: BrowserTab) {
  tab.hide()
  tab.show()
}

// The extremes of a range of screens, and some that are drawn from between them.
pub fn screens(least: (Int, Int), most: (Int, Int)) -> List<(Int, Int)> {
  var dice = random.new(1)
  drawn = List.filled_by(8, _ => {
    (least.0 + dice.below(most.0 - least.0), least.1 + dice.below(most.1 - least.1))
  })

  [least, most, (least.0, most.1), (most.0, least.1)] + drawn
}

// Taps an arrow key for each of the letters n, e, s and w, and waits for the crawler to stop.
pub fn steer(tab: BrowserTab, letters: Str) {
  for letter in letters.bytes {
    tab.press(match letter {
      'n' => "up"
      'e' => "right"
      's' => "down"
      else => "left"
    })
  }

  wait(140ms * letters.size + 200ms)
}

// The post that the picture's label says that the crawler is at.
pub fn crawler_at(tab: BrowserTab) -> (Int, Int) {
  [x, y] = tab.name_of(css("#action")).words().list().filter_map(word => word.to_int())
    else panic("the label has two numbers")
  (x, y)
}

// What one of the gauges reads.
pub fn gauge(tab: BrowserTab, id: Str) -> Text { tab.texts(css("#{id} dd")).join("|") }

pub fn advice(tab: BrowserTab) -> Text { tab.texts(css(".advice")).join("|") }

// Calls a storm, even if nothing has been planted, and waits for it to pass.
pub fn sit_out_storm(tab: BrowserTab) {
  tab.click("Bring on the storm")
  if tab.is_visible("Face it") { tab.click("Face it") }
  wait(8500ms)
}

// Marks a patch by the keys alone.
pub fn mark(tab: BrowserTab, from: (Int, Int), to: (Int, Int)) {
  tab.press("p")
  var here = crawler_at(tab)
  for (x, y) in [from, to] {
    for _ in 0..(x - here.0).abs() {
      tab.press(if x < here.0 { "left" } else { "right" })
    }

    for _ in 0..(y - here.1).abs() {
      tab.press(if y < here.1 { "up" } else { "down" })
    }

    tab.press("enter")
    here = (x, y)
  }
}

// What the preview says about the squares, and about the cost.
pub fn preview(tab: BrowserTab) -> List<Text> { tab.texts(css("#preview p")) }

// The preview of a fresh season's patch from (10, 11) to (4, 7).
pub const six_squares: List<Text> = [
  "6 squares to finish, 0 done already, 0 left out.",
  "34 rows needed, 0 for getting there, 146 left. 24 m² sheltered afterwards.",
]
