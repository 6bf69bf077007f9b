// Where the map and the controls are, on screens of many sizes.
import test_tabs { BoundingBox, BrowserTab, css, wait }
import ./aim { click_at, drag_along, pixel_of, tap_at }
import ./logs
import ./pilot {
  advice, crawler_at, gauge, load, mark, open_game, open_on_a_phone, preview, screens, six_squares,
  steer,
}

with test_tabs

// Those of the targets that can't be seen whole without scrolling, on a screen of this size.
fn out_of_view(tab: BrowserTab, width: Int, height: Int, targets: [Text]) -> List<Text> {
  targets.filter(target => {
    tab.bounding_boxes(target).any(box => {
      min(box.x, box.y) < -0.5
        or box.x + box.width > F64(width) + 0.5
        or box.y + box.height > F64(height) + 0.5
    })
  })
}

fn driving_controls() -> List<Text> {
  [
    css("#action"), css(".pad button"), css("#straw-left"), css("#grip"), "Stitch a patch",
    "Back up", "Redo the calm", "Bring on the storm",
  ]
}

fn marking_controls() -> List<Text> {
  [css("#action"), css(".pad button"), css("#preview p"), css(".segmented button"), "Cancel", "Go"]
}

// Swipes twice from the foot of the screen, where the panel is, to its top.
fn swipe_up(tab: BrowserTab, height: Int) {
  panel = css(".panel")
  for _ in 0..2 {
    top = tab.bounding_box(panel).y
    tab.finger_down(panel, 20.0, F64(height) - top - 10.0)
    tab.finger_move(panel, 20.0, 1.0 - top)
    tab.finger_up()
  }

  wait(500ms)
}

test "a sideways phone shows the map and the controls, and a swipe up the panel costs nothing" {
  set_time_limit(120s)
  (width, height) = each((640, 280), (800, 280), (844, 340))
  tab = open_on_a_phone(width, height)
  expect out_of_view(tab, width, height, driving_controls()) == []
  for _ in 0..3 { tab.tap("Drive west") }
  wait(1s)
  swipe_up(tab, height)
  expect crawler_at(tab) == (7, 11) and gauge(tab, "straw-left") == "177 rows"
  expect out_of_view(tab, width, height, [css("#action"), css("#road"), css("#account")]) == []

  tab.tap("Bring on the storm")
  wait(8500ms)
  expect advice(tab).starts_with("It left 600 L")
  expect out_of_view(tab, width, height, ["Clear the road"]) == []
  tab.tap("Clear the road")
  expect gauge(tab, "straw-left") == "357 rows"
  expect out_of_view(tab, width, height, driving_controls()) == []
}

test "the panel is beside the map only on a touch screen at least 560 wide and at most 540 high" {
  (has_touch, width, height, is_beside) = each(
    (true, 560, 540, true),
    (true, 559, 540, false),
    (true, 560, 541, false),
    (false, 800, 280, false),
  )
  tab = if has_touch { open_on_a_phone() } else { open_game() }
  tab.resize(width, height)
  (stage, panel) = (tab.bounding_box(css("#stage")), tab.bounding_box(css(".panel")))
  if is_beside {
    expect (panel.x, panel.height) == (stage.width, F64(height))
  } else {
    expect (panel.y, panel.width) == (stage.height, F64(width))
  }

  expect tab.is_visible("Drive north") == has_touch
}

test "a phone shows all that marking needs, and its Go stitches the patch" {
  set_time_limit(120s)
  (width, height) = each((800, 280), (320, 568), (360, 740))
  tab = open_on_a_phone(width, height)
  tab.tap("Stitch a patch")
  wait(1s)
  tap_at(tab, 10, 11)
  tap_at(tab, 4, 7)
  expect preview(tab) == six_squares
  expect out_of_view(tab, width, height, marking_controls()) == []
  expect not tab.overflows_horizontally(css("html"))
  tab.tap("Go")
  wait(8s)
  expect gauge(tab, "straw-left") == "146 rows" and gauge(tab, "shelter") == "24 m² in 6 cells"
}

// Each set of controls that the panel can hold.
type Screen = calm | marking | job | storm | report | closed_road

// Goes on from the screen before, with the panel scrolled to its end, as a swipe may have left it.
fn go_on_to(tab: BrowserTab, screen: Screen) {
  tab.scroll_by(css(".panel"), 0.0, 900.0)
  match screen {
    :calm => load(tab, "!.!.")
    :marking => mark(tab, (10, 11), (30, 2))
    :job => tab.tap("Go")
    :storm => tab.tap("Bring on the storm")
    :report => wait(8500ms)
    :closed_road => load(tab, "!.!.!")
  }

  wait(300ms)
}

// What the player needs to see of a screen.
fn essentials(screen: Screen) -> List<Text> {
  buttons = css(".actions button")
  match screen {
    :calm | :job => [css("#action"), css(".pad button"), css("#straw-left"), css("#grip"), buttons]
    :marking => marking_controls()
    :storm | :report | :closed_road => [css("#action"), buttons]
  }
}

test "all through a season, any sideways phone shows what's needed, with nothing over the map" {
  set_time_limit(180s)
  tab = open_on_a_phone(640, 280)
  for screen in Screen.all {
    go_on_to(tab, screen)
    for (width, height) in screens((640, 280), (1000, 500)) + [(640, 280)] {
      tab.resize(width, height)
      needed = essentials(screen) + [css("header button")]
      expect (screen, width, height, out_of_view(tab, width, height, needed))
        == (screen, width, height, [])
      map = tab.bounding_box(css("#action"))
      expect not tab.bounding_boxes(css("button, .panel")).any(box => box.overlaps(map))
    }
  }
}

test "on a phone of any shape there's panel to swipe, and a swipe shows its end and moves nothing" {
  set_time_limit(180s)
  tab = open_on_a_phone()
  map = css("#action")
  for (width, height) in screens((320, 280), (700, 700)) {
    tab.resize(width, height)
    wait(700ms)
    (panel, before) = (tab.bounding_box(css(".panel")), tab.bounding_box(map))
    expect (width, height, panel.y <= F64(height) - 100.0) == (width, height, true)
    swipe_up(tab, height)
    expect out_of_view(tab, width, height, [css("#account")]) == []
    expect tab.bounding_box(map) == before and crawler_at(tab) == (10, 11)
  }
}

// The controls among these that stick out of the screen's sides, or that cover one another.
fn misfits(tab: BrowserTab, width: Int, controls: Str) -> List<BoundingBox> {
  boxes = tab.bounding_boxes(controls).map(box => {
    BoundingBox { x: box.x + 0.5, y: box.y + 0.5, width: box.width - 1.0, height: box.height - 1.0 }
  })

  boxes.filter(box => {
    box.x < 0.0 or box.x + box.width > F64(width) or boxes.count(other => other.overlaps(box)) > 1
  })
}

fn expect_to_fit(tab: BrowserTab, controls: Str) {
  for (width, height) in [(320, 568), (341, 600), (360, 740), (501, 800), (641, 900), (560, 280)] {
    tab.resize(width, height)
    expect (width, misfits(tab, width, controls)) == (width, [])
    expect not tab.overflows_horizontally(css("html, .panel, dialog"))
  }
}

test "from 320 px up, every control fits the width and is clear of the others" {
  set_time_limit(180s)
  tab = open_on_a_phone()
  for screen in Screen.all {
    go_on_to(tab, screen)
    expect_to_fit(tab, css("button, input"))
  }

  for dialog in ["Sites", "How to play", "Start again"] {
    tab.click(dialog)
    wait(600ms)
    expect_to_fit(tab, css("dialog button"))
    tab.press("escape")
  }
}

test "driving round a square leaves the map just where it was" {
  set_time_limit(120s)
  tab = open_game()
  (width, height) = each((1024, 768), (1280, 800))
  tab.resize(width, height)
  map = tab.bounding_box(css("#action"))
  for letter in ["w", "n", "e", "s"] {
    steer(tab, letter)
    expect tab.bounding_box(css("#action")) == map
  }
}

// The map's place follows from the stage's, apart from a narrow screen's following the crawler.
fn stages(tab: BrowserTab) -> List<BoundingBox> {
  [320, 360, 500, 641, 700, 760, 900, 1001, 1024, 1150, 1280, 1500].map(width => {
    tab.resize(width, 900)
    tab.bounding_box(css("#stage"))
  })
}

test "at any width, nothing that the panel comes to say in a calm moves the map" {
  set_time_limit(240s)
  tab = if each(true, false) { open_on_a_phone() } else { open_game() }
  at_first = stages(tab)
  for (log, words) in [
    ("w", "Red rows"),
    ("wnes", "Green ground"),
    ("eeeeeeessss", "No grip"),
    (logs.busy_calm, "That's all the straw"),
  ] {
    load(tab, log)
    expect advice(tab).starts_with(words)
    expect (words, stages(tab)) == (words, at_first)
  }

  load(tab, "")
  mark(tab, (10, 11), (4, 7))
  tab.click("Go")
  expect tab.is_visible("Stop") and stages(tab) == at_first
}

test "on a sideways phone, a question's answers are in view and over none of the panel" {
  set_time_limit(120s)
  tab = open_on_a_phone(640, 280)
  load(tab, "w")
  tab.tap("Redo the calm")
  wait(600ms)
  answers = css(".confirm-buttons button")
  for (width, height) in screens((640, 280), (1000, 500)) {
    tab.resize(width, height)
    panel = tab.bounding_box(css(".panel"))
    expect out_of_view(tab, width, height, [answers]) == []
    expect not tab.bounding_boxes(answers).any(box => box.overlaps(panel))
  }
}

test "a phone fits the page, follows the crawler, and drives it by the pad" {
  tab = open_on_a_phone()
  (x, y) = crawler_at(tab)
  before = tab.bounding_box(css("#action"))
  for _ in 0..3 { tab.tap("Drive east") }
  wait(2s)
  expect crawler_at(tab) == (x + 3, y)
  expect tab.bounding_box(css("#action")).x < before.x - 30.0
  expect not tab.overflows_horizontally(css("html"))
    and not tab.overflows_horizontally(css(".panel"))
}

test "in a low window, where the picture is flattened, a click still finds its post" {
  tab = open_game()
  tab.resize(1440, 680)
  box = tab.bounding_box(css("#action"))
  expect box.width == 1440.0 and box.height < 560.0
  click_at(tab, 5, 20)
  wait(3s)
  expect crawler_at(tab) == (5, 20)
}

test "on a phone, the road's gauge has the forecast's column in a calm, and a line at a report" {
  tab = open_on_a_phone()
  (road, forecast) = (tab.bounding_box(css("#road")), tab.bounding_box(css("#forecast")))
  expect (road.x, road.width) == (forecast.x, forecast.width)
  load(tab, "!")
  expect tab.bounding_box(css("#road")).width.round() == tab.bounding_box(css(".gauges")).width
}

test "on a phone, Back up takes no line of its own" {
  tab = open_on_a_phone()
  load(tab, "w")
  for width in [390, 360] {
    tab.resize(width, 800)
    expect not tab.overflows_horizontally(css("html"))
    expect not tab.overflows_horizontally(css(".panel"))
    expect tab.bounding_box("Back up").y == tab.bounding_box("Bring on the storm").y
  }
}

test "on a phone the help opens at its top, with its button in view" {
  tab = open_on_a_phone()
  tab.tap("How to play")
  wait(1s)
  expect tab.bounding_box(css(".help h2")).y > 0.0 and tab.bounding_box("Got it").y < 760.0
}

test "a phone shows the whole map while marking, and its pad nudges the latest corner" {
  set_time_limit(120s)
  tab = open_on_a_phone()
  expect tab.bounding_box(css("#action")).width > 600.0
  tab.tap("Stitch a patch")
  wait(1s)
  map = tab.bounding_box(css("#action"))
  expect map.x == 0.0 and map.width == 390.0 and not tab.overflows_horizontally(css("html"))

  tap_at(tab, 10, 12)
  tab.tap("Nudge the corner north")
  tap_at(tab, 5, 7)
  tab.tap("Nudge the corner west")
  wait(500ms)
  expect preview(tab) == six_squares and crawler_at(tab) == (10, 11)
  expect tab.bounding_box(css("#action")) == map
}

test "while marking, the map holds still as the words under it change" {
  set_time_limit(120s)
  tab = open_game()
  tab.resize(each(1280, 1020, 700), 800)
  tab.press("p")
  wait(1s)
  map = tab.bounding_box(css("#action"))
  drags: List<List<(F64, F64)>> = [[(0, 0), (30, 20)], [(22, 9), (24, 11)], [(3, 3)]]
  for corners in drags {
    drag_along(tab, corners)
    expect tab.bounding_box(css("#action")) == map
  }
}

test "on a touch screen of any shape, the pad hides no post while marking" {
  set_time_limit(120s)
  tab = open_on_a_phone()
  tab.tap("Stitch a patch")
  for (width, height) in [(390, 800), (360, 640), (844, 390), (820, 1180), (1180, 820)] {
    tab.resize(width, height)
    wait(1s)
    (map, pad) = (tab.bounding_box(css("#action")), tab.bounding_box(css(".pad")))
    headers = tab.bounding_boxes(css("header button"))
    expect not pad.overlaps(map) or pad.y + pad.height <= map.y + pixel_of(tab, 37, 0).1
    expect map.x >= 0.0 and map.x + map.width <= F64(width)
    expect pad.y >= 0.0 and not headers.any(button => button.overlaps(pad))
  }
}
