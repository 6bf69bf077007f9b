// Where the map and the controls are, on screens of many sizes.
import test_tabs { BrowserTab, css, wait }
import ./pilot { advice, crawler_at, gauge, open_on_a_phone, preview, six_squares, tap_post }

with test_tabs

// Those of the targets that can't be seen whole without scrolling, on a screen of this size.
fn out_of_view(tab: BrowserTab, width: Int, height: Int, targets: [Text]) -> List<Text> {
  targets.filter(target => {
    tab.bounding_boxes(target).any(box => {
      min(box.x, box.y) < -0.5
        or box.x + box.width > F64(width) + 0.5
        or box.y + box.height > F64(height) + 0.5
    })
  })
}

fn driving_controls() -> List<Text> {
  [
    css("#action"), css(".pad button"), css("#straw-left"), css("#grip"), "Stitch a patch",
    "Back up", "Redo the calm", "Bring on the storm",
  ]
}

fn marking_controls() -> List<Text> {
  [css("#action"), css(".pad button"), css("#preview p"), css(".segmented button"), "Cancel", "Go"]
}

fn swipe_up(tab: BrowserTab, target: Str) {
  tab.finger_down(target, 20.0, 20.0)
  tab.finger_move(target, 20.0, -400.0)
  tab.finger_up()
  wait(1s)
}

test "a sideways phone shows the map and the controls, and a swipe up the panel costs nothing" {
  set_time_limit(120s)
  (width, height) = each((640, 280), (800, 280), (844, 340))
  tab = open_on_a_phone(width, height)
  expect out_of_view(tab, width, height, driving_controls()) == []
  for _ in 0..3 { tab.tap("Drive west") }
  wait(1s)
  swipe_up(tab, css(".advice"))
  expect crawler_at(tab) == (7, 11) and gauge(tab, "straw-left") == "177 rows"
  expect out_of_view(tab, width, height, [css("#action"), css("#road"), css("#account")]) == []

  tab.tap("Bring on the storm")
  wait(8500ms)
  expect advice(tab).starts_with("It left 600 L")
  expect out_of_view(tab, width, height, ["Clear the road"]) == []
  tab.tap("Clear the road")
  expect gauge(tab, "straw-left") == "357 rows"
  expect out_of_view(tab, width, height, driving_controls()) == []
}

test "a phone shows all that marking needs, and its Go stitches the patch" {
  set_time_limit(120s)
  (width, height) = (800, 280)
  tab = open_on_a_phone(width, height)
  tab.tap("Stitch a patch")
  wait(1s)
  tap_post(tab, 10, 11)
  tap_post(tab, 4, 7)
  expect preview(tab) == six_squares
  expect out_of_view(tab, width, height, marking_controls()) == []
  expect not tab.overflows_horizontally(css("html"))
  tab.tap("Go")
  wait(8s)
  expect gauge(tab, "straw-left") == "146 rows" and gauge(tab, "shelter") == "24 m² in 6 cells"
}
