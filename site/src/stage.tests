import test_tabs { wait }
import ./pilot { crawler_at, open_on_a_phone }

with test_tabs

test "a tap on the pad moves the crawler one post, and so does Enter" {
  tab = open_on_a_phone()
  tab.tap("Drive east")
  wait(1s)
  expect crawler_at(tab) == (11, 11)
  tab.press_in("Drive east", "enter")
  wait(1s)
  expect crawler_at(tab) == (12, 11)
}
