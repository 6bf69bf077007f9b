import test_tabs
import ./pilot { open_game }

with test_tabs

test "nothing that a player does at random breaks the page" {
  set_time_limit(120s)
  open_game(log: "eswn!").run_random_steps(30)
}
