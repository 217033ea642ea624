import test_tabs
import ./views/steps { open }

test "clicking and typing at random breaks nothing" with test_tabs {
  set_time_limit(120s)
  open().run_random_steps(150)
}
