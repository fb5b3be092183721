import test_tabs { open_tab }

with test_tabs

test "nothing panics under random use" {
  set_time_limit(120s)
  tab = open_tab("/")
  tab.set_frame_rate(4)
  tab.run_random_steps(80)
}
