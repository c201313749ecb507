import test_tabs { open_tab, wait }
import ./helpers/controls { chord_count, is_chosen }

test "a longer chord never sounds higher" {
  for length in 20..724 { expect pitch_of(length + 1) <= pitch_of(length) }
  expect pitch_of(512) == 196.0
  expect pitch_of(512 - 64) == 392.0
}

test "the thread goes on winding with the sound on" with test_tabs {
  set_time_limit(2m)
  tab = open_tab("/")
  tab.set_frame_rate(10)
  expect not is_chosen(tab, "Sound")
  tab.click("Sound")
  wait(3s)
  expect is_chosen(tab, "Sound")
  expect chord_count(tab) > 3
}
