// The apprentice's turn at the village, and leaving that for a new one.
import test_tabs { css, wait }
import ./curves
import ./lanes { office }
import ./looking { click_on_map }
import ./opening { open_paused, open_untouched, open_village, opening_world }
import ./reading { average, is_kept, tally }

with test_tabs

test "the apprentice's first chore comes after eight seconds, and isn't saved" {
  set_time_limit(8m)
  tab = open_untouched()
  wait(6750ms)
  expect average(tab) == "20.6" and tally(tab).spare_boards == 8
  wait(2s)
  expect average(tab) == "17.6" and tally(tab).spare_boards == 7
  expect not is_kept(tab)
}

test "the apprentice lays lanes until the player takes over" {
  set_time_limit(8m)
  tab = open_village()
  tab.set_gpu_drawing(false)
  at_first = tally(tab).houses
  wait(20s)
  expect tally(tab).houses == at_first

  tab.click("Apprentice at work")
  wait(30s)
  later = tally(tab).houses
  expect later != at_first and tab.is_checked("Apprentice at work")

  tab.click("Inkiest sign")
  tab.click(css(".board:last-of-type button.small"))
  wait(20s)
  expect tally(tab).houses == later and not tab.is_checked("Apprentice at work")
}

test "a new village takes away the old one's Undo" {
  set_time_limit(8m)
  tab = open_paused()
  lanes = opening_world().post.lanes
  tab.click("Rub out")
  click_on_map(tab, curves.lane_to(lanes, lanes.onward[office][0]).at(0.7))
  expect tab.is_visible("Undo")
  for button in ["How to play", "Start a new village", "Leave it"] { tab.click(button) }
  wait(1s)
  expect not tab.is_visible("Undo")
}
