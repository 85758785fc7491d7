import test_tabs { BrowserTab, css, wait }
import ./curves
import ./lanes { office }
import ./looking
import ./opening { open_paused, open_saved, open_village, opening_world }
import ./planned
import ./reading { tally }

with test_tabs

fn delivered_in_twenty_seconds(tab: BrowserTab) -> Int {
  before = tally(tab).delivered
  wait(20s)
  tally(tab).delivered - before
}

test "the post can be paused and hurried, by a button or a key" {
  set_time_limit(8m)
  tab = open_paused()
  expect delivered_in_twenty_seconds(tab) == 0
  tab.press("p")
  steady = delivered_in_twenty_seconds(tab)
  tab.press("h")
  expect delivered_in_twenty_seconds(tab) > 2 * steady > 0
}

test "the help can start a new village, and the old one outlasts a lost GPU" {
  set_time_limit(8m)
  tab = open_village()
  tab.click("Pause")
  wait(100ms)
  (figures, picture) = (tally(tab), samples(tab))
  tab.lose_gpu(missing_for: 1s)
  looking.skip(tab, 3s)
  expect tally(tab) == figures and samples(tab) == picture

  tab.click("How to play")
  tab.click("Start a new village")
  tab.click("Leave it")
  wait(300ms)
  expect tally(tab) != figures and samples(tab) != picture
}

fn samples(tab: BrowserTab) -> List<test_tabs.TestColor> {
  List.filled_by(6, k => tab.color_at(looking.map, 300.0 + F64(k) * 110.0, 520.0))
}

test "on a phone, the cards fit the window and leave the middle of the map clear" {
  set_time_limit(8m)
  tab = open_village(390, 800)
  (top, card, tools) = (
    tab.bounding_box(css(".tally")),
    tab.bounding_box(css(".chosen")),
    tab.bounding_box(css(".toolbar")),
  )
  expect [top, card, tools].all(box => box.x >= 0 and box.x + box.width <= 390)
  expect top.y + top.height < 220 and card.y > 500 and card.y + card.height < tools.y
}

test "on a phone, the fullest tally and a sign's card leave room to play, and the help starts at its top" {
  set_time_limit(8m)
  var village = planned.village(down_to: 100)
  _ = village.rub_out(village.post.lanes.onward[office][0])
  tab = open_saved(village)
  tab.click("Hurry")
  wait(10s)
  tab.click("Pause")
  for (width, height, room) in [(390, 800, 320.0), (360, 640, 190.0)] {
    tab.resize(width, height)
    for buttons in [["Write a letter", "Post it"], ["Close", "Inkiest sign"]] {
      for button in buttons { tab.click(button) }
      (top, card) = (tab.bounding_box(css(".tally")), tab.bounding_box(css(".chosen")))
      expect card.y - (top.y + top.height) > room
      expect tab.is_visible("Back to best") and tab.is_visible("Spare boards")
      expect not [".tally", ".chosen"].any(sheet => tab.overflows_horizontally(css(sheet)))
    }

    expect tab.count(css(".costliest")) == 1
  }

  tab.click("How to play")
  expect tab.bounding_box(css(".help h2")).y > 0
  for words in [
    "worst walk",
    "fools",
    "35 or less",
    "27 or less",
    "Back to best",
    "Turn it away",
    "notice",
    "zoom in to draw with a finger",
  ] {
    expect tab.has_text(css(".help"), words)
  }
}

test "with every lane rubbed out, letters only come back, and the paint is gone" {
  set_time_limit(8m)
  tab = open_village()
  lanes = opening_world().post.lanes
  tab.click("Rub out")
  for branch in lanes.onward[office] {
    looking.click_on_map(tab, curves.lane_to(lanes, branch).at(0.7))
  }

  looking.skip(tab, 2s)
  expect tally(tab).houses == "0 of 351"

  returned = tally(tab).came_back
  tab.set_gpu_drawing(false)
  expect delivered_in_twenty_seconds(tab) == 0 and tally(tab).came_back != returned
  looking.skip(tab, 0s)
  expect looking.is_near(tab.color_at(looking.map, 300.0, 520.0), 0xf2ecd6, slack: 24)
}

test "the map stays where Show all puts it, once there's no letter to ride along with" {
  set_time_limit(8m)
  tab = open_village()
  tab.set_gpu_drawing(false)
  tab.click("Ride along")
  expect test_tabs.becomes_true(30s, () => tab.is_visible("Delivered!"))
  tab.click("Close")
  tab.click("Pause")
  tab.click("Show all")
  looking.skip(tab, 0s)
  picture = samples(tab)
  looking.skip(tab, 3s)
  expect samples(tab) == picture
}
