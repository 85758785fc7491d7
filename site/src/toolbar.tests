// The toolbar's buttons, and the zoom buttons beside it.
import json
import test_tabs { BrowserTab, css, wait }
import ./curves
import ./lanes { Board, office }
import ./looking
import ./opening { open_paused, open_saved_text, open_untouched, open_village, opening_world }
import ./pictures
import ./planned
import ./reading { average, heading, news, tally }
import ./saves
import ./survey

with test_tabs

fn delivered_in_twenty_seconds(tab: BrowserTab) -> Int {
  before = tally(tab).delivered
  wait(20s)
  tally(tab).delivered - before
}

test "the post can be paused and hurried, by a button or a key" {
  set_time_limit(8m)
  tab = open_paused()
  expect delivered_in_twenty_seconds(tab) == 0
  tab.press("p")
  steady = delivered_in_twenty_seconds(tab)
  tab.press("h")
  expect delivered_in_twenty_seconds(tab) > 2 * steady > 0
}

test "the help can start a new village, and the old one outlasts a lost GPU" {
  set_time_limit(8m)
  tab = open_village()
  tab.click("Pause")
  wait(100ms)
  (figures, picture) = (tally(tab), samples(tab))
  tab.lose_gpu(missing_for: 1s)
  looking.skip(tab, 3s)
  expect tally(tab) == figures and samples(tab) == picture

  tab.click("How to play")
  tab.click("Start a new village")
  tab.click("Leave it")
  wait(300ms)
  expect tally(tab) != figures and samples(tab) != picture
}

fn samples(tab: BrowserTab) -> List<test_tabs.TestColor> {
  List.filled_by(6, k => tab.color_at(looking.map, 300.0 + F64(k) * 110.0, 520.0))
}

test "the help explains the survey, the stars, notices and fingers" {
  set_time_limit(8m)
  tab = open_paused()
  tab.click("How to play")
  for words in [
    "worst walk",
    "fools",
    "35 or less",
    "27 or less",
    "Back to best",
    "Turn it away",
    "notice",
    "zoom in to draw with a finger",
  ] {
    expect tab.has_text(css(".help"), words)
  }
}

test "with every lane rubbed out, letters only come back, and the paint is gone" {
  set_time_limit(8m)
  tab = open_village()
  lanes = opening_world().post.lanes
  tab.click("Rub out")
  for branch in lanes.onward[office] {
    looking.click_on_map(tab, curves.lane_to(lanes, branch).at(0.7))
  }

  looking.skip(tab, 2s)
  expect tally(tab).houses == "0 of 351"

  returned = tally(tab).came_back
  tab.set_gpu_drawing(false)
  expect delivered_in_twenty_seconds(tab) == 0 and tally(tab).came_back != returned
  looking.skip(tab, 0s)
  expect looking.is_near(tab.color_at(looking.map, 300.0, 520.0), 0xf2ecd6, slack: 24)
}

test "the map stays where Show all puts it, once there's no letter to ride along with" {
  set_time_limit(8m)
  tab = open_village()
  tab.set_gpu_drawing(false)
  tab.click("Ride along")
  expect test_tabs.becomes_true(30s, () => tab.is_visible("Delivered!"))
  tab.click("Close")
  tab.click("Pause")
  tab.click("Show all")
  looking.skip(tab, 0s)
  picture = samples(tab)
  looking.skip(tab, 3s)
  expect samples(tab) == picture
}

// ## Inkiest sign

test "a button finds the sign that has wasted the most steps" {
  set_time_limit(8m)
  (tab, world) = (open_village(), opening_world())
  tab.click("Inkiest sign")
  most = world.ink.blame().values().map(blame => blame.steps).max() else 0
  expect news(tab).ends_with("wasted {most} steps.")
}

test "README.md's example goes as it says, however late the pause comes" {
  set_time_limit(8m)
  tab = open_untouched()
  wait(each(0s, 2s, 4s, 6750ms))
  tab.click("Pause")
  expect tally(tab).houses == "50 of 351" and average(tab) == "20.6"
  expect tally(tab).spare_boards == 8
  tab.click("Inkiest sign")
  expect tab.texts(css(".fools")) == ["It fools 22 houses, for 272 steps."]
  tab.click("Turn it away")
  expect average(tab) == "20.1" and tally(tab).spare_boards == 7
}

test "after a reload no sign has any blame, so the button says so and leaves the card open" {
  set_time_limit(8m)
  (tab, lanes) = (open_paused(), opening_world().post.lanes)
  looking.open_sign(tab, lanes, looking.street_of_twenty(lanes))
  tab.click("Turn it away")
  tab.reload()
  for button in ["Pause", "Inkiest sign"] { tab.click(button) }
  expect tab.is_visible("No sign has misled anyone lately.")
  expect heading(tab) == "A letter"
}

test "it finds a sign that has all three boards, just while that still fools a house" {
  set_time_limit(8m)
  var village = planned.joined_village()
  street = planned.boards_by_size(village)[0].branch
  for board in planned.boards_by_size(village)[..60] { village.nail_up(board) }
  detours = survey.fooled_by(village.post.lanes, street)
  expect not detours.is_empty()
  its_heading = "A sign for {village.post.lanes.houses_down(street)} houses"

  // Strays that the sign lets by give it the most blame.
  strays = pictures.all_addresses()
    .filter(it => village.post.lanes.home_of(it) is none and village.post.lanes.allows(street, it))
  is_fooling = each(true, false)
  if not is_fooling {
    for detour in detours {
      village.nail_up(Board { branch: street, face: :notice(detour.address) })
    }
  }

  tab = open_saved_text(json.encode(saves.Save { ..village.to_save(false), out: strays }))
  tab.click("Hurry")
  wait(20s)
  tab.click("Pause")
  looking.open_sign(tab, village.post.lanes, street)
  wasted = steps_wasted(tab)
  expect heading(tab) == its_heading

  for button in ["Close", "Inkiest sign"] { tab.click(button) }
  expect (heading(tab) == its_heading) == is_fooling
  expect is_fooling or 0 < steps_wasted(tab) < wasted
}

fn steps_wasted(tab: BrowserTab) -> Int {
  news(tab).cut_text("wasted ").1?.cut(' ').0.to_int() else 0
}
