// What one tab keeps, and which saves it opens. Several tabs at once are in tabs.tests.
import json
import test_tabs { css, wait }
import ./curves
import ./lanes { office }
import ./looking { click_on_map, join_house, notices_on, rub_out_street }
import ./opening { open_paused, open_saved_text, open_untouched, opening_world }
import ./planned
import ./reading {
  average, average_and_trend, cheers, expect_to_outlast_reload, is_kept, kept, standing, tally,
}
import ./signposts

with test_tabs

test "a reload loses nothing that the player has done or earned" {
  set_time_limit(8m)
  tab = open_paused()
  first = opening_world()
  street = curves.lane_to(first.post.lanes, first.post.lanes.onward[office][0])
  arm = signposts.all_arms(first.post.lanes).last() else panic("there are many")
  for deed in 0..7 {
    var earlier = tally(tab).lasting()
    match deed {
      0 | 1 => {
        click_on_map(tab, arm.center())
        tab.click(if deed == 0 { "Nail up door and tree" } else { "Take down door and tree" })
      }
      2 => join_house(tab, 0)
      3 => {
        tab.click("Pause")
        wait(40s)
        tab.click("Pause")
      }
      4 | 5 => {
        tab.click("Rub out")
        click_on_map(tab, street.at(0.7))
        if deed == 4 {
          earlier = tally(tab).lasting()
          tab.click("Undo")
        }
      }
      else => {
        tab.click("How to play")
        tab.click("Start a new village")
        tab.click("Leave it")
      }
    }

    expect tally(tab).lasting() != earlier
    expect_to_outlast_reload(tab)
    wait(200ms)
  }
}

test "a village that's only watched is kept from its first star" {
  set_time_limit(8m)
  tab = open_untouched()
  tab.click("Hurry")
  wait(10s)
  expect not is_kept(tab)
  expect test_tabs.becomes_true(10m, () => standing(tab).0 > 0)
  tab.click("Pause")
  expect_to_outlast_reload(tab)
}

// ## Older and broken saves

test "a village that was saved before there were stars is judged as it stands" {
  set_time_limit(8m)
  village = planned.village(down_to: 39)
  save = village.to_save(false)
  tab = open_saved_text("""
    \{"plan":{json.encode(save.plan)},"received":{json.encode(save.received)},"returned":9,
    "missed":[],"out":[],"has_apprentice":false}
    """)
  expect cheers(tab) == ["first"]
  expect standing(tab) == (1, "38.8") and average(tab) == "38.8"
  expect tab.texts(css(".next-star")) == ["Next star: every house, at 35 or less."]
  shown = tally(tab)
  expect (shown.houses, shown.delivered, shown.came_back) == ("351 of 351", 5265, 9)
  expect shown.spare_boards == 7 + 5265 / 25 - save.plan.boards_of_pairs.size

  rub_out_street(tab, village)
  expect tab.is_visible("Back to best")
  for button in ["How to play", "Start a new village", "Leave it"] { tab.click(button) }
  expect standing(tab) == (0, "") and not tab.is_visible("Back to best")
  tab.reload()
  expect standing(tab) == (0, "")
}

test "a village from before there were notices opens as it was, and its best plan can have one" {
  set_time_limit(8m)
  village = planned.village(down_to: 35)
  save = village.to_save(false)
  boards = save.plan.boards_of_pairs.map(
    it => "\{\"branch\":{it.branch},\"pairing\":\"{it.pairing.name}\"}"
  )
  plan = "\{\"seed\":1,\"lanes\":{json.encode(save.plan.lanes)},\"boards\":[{boards.join(",")}]}"
  tab = open_saved_text("""
    \{"plan":{plan},"received":{json.encode(save.received)},"returned":9,
    "missed":[],"out":[],"has_apprentice":false,"best":{plan}}
    """)
  street = village.post.lanes.onward[office][0]
  expect standing(tab) == (2, "34.9")
    and average_and_trend(tab) == "34.9"
    and cheers(tab).is_empty()
  expect kept(tab).plan.all_boards() == village.post.lanes.boards
  expect notices_on(tab, village, street).is_empty() and not tab.is_visible("Back to best")

  tab.click("Turn it away")
  (lower, pinned) = (average(tab), notices_on(tab, village, street))
  expect lower < "34.9" and standing(tab) == (2, lower) and not tab.is_visible("Back to best")

  tab.click(css(".notices button"))
  expect average_and_trend(tab) == "34.9 raised" and standing(tab) == (2, lower)
  if each(false, true) {
    tab.reload()
    tab.click("Pause")
  }

  for button in ["Back to best", "Go back"] { tab.click(button) }
  expect pinned.size == 1 and notices_on(tab, village, street) == pinned
  expect average(tab) == lower and not tab.is_visible("Back to best")
}

test "a save that can't be read opens as the first village, and is set aside at the next save" {
  set_time_limit(8m)
  (cut_short, lanes) = (`{"plan":`, opening_world().post.lanes)
  tab = open_saved_text(cut_short)
  expect tally(tab).houses == "50 of 351"
  expect tally(tab).delivered == 32 and average(tab) == "20.6"

  looking.open_sign(tab, lanes, looking.street_of_twenty(lanes))
  tab.click("Turn it away")
  expect tab.stored(:local, "village.unread") == cut_short
  tab.reload()
  expect average(tab) == "20.1"
}
