// What the page keeps when it's reloaded.
import json
import shading { vec2 }
import test_tabs { BrowserTab, css, wait }
import ./curves
import ./grid
import ./lanes { office }
import ./looking { click_on_map, is_in_plain_sight }
import ./opening { open_paused, open_saved, open_saved_text, opening_world }
import ./paint/news
import ./planned
import ./reading {
  average, average_and_trend, cheers, expect_to_outlast_reload, kept, notice_rows, standing, tally,
}

with test_tabs

// The houses in view that have no lane at first, from the south up.
fn gates_in_view() -> List<Spot> {
  first = opening_world()
  first.houses_without_lanes().reversed().filter(gate => {
    at = pointing.middle_of_building(gate)
    is_in_plain_sight(first, at) and looking.in_window(at).y > 300
  })
}

fn join_house(tab: BrowserTab, which: Int) {
  click_on_map(tab, pointing.middle_of_building(gates_in_view()[which]))
  tab.click("Lay a lane to it")
}

test "a lane is still there after a reload" {
  set_time_limit(8m)
  tab = open_paused()
  join_house(tab, 0)
  expect tally(tab).houses == "51 of 351"
  tab.reload()
  expect tally(tab).houses == "51 of 351"
}

test "a reload loses nothing that the player has done or earned" {
  set_time_limit(8m)
  tab = open_paused()
  first = opening_world()
  street = curves.lane_to(first.post.lanes, first.post.lanes.onward[office][0])
  arm = signposts.all_arms(first.post.lanes).last() else panic("there are many")
  for deed in 0..7 {
    var earlier = tally(tab).lasting()
    match deed {
      0 | 1 => {
        click_on_map(tab, arm.center())
        tab.click(if deed == 0 { "Nail up door and tree" } else { "Take down door and tree" })
      }
      2 => join_house(tab, 0)
      3 => {
        tab.click("Pause")
        wait(40s)
        tab.click("Pause")
      }
      4 | 5 => {
        tab.click("Rub out")
        click_on_map(tab, street.at(0.7))
        if deed == 4 {
          earlier = tally(tab).lasting()
          tab.click("Undo")
        }
      }
      else => {
        tab.click("How to play")
        tab.click("Start a new village")
        tab.click("Leave it")
      }
    }

    expect tally(tab).lasting() != earlier
    expect_to_outlast_reload(tab)
    wait(200ms)
  }
}

test "two tabs share one village, so neither undoes the other's work" {
  set_time_limit(8m)
  (left, right) = (open_paused(), open_paused())
  join_house(left, 0)
  wait(200ms)
  expect tally(right).houses == tally(left).houses == "51 of 351"
  looking.skip(right, 0s)
  expect looking.is_near(looking.color_on_map(right, grid.place(gates_in_view()[0])), 0xf7e9c4)
  right.set_gpu_drawing(false)
  join_house(right, 1)
  wait(200ms)
  joined = tally(right).houses
  expect joined != "51 of 351" and tally(left).houses == joined

  // Both run on, and each delivers its own letters.
  before = (tally(left).delivered, tally(right).delivered)
  for tab in [left, right] { tab.click("Pause") }
  wait(20s)
  expect tally(left).delivered != before.0 and tally(right).delivered != before.1
  left.reload()
  expect tally(left).houses == joined and tally(right).houses == joined
}

test "a new village takes away the old one's Undo" {
  set_time_limit(8m)
  tab = open_paused()
  lanes = opening_world().post.lanes
  tab.click("Rub out")
  click_on_map(tab, curves.lane_to(lanes, lanes.onward[office][0]).at(0.7))
  expect tab.is_visible("Undo")
  for button in ["How to play", "Start a new village", "Leave it"] { tab.click(button) }
  wait(1s)
  expect not tab.is_visible("Undo")
}

// ## Stars and the best plan

fn rub_out_street(tab: BrowserTab, of: World) {
  tab.click("Rub out")
  click_on_map(tab, curves.lane_to(of.post.lanes, of.post.lanes.onward[office][0]).at(0.7))
}

test "a village that was saved before there were stars is judged as it stands" {
  set_time_limit(8m)
  village = planned.village(down_to: 39)
  save = village.to_save(false)
  tab = open_saved_text("""
    \{"plan":{json.encode(save.plan)},"received":{json.encode(save.received)},"returned":9,
    "missed":[],"out":[],"has_apprentice":false}
    """)
  expect cheers(tab) == ["first"]
  expect standing(tab) == (1, "38.8") and average(tab) == "38.8"
  expect tab.texts(css(".next-star")) == ["Next star: every house, at 35 or less."]
  shown = tally(tab)
  expect (shown.houses, shown.delivered, shown.came_back) == ("351 of 351", 5265, 9)
  expect shown.spare_boards == 7 + 5265 / 25 - save.plan.boards.size

  rub_out_street(tab, village)
  expect tab.is_visible("Back to best")
  for button in ["How to play", "Start a new village", "Leave it"] { tab.click(button) }
  expect standing(tab) == (0, "") and not tab.is_visible("Back to best")
  tab.reload()
  expect standing(tab) == (0, "")
}

test "the stars and the best figure survive rubbing out, a second tab and a reload" {
  set_time_limit(8m)
  village = planned.village(down_to: 35)
  left = open_saved(village)
  expect standing(left) == (2, "34.9")
  expect left.texts(css(".next-star")) == ["Next star: every house, at 27 or less."]
  right = open_paused()
  rub_out_street(right, village)
  wait(200ms)
  expect tally(left).houses == tally(right).houses and tally(left).houses != "351 of 351"
  expect standing(left) == standing(right) == (2, "34.9")
  left.reload()
  expect standing(left) == (2, "34.9")
}

test "when two tabs save at the same moment, the better of their best plans is kept" {
  set_time_limit(8m)
  (better, worse) = (planned.village(down_to: 35), planned.village(down_to: 39))
  is_ours_better = each(true, false)
  tab = open_saved(if is_ours_better { better } else { worse })

  // If ours is better, theirs lands on top of it. Otherwise this tab saves before it has heard.
  theirs = (if is_ours_better { worse } else { better }).to_save(false)
  tab.store(:local, "village", json.encode(theirs), is_heard: is_ours_better)
  if not is_ours_better { rub_out_street(tab, worse) }
  wait(200ms)
  expect standing(tab) == (2, "34.9")
  tab.reload()
  expect standing(tab) == (2, "34.9") and (tally(tab).houses == "351 of 351") == is_ours_better
}

test "a star that the apprentice earns is saved, even after another tab has saved" {
  set_time_limit(8m)
  var village = planned.joined_village()
  _ = village.rub_out(planned.last_house_in_view(village))
  save = Save { ..village.to_save(true), received: List.filled(lanes.spot_count, 0), best: none }
  tab = open_saved_text(json.encode(save))

  // The other tab is then closed.
  tab.store(:local, "village", json.encode(Save { ..save, returned: 99 }))
  expect standing(tab).0 == 0
  tab.click("Hurry")
  expect test_tabs.becomes_true(30s, () => standing(tab).0 == 1)
  tab.reload()
  expect standing(tab).0 == 1
}

fn has_star_over_office(tab: BrowserTab) -> Bool {
  looking.skip(tab, 0s)
  color = looking.color_on_map(tab, news.over_office() + vec2(-24, -18))
  tab.set_gpu_drawing(false)
  looking.is_near(color, 0xffc933, slack: 30)
}

test "the office celebrates each new star once, even in a pause, and only in the tab that earned it" {
  set_time_limit(8m)
  var village = planned.village(down_to: 34)
  gate = planned.last_house_in_view(village)
  _ = village.rub_out(gate)
  save = Save { ..village.to_save(false), best: none }
  tab = open_saved_text(json.encode(save), will_look: true)
  other = open_paused()
  expect standing(tab).0 == 0 and cheers(tab).is_empty()

  click_on_map(tab, pointing.middle_of_building(gate))
  tab.click("Lay a lane to it")
  wait(1s)
  expect standing(tab).0 == 2 and cheers(tab) == ["first", "second"] and has_star_over_office(tab)
  expect standing(other).0 == 2 and cheers(other).is_empty()
  other.close()
  wait(7s)
  expect cheers(tab).is_empty() and not has_star_over_office(tab)

  rub_out_street(tab, village)
  tab.click("Undo")
  expect tally(tab).houses == "351 of 351" and cheers(tab).is_empty()
  tab.set_gpu_drawing(true)
  tab.reload()
  wait(100ms)
  looking.skip(tab, 1s)
  expect standing(tab).0 == 2 and cheers(tab).is_empty() and not has_star_over_office(tab)
}

test "after a reload, Back to best asks, and then brings back the old lanes and boards" {
  set_time_limit(8m)
  village = planned.village(down_to: 39)
  tab = open_saved(village)
  expect not tab.is_visible("Back to best")

  // The house at the far end of the street, of those in view, is nearer to another street.
  lanes = village.post.lanes
  gate = lanes.spots_down(lanes.onward[office][0])
      .filter(spot => lanes.houses[spot] is not none)
      .filter(spot => (grid.place(spot) - grid.place(office)).length() < 330)
      .max_by(spot => lanes.routes[spot].size)
    else panic("there's one in view")
  rub_out_street(tab, village)
  tab.click("Draw lanes")
  click_on_map(tab, pointing.middle_of_building(gate))
  tab.click("Lay a lane to it")
  tab.reload()
  tab.click("Pause")
  (changed, before) = (kept(tab).plan, tally(tab))
  expect changed.lanes.any(piece => not lanes.pieces().has(piece))
  expect standing(tab) == (1, "38.8") and cheers(tab).is_empty()

  for button in ["Back to best", "Keep these"] { tab.click(button) }
  expect kept(tab).plan == changed and tally(tab) == before

  for button in ["Back to best", "Go back"] { tab.click(button) }
  back = kept(tab).plan
  expect Set.of(back.lanes) == Set.of(lanes.pieces()) and back.all_boards() == lanes.boards
  expect average(tab) == "38.8" and not tab.is_visible("Back to best")
  expect tally(tab).houses == "351 of 351"
  expect (tally(tab).delivered, tally(tab).came_back) == (before.delivered, before.came_back)
}

test "going back sends the apprentice home and takes away Undo, and an Undo ends the offer" {
  set_time_limit(8m)
  village = planned.village(down_to: 39)
  tab = open_saved(village)
  rub_out_street(tab, village)
  expect tab.is_visible("Back to best")
  tab.click("Undo")
  expect not tab.is_visible("Back to best")

  wait(1s)
  rub_out_street(tab, village)
  tab.click("Apprentice at work")
  expect tab.is_visible("Undo") and tab.is_checked("Apprentice at work")
  for button in ["Back to best", "Go back"] { tab.click(button) }
  wait(1s)
  expect not tab.is_visible("Undo") and not tab.is_checked("Apprentice at work")
}

// ## Notices

// Opens a sign's card, and reads its notices' rows.
fn notices_on(tab: BrowserTab, of: World, branch: Spot) -> List<Text> {
  tab.click("Draw lanes")
  looking.open_sign(tab, of.post.lanes, branch)
  expect tab.count(css(".fools")) == 1
  notice_rows(tab)
}

test "a notice goes with its sign, comes back with Undo, and outlasts a reload and a second tab" {
  set_time_limit(8m)
  (tab, first) = (open_paused(), opening_world())
  street = looking.street_of_twenty(first.post.lanes)
  pinned: List<Text> = ["taking it down would add 24 steps"]
  expect notices_on(tab, first, street).is_empty() and tally(tab).spare_boards == 8
  tab.click("Turn it away")
  expect tally(tab).spare_boards == 7

  tab.click("Rub out")
  click_on_map(tab, curves.lane_to(first.post.lanes, street).at(0.7))
  expect tally(tab).houses == "30 of 351" and tally(tab).spare_boards == 8
  tab.click("Undo")
  expect notices_on(tab, first, street) == pinned
  expect average(tab) == "20.1" and tally(tab).spare_boards == 7

  tab.reload()
  tab.click("Pause")
  other = open_paused()
  for either in [tab, other] {
    expect notices_on(either, first, street) == pinned and average_and_trend(either) == "20.1"
  }

  other.click(css(".notices button"))
  wait(200ms)
  expect average_and_trend(other) == "20.6 raised" and tally(other).spare_boards == 8
  expect average_and_trend(tab) == "20.6" and notices_on(tab, first, street).is_empty()

  // A tab that's already open hears of a new one, too.
  tab.click("Turn it away")
  wait(200ms)
  expect average_and_trend(other) == "20.1" and notices_on(other, first, street) == pinned
}

test "a village from before there were notices opens as it was, and its best plan can have one" {
  set_time_limit(8m)
  village = planned.village(down_to: 35)
  save = village.to_save(false)
  boards = save.plan.boards.map(it => "\{\"branch\":{it.branch},\"pairing\":\"{it.pairing.name}\"}")
  plan = "\{\"seed\":1,\"lanes\":{json.encode(save.plan.lanes)},\"boards\":[{boards.join(",")}]}"
  tab = open_saved_text("""
    \{"plan":{plan},"received":{json.encode(save.received)},"returned":9,
    "missed":[],"out":[],"has_apprentice":false,"best":{plan}}
    """)
  street = village.post.lanes.onward[office][0]
  expect standing(tab) == (2, "34.9")
    and average_and_trend(tab) == "34.9"
    and cheers(tab).is_empty()
  expect kept(tab).plan.all_boards() == village.post.lanes.boards
  expect notices_on(tab, village, street).is_empty() and not tab.is_visible("Back to best")

  tab.click("Turn it away")
  (lower, pinned) = (average(tab), notices_on(tab, village, street))
  expect lower < "34.9" and standing(tab) == (2, lower) and not tab.is_visible("Back to best")

  tab.click(css(".notices button"))
  expect average_and_trend(tab) == "34.9 raised" and standing(tab) == (2, lower)
  if each(false, true) {
    tab.reload()
    tab.click("Pause")
  }

  for button in ["Back to best", "Go back"] { tab.click(button) }
  expect pinned.size == 1 and notices_on(tab, village, street) == pinned
  expect average(tab) == lower and not tab.is_visible("Back to best")
}
