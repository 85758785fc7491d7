// Celebrating a star, and going back to the best plan.
import json
import shading { vec2 }
import test_tabs { BrowserTab, wait }
import ./grid
import ./lanes { office }
import ./looking { click_on_map, rub_out_street }
import ./opening { open_paused, open_saved, open_saved_text }
import ./paint/news
import ./planned
import ./pointing
import ./reading { average, cheers, kept, standing, tally }
import ./saves { Save }

with test_tabs

fn has_star_over_office(tab: BrowserTab) -> Bool {
  looking.skip(tab, 0s)
  color = looking.color_on_map(tab, news.over_office() + vec2(-24, -18))
  tab.set_gpu_drawing(false)
  looking.is_near(color, 0xffc933, slack: 30)
}

test "the office celebrates each new star once, even in a pause, and only in the tab that earned it" {
  set_time_limit(8m)
  var village = planned.village(down_to: 34)
  gate = planned.last_house_in_view(village)
  _ = village.rub_out(gate)
  save = Save { ..village.to_save(false), best: none }
  tab = open_saved_text(json.encode(save), will_look: true)
  other = open_paused()
  expect standing(tab).0 == 0 and cheers(tab).is_empty()

  click_on_map(tab, pointing.middle_of_building(gate))
  tab.click("Lay a lane to it")
  wait(1s)
  expect standing(tab).0 == 2 and cheers(tab) == ["first", "second"] and has_star_over_office(tab)
  expect standing(other).0 == 2 and cheers(other).is_empty()
  other.close()
  wait(7s)
  expect cheers(tab).is_empty() and not has_star_over_office(tab)

  rub_out_street(tab, village)
  tab.click("Undo")
  expect tally(tab).houses == "351 of 351" and cheers(tab).is_empty()
  tab.set_gpu_drawing(true)
  tab.reload()
  wait(100ms)
  looking.skip(tab, 1s)
  expect standing(tab).0 == 2 and cheers(tab).is_empty() and not has_star_over_office(tab)
}

test "after a reload, Back to best asks, and then brings back the old lanes and boards" {
  set_time_limit(8m)
  village = planned.village(down_to: 39)
  tab = open_saved(village)
  expect not tab.is_visible("Back to best")

  // The house at the far end of the street, of those in view, is nearer to another street.
  lanes = village.post.lanes
  gate = lanes.spots_down(lanes.onward[office][0])
      .filter(spot => lanes.houses[spot] is not none)
      .filter(spot => (grid.place(spot) - grid.place(office)).length() < 330)
      .max_by(spot => lanes.routes[spot].size)
    else panic("there's one in view")
  rub_out_street(tab, village)
  tab.click("Draw lanes")
  click_on_map(tab, pointing.middle_of_building(gate))
  tab.click("Lay a lane to it")
  tab.reload()
  tab.click("Pause")
  (changed, before) = (kept(tab).plan, tally(tab))
  expect changed.lanes.any(piece => not lanes.pieces().has(piece))
  expect standing(tab) == (1, "38.8") and cheers(tab).is_empty()

  for button in ["Back to best", "Keep these"] { tab.click(button) }
  expect kept(tab).plan == changed and tally(tab) == before

  for button in ["Back to best", "Go back"] { tab.click(button) }
  back = kept(tab).plan
  expect Set.of(back.lanes) == Set.of(lanes.pieces()) and back.all_boards() == lanes.boards
  expect average(tab) == "38.8" and not tab.is_visible("Back to best")
  expect tally(tab).houses == "351 of 351"
  expect (tally(tab).delivered, tally(tab).came_back) == (before.delivered, before.came_back)
}

test "going back sends the apprentice home and takes away Undo, and an Undo ends the offer" {
  set_time_limit(8m)
  village = planned.village(down_to: 39)
  tab = open_saved(village)
  rub_out_street(tab, village)
  expect tab.is_visible("Back to best")
  tab.click("Undo")
  expect not tab.is_visible("Back to best")

  wait(1s)
  rub_out_street(tab, village)
  tab.click("Apprentice at work")
  expect tab.is_visible("Undo") and tab.is_checked("Apprentice at work")
  for button in ["Back to best", "Go back"] { tab.click(button) }
  wait(1s)
  expect not tab.is_visible("Undo") and not tab.is_checked("Apprentice at work")
}
