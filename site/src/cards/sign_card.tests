// A sign's notices, and its line about earlier signs. The rest of its card is in card.tests.
import test_tabs { BrowserTab, css }
import ../curves
import ../looking { click_on_map, open_sign, rabbit_and_birch }
import ../opening { open_paused, open_saved, opening_world }
import ../planned
import ../pointing
import ../reading { average_and_trend, notice_rows, tally }
import ../signposts
import ../world { World }

with test_tabs

const take_down_first = "Take down the notice for the yellow door, rabbit and birch"

// The first village, paused, with the card open for the office's sign for 20 houses.
fn open_sign_for_twenty() -> BrowserTab {
  (tab, lanes) = (open_paused(), opening_world().post.lanes)
  open_sign(tab, lanes, looking.street_of_twenty(lanes))
  tab
}

test "turning the costliest away pins its notice, and the card, the tally and its house all follow" {
  set_time_limit(8m)
  (tab, lanes) = (open_sign_for_twenty(), opening_world().post.lanes)
  tab.click("Apprentice at work")
  expect average_and_trend(tab) == "20.6" and tally(tab).spare_boards == 8
  expect notice_rows(tab).is_empty()

  tab.click("Turn it away")
  expect average_and_trend(tab) == "20.1 lowered" and tally(tab).spare_boards == 7
  expect not tab.is_checked("Apprentice at work")
  expect tab.texts(css(".fools")) == ["It fools 21 houses, for 248 steps."]
  expect tab.has_text(css(".costliest p"), "The costliest loses 22 steps.")
  expect tab.texts(css(".board small"))
    == ["would save 102 steps", "would save 96 steps", "would save 150 steps"]
  expect notice_rows(tab) == ["taking it down would add 24 steps"]
  expect [1, 2, 3].map(
    k => tab.attribute(css(".crossed-out svg:nth-child({k})"), "aria-label") else ""
  ) == ["yellow door", "rabbit", "birch"]

  home = lanes.home_of(rabbit_and_birch) else panic("the first village has it")
  click_on_map(tab, pointing.middle_of_building(home))
  expect tab.texts(css(".steps")) == ["Worst walk: 8 steps, 0 in vain"]

  // Each row takes down its own notice.
  open_sign(tab, lanes, looking.street_of_twenty(lanes))
  tab.click("Turn it away")
  expect notice_rows(tab) == [24, 22].map(steps => "taking it down would add {steps} steps")
  tab.click(take_down_first)
  expect average_and_trend(tab) == "20.2 raised" and tally(tab).spare_boards == 7
  expect notice_rows(tab) == ["taking it down would add 22 steps"]
}

test "a notice needs a spare board, and then that board can't be nailed up" {
  set_time_limit(8m)
  var village = World(1)
  lanes = copy village.post.lanes
  street = looking.street_of_twenty(lanes)
  for board in planned.boards_by_size(village) {
    if board.branch != street { village.nail_up(board) }
  }

  tab = open_saved(village)
  open_sign(tab, lanes, street)
  expect tally(tab).spare_boards == 0 and tab.is_disabled("Turn it away")

  open_sign(tab, lanes, village.post.lanes.boards[0].branch)
  tab.click("Take down door and animal")
  open_sign(tab, lanes, street)
  expect not tab.is_disabled("Nail up door and tree")
  tab.click("Turn it away")
  expect notice_rows(tab).size == 1 and tally(tab).spare_boards == 0
  expect tab.is_disabled("Nail up door and tree") and tab.is_disabled("Turn it away")
}

test "once a sign has turned away every house that it fooled, it offers no more" {
  set_time_limit(8m)
  (tab, lanes) = (open_sign_for_twenty(), opening_world().post.lanes)
  arm = signposts.all_arms(lanes).first_where(
    it => survey.fooled_by(lanes, it.branch).size == 1
      and looking.is_in_plain_sight(opening_world(), it.center(), letters: 9)
  ) else panic("some sign fools just one")
  open_sign(tab, lanes, arm.branch)
  tab.click("Turn it away")
  expect tab.texts(css(".fools")) == ["It fools no house."] and not tab.is_visible("Turn it away")
  expect notice_rows(tab).size == 1
}

test "a notice's row says so while its house is down the branch" {
  set_time_limit(8m)
  var village = World(1)
  lanes = copy village.post.lanes
  way = lanes.routes[lanes.home_of(rabbit_and_birch) else panic("the first village has it")]
  village.nail_up(Board { branch: way[1], face: :notice(rabbit_and_birch) })
  tab = open_saved(village)
  open_sign(tab, lanes, way[1])
  expect notice_rows(tab) == ["taking it down would add 0 steps"]
  expect tab.texts(css(".notices p"))
    == ["Its house is now down this branch, so its letters are let by."]

  tab.click("Rub out")
  click_on_map(tab, curves.lane_to(lanes, way[way.size - 1]).at(0.7))
  tab.click("Draw lanes")
  expect notice_rows(tab).size == 1 and tab.count(css(".notices p")) == 0
}

// The first figure, those of the boards' rows, and whether there's a line to explain the gap.
fn figures(tab: BrowserTab) -> (List<Text>, Bool) {
  (
    tab.texts(css(".fools")) + tab.texts(css(".board small")),
    tab.has_text(css(".chosen"), "it also stops letters that an earlier sign sent this way."),
  )
}

fn savings(steps: [Int]) -> List<Text> { steps.map(it => "would save {it} steps") }

test "a card says why, just when a board would save more than the fooled houses lose" {
  set_time_limit(8m)
  (tab, lanes) = (open_sign_for_twenty(), opening_world().post.lanes)
  expect figures(tab) == (["It fools 22 houses, for 272 steps."] + savings([102, 120, 150]), false)
  open_sign(tab, lanes, 445)
  expect figures(tab) == (["It fools 1 house, for 4 steps."] + savings([4, 0, 0]), false)
  open_sign(tab, lanes, 493)
  expect figures(tab) == (["It fools no house."] + savings([38, 24, 66]), true)
  open_sign(tab, lanes, 654)
  expect figures(tab) == (["It fools 1 house, for 4 steps."] + savings([4, 4, 14]), true)

  // A board that's up has nothing more to save.
  tab.click("Nail up animal and tree")
  expect figures(tab)
    == (["It fools no house."] + savings([0, 0]) + ["taking it down would add 14 steps"], false)
}

test "on a phone, a card with many notices leaves room to play, and each can be reached" {
  set_time_limit(8m)
  village = planned.village(down_to: 100)
  tab = open_saved(village)
  open_sign(tab, village.post.lanes, village.post.lanes.onward[lanes.office][0])
  for _ in 0..12 { tab.click("Turn it away") }
  for (width, height, room) in [(390, 800, 320.0), (360, 640, 190.0)] {
    tab.resize(width, height)
    tab.click("Turn it away")
    tab.click(css(".notices li:last-child button"))
    (top, card) = (tab.bounding_box(css(".tally")), tab.bounding_box(css(".chosen")))
    expect tab.is_visible("Back to best") and card.y - (top.y + top.height) > room
    expect not tab.overflows_horizontally(css(".chosen"))
  }

  expect notice_rows(tab).size == 12
}
