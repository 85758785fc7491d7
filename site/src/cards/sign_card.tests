// A sign's card: its pictures, its blame, its boards and its notices.
import shading { vec2 }
import test_tabs { BrowserTab, css, wait }
import ../curves
import ../looking {
  click_on_map, color_on_map, is_in_plain_sight, is_near, open_sign, rabbit_and_birch,
}
import ../opening { open_paused, open_saved, open_village, opening_world }
import ../plainly
import ../planned
import ../pointing
import ../reading { average_and_trend, heading, news, notice_rows, pictures_shown, tally }
import ../signposts
import ../world { World }

with test_tabs

test "a sign's card has its pictures and its blame, and a board goes up and comes down" {
  set_time_limit(8m)
  (tab, world) = (open_village(), opening_world())
  (lanes, blame) = (world.post.lanes, world.ink.blame())
  arm = signposts.all_arms(lanes)
      .filter(it => is_in_plain_sight(world, it.center()))
      .max_by(it => blame.get(it.branch)?.steps else 0)
    else panic("there are signs")
  houses = lanes.spots_down(arm.branch).filter_map(spot => lanes.houses[spot])
  click_on_map(tab, arm.center())
  expect heading(tab) == "A sign for {houses.size} houses"
  expect news(tab)
    == "It has lately misled {blame[arm.branch].letters} letters, and wasted {blame[arm.branch].steps} steps."
  expect tab.count(css(".pictures span:not(.absent)"))
    == Set.of(houses.flat_map(house => [house.door, house.animal, house.tree])).size
  for picture in houses.flat_map(house => [house.door, house.animal, house.tree]) {
    expect tab.attribute(
      css(".pictures span:nth-child({Int(picture) + 1}):not(.absent) svg"),
      "aria-label",
    ) == picture.label
  }

  expect tab.texts(css(".board small")) == Pairing.all.map(pairing => {
    var boarded = copy lanes
    expect boarded.nail_up(Board { branch: arm.branch, face: :pairs(pairing) })
    "would save {plainly.sum_of_worst_walks(lanes) - plainly.sum_of_worst_walks(boarded)} steps"
  })

  tab.click("Nail up door and tree")
  tab.click("Its pairs")
  expect tally(tab).spare_boards == world.post.spare_boards() - 1
  expect tab.count(css(".pair")) == Set.of(houses.map(house => (house.door, house.tree))).size
  for house in houses {
    expect tab.is_visible(test_tabs.role(:img, "{house.door.label} and {house.tree.label}"))
  }

  wait(100ms)
  expect is_near(color_on_map(tab, arm.place(vec2(0, 10.2)) + vec2(0, -2.4)), 0x2f8fd0, slack: 50)

  tab.click("Take down door and tree")
  expect tab.count(css(".pair")) == 0 and not tab.is_disabled("Nail up door and tree")
}

test "a sign's card says whom it fools and what each board is worth, and follows an edit at once" {
  set_time_limit(8m)
  (tab, lanes) = (open_paused(), opening_world().post.lanes)
  click_on_map(tab, signposts.arm_for(lanes, looking.street_of_twenty(lanes)).center())
  expect tab.texts(css(".fools")) == ["It fools 22 houses, for 272 steps."]
  expect pictures_shown(tab) == ["yellow door", "rabbit", "birch"]
  expect tab.texts(css(".costliest p"))
    == ["The costliest loses 24 steps. The map marks its pictures down the branch."]
  expect tab.texts(css(".board small"))
    == ["would save 102 steps", "would save 120 steps", "would save 150 steps"]

  tab.click("Nail up animal and tree")
  expect tab.texts(css(".fools")) == ["It fools 8 houses, for 122 steps."]
  expect tab.texts(css(".board small"))
    == ["would save 30 steps", "would save 98 steps", "taking it down would add 150 steps"]

  // A sign for one house has just that house's pictures.
  arm = signposts.all_arms(lanes).last_where(it => lanes.houses_down(it.branch) == 1)
    else panic("there are many")
  click_on_map(tab, arm.center())
  expect tab.texts(css(".fools")) == ["It fools no house."] and pictures_shown(tab).is_empty()
}

// ## Notices

const take_down_first = "Take down the notice for the yellow door, rabbit and birch"

// The first village, paused, with the card open for the office's sign for 20 houses.
fn open_sign_for_twenty() -> BrowserTab {
  (tab, lanes) = (open_paused(), opening_world().post.lanes)
  open_sign(tab, lanes, looking.street_of_twenty(lanes))
  tab
}

test "turning the costliest away pins its notice, and the card, the tally and its house all follow" {
  set_time_limit(8m)
  (tab, lanes) = (open_sign_for_twenty(), opening_world().post.lanes)
  tab.click("Apprentice at work")
  expect average_and_trend(tab) == "20.6" and tally(tab).spare_boards == 8
  expect notice_rows(tab).is_empty()

  tab.click("Turn it away")
  expect average_and_trend(tab) == "20.1 lowered" and tally(tab).spare_boards == 7
  expect not tab.is_checked("Apprentice at work")
  expect tab.texts(css(".fools")) == ["It fools 21 houses, for 248 steps."]
  expect tab.has_text(css(".costliest p"), "The costliest loses 22 steps.")
  expect tab.texts(css(".board small"))
    == ["would save 102 steps", "would save 96 steps", "would save 150 steps"]
  expect notice_rows(tab) == ["taking it down would add 24 steps"]
  expect [1, 2, 3].map(
    k => tab.attribute(css(".crossed-out svg:nth-child({k})"), "aria-label") else ""
  ) == ["yellow door", "rabbit", "birch"]

  home = lanes.home_of(rabbit_and_birch) else panic("the first village has it")
  click_on_map(tab, pointing.middle_of_building(home))
  expect tab.texts(css(".steps")) == ["Worst walk: 8 steps, 0 in vain"]

  // Each row takes down its own notice.
  open_sign(tab, lanes, looking.street_of_twenty(lanes))
  tab.click("Turn it away")
  expect notice_rows(tab) == [24, 22].map(steps => "taking it down would add {steps} steps")
  tab.click(take_down_first)
  expect average_and_trend(tab) == "20.2 raised" and tally(tab).spare_boards == 7
  expect notice_rows(tab) == ["taking it down would add 22 steps"]
}

test "a notice needs a spare board, and then that board can't be nailed up" {
  set_time_limit(8m)
  var village = World(1)
  lanes = copy village.post.lanes
  street = looking.street_of_twenty(lanes)
  for board in planned.boards_by_size(village) {
    if board.branch != street { village.nail_up(board) }
  }

  tab = open_saved(village)
  open_sign(tab, lanes, street)
  expect tally(tab).spare_boards == 0 and tab.is_disabled("Turn it away")

  open_sign(tab, lanes, village.post.lanes.boards[0].branch)
  tab.click("Take down door and animal")
  open_sign(tab, lanes, street)
  expect not tab.is_disabled("Nail up door and tree")
  tab.click("Turn it away")
  expect notice_rows(tab).size == 1 and tally(tab).spare_boards == 0
  expect tab.is_disabled("Nail up door and tree") and tab.is_disabled("Turn it away")
}

test "once a sign has turned away every house that it fooled, it offers no more" {
  set_time_limit(8m)
  (tab, lanes) = (open_sign_for_twenty(), opening_world().post.lanes)
  arm = signposts.all_arms(lanes).first_where(
    it => survey.fooled_by(lanes, it.branch).size == 1
      and looking.is_in_plain_sight(opening_world(), it.center(), letters: 9)
  ) else panic("some sign fools just one")
  open_sign(tab, lanes, arm.branch)
  tab.click("Turn it away")
  expect tab.texts(css(".fools")) == ["It fools no house."] and not tab.is_visible("Turn it away")
  expect notice_rows(tab).size == 1
}

test "a notice's row says so while its house is down the branch" {
  set_time_limit(8m)
  var village = World(1)
  lanes = copy village.post.lanes
  way = lanes.routes[lanes.home_of(rabbit_and_birch) else panic("the first village has it")]
  village.nail_up(Board { branch: way[1], face: :notice(rabbit_and_birch) })
  tab = open_saved(village)
  open_sign(tab, lanes, way[1])
  expect notice_rows(tab) == ["taking it down would add 0 steps"]
  expect tab.texts(css(".notices p"))
    == ["Its house is now down this branch, so its letters are let by."]

  tab.click("Rub out")
  click_on_map(tab, curves.lane_to(lanes, way[way.size - 1]).at(0.7))
  tab.click("Draw lanes")
  expect notice_rows(tab).size == 1 and tab.count(css(".notices p")) == 0
}

// ## The line about earlier signs

// The first figure, those of the boards' rows, and whether there's a line to explain the gap.
fn figures(tab: BrowserTab) -> (List<Text>, Bool) {
  (
    tab.texts(css(".fools")) + tab.texts(css(".board small")),
    tab.has_text(css(".chosen"), "it also stops letters that an earlier sign sent this way."),
  )
}

fn savings(steps: [Int]) -> List<Text> { steps.map(it => "would save {it} steps") }

test "a card says why, just when a board would save more than the fooled houses lose" {
  set_time_limit(8m)
  (tab, lanes) = (open_sign_for_twenty(), opening_world().post.lanes)
  expect figures(tab) == (["It fools 22 houses, for 272 steps."] + savings([102, 120, 150]), false)
  open_sign(tab, lanes, 445)
  expect figures(tab) == (["It fools 1 house, for 4 steps."] + savings([4, 0, 0]), false)
  open_sign(tab, lanes, 493)
  expect figures(tab) == (["It fools no house."] + savings([38, 24, 66]), true)
  open_sign(tab, lanes, 654)
  expect figures(tab) == (["It fools 1 house, for 4 steps."] + savings([4, 4, 14]), true)

  // A board that's up has nothing more to save.
  tab.click("Nail up animal and tree")
  expect figures(tab)
    == (["It fools no house."] + savings([0, 0]) + ["taking it down would add 14 steps"], false)
}
