// What tabs share, and what the browser keeps as they're opened, hidden, shown and closed.
import json
import random
import test_tabs { BrowserTab, css, wait }
import ./curves
import ./grid
import ./lanes { office }
import ./looking { click_on_map, gates_in_view, join_house, notices_on, rub_out_street }
import ./opening { open_paused, open_saved, open_saved_text, open_untouched, opening_world }
import ./planned
import ./reading {
  Tally, average, average_and_trend, expect_to_outlast_reload, kept, standing, tally,
}
import ./saves { Save }
import ./world { World }

with test_tabs

// The first village, with a notice on the office's sign for 20 houses, so that it's kept.
fn open_and_pin() -> BrowserTab {
  (tab, lanes) = (open_untouched(), opening_world().post.lanes)
  looking.open_sign(tab, lanes, looking.street_of_twenty(lanes))
  tab.click("Turn it away")
  tab
}

fn watch_in_a_hurry(tab: BrowserTab, time: Duration) {
  tab.click("Hurry")
  wait(time)
  tab.click("Pause")
}

// ## One village

test "two tabs share one village, so neither undoes the other's work" {
  set_time_limit(8m)
  (left, right) = (open_paused(), open_paused())
  join_house(left, 0)
  wait(200ms)
  expect tally(right).houses == tally(left).houses == "51 of 351"
  looking.skip(right, 0s)
  expect looking.is_near(looking.color_on_map(right, grid.place(gates_in_view()[0])), 0xf7e9c4)
  right.set_gpu_drawing(false)
  join_house(right, 1)
  wait(200ms)
  joined = tally(right).houses
  expect joined != "51 of 351" and tally(left).houses == joined

  // Both run on, and each delivers its own letters.
  before = (tally(left).delivered, tally(right).delivered)
  for tab in [left, right] { tab.click("Pause") }
  wait(20s)
  expect tally(left).delivered != before.0 and tally(right).delivered != before.1
  left.reload()
  expect tally(left).houses == joined and tally(right).houses == joined
}

test "a notice goes with its sign, comes back with Undo, and outlasts a reload and a second tab" {
  set_time_limit(8m)
  (tab, first) = (open_paused(), opening_world())
  street = looking.street_of_twenty(first.post.lanes)
  pinned: List<Text> = ["taking it down would add 24 steps"]
  expect notices_on(tab, first, street).is_empty() and tally(tab).spare_boards == 8
  tab.click("Turn it away")
  expect tally(tab).spare_boards == 7

  tab.click("Rub out")
  click_on_map(tab, curves.lane_to(first.post.lanes, street).at(0.7))
  expect tally(tab).houses == "30 of 351" and tally(tab).spare_boards == 8
  tab.click("Undo")
  expect notices_on(tab, first, street) == pinned
  expect average(tab) == "20.1" and tally(tab).spare_boards == 7

  tab.reload()
  tab.click("Pause")
  other = open_paused()
  for either in [tab, other] {
    expect notices_on(either, first, street) == pinned and average_and_trend(either) == "20.1"
  }

  other.click(css(".notices button"))
  wait(200ms)
  expect average_and_trend(other) == "20.6 raised" and tally(other).spare_boards == 8
  expect average_and_trend(tab) == "20.6" and notices_on(tab, first, street).is_empty()

  // A tab that's already open hears of a new one, too.
  tab.click("Turn it away")
  wait(200ms)
  expect average_and_trend(other) == "20.1" and notices_on(other, first, street) == pinned
}

test "the apprentice's switch is the same in both tabs, whichever it's pressed in" {
  set_time_limit(8m)
  first = open_and_pin()
  first.click("Apprentice at work")
  second = open_untouched()
  expect [first, second].all(tab => tab.is_checked("Apprentice at work"))
  for (pressed_in, is_on) in [(first, false), (second, true)] {
    pressed_in.click("Apprentice at work")
    wait(250ms)
    expect [first, second].all(tab => tab.is_checked("Apprentice at work") == is_on)
  }
}

test "a hidden tab follows a rubbing out and its Undo, and doesn't take that Undo away" {
  set_time_limit(8m)
  (first, lanes) = (open_and_pin(), opening_world().post.lanes)
  second = open_untouched()
  second.hide()
  first.click("Rub out")
  click_on_map(first, curves.lane_to(lanes, looking.street_of_twenty(lanes)).at(0.7))
  wait(2s)
  for tab in [first, second] {
    expect tally(tab).houses == "30 of 351" and average(tab) == "12.0"
  }

  first.click("Undo")
  wait(250ms)
  for tab in [first, second] {
    expect tally(tab).houses == "50 of 351" and average(tab) == "20.1"
    expect tally(tab).spare_boards == 7
  }
}

// ## Tabs that come, go and fall behind

type Second = hides_the_first | is_beside_it | outlasts_it

test "the tab that's left goes on saving, whichever of two was closed" {
  set_time_limit(8m)
  how = each(Second.hides_the_first, Second.is_beside_it, Second.outlasts_it)
  first = open_and_pin()
  first.click("Apprentice at work")

  // The apprentice lays a lane while both are open, unless the first is hidden.
  wait(6s)
  if how == :hides_the_first { first.hide() }
  second = open_untouched()
  wait(3s)
  (closed, left) = if how == :outlasts_it { (first, second) } else { (second, first) }
  closed.close()
  left.show()
  watch_in_a_hurry(left, 75s)
  expect tally(left).houses_reached() > 120 and tally(left).delivered > 250
  expect_to_outlast_reload(left)
  expect kept(left).plan.notices.size == 1
}

test "looking at a tab that has fallen behind takes nothing away" {
  set_time_limit(8m)
  first = open_and_pin()
  first.click("Apprentice at work")
  first.hide()
  second = open_untouched()
  wait(3s)
  second.hide()
  first.show()
  watch_in_a_hurry(first, 75s)
  reached = tally(first)
  expect reached.houses_reached() > 120

  first.hide()
  second.show()
  wait(3s)
  for tab in [first, second, open_untouched()] {
    now = tally(tab)
    expect now.houses_reached() >= reached.houses_reached() and now.delivered >= reached.delivered
    expect boards_up(now) >= boards_up(reached)
  }
}

fn boards_up(of: Tally) -> Int { 7 + of.delivered / 25 - of.spare_boards }

// The page that Back returns to was frozen during a later visit, and may or may not be told of what
// that saved.
test "a page that Back returns to goes on saving" {
  set_time_limit(8m)
  tab = open_and_pin()
  tab.hide()
  var later = World.resume(kept(tab))
  for _ in 0..16 { later.step(0.25) }
  visited = later.to_save(false)
  save = Save { ..kept(tab), received: visited.received, out: visited.out }
  expect save != kept(tab)
  tab.store(:local, "village", json.encode(save), is_heard: each(true, false))

  tab.show()
  tab.click("Apprentice at work")
  watch_in_a_hurry(tab, 30s)
  expect tally(tab).houses_reached() > 70
  expect_to_outlast_reload(tab)
}

test "a tab that missed many saves has caught up before the player can edit in it" {
  set_time_limit(8m)
  tab = open_and_pin()
  tab.click("Pause")
  tab.hide()
  later = Save { ..planned.joined_village().to_save(false), edits: 300 }
  tab.store(:local, "village", json.encode(later), is_heard: false)
  tab.show()
  looking.open_sign(tab, World.resume(later).post.lanes, 445)
  tab.click("Nail up door and tree")
  expect held_by(tab) == held_in(kept(tab)) == Held { houses: 351, boards: 1, delivered: 5265 }
}

test "an edit and a delivery both stand, if two tabs save them at the same moment" {
  set_time_limit(8m)
  tab = open_and_pin()
  tab.click("Pause")
  var theirs = kept(tab)
  theirs.received[theirs.received.find(1) else panic("some house has had one")] += 1
  wanted = Held { houses: 50, boards: 2, delivered: tally(tab).delivered + 1 }

  is_theirs_first = each(true, false)
  if is_theirs_first {
    tab.store(:local, "village", json.encode(theirs), is_heard: false)
  }

  tab.click("Turn it away")
  if not is_theirs_first { tab.store(:local, "village", json.encode(theirs)) }
  wait(250ms)
  expect held_by(tab) == held_in(kept(tab)) == wanted
}

test "a hidden tab saves nothing of its own, and two that run add up their deliveries" {
  set_time_limit(8m)
  first = open_and_pin()
  first.hide()
  second = open_untouched()
  second.hide()
  (start, stale_letters) = (tally(first).delivered, kept(first).out)
  first.show()
  wait(20s)
  first.click("Pause")
  alone = tally(first).delivered
  expect tally(second).delivered == alone > start and kept(first).out != stale_letters

  second.show()
  first.click("Pause")
  wait(20s)
  for tab in [first, second] { tab.click("Pause") }
  expect tally(first).lasting() == tally(second).lasting() and average(first) == average(second)
  expect 2 * (tally(first).delivered - alone) > 3 * (alone - start)
}

// ## Stars and the best plan

test "the stars and the best figure survive rubbing out, a second tab and a reload" {
  set_time_limit(8m)
  village = planned.village(down_to: 35)
  left = open_saved(village)
  expect standing(left) == (2, "34.9")
  expect left.texts(css(".next-star")) == ["Next star: every house, at 27 or less."]
  right = open_paused()
  rub_out_street(right, village)
  wait(200ms)
  expect tally(left).houses == tally(right).houses and tally(left).houses != "351 of 351"
  expect standing(left) == standing(right) == (2, "34.9")
  left.reload()
  expect standing(left) == (2, "34.9")
}

test "when two tabs save at the same moment, the better of their best plans is kept" {
  set_time_limit(8m)
  (better, worse) = (planned.village(down_to: 35), planned.village(down_to: 39))
  is_ours_better = each(true, false)
  tab = open_saved(if is_ours_better { better } else { worse })

  // If ours is better, theirs lands on top of it. Otherwise this tab saves before it has heard.
  theirs = (if is_ours_better { worse } else { better }).to_save(false)
  tab.store(:local, "village", json.encode(theirs), is_heard: is_ours_better)
  if not is_ours_better { rub_out_street(tab, worse) }
  wait(200ms)
  expect standing(tab) == (2, "34.9")
  tab.reload()
  expect standing(tab) == (2, "34.9") and (tally(tab).houses == "351 of 351") == is_ours_better
}

test "a star that the apprentice earns is saved, even after another tab has saved" {
  set_time_limit(8m)
  var village = planned.joined_village()
  _ = village.rub_out(planned.last_house_in_view(village))
  save = Save { ..village.to_save(true), received: List.filled(lanes.spot_count, 0), best: none }
  tab = open_saved_text(json.encode(save))

  // The other tab is then closed.
  tab.store(:local, "village", json.encode(Save { ..save, returned: 99 }))
  expect standing(tab).0 == 0
  tab.click("Hurry")
  expect test_tabs.becomes_true(30s, () => standing(tab).0 == 1)
  tab.reload()
  expect standing(tab).0 == 1
}

test "going back does nothing, if another tab started a new village during the question" {
  set_time_limit(8m)
  var village = planned.village(down_to: 39)
  _ = village.rub_out(village.post.lanes.onward[office][0])
  (first, second) = (open_saved(village), open_untouched())
  expect standing(first) == standing(second) == (1, "38.8")
  first.click("Back to best")
  for button in ["How to play", "Start a new village", "Leave it", "Pause"] { second.click(button) }
  wait(250ms)
  (shown, figure, save) = (tally(second).lasting(), average(second), kept(second))
  expect save.plan.seed != village.seed

  first.click("Go back")
  wait(250ms)
  expect kept(first) == save
  for tab in [first, second] {
    expect tally(tab).lasting() == shown and average(tab) == figure and standing(tab) == (0, "")
  }

  expect_to_outlast_reload(first)
  expect standing(first) == (0, "")
}

// ## Any use of tabs

// None of these asks for anything to be taken away.
type Step = open | close | hide | show | reload | pause | hurry | apprentice | pin

data Held { houses: Int, boards: Int, delivered: Int }

fn held_by(tab: BrowserTab) -> Held {
  shown = tally(tab)
  Held { houses: shown.houses_reached(), boards: boards_up(shown), delivered: shown.delivered }
}

fn held_in(save: Save) -> Held {
  post = World.resume(save).post
  Held {
    houses: post.lanes.houses_reached(),
    boards: post.lanes.boards.size,
    delivered: post.delivered,
  }
}

fn Held.is_within(self, other: Held) -> Bool {
  @houses <= other.houses and @boards <= other.boards and @delivered <= other.delivered
}

fn take_step(step: Step, edit tabs: List<BrowserTab>, which: Int) {
  tab = tabs[which]
  if step is not :open | :close | :hide { tab.show() }
  match step {
    :open => if tabs.size < 3 { tabs.push(open_untouched()) }
    :close => if tabs.size > 1 { tabs.remove(which).close() }
    :hide => tab.hide()
    :show => {}
    :reload => tab.reload()
    :pause => tab.click("Pause")
    :hurry => tab.click("Hurry")
    :apprentice => tab.click("Apprentice at work")
    :pin => {
      tab.click("Inkiest sign")
      if tab.is_visible("Turn it away") and tab.is_enabled("Turn it away") {
        tab.click("Turn it away")
      }
    }
  }
}

test "whatever is done with tabs, all that any of them shows is kept, and none of them loses it" {
  set_time_limit(32m)
  var rng = random.new(each(0..3)), tabs: List<BrowserTab> = [open_and_pin()]
  tabs[0].click("Apprentice at work")
  tabs.push(open_untouched())

  // Each kind of step is taken three times.
  var steps: List<Step> = List.filled(3, Step.all).flat_map(all => all)
  rng.shuffle(edit steps)
  for step in steps {
    before = kept(tabs[0])
    take_step(step, edit tabs, rng.below(tabs.size))
    wait(1s * (1 + rng.below(6)))

    shown = tabs.map(held_by)
    after = kept(tabs[0])
    expect before.plan.lanes.all(lane => after.plan.lanes.has(lane))
    expect before.plan.all_boards().all(board => after.plan.all_boards().has(board))
    for gate, count in before.received { expect count <= after.received[gate] }
    (least, most) = (held_in(before), held_in(after))
    for held in shown { expect least.is_within(held) and held.is_within(most) }
  }
}
