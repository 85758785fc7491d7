// Where the cards lie, in windows of many sizes.
import test_tabs { BoundingBox, BrowserTab, css, wait }
import ./curves
import ./lanes { Board, office }
import ./looking { click_on_map, open_sign }
import ./opening { open_saved, open_village }
import ./planned
import ./pointing
import ./reading { heading, notice_rows }
import ./survey
import ./world { World }

with test_tabs

// All that lies on the map.
fn covers(tab: BrowserTab) -> List<BoundingBox> {
  tab.bounding_boxes(css(".tally, .chosen, .toolbar, .zoom button, .toast"))
}

fn is_inside(inner: BoundingBox, outer: BoundingBox) -> Bool {
  outer.x <= inner.x
    and outer.y <= inner.y
    and inner.x + inner.width <= outer.x + outer.width
    and inner.y + inner.height <= outer.y + outer.height
}

// If there's such a square, it can be slid left and up until it meets something.
fn has_clear_square(tab: BrowserTab, side: F64) -> Bool {
  (window, boxes) = (tab.bounding_box(looking.map), covers(tab))
  ([0.0] + boxes.map(box => box.x + box.width)).any(
    x => ([0.0] + boxes.map(box => box.y + box.height)).any(y => {
      square = BoundingBox { x, y, width: side, height: side }
      is_inside(square, window) and not boxes.any(box => box.overlaps(square))
    })
  )
}

fn expect_no_overlap(tab: BrowserTab) {
  (window, boxes) = (tab.bounding_box(looking.map), covers(tab))
  for k, box in boxes {
    expect is_inside(box, window)
    for other in boxes[..k] { expect not box.overlaps(other) }
  }
}

// The pointer is brought to each control, which scrolls its sheet if need be.
fn expect_in_reach(tab: BrowserTab, sheet: Str, controls: [Text]) {
  expect not tab.overflows_horizontally(css(sheet))
  for control in controls {
    tab.hover(control)
    expect is_inside(tab.bounding_box(control), tab.bounding_box(css(sheet)))
  }
}

type Card = letter | house | writing | sign

// The sign is the office's for its first street, which must have three notices.
fn open_card(tab: BrowserTab, card: Card, village: World) {
  tab.resize(1280, 800)
  wait(200ms)
  match card {
    :letter => for button in ["Write a letter", "Post it"] { tab.click(button) }
    :house => click_on_map(tab, pointing.middle_of_building(house_in_pencil(village)))
    :writing => tab.click("Write a letter")
    :sign => open_sign(tab, village.post.lanes, village.post.lanes.onward[office][0])
  }
}

fn house_in_pencil(village: World) -> lanes.Spot {
  village.houses_without_lanes().first_where(gate => {
    at = pointing.middle_of_building(gate)
    looking.is_in_plain_sight(village, at) and 500 < looking.in_window(at).y < 720
  }) else panic("there's one in view, below the cards")
}

fn controls_of(card: Card) -> List<Text> {
  own: List<Text> = match card {
    :letter => ["Ride along"]
    :house => ["Write to it", "Lay a lane to it"]
    :writing => [1, 8, 24].map(k => css(".pictures button:nth-child({k})")) + ["Post it"]
    :sign => [1, 2, 3].flat_map(k => [
      css(".board:nth-of-type({k + 1}) > button"),
      css(".notices li:nth-child({k}) button"),
    ]) + ["Turn it away"]
  }

  own + ["Close"]
}

fn with_three_notices(take village: World) -> World {
  branch = village.post.lanes.onward[office][0]
  for detour in survey.fooled_by(village.post.lanes, branch)[..3] {
    village.nail_up(Board { branch, face: :notice(detour.address) })
  }

  village
}

test "on an upright phone, the cards fit the window and leave the middle of the map clear" {
  set_time_limit(8m)
  tab = open_village(390, 800)
  (top, card, tools) = (
    tab.bounding_box(css(".tally")),
    tab.bounding_box(css(".chosen")),
    tab.bounding_box(css(".toolbar")),
  )
  expect [top, card, tools].all(box => box.x >= 0 and box.x + box.width <= 390)
  expect top.y + top.height < 220 and card.y > 500 and card.y + card.height < tools.y
}

test "on an upright phone, the fullest tally and a sign's card leave room to play, and the help starts at its top" {
  set_time_limit(8m)
  var village = planned.village(down_to: 100)
  _ = village.rub_out(village.post.lanes.onward[office][0])
  tab = open_saved(village)
  tab.click("Hurry")
  wait(10s)
  tab.click("Pause")
  for (width, height, room) in [(390, 800, 320.0), (360, 640, 190.0)] {
    tab.resize(width, height)
    for buttons in [["Write a letter", "Post it"], ["Close", "Inkiest sign"]] {
      for button in buttons { tab.click(button) }
      (top, card) = (tab.bounding_box(css(".tally")), tab.bounding_box(css(".chosen")))
      expect card.y - (top.y + top.height) > room
      expect tab.is_visible("Back to best") and tab.is_visible("Spare boards")
      expect not [".tally", ".chosen"].any(sheet => tab.overflows_horizontally(css(sheet)))
    }

    expect tab.count(css(".costliest")) == 1
    expect tab.texts(css(".tally dt")) == ["Spare boards", "Next board in"]
    expect tab.texts(css(".tally :is(h1, p, .switch)")).is_empty()
  }

  tab.click("How to play")
  expect tab.bounding_box(css(".help h2")).y > 0
}

test "on an upright phone, a card with many notices leaves room to play, and each can be reached" {
  set_time_limit(8m)
  village = planned.village(down_to: 100)
  tab = open_saved(village)
  open_sign(tab, village.post.lanes, village.post.lanes.onward[office][0])
  for _ in 0..12 { tab.click("Turn it away") }
  for (width, height, room) in [(390, 800, 320.0), (360, 640, 190.0)] {
    tab.resize(width, height)
    tab.click("Turn it away")
    tab.click(css(".notices li:last-child button"))
    (top, card) = (tab.bounding_box(css(".tally")), tab.bounding_box(css(".chosen")))
    expect tab.is_visible("Back to best") and card.y - (top.y + top.height) > room
    expect not tab.overflows_horizontally(css(".chosen"))
  }

  expect notice_rows(tab).size == 12
}

test "on a phone held sideways, no card hides another, a control or all of the map" {
  set_time_limit(8m)
  village = with_three_notices(World(1))
  tab = open_saved(village)
  for card in Card.all {
    open_card(tab, card, village)
    for (width, height) in [(568, 320), (640, 360), (667, 375)] {
      tab.resize(width, height)
      expect_no_overlap(tab)
      expect has_clear_square(tab, 120.0)
      expect_in_reach(tab, ".chosen", controls_of(card))
      was_at_work = tab.is_checked("Apprentice at work")
      tab.click("Apprentice at work")
      expect tab.is_checked("Apprentice at work") != was_at_work and tab.is_visible("Close")
    }
  }
}

test "on a phone held sideways, a toast hides no card, and leaves a piece of the map" {
  set_time_limit(8m)
  village = World(1)
  (tab, street) = (open_saved(village), village.post.lanes.onward[office][0])
  for button in ["Write a letter", "Rub out"] { tab.click(button) }
  click_on_map(tab, curves.lane_to(village.post.lanes, street).at(0.7))
  for (width, height) in [(568, 320), (667, 375), (932, 430)] {
    tab.resize(width, height)
    expect tab.is_visible("Undo") and has_clear_square(tab, 120.0)
    expect_no_overlap(tab)
  }
}

// These are common screens, and the sizes on either side of each limit in the style sheet.
const widths = [320, 360, 390, 480, 568, 600, 640, 641, 667, 740, 844, 860, 861, 932, 1280]
const heights = [320, 360, 390, 430, 480, 481, 568, 640, 740, 741]

test "in a window of any size, with the fullest tally and any card, nothing overlaps" {
  set_time_limit(32m)
  var village = with_three_notices(planned.village(down_to: 100))
  _ = village.rub_out(village.post.lanes.onward[office][1])
  tab = open_saved(village)
  card = each(Card.letter, Card.house, Card.writing, Card.sign)
  open_card(tab, card, village)
  for width in widths {
    for height in heights {
      tab.resize(width, height)
      expect_no_overlap(tab)
      if width >= 568 and height <= 480 { expect has_clear_square(tab, 120.0) }
    }

    if width >= 568 {
      tab.resize(width, 320)
      expect_in_reach(tab, ".chosen", controls_of(card))
      expect_in_reach(tab, ".tally", ["Back to best", "Apprentice at work"])
    }
  }
}

// ## Finding the inkiest sign

// The middle of the window, and those of the gaps between the tally and the card.
fn places_to_look(tab: BrowserTab) -> List<(F64, F64)> {
  (window, tally, card) = (
    tab.bounding_box(looking.map),
    tab.bounding_box(css(".tally")),
    tab.bounding_box(css(".chosen")),
  )
  (x, y) = (window.width / 2, window.height / 2)
  [
    (x, y),
    (x, (tally.y + tally.height + card.y) / 2),
    ((tally.x + tally.width + card.x) / 2, tab.bounding_box(css(".toolbar")).y / 2),
  ]
}

// Whether the picture has a sign's ring, with no card on any of it. It throbs a little, and letters
// and the office's other arms are drawn over parts of it.
fn shows_ring(tab: BrowserTab, scale: F64 = 1.1) -> Bool {
  looking.skip(tab, 0s)
  tab.set_gpu_drawing(false)
  (window, boxes, reach) = (tab.bounding_box(looking.map), covers(tab), 25 * scale)
  places_to_look(tab).any(((x, y)) => {
    box = BoundingBox { x: x - reach, y: y - reach, width: 2 * reach, height: 2 * reach }
    is_inside(box, window)
      and not boxes.any(cover => cover.overlaps(box))
      and List
          .filled_by(12, hour => F64(hour) * 0.5236)
          .count(angle => [23.0, 22.0, 24.0].any(radius => {
            (dx, dy) = (angle.cos() * radius * scale, angle.sin() * radius * scale)
            looking.is_near(tab.color_at(looking.map, x + dx, y + dy), 0xffb81f, slack: 30)
          }))
        >= 5
  })
}

test "the inkiest sign and its ring come to rest in the clear" {
  set_time_limit(8m)
  (width, height) = each((390, 664), (360, 640), (568, 320), (1280, 720))
  tab = open_village(width, height)
  tab.set_gpu_drawing(false)
  tab.click("Inkiest sign")
  wait(3s)
  expect heading(tab) == "A sign for 20 houses" and shows_ring(tab)
}

test "the sign that was found stays in the clear, as its card grows and the window changes" {
  set_time_limit(8m)
  tab = open_village()
  tab.set_gpu_drawing(false)
  for button in ["Pause", "Inkiest sign", "Turn it away", "Turn it away"] { tab.click(button) }
  for (width, height) in [
    (320, 481), (320, 568), (390, 800), (640, 481), (641, 481), (640, 360), (667, 375), (932, 430),
  ] {
    tab.resize(width, height)
    wait(3s)
    expect shows_ring(tab)
  }
}

test "from close up, the map zooms out just enough for the ring, and then stays where it's put" {
  set_time_limit(8m)
  tab = open_village()
  tab.set_gpu_drawing(false)
  for button in ["Pause", "Zoom in", "Zoom in", "Zoom in"] { tab.click(button) }
  tab.resize(568, 320)
  tab.click("Inkiest sign")
  wait(3s)

  // The gap is 136 pixels, of which 12 are left round a ring that's 52 across with its line.
  scale = (136.0 - 12) / 52
  expect shows_ring(tab, scale: scale)
  tab.press_in(looking.map, "down")
  wait(3s)
  expect not shows_ring(tab, scale: scale)
}
