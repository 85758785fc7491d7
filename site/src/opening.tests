// The ways in which a test opens the page.
import json
import test_tabs { BrowserTab, open_blank_tab, wait }
import ./world { World }

// The GPU draws in software, so ten frames a second are much quicker than sixty, and are enough.
// The little drawings are painted as the page opens, so one that isn't drawing then never has them.
fn open_page(
  width: Int = 1280,
  height: Int = 800,
  frame_rate: Int = 10,
  is_drawing: Bool = true,
  saved: Str? = none,
) -> BrowserTab {
  tab = open_blank_tab()
  tab.add_gpu()
  tab.resize(width, height)
  tab.set_frame_rate(frame_rate)
  tab.set_gpu_drawing(is_drawing)
  if saved is some(text) { tab.store(:local, "village", text) }
  tab.visit("/")
  tab
}

// The apprentice is sent home, so that only the test changes the lanes.
pub fn open_village(width: Int = 1280, height: Int = 800) -> BrowserTab {
  tab = open_page(width: width, height: height)
  tab.click("Apprentice at work")
  wait(250ms)
  tab
}

// The world as the page has it once `open_village` returns, a quarter of a second in.
pub fn opening_world() -> World {
  var world = World(1)
  for seconds in [F32(0.05), 0.1, 0.1] { world.step(seconds) }
  world
}

// The same village, with the post paused and the drawing turned off.
pub fn open_paused() -> BrowserTab {
  tab = open_village()
  tab.set_gpu_drawing(false)
  tab.click("Pause")
  tab
}

// For a long watch. Four frames a second are the fewest at which the post keeps its pace.
pub fn open_untouched() -> BrowserTab {
  tab = open_page(frame_rate: 4, is_drawing: false)
  wait(250ms)
  tab
}

// Opens the page on this saved text, and pauses it. A test that will look at the map has to say so.
pub fn open_saved_text(text: Str, will_look: Bool = false) -> BrowserTab {
  tab = open_page(is_drawing: will_look, saved: text)
  tab.click("Pause")
  wait(200ms)
  tab.set_gpu_drawing(false)
  tab
}

pub fn open_saved(world: World) -> BrowserTab { open_saved_text(json.encode(world.to_save(false))) }
