// Helpers for the tests that open the page and look at what it draws.
import shading { Vec2, vec2 }
import test_tabs { BrowserTab, TestColor, css, open_blank_tab, wait }
import ./camera { Camera }
import ./world { World }

pub const map = css("canvas")

// Ten frames a second are enough, and are much quicker to draw in software.
pub fn open_village(width: Int = 1280, height: Int = 800) -> BrowserTab {
  tab = open_blank_tab()
  tab.add_gpu()
  tab.resize(width, height)
  tab.set_frame_rate(10)
  tab.visit("/")
  wait(250ms)
  tab
}

// The world as the page has it once `open_village` returns, a quarter of a second in.
pub fn opening_world() -> World {
  var world = World(1)
  world.step(0.25)
  world
}

// Where a place on the map is in the window, until the camera is moved.
pub fn in_window(at: Vec2) -> Vec2 { Camera().in_window(at) }

pub fn color_on_map(tab: BrowserTab, at: Vec2) -> TestColor {
  pixel = in_window(at)
  tab.color_at(map, F64(pixel.x), F64(pixel.y))
}

// Whether a color is within `slack` of 0xrrggbb in each channel.
pub fn is_near(color: TestColor, hex: Int, slack: Int = 16) -> Bool {
  [(color.r, hex / 0x10000), (color.g, hex / 0x100 % 0x100), (color.b, hex % 0x100)].all(
    ((seen, wanted)) => (Int(seen) - wanted).abs() <= slack
  )
}
