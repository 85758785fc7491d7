// The map, for someone who has only a keyboard.
import shading { Vec2, vec2 }
import test_tabs { BrowserTab, css }
import ./camera { Camera }
import ./looking { map, open_village }

with test_tabs

test "Enter chooses what's in the middle of the map" {
  set_time_limit(8m)
  tab = open_village()
  tab.set_gpu_drawing(false)
  tab.press_in(map, "up")
  tab.press("enter")
  expect tab.texts(css(".chosen h2")) == ["Write a letter"]
}
