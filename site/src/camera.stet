// Which part of the map the window shows.
import shading { Camera2d, Vec2, clamp, vec2 }
import ./grid
import ./lanes { office }

// `window` is in CSS pixels, and `scale` is how many of those a unit of the map takes.
pub type Camera {
  pub readonly center: Vec2 = grid.place(office) - vec2(0, 30),
  pub readonly scale: F32 = 1.1,
  pub readonly window: Vec2 = vec2(1280, 800),
}

pub fn Camera.new() -> Camera { Camera {} }

pub fn Camera.view(self) -> Camera2d {
  Camera2d { top_left: @on_map(Vec2.zero()), size: @window / @scale }
}

pub fn Camera.on_map(self, pixel: Vec2) -> Vec2 { @center + (pixel - @window / 2) / @scale }

pub fn Camera.in_window(self, at: Vec2) -> Vec2 { (at - @center) * @scale + @window / 2 }

pub fn Camera.resize(edit self, window: Vec2) { @window = window.max(vec2(1, 1)) }
