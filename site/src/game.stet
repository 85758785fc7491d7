// The page's state, and the things that a person can do to it.
import shading { Vec2 }
import extra/gestures { Motion }
import widgets/toasts
import ./camera { Camera }
import ./highlights
import ./lanes { Spot }
import ./paint/marks { Marks }
import ./pointing
import ./world { World }

pub type Tool = pen | rubber

pub var world = World(1)
pub var camera = Camera()
pub var tool = Tool.pen

// Where the pointer is in the window, and where the pen is while a lane is being drawn.
var pointer: Vec2? = none
var pen: Spot? = none

// Moves everything on to the next frame.
pub fn advance(seconds: F32, window: Vec2) {
  @camera.resize(window)
  @world.step(seconds)
}

pub fn choose_tool(chosen: Tool) { @tool = chosen }

pub fn move_camera(motion: Motion) { @camera.follow(motion) }

// ## The pointer

pub fn hover(pixel: Vec2?) { @pointer = pixel }

// A drag that starts on a lane draws, and any other moves the map.
pub fn put_pen_down(pixel: Vec2) {
  if @tool == :pen {
    @pen = pointing.pen_start(@world.post.lanes, @camera.on_map(pixel), @camera.scale)
  }
}

pub fn lift_pen() { @pen = none }

pub fn drag(pixel: Vec2, motion: Motion) {
  start = @pen else return move_camera(motion)
  stroke = pointing.pen_stroke(@world.post.lanes, start, @camera.on_map(pixel))
  @pen = stroke.last()
  if stroke.size > 1 { @world.lay(stroke) }
}

pub fn tap(pixel: Vec2) {
  if @tool == :rubber
      and pointing.lane_at(@world.post.lanes, @camera.on_map(pixel), @camera.scale)
        is some(branch) {
    rub_out(branch)
  }
}

action rub_out(branch: Spot) {
  overlap if running

  houses_before = @world.post.lanes.houses_reached()
  rubbings = @world.rub_out(branch) else return
  houses = houses_before - @world.post.lanes.houses_reached()
  if await toasts.show_with_button(
    "Rubbed out the lanes to {houses.with_noun("house", "houses")}.",
    "Undo",
  ) {
    @world.restore(rubbings)
  }
}

pub fn current_marks() -> Marks {
  lanes = @world.post.lanes
  if @pen is some(spot) { return highlights.around_pen(lanes, spot) }
  at = @camera.on_map(@pointer else return Marks {})
  match @tool {
    :pen => pointing.pen_start(lanes, at, @camera.scale)
        .map(spot => highlights.around_pen(lanes, spot))
      else Marks {}
    :rubber => pointing.lane_at(lanes, at, @camera.scale)
        .map(spot => highlights.doomed(lanes, spot))
      else Marks {}
  }
}
