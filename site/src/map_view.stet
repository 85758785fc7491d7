// The canvas: it turns the pointer and the keys into moves, and draws the village on each frame.
import browser
import gpu
import graphics
import page
import shading { Vec2, vec2 }
import extra/gestures { Motion }
import extra/zoomable/buttons { Buttons }
import ./clearing { Area }
import ./game
import ./paint/painter { Painter }

// How many pixels an arrow key moves the map while Shift is held.
const nudge = 10.0

var screen: HTMLCanvasElement? = none
pub var has_gpu: Bool? = none
var pointers = gestures.Pointers.new()

// A browser may take its GPU away, as after a long sleep, and then have none for a while.
task find_gpu {
  loop {
    @has_gpu = await gpu.start()
    if @has_gpu == true {
      await gpu.lost()
      @has_gpu = none
    }

    await sleep(2s)
  }
}

task play {
  run while @has_gpu == true and @screen is some(canvas)
  restart on game.world.seed

  var painter = Painter(game.world)
  var last_frame = await Window.next_frame()
  loop {
    now = await Window.next_frame()

    // A hidden tab gets no frames, so the gap is limited.
    seconds = F32(min(now - last_frame, 250.0) / 1000.0)
    last_frame = now
    graphics.resize_to_display(canvas)
    game.advance(seconds, vec2(F32(canvas.client_width), F32(canvas.client_height)))
    game.keep_found_sign_in_view(() => covers())
    painter.draw(canvas, game.world, game.camera, game.current_marks())
  }
}

// All that lies on the map.
fn covers() -> List<Area> {
  [".tally", ".chosen", ".toolbar", ".zoom > *"].filter_map(selector => {
    box = try page.rect(selector)
    low = vec2(F32(box.x), F32(box.y))
    Area { low, high: low + vec2(F32(box.width), F32(box.height)) }
  })
}

fn pixel_of(event: PointerEvent) -> Vec2 { vec2(F32(event.x), F32(event.y)) }

// A second finger, or any button but the main one, always moves the map.
fn press(event: PointerEvent) {
  @pointers.press(event)
  if @pointers.count() == 1 and event.button == 0 {
    game.put_pen_down(pixel_of(event))
  } else {
    game.lift_pen()
  }
}

// From far away, a finger could hardly miss a lane, and would draw ones too small to see.
fn move(event: PointerEvent) {
  if event.touch and game.camera.is_far_away() {
    game.lift_pen()
    game.hover(none)
  } else {
    game.hover(pixel_of(event))
  }

  if @pointers.move(event) is some(motion) { game.drag(pixel_of(event), motion) }
}

fn lift(event: PointerEvent) {
  game.lift_pen()
  if @pointers.lift(event) and event.button == 0 { game.tap(pixel_of(event)) }
}

fn cancel(event: PointerEvent) {
  game.lift_pen()
  @pointers.cancel(event)
}

fn turn_wheel(event: PointerEvent) {
  event.prevent_default()
  move_map(gestures.wheel(event, always_zooms: true))
}

fn press_key(event: KeyEvent) {
  motion = motion_for(event) else return
  event.prevent_default()
  move_map(motion)
  use_sight(pixel => game.aim(pixel))
}

// A zoom can put some other place under the sight, and the pen mustn't be dragged there.
fn move_map(motion: Motion) {
  if motion.scale != 1.0 and @pointers.count() == 0 { game.lift_pen() }
  game.move_camera(motion)
}

fn motion_for(event: KeyEvent) -> Motion? {
  window = game.camera.window
  if not event.shift or not event.key.starts_with("Arrow") {
    return gestures.key(event, F64(window.x), F64(window.y))
  }

  // A window that's ten nudges across moves by just one.
  gestures.key(KeyEvent { ..event, shift: false }, nudge * 10, nudge * 10)
}

// For the keys, a sight in the middle of the window is the pointer, unless a real one is down.
fn use_sight(act: fn(Vec2)) {
  if @pointers.count() == 0 { act(game.camera.window / 2) }
}

pub view MapView() {
  <canvas
    class.over-lane={game.is_over_lane}
    class.over-thing={game.is_over_thing}
    role="img"
    aria-label="A map of the village. The arrow keys move it, and plus and minus zoom. Enter clicks in its middle, and Space puts the pen down there or lifts it."
    tabindex="0"
    on.mount={@screen = element}
    on.pointerdown={press(event)}
    on.pointermove={move(event)}
    on.pointerup={lift(event)}
    on.pointercancel={cancel(event)}
    on.pointerleave={game.hover(none)}
    on.contextmenu={event.prevent_default()}
    on.wheel={turn_wheel(event)}
    on.keydown={press_key(event)}
    on.keydown.enter={if not event.repeat { use_sight(pixel => game.tap(pixel)) }}
    on.keydown.space={if not event.repeat { use_sight(pixel => game.toggle_pen(pixel)) }}
    on.blur={game.lift_pen()}
  ></canvas>
  <div class="sight"></div>
  <div class="zoom">
    <Buttons
      can_zoom_in={game.camera.can_zoom_in()}
      can_zoom_out={game.camera.can_zoom_out()}
      on.zoom={game.zoom(value)}
    />
  </div>
}
