// The page's state, and the things that a person can do to it.
import shading { Vec2 }
import extra/gestures { Motion }
import ./camera { Camera }
import ./world { World }

pub var world = World(1)
pub var camera = Camera()

// Moves everything on to the next frame.
pub fn advance(seconds: F32, window: Vec2) {
  @camera.resize(window)
  @world.step(seconds)
}

pub fn move_camera(motion: Motion) { @camera.follow(motion) }
