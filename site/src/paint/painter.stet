// Draws the world, layer by layer. It keeps on the GPU whatever seldom changes.
import browser
import graphics as g
import shading { transparent }
import ../camera { Camera }
import ../world { World }
import ./canvas { Canvas, paper, wash_area }
import ./ground { Ground }
import ./roads { Roads }

pub type Painter { ground: Ground, roads: Roads, edition: Int }

pub fn Painter.new(world: World) -> Painter {
  Painter { ground: Ground(world.village), roads: Roads(world), edition: world.edition }
}

pub fn Painter.draw(edit self, screen: HTMLCanvasElement, world: World, camera: Camera) {
  if @edition != world.edition { (@roads, @edition) = (Roads(world), world.edition) }

  var frame = g.Frame.new(screen)
  (view, time) = (camera.view(), F32(world.time))
  wash = frame.render_to_texture(260, 188, transparent, (edit pass) => {
    pass.camera = wash_area
    @roads.wet_paper(edit pass, time)
  })

  canvas = Canvas { time, pixel: view.size.y / F32(frame.height), wash }
  frame.render_to_screen(paper, (edit pass) => {
    pass.camera = view
    @ground.draw(edit pass, canvas)
    @roads.draw(edit pass, canvas)
  })
}
