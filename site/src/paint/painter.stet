// Draws the world, layer by layer. It keeps on the GPU whatever seldom changes.
import browser
import gpu
import graphics as g
import shading { transparent }
import ../camera { Camera }
import ../world { World }
import ./atlas { Atlas }
import ./canvas { Canvas, paper, wash_area }
import ./envelopes
import ./ground { Ground }
import ./news
import ./props { Props }
import ./roads { Roads }
import ./sprites

pub type Painter { atlas: Atlas, ground: Ground, props: Props, roads: Roads, edition: Int }

pub fn Painter.new(world: World) -> Painter {
  Painter {
    atlas: Atlas(),
    ground: Ground(world.village),
    props: Props(world),
    roads: Roads(world),
    edition: world.edition,
  }
}

pub fn Painter.draw(edit self, screen: HTMLCanvasElement, world: World, camera: Camera) {
  if @edition != world.edition {
    (@props, @roads, @edition) = (Props(world), Roads(world), world.edition)
  }

  var frame = g.Frame.new(screen)
  (view, time) = (camera.view(), F32(world.time))
  wash = frame.render_to_texture(260, 188, transparent, (edit pass) => {
    pass.camera = wash_area
    @roads.wet_paper(edit pass, time)
  })

  canvas = Canvas { time, pixel: view.size.y / F32(frame.height), wash }
  frame.render_to_screen(paper, (edit pass) => {
    pass.camera = view
    @ground.draw(edit pass, canvas)
    @roads.draw(edit pass, canvas)
    @props.draw(edit pass, @atlas, canvas)
    sprites.draw(edit pass, gpu.Buffer.of(news.flowers(world.logbook)), @atlas, canvas)
    envelopes.draw(edit pass, world.walkers, world.post.lanes, camera.scale, @atlas, canvas)
    sprites.draw(edit pass, gpu.Buffer.of(news.bubbles(world, camera.scale)), @atlas, canvas)
  })
}
