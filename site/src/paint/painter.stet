// Draws the world, layer by layer. It keeps on the GPU whatever seldom changes.
import browser
import gpu
import graphics as g
import shading { transparent }
import ../camera { Camera }
import ../lanes { office }
import ../signposts
import ../world { World }
import ./atlas { Atlas }
import ./canvas { Canvas, paper, wash_area }
import ./envelopes
import ./fingerposts { Fingerposts }
import ./ground { Ground }
import ./marks { Marks }
import ./news
import ./props { Props }
import ./roads { Roads }
import ./sprites
import ./stains { Stains }

pub type Painter { atlas: Atlas, ground: Ground, layout: Layout }

// All that has to be made again when the lanes change.
type Layout {
  edition: Int,
  roads: Roads,
  props: Props,
  signs: Fingerposts,
  office_signs: Fingerposts,
  stains: Stains,
}

pub fn Painter.new(world: World) -> Painter {
  Painter { atlas: Atlas(), ground: Ground(world.village), layout: Layout(world) }
}

fn Layout.new(world: World) -> Layout {
  lanes = world.post.lanes
  arms = signposts.all_arms(lanes)
  Layout {
    edition: world.edition,
    roads: Roads(world),
    props: Props(world),
    signs: Fingerposts(lanes, arms.filter(arm => lanes.before(arm.branch) != office)),
    office_signs: Fingerposts(lanes, arms.filter(arm => lanes.before(arm.branch) == office)),
    stains: Stains(lanes),
  }
}

pub fn Painter.draw(
  edit self,
  screen: HTMLCanvasElement,
  world: World,
  camera: Camera,
  all_marks: [Marks],
) {
  if @layout.edition != world.edition { @layout = Layout(world) }

  var frame = g.Frame.new(screen)
  (view, time, real_time) = (camera.view(), F32(world.time), F32(world.real_time))
  wash = frame.render_to_texture(260, 188, transparent, (edit pass) => {
    pass.camera = wash_area
    @layout.roads.wet_paper(edit pass, real_time)
  })

  canvas = Canvas { time, real_time, pixel: view.size.y / F32(frame.height), wash }
  frame.render_to_screen(paper, (edit pass) => {
    pass.camera = view
    @ground.draw(edit pass, canvas)
    for marks in all_marks { marks.draw_under_lanes(edit pass, canvas) }
    @layout.roads.draw(edit pass, canvas)
    @layout.stains.draw_trails(edit pass, world.ink, canvas)
    stains.draw_blots(edit pass, world.ink, world.post.lanes, camera.scale, canvas)
    @layout.props.draw(edit pass, @atlas, canvas)
    sprites.draw(edit pass, gpu.Buffer.of(news.flowers(world.logbook)), @atlas, canvas)
    @layout.signs.draw(edit pass, @atlas, canvas)
    for marks in all_marks { marks.draw_rings(edit pass, canvas) }
    envelopes.draw(edit pass, world.walkers, world.post.lanes, camera.scale, @atlas, canvas)
    for marks in all_marks { marks.draw_badges(edit pass, @atlas, canvas) }
    tidings = news.bubbles(world, camera.scale) + news.celebration(world, camera.scale)
    sprites.draw(edit pass, gpu.Buffer.of(tidings), @atlas, canvas)

    // Every letter passes the office's fork, so there they go behind the signs.
    @layout.office_signs.draw(edit pass, @atlas, canvas)
  })
}
