// The signs: their posts and arms, the pictures on them, and their boards and notices.
import gpu
import graphics as g
import shading { Quad, Rgba, Vec2, abs, noise, srgb, vec2 }
import ../art/scenery
import ../lanes { Lanes }
import ../signposts { Arm, arm_half_size, post_height }
import ./atlas { Atlas, picture_tile }
import ./canvas { Canvas, box_distance, pen }
import ./sprites { Sprite }

const pale_wood = srgb(0xffe7b0)
const dark_wood = srgb(0xb07a45)
const point_length: F32 = 5
const board_size: F32 = 11
const notice_size: F32 = 14

data Plank { center: Vec2, heading: Vec2, foot: Vec2 }

pub type Fingerposts { planks: gpu.Buffer<Plank>, marks: gpu.Buffer<Sprite> }

pub fn Fingerposts.new(lanes: Lanes, arms: [Arm]) -> Fingerposts {
  Fingerposts {
    planks: gpu.Buffer.of(arms.map(arm => Plank {
      center: arm.center(),
      heading: arm.heading,
      foot: arm.foot,
    })),
    marks: gpu.Buffer.of(
      arms.flat_map(
        arm => pictures_on(arm, lanes) + pairings_under(arm, lanes) + notice_over(arm, lanes)
      )
    ),
  }
}

// The more pictures a sign has, the smaller they are, so a vague sign looks crowded from afar.
pub fn pictures_on(arm: Arm, lanes: Lanes) -> List<Sprite> {
  shown = lanes.pictures_down(arm.branch)
  rows = if shown.size <= 4 { 1 } else if shown.size <= 12 { 2 } else { 3 }
  columns = max(shown.size.ceil_div(rows), 1)
  size = min((arm_half_size.x * 2 - 2) / F32(columns), (arm_half_size.y * 2 - 1.6) / F32(rows))
  List.filled_by(shown.size, k => {
    cell = vec2(F32(k % columns) - F32(columns - 1) / 2, F32(k / columns) - F32(rows - 1) / 2)
    Sprite {
      tile: picture_tile(shown[k]),
      foot: arm.place(cell * size) + vec2(0, size * 0.42),
      size,
    }
  })
}

fn pairings_under(arm: Arm, lanes: Lanes) -> List<Sprite> {
  lanes.pairings_at(arm.branch).map(pairing => {
    middle = arm.place(vec2(F32(Int(pairing) - 1) * 9, arm_half_size.y + 4))
    sprites.of(scenery.board_for(pairing), middle + vec2(0, board_size * 0.42), board_size)
  })
}

// One crossed-out envelope stands for all of a sign's notices, since its card lists them. It's
// toward the point, clear of the next arm's boards.
fn notice_over(arm: Arm, lanes: Lanes) -> List<Sprite> {
  if lanes.notices_at(arm.branch).is_empty() { return [] }
  middle = arm.place(vec2(0, -arm_half_size.y - 6)) + arm.heading * 5
  [sprites.of(:notice, middle + vec2(0, notice_size * 0.42), notice_size)]
}

pub fn Fingerposts.draw(self, edit pass: g.RenderPass, atlas: Atlas, canvas: Canvas) {
  pass.draw_quads(
    @planks,
    :alpha,
    plank => Quad.square(plank.foot - vec2(0, post_height / 2), post_height),
    (pixel, plank) => post_color(pixel.position_2d() - plank.foot, canvas),
  )
  pass.draw_quads(
    @planks,
    :alpha,
    plank => Quad {
      center: plank.center,
      across: plank.heading * 22,
      down: plank.heading.perpendicular() * 9,
    },
    (pixel, _) => arm_color((pixel.uv - 0.5) * vec2(44, 18), canvas),
  )
  sprites.draw(edit pass, @marks, atlas, canvas)
}

fn post_color(from_foot: Vec2, canvas: Canvas) -> Rgba {
  pole = box_distance(from_foot + vec2(0, post_height / 2), vec2(1.3, post_height / 2), 0.5)
  outside = min(pole, (from_foot + vec2(0, post_height)).length() - 3.4)
  pen.mix(dark_wood, canvas.cover(outside)).with_alpha(canvas.cover(outside - 0.7))
}

// x runs from the post to the arm's point.
fn arm_color(at: Vec2, canvas: Canvas) -> Rgba {
  point =
    (at.x - arm_half_size.x - point_length + abs(at.y) * point_length / arm_half_size.y) * 0.74
  outside = max(box_distance(at - vec2(5, 0), arm_half_size + vec2(5, 0), 1), point)
  grain = pale_wood * (0.92 + noise(at * vec2(0.12, 1.4)) * 0.08)
  face = grain.mix(dark_wood, canvas.cover(-outside - 0.6))
  pen.mix(face, canvas.cover(outside)).with_alpha(canvas.cover(outside - 0.7))
}
