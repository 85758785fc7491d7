// The page's state, and the things that a person can do to it.
import shading { Vec2 }
import extra/gestures { Motion }
import widgets/toasts
import ./apprentice { Apprentice }
import ./camera { Camera }
import ./clearing { Area }
import ./highlights
import ./lanes { Board, Spot }
import ./paint/marks { Marks }
import ./pictures { Address }
import ./pointing { Thing }
import ./saves { Save }
import ./sharing { Outcome }
import ./shelf
import ./signposts
import ./survey { Detour }
import ./world { World }

pub type Tool = pen | rubber

pub table Pace | speed: F32 {
  paused       | 0
  steady       | 1
  hurried      | 4
}

const lingering_seconds: F32 = 8

// Everyone's first village is the same one.
const first_seed = 1

pub var world = if shelf.opening_save is some(save) {
  World.resume(save)
} else {
  World(first_seed)
}

// The world changes on every frame, so what's slow to work out reads the lanes from here.
pub live current_lanes = @world.post.lanes

pub var pace = Pace.steady
pub var camera = Camera()
pub var tool = Tool.pen
pub var chosen: Thing? = newest_letter(@world)

// The apprentice steps aside as soon as the player changes a lane or a sign.
pub var has_apprentice = shelf.opening_save?.has_apprentice else true
var apprentice = Apprentice()
var has_taken_over = false

// The player has changed the village or started a new one, or it has earned a star.
pub live is_worth_keeping =
  @has_taken_over or @world.seed != first_seed or @world.score.best is not none

// Whether the camera goes with the chosen letter.
pub var is_riding = false

// The sign that "Inkiest sign" found, until the player moves the map.
var found_sign: Spot? = none

// Where the pointer is in the window, and where the pen is while a lane is being drawn.
var pointer: Vec2? = none
var pen: Spot? = none
var has_pen_drawn = false

// These choose the cursor.
pub var is_over_lane = false
pub var is_over_thing = false

// ## A different village

pub fn start_over() {
  @world = World(@world.seed +% (1 + Random.below(1_000_000)))
  forget_old_world()
  (@camera, @pace) = (Camera(), :steady)
}

// Another tab has saved `theirs`.
pub fn take_up(ours: Save, theirs: Save, is_kept: Bool) -> Outcome {
  outcome = sharing.take_up(edit @world, ours, theirs, is_kept)
  @has_apprentice = outcome.save.has_apprentice
  if outcome.is_replaced {
    forget_old_world()

    // There's one apprentice, who stays away from here while working in another tab.
    @apprentice = Apprentice()
  }

  outcome
}

// An Undo, a card and a stroke of the pen all belong to the world that they began in.
fn forget_old_world() {
  rub_out.stop()
  (@chosen, @pen) = (newest_letter(@world), none)
}

// ## Stars and the best plan

pub fn celebrate_new_stars() {
  for earned in @world.stars_celebrated..@world.score.stars() {
    @world.celebrate()
    toasts.show(
      "The office celebrates your {["first", "second", "third"][earned]} star!",
      kind: :success,
    )
  }
}

live best_lanes = @world.score.best?.lanes
pub live differs_from_best = @best_lanes is some(best) and not @current_lanes.is_same_plan_as(best)

pub fn go_back_to_best() {
  // Another tab may have started a new village while the question was being asked.
  if not @differs_from_best { return }
  take_over()
  rub_out.stop()
  lift_pen()
  @world.go_back_to_best()
}

// ## Time

// Moves everything on to the next frame.
pub fn advance(seconds: F32, window: Vec2) {
  @camera.resize(window)
  @world.let_paint_dry(seconds)
  @world.step(seconds * @pace.speed)
  if @has_apprentice { @apprentice.work(edit @world, seconds * @pace.speed) }
  if @chosen is some(:letter(id)) { keep_up_with(id) }
  if @chosen is some(:sign(branch)) and not @world.post.lanes.has_sign(branch) { @chosen = none }
  if @pen is none { @camera.glide(seconds) }
}

pub fn toggle_pace(wanted: Pace) {
  @pace = if @pace == wanted { :steady } else { wanted }
}

// ## What's chosen

// The houses that the chosen sign fools.
pub live detours: List<Detour> = if @chosen is some(:sign(branch)) {
  survey.fooled_by(@current_lanes, branch)
} else {
  []
}

pub live costliest = @detours.max_by(detour => detour.steps)

pub fn choose(thing: Thing?) { @chosen = thing }

pub fn post_letter(address: Address) { @chosen = :letter(@world.send(address)) }

pub fn find_inkiest_sign() {
  branch = @world.ink.inkiest_sign(@world.post.lanes)
    else return toasts.show("No sign has misled anyone lately.")
  (@chosen, @found_sign) = (:sign(branch), branch)
}

// A card changes its size as it's used, and so may the window, so this is done on each frame.
pub fn keep_found_sign_in_view(covers: fn() -> List<Area>) {
  branch = @found_sign else return
  if @chosen != :sign(branch) or @pen is not none { return }

  // The ring throbs, and its line has a width.
  center = signposts.arm_for(@world.post.lanes, branch).center()
  @camera.bring_into_view(center, highlights.sign_radius + 3, covers())
}

// A little while after a letter's story ends, the card goes on to a new one.
fn keep_up_with(id: Int) {
  if @world.walker(id) is some(walker) {
    if @is_riding { @camera.head_for(walker.place(@world.post.lanes)) }
  } else if F32(@world.time) - (@world.logbook.ending_of(id)?.time else 0) > lingering_seconds {
    @chosen = newest_letter(@world)
  }
}

fn newest_letter(village: World) -> Thing? { :letter(try village.walkers.last()?.id) }

// ## The camera

// Someone who is riding along can zoom, but any other move takes the camera back.
pub fn move_camera(motion: Motion) {
  @camera.follow(motion)
  @found_sign = none
  if motion.scale == 1.0 { @is_riding = false }
}

pub fn zoom(factor: F64) {
  @camera.zoom(factor)
  @found_sign = none
}

pub fn ride_along(is_on: Bool) {
  @is_riding = is_on
  @camera.head_for(none)
}

// ## Lanes and signs

fn take_over() { (@has_apprentice, @has_taken_over) = (false, true) }

pub fn employ_apprentice(is_on: Bool) { @has_apprentice = is_on }

pub fn lay_lane_to(gate: Spot) {
  take_over()
  @world.lay_lane_to(gate)
}

pub fn nail_up(board: Board) {
  take_over()
  @world.nail_up(board)
}

pub fn take_down(board: Board) {
  take_over()
  @world.take_down(board)
}

action rub_out(branch: Spot) {
  overlap if running

  houses = @world.post.lanes.houses_down(branch)
  rubbings = @world.rub_out(branch) else return
  take_over()
  if await toasts.show_with_button(
    "Rubbed out the lanes to {houses.with_noun("house", "houses")}.",
    "Undo",
  ) {
    @world.restore(rubbings)
  }
}

// ## The pointer

pub fn choose_tool(wanted: Tool) { (@tool, @pen) = (wanted, none) }

pub fn hover(pixel: Vec2?) {
  @pointer = pixel
  if @pen is not none { return }
  at = @camera.on_map(pixel else return)
  @is_over_lane = pointing.lane_at(@world.post.lanes, at, @camera.scale) is not none
  @is_over_thing = @tool == :pen and pointing.thing_at(@world, at, @camera.scale) is not none
}

// A drag that starts on a lane draws, and any other moves the map.
pub fn put_pen_down(pixel: Vec2) {
  @has_pen_drawn = false
  if @tool == :pen {
    @pen = pointing.pen_start(@world.post.lanes, @camera.on_map(pixel), @camera.scale)
  }
}

pub fn lift_pen() { @pen = none }

pub fn toggle_pen(pixel: Vec2) {
  if @pen is none { put_pen_down(pixel) } else { lift_pen() }
}

pub fn drag(pixel: Vec2, motion: Motion) {
  if @pen is none { move_camera(motion) } else { pull_pen(pixel) }
}

// The keys have moved the map under the pointer.
pub fn aim(pixel: Vec2) {
  hover(pixel)
  pull_pen(pixel)
}

fn pull_pen(pixel: Vec2) {
  start = @pen else return
  stroke = pointing.pen_stroke(@world.post.lanes, start, @camera.on_map(pixel))
  @pen = stroke.last()
  if stroke.all(spot => @world.post.lanes.reaches(spot)) { return }
  take_over()
  @world.lay(stroke, goes_on: @has_pen_drawn)
  @has_pen_drawn = true
}

pub fn tap(pixel: Vec2) {
  at = @camera.on_map(pixel)
  if @tool == :rubber and pointing.lane_at(@world.post.lanes, at, @camera.scale) is some(branch) {
    rub_out(branch)
  } else {
    choose(pointing.thing_at(@world, at, @camera.scale))
  }
}

// The marks for what's chosen, and then those for what the pointer would do.
pub fn current_marks() -> List<Marks> {
  [
    @chosen.map(thing => highlights.of_thing(@world, thing, @camera.scale)),
    costliest_marks(),
    pointer_marks(),
  ].filter_map(marks => marks)
}

fn costliest_marks() -> Marks? {
  some(:sign(branch)) = @chosen else return none
  highlights.of_pictures(@current_lanes, branch, try @costliest?.address, @camera.scale)
}

fn pointer_marks() -> Marks? {
  lanes = @world.post.lanes
  if @pen is some(spot) { return highlights.around_pen(lanes, spot) }
  at = @camera.on_map(try @pointer)
  match @tool {
    :pen => highlights.around_pen(lanes, try pointing.pen_start(lanes, at, @camera.scale))
    :rubber => highlights.doomed(lanes, try pointing.lane_at(lanes, at, @camera.scale))
  }
}
