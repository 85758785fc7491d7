// The whole living village, as plain values. Nothing here draws.
import random { Rng }
import shading { noise, vec2 }
import ./grid
import ./ink { Ink, Mistake, Trail }
import ./lanes { Board, BySpot, Lanes, Spot, is_last_shared, office, spot_count }
import ./logbook { Ending, Logbook }
import ./paths
import ./pictures { Address }
import ./post { Post }
import ./saves { Plan, Save }
import ./score { Score, is_no_worse }
import ./senders
import ./village { Village, goose_house }
import ./walkers { Walker }

const old_houses = 50
const warm_up_seconds = 40

// A lane that a world opens with, such as the one from the office's door, was laid at this time.
// It's so far before the start that the paint round that lane is dry.
const long_ago: F32 = -99

// A letter's whim chooses among up to three ways on. Two and three both go into six, so no way is
// favored.
const whims = 6

// A letter that's carried to the office might give up at once, before anyone could press Undo.
const seconds_to_undo: F32 = 3

// `edition` goes up whenever the lanes or their signs change, which tells the painter to look
// again. `time` is the post's, which can be paused and hurried, but paint dries in `real_time`.
// `boards_due` are those that Undo had no sign for, which a later Undo may bring back.
pub type World {
  pub readonly seed: Int,
  pub readonly village: Village,
  pub readonly post: Post,
  pub readonly walkers: List<Walker> = [],
  pub readonly logbook: Logbook = Logbook(),
  pub readonly ink: Ink = Ink(),
  pub readonly score: Score = Score(),
  pub readonly stars_celebrated: Int = 0,
  pub readonly celebrated_at: F32? = none,
  laid_at: BySpot<F32> = List.filled(spot_count, long_ago),
  boards_due: List<Board> = [],
  pub readonly edition: Int = 0,
  pub readonly time: F64 = 0.0,
  pub readonly real_time: F64 = 0.0,
  until_next_letter: F32 = 0,
  rng: Rng,
}
  claim @ink.is_fair_to(@post.lanes)
  claim every pub method { is_noted(self, old self) }
  claim every pub method { is_no_worse(@score, old @score) }
  claim every pub method {
    if (old @score).is_up_to_date(old @post.lanes) { @score.is_up_to_date(@post.lanes) }
  }

pub fn World.new(seed: Int) -> World {
  claim result.score.is_up_to_date(result.post.lanes)

  var rng = random.new(seed)
  village = Village(edit rng)
  var world = World { seed, post: Post(village.houses()), village, rng }
  world.lay_old_lanes()
  world.take_stock()

  // The post has been running for a while, so there's something to see from the start.
  for _ in 0..warm_up_seconds * 4 { world.step(0.25) }
  world.let_paint_dry(warm_up_seconds)
  _ = world.send(goose_house)
  world
}

pub fn World.plan(self) -> Plan { Plan(@seed, @post.lanes) }

pub fn World.best_plan(self) -> Plan? { Plan(@seed, try @score.best?.lanes) }

pub fn World.to_save(self, has_apprentice: Bool) -> Save {
  Save {
    plan: @plan(),
    received: @deliveries().map(saves.capped),
    returned: saves.capped(@post.returned),
    missed: @logbook.missed,
    out: @post.trips.map((_, trip) => trip.letter.address),
    has_apprentice,
    best: @best_plan(),
  }
}

// A save may have been written by hand, so whatever couldn't have been done in the village is left
// out. The letters that were out start again from the office. To replace a world that has been
// drawn, pass a later `edition` than its own.
pub fn World.resume(save: Save, edition: Int = 0) -> World {
  claim result.score.is_up_to_date(result.post.lanes)

  var rng = random.new(save.plan.seed)
  village = Village(edit rng)
  received = save.received.map(count => Int(count))
  var world = World {
    seed: save.plan.seed,
    post: Post.resume(save.plan.laid_out(village.houses()), received.sum(), save.returned),
    logbook: Logbook.resume(received),
    village,
    edition,
    rng,
  }

  for gate in save.missed {
    if world.post.lanes.houses[gate] is some(address) { world.note_return(address) }
  }

  for address in save.out { _ = world.send(address) }
  world.remember(save.best)
  world.take_stock()

  // A save from before there were stars has no best plan, so its stars are still to celebrate.
  if save.best is not none { world.count_stars_as_celebrated() }
  world
}

// Takes a saved plan as the best, if it's for this village and is better than any so far.
pub fn World.remember(edit self, best: Plan?) {
  if best is some(plan) and plan.seed == @seed and best != @best_plan() {
    @score.remember(plan.laid_out(@post.lanes.houses))
  }
}

// Counts the letters that another tab has saved as delivered or returned, beyond those that this
// one knows of. Its own letters carry on.
pub fn World.count_in(edit self, save: Save) {
  claim identical(@post.lanes, old @post.lanes) and identical(@post.trips, old @post.trips)
  claim @post.delivered >= old @post.delivered

  known = @deliveries()
  unheard_of = List.filled_by(spot_count, gate => max(Int(save.received[gate]) - known[gate], 0))
  for gate, letters in unheard_of { @logbook.count_in(gate, letters) }
  @post.count_in(unheard_of.sum(), max(Int(save.returned) - @post.returned, 0))
  waiting = @houses_without_lanes()
  for gate in save.missed {
    if waiting.has(gate) { @logbook.note_missed(gate) }
  }
}

// A high street leaves the office in each direction. Joining the other houses in a random order
// then makes a few long lanes and many short ones.
fn World.lay_old_lanes(edit self) {
  var gates = @houses_without_lanes().sorted_by(remoteness)
  gates.truncate(old_houses)
  for first in grid.neighbors(office) {
    goal = grid.place(office).mix(grid.place(first), 4)
    @lay_piece(office, first)
    @extend_to(gates.min_by(gate => (grid.place(gate) - goal).length()) else first)
  }

  @rng.shuffle(edit gates)
  for gate in gates { @extend_to(gate) }
}

// This makes the old village a ragged oval, which suits a wide window.
fn remoteness(spot: Spot) -> F32 {
  at = grid.place(spot)
  ((at - grid.place(office)) / vec2(625, 412)).length() + noise(at / 212) * 0.45
}

// ## Lanes and signs

// If the lanes or their signs have changed, there's a new edition, so no sign is left out of date.
spec fn is_noted(after: World, before: World) -> Bool {
  after.edition > before.edition
    or (after.edition == before.edition and identical(after.post.lanes, before.post.lanes))
}

// Every lane that was there still runs the same way, and every board is still up.
spec fn only_adds(after: Lanes, before: Lanes) -> Bool {
  every spot: Spot {
    not before.reaches(spot) or after.routes[spot] == before.routes[spot]
  } and after.boards.starts_with(before.boards)
}

spec fn is_part_of(lanes: Lanes, plan: Lanes) -> Bool {
  every spot: Spot {
    not lanes.reaches(spot) or lanes.routes[spot] == plan.routes[spot]
  }
}

spec fn moves_no_letter(after: Post, before: Post) -> Bool {
  (after.delivered, after.returned) == (before.delivered, before.returned)
    and every id, trip in before.trips { after.trips.get(id) == trip }
}

pub fn World.houses_without_lanes(self) -> List<Spot> {
  lanes = @post.lanes
  grid.all_spots().filter(spot => lanes.houses[spot] is not none and not lanes.reaches(spot))
}

// The real time when the lane to a spot was laid, if it has one.
pub fn World.lane_since(self, spot: Spot) -> F32? {
  if @post.lanes.reaches(spot) { @laid_at[spot] } else { none }
}

// A star may be earned during a pause, so this goes by the real time too.
pub fn World.celebrate(edit self) {
  @celebrated_at = F32(@real_time)
  @count_stars_as_celebrated()
}

pub fn World.count_stars_as_celebrated(edit self) { @stars_celebrated = @score.stars() }

pub fn World.let_paint_dry(edit self, real_seconds: F32) { @real_time += real_seconds }

// Each edit ends with this, so that a plan is never judged when it's half made.
fn World.take_stock(edit self, goes_on: Bool = false) {
  claim identical(self, World { ..old self, score: @score })

  @score.keep_up_with(@post.lanes, goes_on: goes_on)
}

pub fn World.lay_lane_to(edit self, goal: Spot) {
  @extend_to(goal)
  @take_stock()
}

// Lays a lane through these spots, of which the first has one already. A stroke of the pen is one
// edit, so each piece after its first `goes_on`.
pub fn World.lay(edit self, way: [Spot], goes_on: Bool = false) {
  claim if way.first() is some(start) and (old @post.lanes).reaches(start) {
    every spot in way { @post.lanes.reaches(spot) }
  }

  claim only_adds(@post.lanes, old @post.lanes)
  claim every spot: Spot {
    way.has(spot) or @post.lanes.routes[spot] == (old @post.lanes).routes[spot]
  }

  @extend(way)
  @take_stock(goes_on: goes_on)
}

fn World.extend_to(edit self, goal: Spot) { @extend(paths.from_nearest_lane(@post.lanes, goal)) }

fn World.extend(edit self, way: [Spot]) {
  claim only_adds(@post.lanes, old @post.lanes) and is_noted(self, old self)

  for k in 1..way.size { @lay_piece(way[k - 1], way[k]) }
}

fn World.lay_piece(edit self, from: Spot, to: Spot) {
  spec before = old @post.lanes
  claim every spot: Spot {
    is_new = spot == to and before.reaches(from) and not before.reaches(to)
    @post.lanes.routes[spot]
      == if is_new { before.routes[from] + [to] } else { before.routes[spot] }
  }

  claim @post.lanes.boards == before.boards
  claim moves_no_letter(@post, old @post) and is_noted(self, old self)

  if not @post.lay(from, to) { return }
  @laid_at[to] = F32(@real_time)
  @edition += 1
  @boards_due.retain(board => not @post.lanes.has_sign(board.branch))
  address = @post.lanes.houses[to] else return
  @ink.forgive(address, @post.lanes.routes[to])

  // Someone who had a letter returned tries again as soon as there's a lane.
  if @logbook.cross_off(to) { _ = @send(address) }
}

// What it takes to undo a rubbing out. `approach` is the way from the office to where it began.
pub data Rubbings { approach: List<Spot>, lanes: List<(Spot, Spot)>, boards: List<Board> }

// Returns none if there's no such branch.
pub fn World.rub_out(edit self, branch: Spot) -> Rubbings? {
  spec routes = old @post.lanes.routes
  claim every spot: Spot {
    @post.lanes.routes[spot]
      == if branch != office and routes[spot].has(branch) { [] } else { routes[spot] }
  }

  claim branch == office or not @post.lanes.reaches(branch)

  lanes = @post.lanes
  rubbings = Rubbings {
    approach: lanes.routes[try lanes.before(branch)],
    lanes: lanes.spots_down(branch).map(spot => (lanes.before(spot) else office, spot)),
    boards: lanes.boards,
  }

  @post.rub_out(branch)
  @rescue_walkers()
  @note_change()
  @take_stock()
  Rubbings {
    ..rubbings,
    boards: rubbings.boards.filter(board => not @post.lanes.boards.has(board)),
  }
}

// A walker whose lane has gone joins its letter. One that was already in a garden goes straight in.
fn World.rescue_walkers(edit self) {
  for walker in replace(edit @walkers, []) {
    if @post.lanes.reaches(walker.leg.spot()) {
      @walkers.push(walker)
    } else if @post.trips.get(walker.id) is some(trip) {
      carried = walker.waiting_at(trip.letter.at, @post.lanes)
      @walkers.push(Walker { ..carried, pause: seconds_to_undo, is_puzzled: true })
    } else {
      @finish(walker)
    }
  }
}

pub fn World.restore(edit self, rubbings: Rubbings) {
  claim only_adds(@post.lanes, old @post.lanes)

  boards = @boards_due + rubbings.boards

  // Some of the approach may have been rubbed out since.
  start = rubbings.approach.find_last_where(spot => @post.lanes.reaches(spot))
    else panic("it starts at the office")
  @extend(rubbings.approach[start..])
  for (from, to) in rubbings.lanes { @lay_piece(from, to) }
  for board in boards { @put_up(board) }
  @boards_due = boards.filter(board => not @post.lanes.has_sign(board.branch))
  @put_back_letters_for(rubbings.lanes.filter_map(((_, spot)) => @post.lanes.houses[spot]))
  @take_stock()
}

fn World.put_back_letters_for(edit self, houses: [Address]) {
  for edit walker in @walkers {
    if walker.is_on_last_leg() or not houses.has(walker.address) { continue }
    was_at = @post.trips[walker.id].letter.at
    @post.put_back(walker.id)
    at = @post.trips[walker.id].letter.at
    if at != was_at { walker = walker.waiting_at(at, @post.lanes) }
  }
}

// A saved tally may not have earned all of the best plan's boards. Just those that it has go up.
pub fn World.go_back_to_best(edit self) {
  claim if old @score.best is some(best) { is_laid_out_like(@post, best.lanes) }
  claim (@post.delivered, @post.returned) == old (@post.delivered, @post.returned)
  claim every id, before in old @post.trips {
    if old @score.best is some(best) {
      @post.trips.get(id) is some(after)
        and is_last_shared(after.letter.at, before.letter.at, old @post.lanes, best.lanes)
    }
  }

  best = copy @score.best?.lanes else return
  @post.keep_shared_with(best)
  @rescue_walkers()
  @note_change()
  @lay_rest_of(best)
  @replace_boards(best.boards)
  @boards_due = []
  @take_stock()
}

fn World.lay_rest_of(edit self, plan: Lanes) {
  proved require is_part_of(@post.lanes, plan)
  claim every spot: Spot { @post.lanes.routes[spot] == plan.routes[spot] }
  claim moves_no_letter(@post, old @post) and is_noted(self, old self)

  for end, way in plan.routes {
    for k in 1..way.size {
      invariant is_part_of(@post.lanes, plan) and moves_no_letter(@post, old @post)
      invariant every done in 0..end { @post.lanes.reaches(done) == plan.reaches(done) }
      invariant way.is_empty() or @post.lanes.reaches(way[k - 1])

      @lay_piece(way[k - 1], way[k])
    }
  }
}

fn World.replace_boards(edit self, boards: [Board]) {
  claim @post.lanes.routes == old @post.lanes.routes and @edition > old @edition
  claim moves_no_letter(@post, old @post)
  claim every board in @post.lanes.boards { boards.has(board) }
  claim every board in boards {
    @post.lanes.boards.has(board)
      or @post.spare_boards() == 0
      or not @post.lanes.has_sign(board.branch)
  }

  up = copy @post.lanes.boards
  for k, board in up {
    invariant every left in @post.lanes.boards { up[k..].has(left) }

    @post.take_down(board)
  }

  for board in boards { _ = @post.nail_up(board) }
  @note_change()
}

// It has just the plan's lanes, and just its boards, as far as those that have been earned will go.
spec fn is_laid_out_like(post: Post, plan: Lanes) -> Bool {
  every spot: Spot { post.lanes.routes[spot] == plan.routes[spot] }
    and every board in post.lanes.boards { plan.boards.has(board) }
    and every board in plan.boards {
      post.lanes.boards.has(board)
        or post.spare_boards() == 0
        or not post.lanes.has_sign(board.branch)
    }
}

pub fn World.nail_up(edit self, board: Board) {
  claim if old (@post.spare_boards() > 0 and @post.lanes.has_sign(board.branch)) {
    @post.lanes.boards.has(board)
  }

  claim only_adds(@post.lanes, old @post.lanes) and moves_no_letter(@post, old @post)

  @put_up(board)
  @take_stock()
}

fn World.put_up(edit self, board: Board) {
  claim is_noted(self, old self)

  if @post.nail_up(board) { @note_change() }
}

pub fn World.take_down(edit self, board: Board) {
  claim @post.lanes.boards == old @post.lanes.boards.filter(other => other != board)
  claim @post.lanes.routes == old @post.lanes.routes

  @post.take_down(board)
  @note_change()
  @take_stock()
}

fn World.note_change(edit self) {
  @ink.keep_up_with(@post.lanes)
  @edition += 1
}

// ## Letters

// Returns the new letter's id.
pub fn World.send(edit self, address: Address) -> Int {
  claim moves_no_letter(@post, old @post) and identical(@post.lanes, old @post.lanes)

  id = @post.send(address, whim: @rng.below(whims))
  @walkers.push(Walker { id, address })
  id
}

pub fn World.walker(self, id: Int) -> Walker? { @walkers.first_where(walker => walker.id == id) }

// Each house's letters. One that's in the garden has been counted as delivered.
pub fn World.deliveries(self) -> BySpot<Int> {
  var received = copy @logbook.received
  for walker in @walkers {
    if walker.leg is :up_garden(gate) { received[gate] += 1 }
  }

  received
}

// Until a delivered letter has gone indoors, this goes by any that are in the gardens.
pub fn World.percent_in_vain(self) -> Int? {
  @logbook.percent_in_vain()
    else walkers.percent_in_vain(@walkers.filter(walker => walker.leg is :up_garden(_)))
}

pub fn World.step(edit self, seconds: F32) {
  // Nothing happens while the post is paused.
  claim if seconds == 0 { identical(self, old self) }

  // Only an edit changes the lanes or the boards.
  claim identical(@post.lanes, old @post.lanes)

  if seconds == 0 { return }
  @time += seconds
  @ink.fade(F32(@time))
  @open_the_mailbag(seconds)
  for walker in replace(edit @walkers, []) {
    if @move_on(walker, seconds) is some(moved) { @walkers.push(moved) }
  }
}

// The office only has so many letters out at once, so the less they wander, the more get through.
fn World.open_the_mailbag(edit self, seconds: F32) {
  @until_next_letter -= seconds
  if @until_next_letter > 0 { return }
  joined = @post.lanes.houses_reached()
  @until_next_letter = 0.3 + 22 / F32(joined + 10)
  if @walkers.size < 12 + joined / 5 { _ = @send(senders.choose_address(@post.lanes, edit @rng)) }
}

// Returns none once the walker has gone indoors.
fn World.move_on(edit self, take walker: Walker, seconds: F32) -> Walker? {
  var left = seconds
  while walker.walk(left) is some(spare) {
    if walker.is_on_last_leg() {
      @finish(walker)
      return none
    }

    here = @post.trips[walker.id].letter.at
    walker.begin(@post.step(walker.id), here, @post.lanes)
    if walker.leg is :back(lane) and lane != office { @spill_ink(walker, lane, F32(@time) - spare) }
    if walker.leg == :back(office) { @note_return(walker.address) }
    left = spare
  }

  walker
}

fn World.spill_ink(edit self, walker: Walker, lane: Spot, time: F32) {
  @ink.add_trail(Trail {
    lane: u16(lane),
    seed: shading.random(walker.id) * 200,
    time: time + walker.pause,
    seconds: walker.leg_seconds(),
    is_from_dead_end: walker.is_puzzled,
  })

  if not @post.lanes.misleads(lane, walker.address) { return }
  steps = @post.trips[walker.id].letter.steps_wasted_in(lane, @post.lanes)
  @ink.add_mistake(Mistake { branch: lane, address: walker.address, steps, time })
}

fn World.finish(edit self, walker: Walker) {
  gate = if walker.leg is :up_garden(spot) { some(spot) } else { none }
  @logbook.record(Ending { walker, gate, time: F32(@time) })
}

// The sender tries again, now if the house has a lane, and otherwise when it gets one. This is done
// as soon as a letter gives up, since the lane may come while it's walking indoors.
fn World.note_return(edit self, address: Address) {
  home = @post.lanes.home_of(address) else return
  if @post.lanes.reaches(home) { _ = @send(address) } else { @logbook.note_missed(home) }
}
