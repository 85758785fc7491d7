// An apprentice who does the player's work, slowly, for someone who would rather watch.
import ./grid
import ./lanes { Board, Spot, office }
import ./pictures { Pairing }
import ./world { World }

const first_chore_seconds: F32 = 8
const seconds_between_chores: F32 = 2.5

// The apprentice leaves these for the player.
const boards_left_spare = 3

pub type Apprentice { until_next_chore: F32 = first_chore_seconds }

pub fn Apprentice.new() -> Apprentice { Apprentice {} }

pub fn Apprentice.work(edit self, edit world: World, seconds: F32) {
  @until_next_chore -= seconds
  if @until_next_chore > 0 { return }
  @until_next_chore = seconds_between_chores
  if world.post.spare_boards() > boards_left_spare and best_board(world) is some(board) {
    world.nail_up(board)
  } else if next_house(world) is some(gate) {
    world.lay_lane_to(gate)
  }
}

// The board that would have saved the most steps lately, if any would have saved some.
fn best_board(world: World) -> Board? {
  boards = world.ink.blame()
    .keys()
    .flat_map(branch => Pairing.all.map(pairing => Board { branch, face: :pairs(pairing) }))
  best = try boards.max_by(board => world.ink.saved_by(board, world.post.lanes).steps)
  if world.ink.saved_by(best, world.post.lanes).steps > 0 { best } else { none }
}

// Houses that have missed a letter come first, and then those that are nearest to the office.
fn next_house(world: World) -> Spot? {
  if world.logbook.missed.first() is some(gate) { return gate }
  world.houses_without_lanes().min_by(gate => (grid.place(gate) - grid.place(office)).length())
}
