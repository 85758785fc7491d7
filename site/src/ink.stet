// A letter that backs out of a branch drags ink behind it, and the sign that sent it there gets the
// blame. Both fade, so the map shows what's misleading now.
import ./lanes { Board, Lanes, Spot }
import ./pictures { Address, Pairing }
import ./survey

pub const fading_seconds: F32 = 60

// One letter's line back along one lane. It's drawn over `seconds`, starting at `time`.
pub data Trail { lane: u16, seed: F32, time: F32, seconds: F32, is_from_dead_end: Bool }

// A letter went down a branch because its sign allowed it, and found nothing.
pub data Mistake { branch: Spot, address: Address, steps: Int, time: F32 }

pub data Blame { letters: Int = 0, steps: Int = 0 }

pub type Ink { pub readonly trails: List<Trail> = [], mistakes: List<Mistake> = [] }

// No sign is blamed for a letter whose house is down its branch.
pub spec fn Ink.is_fair_to(self, lanes: Lanes) -> Bool {
  every mistake in @mistakes { not lanes.has_house_down(mistake.branch, mistake.address) }
}

pub fn Ink.new() -> Ink { Ink {} }

pub fn Ink.add_trail(edit self, trail: Trail) { @trails.push(trail) }

pub fn Ink.add_mistake(edit self, mistake: Mistake) { @mistakes.push(mistake) }

pub fn Ink.fade(edit self, time: F32) {
  @trails.retain(trail => time - trail.time < fading_seconds)
  @mistakes.retain(mistake => time - mistake.time < fading_seconds)
}

// Ink goes with the lane that it was on. A sign is forgiven the letters that it would now turn
// away.
pub fn Ink.keep_up_with(edit self, lanes: Lanes) {
  @trails.retain(trail => lanes.reaches(trail.lane))
  @mistakes.retain(
    mistake => lanes.has_sign(mistake.branch) and lanes.allows(mistake.branch, mistake.address)
  )
}

// Once a lane reaches a house, the signs on the way there are right to let its letters by.
pub fn Ink.forgive(edit self, address: Address, route: [Spot]) {
  @mistakes.retain(mistake => mistake.address != address or not route.has(mistake.branch))
}

// Each sign that has misled a letter lately.
pub fn Ink.blame(self) -> Map<Spot, Blame> {
  claim every branch: Spot {
    letters = @mistakes.count(mistake => mistake.branch == branch)
    steps = @mistakes.sum(mistake => if mistake.branch == branch { mistake.steps } else { 0 })
    if result.get(branch) is some(blame) {
      blame.letters == letters and blame.steps == steps and letters > 0
    } else {
      letters == 0 and steps == 0
    }
  }

  var blamed = Map<Spot, Blame>()
  for mistake in @mistakes { blamed.get_or_insert(mistake.branch, Blame {}).add(mistake) }
  blamed
}

fn Blame.add(edit self, mistake: Mistake) {
  @letters += 1
  @steps += mistake.steps
}

// The sign that the button "Inkiest sign" finds. Those that can still be helped come first, and
// then those that have wasted the most steps. So it needn't be the one that has the red blot.
pub fn Ink.inkiest_sign(self, lanes: Lanes) -> Spot? {
  // It finds a sign that has misled a letter, whenever there is one.
  claim if result is some(branch) { @blame().has(branch) } else { @blame().is_empty() }

  // It never passes over a worse sign that a board or a notice could help.
  claim every branch, blame in @blame() {
    if lanes.pairings_at(branch).size < 3 or not survey.fooled_by(lanes, branch).is_empty() {
      result is some(found) and @blame()[found].steps >= blame.steps
    }
  }

  blamed = @blame()
  blamed.keys().max_by(branch => (can_be_helped(lanes, branch), blamed[branch].steps))
}

// It has room for another board, or fools a house that a notice could turn away.
fn can_be_helped(lanes: Lanes, branch: Spot) -> Bool {
  lanes.pairings_at(branch).size < Pairing.all.size
    or not survey.fooled_by(lanes, branch).is_empty()
}

// The part of a sign's blame that this board would have prevented.
pub fn Ink.saved_by(self, board: Board, lanes: Lanes) -> Blame {
  var saved = Blame {}
  for mistake in @mistakes {
    if mistake.branch == board.branch and lanes.is_stopped_by(board, mistake.address) {
      saved.add(mistake)
    }
  }

  saved
}
