// The office's record of how letters have fared.
import ./lanes { BySpot, Spot, spot_count }
import ./walkers { Walker }

const endings_kept = 50

// `gate` is the house that took the letter in, and is none if it came back.
pub data Ending { walker: Walker, gate: Spot?, time: F32 }

// `missed` has the houses that have been written to but have no lane.
pub type Logbook {
  pub readonly endings: List<Ending> = [],
  pub readonly received: BySpot<Int> = List.filled(spot_count, 0),
  pub readonly missed: List<Spot> = [],
}

pub fn Logbook.new() -> Logbook { Logbook {} }

pub fn Logbook.resume(received: BySpot<Int>) -> Logbook { Logbook { received } }

pub fn Logbook.record(edit self, ending: Ending) {
  if ending.gate is some(gate) { @received[gate] += 1 }
  @endings.push(ending)
  if @endings.size > endings_kept { @endings.remove(0) }
}

pub fn Logbook.count_in(edit self, gate: Spot, letters: Int) { @received[gate] += letters }

pub fn Logbook.ending_of(self, id: Int) -> Ending? {
  @endings.first_where(ending => ending.walker.id == id)
}

pub fn Logbook.note_missed(edit self, gate: Spot) {
  if not @missed.has(gate) { @missed.push(gate) }
}

// Returns whether the house was on the list.
pub fn Logbook.cross_off(edit self, gate: Spot) -> Bool {
  @missed.remove(@missed.find(gate) else return false)
  true
}

// How much of the latest delivered letters' walking was in vain.
pub fn Logbook.percent_in_vain(self) -> Int? {
  // It gives no figure that no letter stands behind.
  claim result is none or @endings.any(ending => ending.gate is not none)

  walkers.percent_in_vain(
    @endings.filter(ending => ending.gate is not none).map(ending => ending.walker)
  )
}
