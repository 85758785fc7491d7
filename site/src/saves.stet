// What the browser keeps of a village. The land and the houses come from its seed.
import json { Json }
import ./grid
import ./lanes { Board, BySpot, Lanes, Spot }
import ./pictures { Address, Pairing }

pub data BoardOfPairs { branch: Spot, pairing: Pairing }
BoardOfPairs is Json

pub data Notice { branch: Spot, address: Address }
Notice is Json

// What the player has made. Each lane comes after the one that leads to it.
pub data Plan {
  seed: Int,
  lanes: List<(Spot, Spot)>,
  boards_of_pairs: List<BoardOfPairs>,
  notices: List<Notice> = [],
}

// When this was first saved, there were no notices, so every board had pairs.
Plan is Json { boards_of_pairs as "boards" }

// `received` counts each house's letters, `missed` has the houses that are owed one, and `out` has
// the letters that were still searching. `best` is surveyed afresh when it's read, which gives the
// stars too. `edits` counts the changes to the plan and to the apprentice's switch, in every tab,
// and goes on from one village to the next.
pub data Save {
  plan: Plan,
  received: BySpot<u32>,
  returned: u32,
  missed: List<Spot>,
  out: List<Address>,
  has_apprentice: Bool,
  best: Plan? = none,
  edits: u32 = 0,
}

Save is Json

pub fn Plan.new(seed: Int, lanes: Lanes) -> Plan {
  var plan = Plan { seed, lanes: lanes.pieces(), boards_of_pairs: [], notices: [] }
  for board in lanes.boards {
    match board.face {
      :pairs(pairing) => plan.boards_of_pairs.push(BoardOfPairs { branch: board.branch, pairing })
      :notice(address) => plan.notices.push(Notice { branch: board.branch, address })
    }
  }

  plan
}

pub fn Plan.all_boards(self) -> List<Board> {
  @boards_of_pairs.map(board => Board { branch: board.branch, face: :pairs(board.pairing) })
    + @notices.map(notice => Board { branch: notice.branch, face: :notice(notice.address) })
}

// A plan may have been written by hand, so this leaves out any lane or board that has no place.
pub fn Plan.laid_out(self, houses: BySpot<Address?>) -> Lanes {
  var laid = Lanes(houses)
  for (from, to) in @lanes {
    if grid.neighbors(from).has(to) { _ = laid.lay(from, to) }
  }

  for board in @all_boards() { _ = laid.nail_up(board) }
  laid
}

// Gives a save its count of edits, from the one that its tab last wrote or took up.
pub fn Save.following(take self, earlier: Save?) -> Save {
  was = earlier else return Save { ..self, edits: 1 }
  is_edited = (@plan, @has_apprentice) != (was.plan, was.has_apprentice)
  Save { ..self, edits: if is_edited { capped(Int(was.edits) + 1) } else { was.edits } }
}

// Only a save that was written by hand could bring a count this far.
pub fn capped(count: Int) -> u32 { u32.of(count) else u32.max_value() }
