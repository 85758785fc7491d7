// A sign sums up the houses down one branch. It knows which pictures are there, and which pairs of
// them share a house, but never which three do. That's why it can mislead.
import ./pictures { Address, Pairing, Picture }

pub type Clue = single(Picture) | pair(Picture, Picture)

fn pair_in(address: Address, pairing: Pairing) -> Clue {
  :pair(address.picture(pairing.first), address.picture(pairing.second))
}

// Whether a house with this address would put the clue on a sign.
pub spec fn gives(address: Address, clue: Clue) -> Bool {
  (door, animal, tree) = (address.door, address.animal, address.tree)
  match clue {
    :single(picture) => picture == door or picture == animal or picture == tree
    :pair(a, b) => (a, b) == (door, animal) or (a, b) == (door, tree) or (a, b) == (animal, tree)
  }
}

pub type Sign { clues: Set<Clue> }

pub fn Sign.new() -> Sign {
  claim every clue: Clue { not result.has(clue) }

  Sign { clues: Set() }
}

pub fn Sign.has(self, clue: Clue) -> Bool { @clues.has(clue) }

pub fn Sign.add(edit self, address: Address) {
  claim every clue: Clue { @has(clue) == (old @has(clue) or gives(address, clue)) }

  @clues.add(:single(address.door))
  @clues.add(:single(address.animal))
  @clues.add(:single(address.tree))
  @clues.add(pair_in(address, :door_and_animal))
  @clues.add(pair_in(address, :door_and_tree))
  @clues.add(pair_in(address, :animal_and_tree))
}

// Every sign shows its single pictures.
pub fn Sign.has_pictures_of(self, address: Address) -> Bool {
  @has(:single(address.door)) and @has(:single(address.animal)) and @has(:single(address.tree))
}

// A letter can only read the pairs for which a board has been nailed up.
pub fn Sign.has_pair_of(self, address: Address, pairing: Pairing) -> Bool {
  @has(pair_in(address, pairing))
}
