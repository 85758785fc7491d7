const wanted = Address { door: :red_door, animal: :goose, tree: :pear }

fn sign_for(houses: [Address]) -> Sign {
  var sign = Sign()
  for house in houses { sign.add(house) }
  sign
}

test "a sign rules out a letter if one of its pictures is missing" {
  expect not sign_for([]).has_pictures_of(wanted)
  expect not sign_for([Address { ..wanted, door: :blue_door }]).has_pictures_of(wanted)
  expect not sign_for([Address { ..wanted, animal: :cat }]).has_pictures_of(wanted)
  expect not sign_for([Address { ..wanted, tree: :pine }]).has_pictures_of(wanted)
  expect sign_for([wanted]).has_pictures_of(wanted)
  expect Pairing.all.all(pairing => sign_for([wanted]).has_pair_of(wanted, pairing))
}

test "pictures at different houses mislead a letter until the right board goes up" {
  sign = sign_for([
    Address { door: :red_door, animal: :goose, tree: :pine },
    Address { door: :blue_door, animal: :cat, tree: :pear },
  ])
  expect sign.has_pictures_of(wanted)
  expect sign.has_pair_of(wanted, :door_and_animal)
  expect not sign.has_pair_of(wanted, :door_and_tree)
  expect not sign.has_pair_of(wanted, :animal_and_tree)
}

test "three near misses can fool all three boards" {
  sign = sign_for([
    Address { ..wanted, door: :blue_door },
    Address { ..wanted, animal: :cat },
    Address { ..wanted, tree: :pine },
  ])
  expect sign.has_pictures_of(wanted)
  expect Pairing.all.all(pairing => sign.has_pair_of(wanted, pairing))
}
