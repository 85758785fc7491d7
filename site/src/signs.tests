const wanted = Address { door: :red_door, animal: :goose, tree: :pear }

fn sign_for(houses: [Address]) -> Sign {
  var sign = Sign()
  for house in houses { sign.add(house) }
  sign
}

test "a sign rules out a letter if one of its pictures is missing" {
  expect not sign_for([]).allows(wanted, [])
  expect not sign_for([Address { ..wanted, door: :blue_door }]).allows(wanted, [])
  expect not sign_for([Address { ..wanted, animal: :cat }]).allows(wanted, [])
  expect not sign_for([Address { ..wanted, tree: :pine }]).allows(wanted, [])
  expect sign_for([wanted]).allows(wanted, Pairing.all)
}

test "pictures at different houses mislead a letter until the right board goes up" {
  sign = sign_for([
    Address { door: :red_door, animal: :goose, tree: :pine },
    Address { door: :blue_door, animal: :cat, tree: :pear },
  ])
  expect sign.allows(wanted, [])
  expect sign.allows(wanted, [:door_and_animal])
  expect not sign.allows(wanted, [:door_and_tree])
  expect not sign.allows(wanted, [:animal_and_tree])
}

test "three near misses can fool all three boards" {
  sign = sign_for([
    Address { ..wanted, door: :blue_door },
    Address { ..wanted, animal: :cat },
    Address { ..wanted, tree: :pine },
  ])
  expect sign.allows(wanted, Pairing.all)
}
