import ./hamlet { cat_and_pine, cow_and_birch, goose_and_pear }
import ./letter { Letter }
import ./pictures { Address }

// In the hamlet, a letter for the goose and the pear takes 7 steps, of which 4 are in vain. One for
// the cow goes straight there in 2, and one for the cat and the pine comes back after 6.
fn ending_for(address: Address) -> Ending {
  lanes = hamlet.with_lanes()
  var letter = Letter(address), walker = Walker { id: 0, address }
  while not walker.is_on_last_leg() {
    here = letter.at
    walker.begin(letter.step(lanes), here, lanes)
  }

  Ending { walker, gate: if walker.leg is :up_garden(gate) { gate } else { none }, time: 0 }
}

test "steps in vain are a share of all the steps of the delivered letters, rounded down" {
  var logbook = Logbook()
  expect logbook.percent_in_vain() is none
  logbook.record(ending_for(cat_and_pine))
  expect logbook.percent_in_vain() is none
  for (address, percent) in [
    (goose_and_pear, 57),
    (cow_and_birch, 44),
    (cat_and_pine, 44),
    (cow_and_birch, 36),
    (cow_and_birch, 30),
  ] {
    logbook.record(ending_for(address))
    expect logbook.percent_in_vain() == percent
  }
}

test "only the last fifty letters count" {
  var logbook = Logbook()
  straight = ending_for(cow_and_birch)
  logbook.record(ending_for(goose_and_pear))
  for _ in 0..49 { logbook.record(straight) }
  expect logbook.percent_in_vain() == 3
  logbook.record(straight)
  expect logbook.percent_in_vain() == 0
}
