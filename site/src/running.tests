// Lets time pass in a world that no page is showing.
import ./apprentice { Apprentice }
import ./world { World }

pub fn run_for(edit world: World, seconds: Int, has_apprentice: Bool = false) {
  var apprentice = Apprentice()
  for _ in 0..seconds * 4 {
    world.step(0.25)
    if has_apprentice { apprentice.work(edit world, 0.25) }
  }
}
