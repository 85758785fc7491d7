// The card for a letter, which tells how its search is going.
import ../game
import ../lanes { office }
import ../walkers { Walker }
import ../world { World }
import ./drawn { DrawnAddress }

pub view LetterCard(id: Int) {
  live walker = game.world.walker(id) else game.world.logbook.ending_of(id)?.walker
  live address = @walker?.address
  live news = news_of(game.world, id)

  <h2>"A letter"</h2>
  if @address is some(address) { <DrawnAddress class="envelope" address={address}/> }
  <p class="news">{@news}</p>
  if @walker is some(walker) {
    <p class="steps muted">
      "{walker.steps.with_noun("step", "steps")}, {walker.steps_in_vain()} in vain"
    </p>
  }
  <label class="switch">
    <input
      type="checkbox"
      role="switch"
      checked={game.is_riding}
      on.change={game.ride_along(checked)}
    />
    "Ride along"
  </label>
}

fn news_of(world: World, id: Int) -> Text {
  if world.walker(id) is some(walker) { return what_it_is_doing(walker) }
  ending = world.logbook.ending_of(id) else return "Its story is over."
  if ending.gate is not none { return "Delivered!" }
  match world.post.lanes.home_of(ending.walker.address) {
    none => "It came back, because no house has all three."
    some(home) if world.post.lanes.reaches(home) =>
      "It came back. The lane to its house came too late."
    some(_) => "It came back, because its house has no lane yet."
  }
}

fn what_it_is_doing(walker: Walker) -> Str {
  match walker.leg {
    :down(_) => "Following the signs."
    :back(spot) if spot == office => "There's nowhere left to look."
    :back(_) => "Misled! Backing out."
    :up_garden(_) => "All three match!"
  }
}
