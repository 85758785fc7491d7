// The card for a house.
import ../game
import ../lanes { Spot }
import ../survey
import ./drawn { DrawnAddress }

pub view HouseCard(gate: Spot) {
  live house = game.world.post.lanes.houses[gate]
  live has_lane = game.world.post.lanes.reaches(gate)
  live received = game.world.logbook.received[gate]
  live walk = survey.worst_walk(game.current_lanes, gate)

  address = @house else return

  <h2>"A house"</h2>
  <DrawnAddress address={address}/>
  <p class="news">
    if @has_lane {
      "It has had {@received.with_noun("letter", "letters")}."
    } else {
      "No lane comes here yet."
    }
  </p>
  if @walk is some(walk) {
    <p class="steps">
      "Worst walk: {walk.steps.with_noun("step", "steps")}, {walk.in_vain} in vain"
    </p>
  }
  <div class="row">
    <button on.click={game.post_letter(address)}>"Write to it"</button>
    if not @has_lane {
      <button class="primary" on.click={game.lay_lane_to(gate)}>"Lay a lane to it"</button>
    }
  </div>
}
